// The button that casts or takes back a member's vote, and shows a subject's total.
import icons { Icon }
import ../../src/cards { Card }
import ../../src/votes

pub view VoteButton(card: Card) {
  // The press shows at once, and goes back if the server refuses it.
  live is_for = Server.votes.set.pending_for(card.number)?.is_for else card.has_my_vote
  live total = card.votes - Int(card.has_my_vote) + Int(@is_for)

  <button
    class="vote small"
    aria-label="Vote for {card.title}"
    aria-description={@total.with_noun("vote", "votes")}
    aria-pressed={@is_for}
    disabled={not card.may_vote}
    on.click={Server.votes.set(card.number, card.title, not @is_for)}
  >
    <Icon name={icons.heart}/>
    "{@total}"
  </button>
}
