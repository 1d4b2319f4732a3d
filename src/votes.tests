import tasks
import test_tabs { css }
import server/scenarios { anonymous, becomes_true, kill, start, wait }
import ./example { example_committee }
import ./helpers { card_of, change_subject, joined, proposed, secretary_with_years, vote }
import ./main { play }

test "a member votes and takes it back, while another watches" with scenarios, test_tabs {
  play(() => {
    (sue, ann) = (secretary_with_years([1]), joined("ann"))
    _ = proposed(sue, "Bees", [2028])
    vote(sue, "Bees")
    (anns, sues) = (ann.open_tab("/subjects"), sue.open_tab("/subjects"))
    expect anns.attribute("Vote for Bees", "aria-pressed") == "false"
    anns.click("Vote for Bees")
    expect anns.attribute("Vote for Bees", "aria-pressed") == "true"
    expect anns.texts(css(".vote")) == ["2"]
    expect becomes_true(3s, () => sues.texts(css(".vote")) == ["2"])
    anns.click("Vote for Bees")
    expect anns.texts(css(".vote")) == ["1"] and card_of(sue, "Bees").has_my_vote
  })
}

test "a vote counts once, though its reply is lost or it's sent again" with scenarios, test_tabs {
  play(() => {
    sue = secretary_with_years([1])
    _ = proposed(sue, "Bees", [2028])
    tab = sue.open_tab("/subjects")
    tab.set_network(:lost_reply(1))
    tab.click("Vote for Bees")
    wait(1m)
    expect tab.texts(css(".vote")) == ["1"]
    vote(sue, "Bees")
    kill()
    start([])
    expect card_of(sue, "Bees").votes == 1
  })
}

test "a vote shows at once, and goes back if it can't be sent" with scenarios, test_tabs {
  play(() => {
    sue = secretary_with_years([1])
    _ = proposed(sue, "Bees", [2028])
    tab = sue.open_tab("/")
    tab.set_network(:offline)
    tab.click("Vote for Bees")
    expect tab.texts(css(".vote")) == ["1"]
    wait(1m)
    expect tab.texts(css(".vote")) == ["0"] and card_of(sue, "Bees").votes == 0
  })
}

test "members who vote at the same moment are all counted" with scenarios {
  play(() => {
    sue = secretary_with_years([1])
    _ = proposed(sue, "Bees", [2028])
    members = ["ann", "bo", "cy"].map(name => joined(name))
    _ = tasks.map(members + members, member => vote(member, "Bees"))
    expect card_of(sue, "Bees").votes == 3
  })
}

test "a vote needs an account, a subject and the title that it has now" with scenarios {
  play(() => {
    sue = secretary_with_years([1])
    _ = proposed(sue, "Bees", [2028])
    expect anonymous().send(Server.votes.set(1, "Bees", true)) fails e and e.kind is :signed_out
    expect sue.send(Server.votes.set(2, "Bees", true)) fails e and e.kind is :not_found
    expect sue.send(Server.votes.set(1, "Wasps", true)) fails e
      and e.message.starts_with("“Wasps” has been renamed “Bees”.")
    expect card_of(sue, "Bees").votes == 0
  })
}

test "a new title doesn't stop a vote being taken back, nor a new theme one being cast"
    with scenarios {
  play(() => {
    (sue, _, bo) = example_committee()
    (chess, owls) = (card_of(bo, "Chess"), card_of(bo, "Owls"))
    change_subject(sue, chess.number, it => { it.title = "Draughts" })
    change_subject(sue, owls.number, it => { it.theme = :nature })
    bo.send(Server.votes.set(chess.number, chess.title, false))
    bo.send(Server.votes.set(owls.number, owls.title, true))
    expect card_of(bo, "Draughts").votes == 0 and card_of(bo, "Owls").votes == 1
  })
}
