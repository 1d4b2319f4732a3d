// Where the secretary chooses the subject that a duplicate is merged into, and confirms it.
import calls { Seen }
import text_search
import widgets/combobox
import widgets/dialog
import ../../src/cards { Card }
import ../../src/merges { Merge }
import ../../src/subjects { Heading }
import ./standing { is_under_consideration }

pub view MergeButton(duplicate: Card, subjects: [Card]) {
  var is_choosing = false

  action confirm(merge: Merge) {
    skip if running

    @is_choosing = false
    (from, into) = (merge.duplicate.title, merge.kept.title)
    if await dialog.confirm(
      "Merge “{from}” into “{into}”?",
      detail: "“{into}” is kept, with its own theme, years and story, and gains the votes for “{from}”, which leaves the ranking. This can't be undone.",
      accept: "Merge them",
      is_destructive: true,
    ) {
      // allow(unchecked-edit): these are the titles in the question, and no refresh changes them.
      await Server.merges.merge(Seen.of(merge))
    }
  }

  <button class="ghost" on.click={@is_choosing = true}>"Merge…"</button>
  if @is_choosing {
    <dialog.Dialog aria-label="Merge {duplicate.title}" on.close={@is_choosing = false}>
      <ChoiceForm
        title={duplicate.title}
        others={subjects.filter(it => is_under_consideration(it) and it.number != duplicate.number)}
        on.choose={confirm(Merge { duplicate: heading_of(duplicate), kept: value })}
        on.cancel={@is_choosing = false}
      />
    </dialog.Dialog>
  }
}

// Typing narrows a longer list than this.
const most_offered = 100

view ChoiceForm(title: Str, others: [Card], on.choose: Heading, on.cancel) {
  var typed = ""
  live found = others
    .filter(it => text_search.contains(it.title, @typed))
    .sorted_by(it => (not text_search.equals_no_case(it.title, @typed), text_search.fold(it.title)))
  live options = @found[..min(@found.size, most_offered)].map(it => combobox.Option {
    value: "{it.number}",
    label: it.title,
  })

  fn choose(kept: Int) {
    card = others.first_where(it => it.number == kept)
      else fail calls.invalid("That subject is no longer under consideration.", field: "kept")
    on.choose(heading_of(card))
  }

  // allow(unchecked-edit): its one field starts empty, and it saves nothing itself.
  <form on.submit={choose(form)}>
    <h2>"Merge “{title}” into another subject"</h2>
    <div>
      <label>
        "Subject to keep"
        <combobox.SearchableSelect
          name="kept"
          options={@options}
          on.search={@typed = value}
          placeholder="Type part of its title"
          required
          data-never-store=""
        />
      </label>
    </div>
    <footer>
      <button class="primary">"Continue"</button>
      <button type="button" on.click={on.cancel()}>"Cancel"</button>
    </footer>
  </form>
}

fn heading_of(card: Card) -> Heading { Heading { number: card.number, title: card.title } }
