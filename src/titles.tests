// Titles are built from words that can each be typed in several ways. Two have to clash just when
// they have the same words, by every route that gives a subject its title.
import server/scenarios
import ./account { joined }
import ./main { play }
import ./subjects { change_subject, heading_of, proposed }
import ./years { secretary_with_years }
import ./cards

// A reader would take those in one row for the same word, and any in two rows for different ones.
const spellings: List<List<Text>> = [
  ["Children's", "CHILDREN’S", "children‘s", "Childrenʼs"],
  ["Childrens"],
  ["\"Fish\"", "“ﬁsh”", "„Ｆish“"],
  ["1914-18", "1914–18", "1914‑18"],
  ["Émile", "e\u{301}mile"],
  ["Emile"],
  ["C++"],
  ["C"],
]

const gaps: List<Text> = [" ", "  ", "\u{a0}", "\t", " \u{200b} ", " \u{1} "]

const unseen: List<Text> = [
  "",
  "\u{ad}",
  "\u{200b}",
  "\u{200d}",
  "\u{2060}",
  "\u{fe0f}",
  "\u{202e}",
  "\u{2067}",
  "\u{0}",
]

data Typing { spelling: u8, gap: u8, hidden: u8 }
type Route = propose | rename | reinstate

fn one_of(choices: [Text], pick: u8) -> Text { choices[Int(pick) % choices.size] }

fn typed(word: u8, typing: Typing) -> Text {
  spelled = one_of(spellings[Int(word) % spellings.size], typing.spelling)
  hidden = one_of(unseen, typing.hidden)
  "{hidden}Sta{hidden}mp{one_of(gaps, typing.gap)}{spelled}"
}

test "two subjects under consideration clash just when their titles read the same" (
  word: u8,
  other_word: u8?,
  typings: [Typing; 2],
  route: Route,
) with scenarios {
  set_time_limit(2m)
  (title, other_title) = (typed(word, typings[0]), typed(other_word else word, typings[1]))
  is_same = Int(word) % spellings.size == Int(other_word else word) % spellings.size
  play(() => {
    sue = secretary_with_years([1])
    _ = proposed(sue, if route is :reinstate { other_title } else { "Owls" }, [2028])
    first = heading_of(sue, sue.send(Server.cards.all())[0].title)
    if route is :reinstate { sue.send(Server.subjects.withdraw(first)) }
    _ = proposed(sue, title, [2028])

    refusal: Text? = {
      match route {
        :propose => _ = proposed(sue, other_title, [2028])
        :rename => change_subject(sue, 1, it => { it.title = rows.Title(other_title) })
        :reinstate => sue.send(Server.subjects.reinstate(first))
      }

      none
    } catch e {
      copy e.message
    }

    expect refusal.map(it => it.ends_with("has already been proposed."))
      == if is_same { true } else { none }
  })
}

test "spaces and the kind of quote or dash don't get a title in twice" with scenarios {
  play(() => {
    (_, ann, bo) = (secretary_with_years([1, 1]), joined("ann"), joined("bo"))
    chess = proposed(bo, "Chess", [2028])
    twins: List<(Text, List<Text>)> = [
      ("J.R.R. Tolkien", ["J. R. R. Tolkien"]),
      ("Armistice 1918-2028", ["Armistice 1918 – 2028"]),
      ("‘Hamlet’", ["“Hamlet”", "«Hamlet»"]),
      ("Children's Books", ["Children´s Books", "Children`s Books", "Children′s Books"]),
      ("Honeybees", ["Honey bees"]),
      ("A-Z", ["A\u{2212}Z"]),
      ("Owls", ["Owls\u{2800}"]),
    ]

    for (title, others) in twins {
      _ = proposed(ann, title, [2028])
      taken = "“{title}” has already been proposed."
      for twin in others {
        expect proposed(bo, twin, [2028]) fails e and e.message == taken
        expect change_subject(bo, chess, it => { it.title = rows.Title(twin) }) fails e
          and e.message == taken
      }
    }

    different: List<Text> = ["Rose", "Rosé", "Apollo 1", "Apollo 11", "C", "C++"]
    for title in different { _ = proposed(bo, title, [2028]) }
    expect bo.send(Server.cards.all()).map(it => copy it.title)
      == ["Chess"] + twins.map(it => copy it.0) + different
  })
}
