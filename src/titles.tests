// Which titles clash, and how a new one is tidied.
import server/scenarios
import ./cards
import ./example { example_committee }
import ./helpers { change_subject, heading_of, joined, proposed, secretary_with_years }
import ./main { play }
import ./subjects

test "a title can't be blank or taken, however it's typed" with scenarios {
  play(() => {
    sue = secretary_with_years([1])
    _ = proposed(sue, "  Émile Zola ", [2028, 2028])
    expect proposed(sue, "émile  ZOLA", [2028]) fails e
      and e.message == "“Émile Zola” has already been proposed."
    expect rows.Title.of("\u{2003}") is none
    expect sue.send(Server.cards.all()).map(it => copy it.open_years) == [[2028]]
  })
}

test "a title that only looks the same is taken too" with scenarios {
  twin = each("Children’s Books", "Chil\u{ad}dren's Books", "Children's \u{200b} Books")
  play(() => {
    sue = secretary_with_years([1])
    _ = proposed(sue, "Children's Books", [2028])
    expect proposed(sue, twin, [2028]) fails e
      and e.message == "“Children's Books” has already been proposed."
  })
}

test "spaces and the kind of quote or dash don't get a title in twice" with scenarios {
  play(() => {
    (_, ann, bo) = (secretary_with_years([1, 1]), joined("ann"), joined("bo"))
    chess = proposed(bo, "Chess", [2028])
    twins: List<(Text, List<Text>)> = [
      ("J.R.R. Tolkien", ["J. R. R. Tolkien"]),
      ("Armistice 1918-2028", ["Armistice 1918 – 2028"]),
      ("‘Hamlet’", ["“Hamlet”", "«Hamlet»"]),
      ("Children's Books", ["Children´s Books", "Children`s Books", "Children′s Books"]),
      ("Honeybees", ["Honey bees"]),
      ("A-Z", ["A\u{2212}Z"]),
      ("Owls", ["Owls\u{2800}"]),
    ]

    for (title, others) in twins {
      _ = proposed(ann, title, [2028])
      taken = "“{title}” has already been proposed."
      for twin in others {
        expect proposed(bo, twin, [2028]) fails e and e.message == taken
        expect change_subject(bo, chess, it => { it.title = rows.Title(twin) }) fails e
          and e.message == taken
      }
    }

    different: List<Text> = ["Rose", "Rosé", "Apollo 1", "Apollo 11", "C", "C++"]
    for title in different { _ = proposed(bo, title, [2028]) }
    expect bo.send(Server.cards.all()).map(it => copy it.title)
      == ["Chess"] + twins.map(it => copy it.0) + different
  })
}

test "a withdrawn subject's title is free, and then it can't come back" with scenarios {
  play(() => {
    (sue, ann, bo) = example_committee()
    owls = heading_of(ann, "Owls")
    ann.send(Server.subjects.withdraw(owls))
    _ = proposed(bo, "Owls", [2031])
    expect sue.send(Server.subjects.reinstate(owls)) fails e and e.message.contains("already")
  })
}

test "a title can't turn the words after it backwards, or show nothing" with scenarios {
  play(() => {
    sue = secretary_with_years([1])
    _ = proposed(sue, "\u{202e}seeB", [2028])
    expect sue.send(Server.cards.all())[0].title == "seeB"
    for blank in ["\u{ad}\u{1}", "\u{2800}"] {
      expect proposed(sue, blank, [2028]) fails e and e.message == "Enter a title."
    }
  })
}

// ## Generated titles
// These are built from words that can each be typed in several ways. Two have to clash just when
// they have the same words, by every route that gives a subject its title.

// A reader would take those in one row for the same word, and any in two rows for different ones.
const spellings: List<List<Text>> = [
  ["Children's", "CHILDREN’S", "children‘s", "Childrenʼs", "Children´s", "Children`s"],
  ["Childrens", "Child rens"],
  ["\"Fish\"", "“ﬁsh”", "„Ｆish“", "‘Fish’", "« Fish »", "\u{2033}Fish\u{2033}"],
  ["1914-18", "1914–18", "1914‑18", "1914 — 18", "1914\u{2212}18"],
  ["Émile", "e\u{301}mile"],
  ["Emile"],
  ["C++"],
  ["C"],
]

const gaps: List<Text> = [" ", "  ", "\u{a0}", "\t", " \u{200b} ", " \u{1} ", "", "\u{2800}"]

const unseen: List<Text> = [
  "",
  "\u{ad}",
  "\u{200b}",
  "\u{200d}",
  "\u{2060}",
  "\u{fe0f}",
  "\u{202e}",
  "\u{2067}",
  "\u{0}",
]

data Typing { spelling: u8, gap: u8, hidden: u8 }
type Route = propose | rename | reinstate

fn one_of(choices: [Text], pick: u8) -> Text { choices[Int(pick) % choices.size] }

fn typed(word: u8, typing: Typing) -> Text {
  spelled = one_of(spellings[Int(word) % spellings.size], typing.spelling)
  hidden = one_of(unseen, typing.hidden)
  "{hidden}Sta{hidden}mp{one_of(gaps, typing.gap)}{spelled}"
}

test "two subjects under consideration clash just when their titles read the same" (
  word: u8,
  other_word: u8?,
  typings: [Typing; 2],
  route: Route,
) with scenarios {
  set_time_limit(2m)
  (title, other_title) = (typed(word, typings[0]), typed(other_word else word, typings[1]))
  is_same = Int(word) % spellings.size == Int(other_word else word) % spellings.size
  play(() => {
    sue = secretary_with_years([1])
    _ = proposed(sue, if route is :reinstate { other_title } else { "Owls" }, [2028])
    first = heading_of(sue, sue.send(Server.cards.all())[0].title)
    if route is :reinstate { sue.send(Server.subjects.withdraw(first)) }
    _ = proposed(sue, title, [2028])

    refusal: Text? = {
      match route {
        :propose => _ = proposed(sue, other_title, [2028])
        :rename => change_subject(sue, 1, it => { it.title = rows.Title(other_title) })
        :reinstate => sue.send(Server.subjects.reinstate(first))
      }

      none
    } catch e {
      copy e.message
    }

    expect refusal.map(it => it.ends_with("has already been proposed."))
      == if is_same { true } else { none }
  })
}

// ## Every character
// These take the characters from Unicode's own lists where it has one, and not from the code's.

fn characters_with(property: Str) -> List<Char> {
  var found = List<Char>()
  for range in (unicode.property_ranges(property) else panic("no such property")).chunks(2) {
    for code in range[0]..=range[1] { found.push(Char.of(u32(code)) else continue) }
  }

  found
}

fn spaces() -> List<Char> { characters_with("White_Space") + ['\u{2800}'] }

fn quotes() -> List<Char> {
  apostrophes = "\u{2bb}\u{2bc}\u{2bd}\u{2ee}\u{55a}\u{7f4}\u{7f5}"
  accents = "\u{b4}\u{60}\u{ff40}\u{384}\u{1fef}\u{1ffd}"
  primes = "\u{2032}\u{2033}\u{2034}\u{2035}\u{2036}\u{2037}\u{2057}\u{2b9}\u{2ba}\u{374}"
  ornaments =
    "\u{275b}\u{275c}\u{275d}\u{275e}\u{275f}\u{2760}\u{276e}\u{276f}\u{1f676}\u{1f677}\u{1f678}"
  var found = characters_with("Quotation_Mark")
  for char in "{apostrophes}{accents}{primes}{ornaments}".chars { found.push(char) }
  found
}

fn dashes() -> List<Char> {
  characters_with("Dash") + ['\u{2d7}', '\u{2043}', '\u{2796}']
}

test "no space counts, wherever it is" (title: Text, gaps_at: List<(u8, u8)>) {
  var spaced = "", position = 0
  for char in title.chars {
    for (at, kind) in gaps_at {
      if Int(at) % title.char_count() == position {
        spaced.push_char(spaces()[Int(kind) % spaces().size])
      }
    }

    spaced.push_char(char)
    position += 1
  }

  expect key_of(spaced) == key_of(title)
}

test "every space is nothing, every quote is one mark, and every dash is another" {
  for (kind, plainest) in [(spaces(), ""), (quotes(), "'"), (dashes(), "-")] {
    for char in kind {
      expect (char, key_of("{char}Rose{char}s{char}"))
        == (char, key_of("{plainest}Rose{plainest}s{plainest}"))
    }
  }
}

test "no other character is taken for a space, a quote or a dash" {
  set_time_limit(2m)
  alike = Set.of(spaces() + quotes() + dashes())
  marks = ["", "'", "-"].map(mark => key_of("Rose{mark}s"))
  expect Set.of(marks).size == 3
  for char in characters_with("P") + characters_with("S") + characters_with("ASCII") {
    if alike.has(char) or char.is_unsafe_to_print() { continue }
    expect (char, marks.has(key_of("Rose{char}s"))) == (char, false)
  }
}

test "a title keeps its spaces and its marks when it's shown" {
  title = each("J. R. R. Tolkien", "« Hamlet »", "Children´s Books", "A \u{2212} Z")
  expect tidied(title) == rows.Title(title)
}
