import test_tabs { css }
import server/scenarios { TestClient, kill, start }
import ./account { joined }
import ./cards { Card }
import ./main { play }
import ./years { secretary_with_years }

pub fn details_of(title: Str, years: [Int]) -> Details {
  Details {
    title: Title.of(title) else panic("not a title"),
    years: years.map(year => rows.YearNumber(year)),
  }
}

// Returns the subject's number.
pub fn proposed(member: TestClient, title: Str, years: [Int]) -> Int {
  member.send(Server.subjects.propose(details_of(title, years)))
}

pub fn card_of(member: TestClient, title: Str) -> Card {
  listed = member.send(Server.cards.all())
  copy (listed.first_where(it => it.title == title) else panic("it isn't listed"))
}

test "a member proposes a subject, and is told what's missing" with scenarios, test_tabs {
  play(() => {
    _ = secretary_with_years([1, 1, 1])
    tab = joined("ann").open_tab("/subjects")
    expect tab.is_visible("Nobody has proposed a subject yet.")
    tab.click("Propose a subject")
    tab.type("Title", "Night Mail")
    tab.type("Anniversary of (optional)", "1929")
    expect tab.texts(css(".year-choices small")) == ["99 years", "100 years", "101 years"]
    tab.click("Propose")
    expect tab.is_visible("Tick at least one year.")
    tab.click("2030")
    tab.click("2028")
    tab.click("Propose")
    expect tab.address() == "/subjects/1" and tab.has_text(css("hgroup"), "Anniversary of 1929")
    tab.click("Subjects")
    expect tab.texts(css("tbody td"))
      == ["Night Mail", "1", "Planned for 2028", "2028 2030", "History", "ann", "0"]
  })
}

test "nothing can be proposed until a year is open" with scenarios, test_tabs {
  play(() => {
    ann = joined("ann")
    expect ann.open_tab("/subjects/new").count(css("form")) == 0
    expect proposed(ann, "Bees", [2028]) fails e
      and e.message == "2028 isn't open, so it can't be ticked."
  })
}

test "a title can't be blank or taken, however it's typed" with scenarios {
  play(() => {
    sue = secretary_with_years([1])
    _ = proposed(sue, "  Émile Zola ", [2028, 2028])
    expect proposed(sue, "émile  ZOLA", [2028]) fails e
      and e.message == "“Émile Zola” has already been proposed."
    expect Title.of("\u{2003}") is none
    expect sue.send(Server.cards.all()).map(it => copy it.open_years) == [[2028]]
  })
}

test "a subject is proposed once, even if it's sent again after a crash" with scenarios {
  play(() => {
    sue = secretary_with_years([1])
    same_call = sue.with_header("idempotency-key", "k1")
    expect proposed(same_call, "Bees", [2028]) == 1
    kill()
    start([])
    expect proposed(same_call, "Bees", [2028]) == 1
    expect proposed(sue, "Owls", [2028]) == 2
  })
}
