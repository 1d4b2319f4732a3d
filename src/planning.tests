// Plays a random history against the real server. After each step, what members are shown has to
// match a plain record that the test keeps for itself.
import calls { Edit }
import server/scenarios { TestClient }
import ./account { joined }
import ./announcements { announce_year }
import ./cards { Card }
import ./main { play }
import ./planner { can_fit }
import ./subjects { change_subject, heading_of, proposed }
import ./votes { vote }
import ./years { secretary_with_years }

// Picks one of three years, members or subjects.
type Pick = Size where it <= 2

type Event =
  | propose(first: Pick, second: Pick)
  | set_vote(member: Pick, subject: u8, is_for: Bool)
  | tick(subject: u8, year: Pick)
  | withdraw(subject: u8)
  | resize(year: Pick, issues: Pick)
  | announce

// Its years count from 0, which is 2028.
data Entry {
  ticks: List<Int>,
  voters: [Bool; 3] = [false; 3],
  is_withdrawn: Bool = false,
  announced_for: Int? = none,
}

// A year that's been announced has no room.
data Record { room: List<Int> = [1, 1, 1], entries: List<Entry> = [] }

fn Entry.is_proposed(self) -> Bool { not @is_withdrawn and @announced_for is none }

// The numbers of the subjects that should be in the plan.
fn Record.admitted(self) -> List<Int> {
  var admitted = List<Contender>()
  for votes in reverse 0..=3 {
    for i, entry in @entries {
      if not entry.is_proposed() or entry.voters.count(it => it) != votes { continue }
      admitted.push(Contender { number: i + 1, votes, years: entry.ticks })
      if not can_fit(@room, admitted) { _ = admitted.pop() }
    }
  }

  admitted.map(it => it.number)
}

// Sends the event, and expects it to be refused just when the rules say so.
fn Record.apply(edit self, event: Event, members: [TestClient]) {
  sue = members[0]
  match event {
    :propose(first, second) => {
      title = "S{@entries.size}"
      is_refused = proposed(sue, title, [2028 + first, 2028 + second]) fails _
      expect is_refused == (@room[first] == 0 or @room[second] == 0)
      if not is_refused { @entries.push(Entry { ticks: [first, second] }) }
    }
    :set_vote(member, subject, is_for) => {
      i = Int(subject) % @entries.size
      expect (vote(members[member], "S{i}", is_for: is_for) fails _) != @entries[i].is_proposed()
      if @entries[i].is_proposed() { @entries[i].voters[member] = is_for }
    }
    :tick(subject, year) => {
      i = Int(subject) % @entries.size
      is_allowed = @entries[i].is_proposed() and (@room[year] > 0 or @entries[i].ticks.has(year))
      expect (change_subject(sue, i + 1, it => it.years.push(2028 + year)) fails _) != is_allowed
      if is_allowed { @entries[i].ticks.push(year) }
    }
    :withdraw(subject) => {
      i = Int(subject) % @entries.size
      withdrawing = Server.subjects.withdraw(heading_of(sue, "S{i}"))
      expect (sue.send(withdrawing) fails _) != @entries[i].is_proposed()
      if @entries[i].is_proposed() { @entries[i].is_withdrawn = true }
    }
    :resize(year, issues) => {
      resizing = Server.years.resize(2028 + year, Edit.of(max(@room[year], 1), issues + 1))
      expect (sue.send(resizing) fails _) == (@room[year] == 0)
      if @room[year] > 0 { @room[year] = issues + 1 }
    }
    :announce => @announce_next(sue)
  }
}

fn Record.announce_next(edit self, sue: TestClient) {
  year = @room.find_where(it => it > 0) else return
  shown = sue.send(Server.cards.all()).filter(it => it.standing == :planned(2028 + year))
  expect (announce_year(sue, 2028 + year) fails _) == shown.is_empty()
  for card in shown {
    @entries[card.number - 1].announced_for = 2028 + year
    @room[year] = 0
  }
}

fn Record.check(self, shown: [Card]) {
  expect shown.size == @entries.size
  expect shown.filter(it => it.standing is :planned(_)).map(it => it.number) == @admitted()
  for year, room in @room {
    expect shown.count(it => it.standing == :planned(2028 + year)) <= room
  }

  for card in shown {
    entry = @entries[card.number - 1]
    expect card.votes == entry.voters.count(it => it)
    expect entry.announced_for == if card.standing is :announced(year) { year } else { none }
    if card.standing is :planned(year) { expect entry.ticks.has(year - 2028) }
  }
}

test "any history gives the plan that the rules call for, and keeps what's announced" (
  events: [Event; 16],
) with scenarios {
  set_time_limit(5m)
  play(() => {
    members = [secretary_with_years([1, 1, 1]), joined("ann"), joined("bo")]
    var record = Record {}
    opening: List<Event> = [:propose(0, 1), :propose(0, 0), :propose(1, 2), :propose(1, 1)]
    for event in opening + events {
      record.apply(event, members)
      record.check(members[1].send(Server.cards.all()))
    }
  })
}
