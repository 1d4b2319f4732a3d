// Plays a random history against the real server. Each request has to be refused just when the
// rules say so, and after it, what members are shown has to match a plain record that the test
// keeps for itself.
import calls { Edit, Seen }
import server/scenarios { TestClient, kill, start }
import ./album
import ./cards { Card, Standing }
import ./helpers {
  Loss, announce_year, change_subject, joined, losses_in, proposed, secretary_with_years, set_limit,
}
import ./main { play }
import ./merges { Merge }
import ./model { can_fit, earliest_years }
import ./replay
import ./rows { Heading, Limit, Limits, ThemeLimit }
import ./subjects
import ./votes
import ./years { ListedYear }

// Picks one of three years, members or themes. Year 0 is 2028, member 0 is the secretary, and theme
// 0 is History, which every subject starts with.
type Pick = Size where it <= 2

type Event =
  | propose(member: Pick, first: Pick, second: Pick)
  | propose_again(subject: u8)
  | set_vote(member: Pick, subject: u8, is_for: Bool)
  | tick(member: Pick, subject: u8, year: Pick)
  | untick(member: Pick, subject: u8, year: Pick)
  | rename(member: Pick, subject: u8)
  | relabel(member: Pick, subject: u8, theme: Pick)
  | withdraw(member: Pick, subject: u8)
  | reinstate(member: Pick, subject: u8)
  | merge(member: Pick, duplicate: u8, kept: u8)
  | resize(year: Pick, issues: Pick)
  | limit(member: Pick, year: Pick, theme: Pick, most: Pick)  // 0 clears it.
  | remove(year: Pick)
  | reopen(year: Pick, issues: Pick)
  | announce(year: Pick)
  | restart

data Entry {
  title: Text,
  proposer: Int,
  ticks: List<Int>,
  theme: Theme = :history,
  voters: [Bool; 3] = [false; 3],
  is_withdrawn: Bool = false,
  announced_for: Int? = none,
  merged_into: Int? = none,
}

// A year that's been announced or removed has no room. The album has the latest year first.
data Record {
  room: List<Int> = [1, 1, 1],
  limits: List<Limits> = [Map(), Map(), Map()],
  entries: List<Entry> = [],
  album: List<(Int, List<Loss>)> = [],
  titles_used: Int = 0,
}

// ## What the rules call for

fn Entry.is_proposed(self) -> Bool {
  not @is_withdrawn and @announced_for is none and @merged_into is none
}

fn Entry.votes(self) -> Size { @voters.count(it => it) }

fn Entry.may_be_changed_by(self, member: Int) -> Bool {
  @is_proposed() and (member == 0 or member == @proposer)
}

fn Record.is_taken(self, title: Str) -> Bool {
  @entries.any(it => it.is_proposed() and it.title.equals_no_case_ascii(title))
}

fn Record.rooms(self) -> Rooms {
  Map.of([0, 1, 2], year => (year, Room { issues: @room[year], limits: @limits[year] }))
}

fn Record.heading(self, number: Int) -> Heading {
  Heading { number, title: @entries[number - 1].title }
}

// The subjects that compete, best supported first.
fn Record.ranked(self) -> List<Contender> {
  var ranked = List<Contender>()
  for votes in reverse 0..=3 {
    for i, entry in @entries {
      years = [0, 1, 2].filter(year => entry.ticks.has(year) and @room[year] > 0)
      if entry.is_proposed() and entry.votes() == votes and not years.is_empty() {
        ranked.push(Contender { number: i + 1, votes, theme: entry.theme, years })
      }
    }
  }

  ranked
}

// Each subject that should be left out, with those whose going would make room for it.
fn Record.losers(self) -> Map<Int, List<Int>> {
  var admitted = List<Contender>(), losers = Map<Int, List<Int>>()
  for next in @ranked() {
    if can_fit(@rooms(), admitted + [next]) {
      admitted.push(next)
    } else {
      rivals =
        admitted.filter(rival => can_fit(@rooms(), admitted.filter(it => it != rival) + [next]))
      losers[next.number] = rivals.map(it => it.number)
    }
  }

  losers
}

// ## Events

fn Record.apply(edit self, event: Event, members: [TestClient]) {
  match event {
    :propose(member, first, second) => @propose(members, member, @new_title(), [first, second])
    :propose_again(subject) => {
      entry = copy @entries[@pick(subject)]
      @propose(members, 1, entry.title.upper_ascii(), entry.ticks)
    }
    :set_vote(member, subject, is_for) => {
      i = @pick(subject)
      voting = Server.votes.set(i + 1, @entries[i].title, is_for)
      if accepts(@entries[i].is_proposed(), () => members[member].send(voting)) {
        @entries[i].voters[member] = is_for
      }
    }
    :tick(member, subject, year) => {
      @set_ticks(members, member, @pick(subject), @entries[@pick(subject)].ticks + [Int(year)])
    }
    :untick(member, subject, year) => {
      ticks = @entries[@pick(subject)].ticks.filter(it => it != year)
      if not ticks.is_empty() { @set_ticks(members, member, @pick(subject), ticks) }
    }
    :rename(member, subject) => @rename(members, member, @pick(subject))
    :relabel(member, subject, theme) => @relabel(members, member, @pick(subject), Theme.all[theme])
    :withdraw(member, subject) => {
      i = @pick(subject)
      withdrawing = Server.subjects.withdraw(Seen.of(@heading(i + 1)))
      if accepts(@entries[i].may_be_changed_by(member), () => members[member].send(withdrawing)) {
        @entries[i].is_withdrawn = true
      }
    }
    :reinstate(member, subject) => {
      // Few subjects are withdrawn, so this takes one that is if it can.
      i = @entries.find_where(it => it.is_withdrawn) else @pick(subject)
      is_allowed = member == 0 and @entries[i].is_withdrawn and not @is_taken(@entries[i].title)
      reinstating = Server.subjects.reinstate(Seen.of(@heading(i + 1)))
      if accepts(is_allowed, () => members[member].send(reinstating)) {
        @entries[i].is_withdrawn = false
      }
    }
    :merge(member, duplicate, kept) => @merge(members, member, @pick(duplicate), @pick(kept))
    :resize(year, issues) => {
      resizing = Server.years.resize(2028 + year, Edit.of(max(@room[year], 1), issues + 1))
      if accepts(@room[year] > 0, () => { _ = members[0].send(resizing) }) {
        @room[year] = issues + 1
      }
    }
    :limit(member, year, theme, most) =>
      @limit(members, member, year, Theme.all[theme], Limit.of(most))
    :remove(year) => {
      removing = Server.years.remove(Seen.of(ListedYear {
        year: 2028 + year,
        issues: max(@room[year], 1),
        limits: @limits[year],
      }))

      if accepts(@room[year] > 0, () => members[0].send(removing)) {
        @room[year] = 0
        @limits[year] = Map()
      }
    }
    :reopen(year, issues) => {
      is_allowed = @room[year] == 0 and @album.all(it => it.0 < 2028 + year)
      if accepts(is_allowed, () => members[0].send(Server.years.open(2028 + year, issues + 1))) {
        @room[year] = issues + 1
      }
    }
    :announce(year) => @announce(members[0], year)
    :restart => {
      kill()
      start([])
    }
  }
}

// Makes the request. One that isn't allowed has to get a proper refusal, and not a 500.
fn accepts(is_allowed: Bool, request: fn() fails calls.CallError) -> Bool {
  if is_allowed {
    expect request() succeeds
  } else {
    expect request() fails e and e.kind is :invalid | :forbidden | :not_found
  }

  is_allowed
}

fn Record.pick(self, subject: u8) -> Size { Int(subject) % @entries.size }

fn Record.new_title(edit self) -> Text {
  @titles_used += 1
  "Subject {@titles_used}"
}

fn Record.propose(edit self, members: [TestClient], member: Pick, title: Text, ticks: List<Int>) {
  is_allowed = ticks.all(year => @room[year] > 0) and not @is_taken(title)
  if accepts(is_allowed, () => {
    _ = proposed(members[member], title, ticks.map(it => 2028 + it))
  }) {
    @entries.push(Entry { title, proposer: member, ticks })
  }
}

fn Record.set_ticks(edit self, members: [TestClient], member: Pick, i: Size, ticks: List<Int>) {
  is_allowed = @entries[i].may_be_changed_by(member)
    and ticks.all(year => @room[year] > 0 or @entries[i].ticks.has(year))
  years = ticks.map(it => rows.YearNumber(2028 + it))
  if accepts(is_allowed, () => change_subject(members[member], i + 1, it => { it.years = years })) {
    @entries[i].ticks = ticks
  }
}

fn Record.rename(edit self, members: [TestClient], member: Pick, i: Size) {
  title = rows.Title(@new_title())
  others_voted = [0, 1, 2].any(other => other != member and @entries[i].voters[other])
  is_allowed = @entries[i].may_be_changed_by(member) and (member == 0 or not others_voted)
  if accepts(is_allowed, () => change_subject(members[member], i + 1, it => { it.title = title })) {
    @entries[i].title = title
  }
}

fn Record.relabel(edit self, members: [TestClient], member: Pick, i: Size, theme: Theme) {
  others_voted = [0, 1, 2].any(other => other != member and @entries[i].voters[other])
  is_allowed = @entries[i].may_be_changed_by(member)
    and (member == 0 or not others_voted or theme == @entries[i].theme)
  if accepts(is_allowed, () => change_subject(members[member], i + 1, it => { it.theme = theme })) {
    @entries[i].theme = theme
  }
}

fn Record.merge(edit self, members: [TestClient], member: Pick, duplicate: Size, kept: Size) {
  is_allowed = member == 0
    and duplicate != kept
    and @entries[duplicate].is_proposed()
    and @entries[kept].is_proposed()
  seen = Seen.of(Merge { duplicate: @heading(duplicate + 1), kept: @heading(kept + 1) })
  if not accepts(is_allowed, () => members[member].send(Server.merges.merge(seen))) { return }
  for voter in 0..3 {
    if @entries[duplicate].voters[voter] { @entries[kept].voters[voter] = true }
  }

  @entries[duplicate].voters = [false; 3]
  @entries[duplicate].merged_into = kept + 1
}

fn Record.limit(
  edit self,
  members: [TestClient],
  member: Pick,
  year: Pick,
  theme: Theme,
  limit: Limit?,
) {
  is_allowed = member == 0 and @room[year] > 0
  if accepts(is_allowed, () => set_limit(members[member], 2028 + year, theme, limit)) {
    _ = @limits[year].swap_remove(theme)
    if limit is some(most) { @limits[year][theme] = most }
  }
}

fn Record.announce(edit self, sue: TestClient, year: Pick) {
  before = sue.send(Server.cards.all())
  shown = before.filter(it => it.standing == :planned(2028 + year))
  is_next = @room.find_where(it => it > 0) == year
  if not accepts(is_next and not shown.is_empty(), () => announce_year(sue, 2028 + year)) { return }
  expect planned_after(2028 + year, sue.send(Server.cards.all()))
    == planned_after(2028 + year, before)

  var passed_over = List<Loss>()
  for number, rivals in @losers() {
    entry = @entries[number - 1]
    if not entry.ticks.has(year) { continue }
    limit = Limit.of(shown.count(it => it.theme == entry.theme))
      .map(most => ThemeLimit { theme: entry.theme, most })
    passed_over.push(Loss {
      subject: @heading(number),
      votes: entry.votes(),
      rivals: rivals.map(rival => copy @entries[rival - 1].title),
      limit: if limit?.most == @limits[year].get(entry.theme) { limit } else { none },
    })
  }

  @album.insert(0, (2028 + year, passed_over))
  @room[year] = 0
  for card in shown { @entries[card.number - 1].announced_for = 2028 + year }
}

fn planned_after(year: Int, shown: [Card]) -> List<(Int, Standing)> {
  later = shown.filter(it => it.standing is :planned(planned) and planned > year)
  later.map(it => (it.number, copy it.standing))
}

// ## What members are shown

fn Record.check(self, viewer: TestClient, member: Pick) {
  shown = viewer.send(Server.cards.all())
  @check_cards(shown, member)
  open = [0, 1, 2].filter(year => @room[year] > 0)
  expect viewer.send(Server.years.list()).map(it => (it.year, Int(it.issues), copy it.limits))
    == open.map(year => (2028 + year, @room[year], copy @limits[year]))
  album = viewer.send(Server.album.all())
  expect album.years.map(it => (it.year, losses_in(album, it))) == @album
  expect album.years.all(it => it.limits == @limits[it.year - 2028])

  // The replay ends where the plan is.
  var places = Map<Int, Int>()
  for move in viewer.send(Server.replay.steps()).flat_map(step => copy step.moves) {
    expect places.get(move.number) == move.from
    places[move.number] = move.to
  }

  for card in shown {
    expect places.get(card.number) == if card.standing is :planned(year) { year } else { none }
  }
}

fn Record.check_cards(self, shown: [Card], member: Pick) {
  (ranked, losers) = (@ranked(), @losers())
  admitted = ranked.filter(it => not losers.has(it.number))
  years = earliest_years(@rooms(), admitted)
  expect shown.map(it => it.number).sorted() == List.filled_by(@entries.size, i => Int(i) + 1)
  expect shown.filter(it => it.rank is not none).map(it => (it.rank, it.number, copy it.open_years))
    == List.filled_by(
      ranked.size,
      i => (some(Int(i) + 1), ranked[i].number, ranked[i].years.map(it => 2028 + it)),
    )
  for year, room in @room {
    expect shown.count(it => it.standing == :planned(2028 + year)) <= room
    there = shown.filter(
      it => it.standing == :planned(2028 + year) or it.standing == :announced(2028 + year)
    )
    expect @limits[year].all((theme, most) => there.count(it => it.theme == theme) <= most)
  }

  for card in shown {
    entry = @entries[card.number - 1]
    expect (card.title, card.theme, card.votes, card.has_my_vote)
      == (entry.title, entry.theme, entry.votes(), entry.voters[member])
    if entry.announced_for is some(year) {
      expect card.standing == :announced(year)
    } else if entry.is_withdrawn {
      expect card.standing == :withdrawn
    } else if entry.merged_into is some(kept) {
      expect card.standing == :merged(kept)
    } else if losers.get(card.number) is some(rivals) {
      expect card.standing == :left_out(rivals)
    } else if admitted.find_where(it => it.number == card.number) is some(i) {
      expect card.standing == :planned(2028 + years[i])
    } else {
      expect card.standing == :no_open_year
    }
  }
}

// Four subjects start out competing for three issues. The members take turns to look.
fn play_history(events: [Event]) -> Record {
  var record = Record {}
  play(() => {
    members = [secretary_with_years([1, 1, 1]), joined("ann"), joined("bo")]
    opening: List<Event> = [
      :propose(1, 0, 1), :propose(2, 0, 0), :propose(1, 1, 2), :propose(0, 1, 1),
    ]
    for turn, event in opening + events {
      record.apply(event, members)
      record.check(members[turn % 3], turn % 3)
    }
  })

  record
}

test "any history gives the plan that the rules call for, and keeps what's announced" (
  events: [Event; 32],
) with scenarios {
  set_time_limit(5m)
  _ = play_history(events)
}

// A random history seldom sets a limit that matters, so these start with two.
test "so does any history that starts with limits" (events: [Event; 16]) with scenarios {
  set_time_limit(5m)
  limiting: List<Event> = [
    :resize(0, 1), :resize(1, 2), :limit(0, 0, 0, 1), :limit(0, 1, 0, 1), :propose(2, 0, 1),
    :relabel(2, 4, 1),
  ]
  _ = play_history(limiting + events)
}

// Nor does it often merge subjects that have votes, so these start with any votes and two merges.
test "so does any history that starts with merges" (
  votes: [(Pick, u8); 8],
  merged: [(u8, u8); 2],
  events: [Event; 12],
) with scenarios {
  set_time_limit(5m)
  voting = votes.map(((member, subject)) => Event.set_vote(member, subject, true))
  merging = merged.map(((duplicate, kept)) => Event.merge(0, duplicate, kept))
  _ = play_history(voting + merging + events)
}

test "a chain of merges ends with each voter counted once" with scenarios {
  record = play_history([
    :set_vote(0, 0, true), :set_vote(1, 0, true), :set_vote(1, 1, true), :set_vote(2, 2, true),
    :merge(0, 0, 1), :propose_again(0), :set_vote(0, 1, false), :merge(0, 1, 2), :restart,
    :merge(0, 2, 0), :announce(0),
  ])

  expect record.entries.map(it => (it.merged_into, it.votes()))
    == [(some(2), 0), (some(3), 0), (none, 2), (none, 0), (none, 0)]
  expect record.entries.map(it => it.announced_for) == [none, none, none, none, some(2028)]
}

test "a history in which every kind of step is accepted ends with the album worked out by hand"
    with scenarios {
  record = play_history([
    :withdraw(2, 1), :propose_again(1), :reinstate(0, 1), :withdraw(1, 4), :reinstate(0, 1),
    :set_vote(2, 3, true), :remove(1), :untick(1, 0, 1), :reopen(1, 0), :rename(2, 1),
    :resize(2, 1), :limit(0, 2, 1, 1), :relabel(1, 2, 1), :announce(0), :tick(2, 1, 1),
    :rename(0, 0), :rename(0, 1), :restart, :announce(1), :merge(0, 1, 2),
  ])

  expect record.entries[1].merged_into == 3
  expect record.entries.map(it => it.announced_for) == [some(2028), none, none, some(2029), none]
  expect record.album == [
    (
      2029,
      [
        Loss {
          subject: Heading { number: 2, title: "Subject 7" },
          votes: 0,
          rivals: ["Subject 4"],
        },
      ],
    ),
    (
      2028,
      [
        Loss {
          subject: Heading { number: 2, title: "Subject 5" },
          votes: 0,
          rivals: ["Subject 1"],
        },
      ],
    ),
  ]
}
