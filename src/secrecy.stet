// Proves that no query says who cast a vote. Each function here asks the same thing of two States
// that differ only in which other members voted, and claims that the replies or the refusals are
// the same. Nothing calls this code. Add each new query that reads the State.
import calls { CallError }
import error
import server/backend { Now, Staff, User }
import ./access
import ./account
import ./album
import ./announcements
import ./cards
import ./dossier
import ./moves
import ./planner { Plan }
import ./planning
import ./remarks
import ./replay
import ./state { State }
import ./years

pub fn cards_keep_it(one: State, other: State, user: User) -> ProofOnly<Bool> fails nothing {
  proved require one.looks_the_same_to(user, other)
  claim result

  plan = same_plan(one, other)
  first = cards.all(user, one) catch _ { return proof_only(false) }
  second = cards.all(user, other) catch _ { return proof_only(false) }
  proof cards.same_cards(one, other, user, plan, first, second)
  proof_only(first == second)
}

pub fn dossiers_keep_it(one: State, other: State, user: User, number: Int) -> ProofOnly<Bool>
    fails nothing {
  proved require one.looks_the_same_to(user, other)
  claim result

  plan = same_plan(one, other)
  may_relabel = (access.may_relabel(one, user, number), access.may_relabel(other, user, number))
  rooms = (planning.open_rooms(one), planning.open_rooms(other))
  prove may_relabel.0 == may_relabel.1 and identical(rooms.0, rooms.1)
  outlook = dossier.outlook_of(number, plan, rooms.0)
  first = outcome(() => dossier.of(user, one, number))
  second = outcome(() => dossier.of(user, other, number))
  prove (first is :replied(_)) == (second is :replied(_))
  prove if first is not :replied(_) { identical(first, second) }
  prove if first is :replied(a) { identical(a.outlook, outlook) }
  prove if second is :replied(b) { identical(b.outlook, outlook) }
  prove if first is :replied(a) and second is :replied(b) { identical(a, b) }
  proof_only(identical(first, second))
}

pub fn replays_keep_it(one: State, other: State, user: User) -> ProofOnly<Bool> fails nothing {
  proved require one.has_same_totals(other)
  claim result

  plan = same_plan(one, other)
  rooms = (planning.open_rooms(one), planning.open_rooms(other))
  prove identical(rooms.0, rooms.1)
  steps = moves.steps_of(plan, rooms.0)
  first = outcome(() => replay.steps(user, one))
  second = outcome(() => replay.steps(user, other))
  prove first is :replied(a) and identical(a, steps)
  prove second is :replied(b) and identical(b, steps)
  proof_only(identical(first, second))
}

pub fn previews_keep_it(one: State, other: State, staff: Staff, year: Int) -> ProofOnly<Bool>
    fails nothing {
  proved require one.has_same_totals(other)
  claim result

  _ = same_plan(one, other)
  first = outcome(() => announcements.preview(staff, one, year))
  second = outcome(() => announcements.preview(staff, other, year))
  proof_only(identical(first, second))
}

pub fn the_rest_keep_it(
  one: State,
  other: State,
  user: User,
  staff: Staff,
  number: Int,
  now: Now,
) -> ProofOnly<Bool> fails nothing {
  proved require one.has_same_totals(other)
  claim result

  first = (
    outcome(() => account.my_name(user, one)),
    outcome(() => album.all(user, one)),
    outcome(() => remarks.list(user, one, number)),
    outcome(() => years.list(user, one)),
    outcome(() => years.latest(staff, one)),
    outcome(() => years.limit_fields(staff, one, number)),
    outcome(() => years.ruled_out_by(staff, one, now, number)),
  )
  second = (
    outcome(() => account.my_name(user, other)),
    outcome(() => album.all(user, other)),
    outcome(() => remarks.list(user, other, number)),
    outcome(() => years.list(user, other)),
    outcome(() => years.latest(staff, other)),
    outcome(() => years.limit_fields(staff, other, number)),
    outcome(() => years.ruled_out_by(staff, other, now, number)),
  )
  proof_only(identical(first, second))
}

// The lemma is only about calls that return, so this makes them both.
fn same_plan(one: State, other: State) -> Plan {
  proved require one.has_same_totals(other)
  claim identical(result, planning.current_plan(one))
  claim identical(result, planning.current_plan(other))

  (plan, _) = (planning.current_plan(one), planning.current_plan(other))
  proof planning.plan_needs_only_totals(one, other)
  plan
}

type Outcome<T> = replied(T) | refused(CallError) | failed(error.Error)

fn outcome<T>(query: fn() -> T fails CallError | error.Error) -> Outcome<T> {
  :replied(query() catch failure {
    return match failure {
      CallError(refusal) => :refused(refusal)
      error.Error(cause) => :failed(cause)
    }
  })
}
