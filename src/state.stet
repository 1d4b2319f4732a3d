// What the server saves, and the rules that every change has to follow. Rows are held in memory,
// and each change is synced to a log on disk before the reply is sent.
part ballots
part rules/permissions
part rules/merges
part rules/votes
part rules/announcements
part rules/details
part rules/daily_limits
part rules/invariants

import server/backend { User }
import server/members
import server/saved_state
import server/store
import ./planner { Plan }
import ./planning
import ./prospects
import ./roles { Role }
import ./rows { Heading, PassedOver, Remark, Subject, Year }
import ./titles

// A form shows the message that follows the `where`.
pub type UserName = Text
  where not it.is_blank() and it.char_count() <= 100, "Enter a name of up to 100 characters."

pub type State {
  // By user id. Show these to others, and not email addresses.
  pub names: store.Table<Text, UserName> = store.Table(),
  pub years: store.Table<Int, Year> = store.Table(),
  // By number. Subjects are numbered from 1, in the order that they're proposed.
  pub subjects: store.Table<Int, Subject> = store.Table(),
  // By subject and member, so nobody can have two for one subject. See ballots.stet.
  votes: store.Table<(Int, Text), ()> = store.Table(),
  pub remarks: store.Table<(Int, Text), Remark> = store.Table(),  // by subject and id
}

pub State is store.Tables

pub fn State.is_open(self, year: Int) -> Bool {
  @years.get(year) is some(row) and row.announcement is none
}

pub fn State.is_announced(self, year: Int) -> Bool {
  @years.get(year) is some(row) and row.announcement is not none
}

pub fn State.is_under_consideration(self, number: Int) -> Bool {
  @subjects.get(number)?.status == :proposed
}

pub const database = saved_state.Database<State>.new()

// Users sign in with an email address that they've shown is theirs. Their session is in a cookie.
pub const store_options: saved_state.Options = saved_state.Options {
  members: members.Options {
    token_transport: :cookie,
    names: :confirmed_emails,
    top_role: Role.admin.rank(),  // so that an admin who leaves can be removed by another
  },
}

pub State is saved_state.Stored {
  keeps_members = true
  keeps_jobs = true
  staff_role = Role.secretary.rank()  // The lowest rank for an export that takes `Staff`.

  // This runs after every change. If a rule is broken, nothing is saved, and the first such rule is
  // reported. Each topic has a file in rules/, which starts with its list. A rule that's followed
  // by `proved require` is also proved for every mutation, including any that's added later.
  fn rules(before: State, after: State, edit tx: saved_state.Tx) {
    // A new table won't compile until it's listed here, and so has been given some thought.
    State { names: _, years: _, subjects: _, votes: _, remarks: _ } = after

    check_permissions(before, after, edit tx)
    check_merges(before, after, edit tx)
    check_votes(before, after, edit tx)
    check_announcements(before, after, edit tx)
    check_details(before, after, edit tx)
    check_daily_limits(before, after, edit tx)

    // This stays here, since a function only passes its helpers' `proved require` lines on to each
    // mutation if it has one of its own.
    if not tx.skips_proof {
      proved require if before.is_valid() { new_subjects_come_last(before, after) }
    }
  }

  // rules/invariants.stet has what each of these asks.
  fn invariants(before: State, after: State, edit checks: saved_state.Checks) {
    checks.guard_rule(
      "an announced year has a subject, and no more than it has issues",
      lineups_fit(before, after),
    )
    checks.guard_rule(
      "an announced year has no more of a theme than its limit",
      lineups_keep_limits(before, after),
    )

    kept_numbers = checks.keeps_rule(
      "subjects are numbered from 1, with no gaps",
      numbers_have_no_gaps(before, after),
    )
    proved require kept_numbers

    is_in_order = announced_years_come_first(after)
    checks.guard_rule("no open year comes before an announced one", is_in_order)
    is_ticked = announced_where_ticked(before, after)
    checks.guard_rule(
      "a subject is only announced for an announced year that's ticked for it",
      is_ticked,
    )

    // The first two terms are steps toward the third.
    proved require if before.is_valid() and checks.have_passed() {
      is_in_order and is_ticked and after.is_valid()
    }
  }
}
