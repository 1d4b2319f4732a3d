// What the server saves, and the rules that every change has to follow. Rows are held in memory,
// and each change is synced to a log on disk before the reply is sent.
part announcement_rules
part ballots

import server/backend { User }
import server/members
import server/saved_state
import server/store
import ./planning
import ./roles { Role }
import ./rows { Remark, Subject, Year }

// A form shows the message that follows the `where`.
pub type UserName = Text
  where not it.is_blank() and it.char_count() <= 100, "Enter a name of up to 100 characters."

pub type State {
  // By user id. Show these to others, and not email addresses.
  pub names: store.Table<Text, UserName> = store.Table(),
  pub years: store.Table<Int, Year> = store.Table(),
  // By number. Subjects are numbered from 1, in the order that they're proposed.
  pub subjects: store.Table<Int, Subject> = store.Table(),
  // By subject and member, so nobody can have two for one subject. Only ballots.stet reads it.
  votes: store.Table<(Int, Text), ()> = store.Table(),
  pub remarks: store.Table<(Int, Text), Remark> = store.Table(),  // by subject and id
}

pub State is store.Tables

pub const database = saved_state.Database<State>.new()

// Users sign in with an email address that they've shown is theirs. Their session is in a cookie.
pub const store_options: saved_state.Options = saved_state.Options {
  members: members.Options {
    token_transport: :cookie,
    names: :confirmed_emails,
    top_role: Role.admin.rank(),  // so that an admin who leaves can be removed by another
  },
}

pub State is saved_state.Stored {
  keeps_members = true
  keeps_jobs = true
  staff_role = Role.secretary.rank()  // The lowest rank for an export that takes `Staff`.

  // This runs after every change, and nothing is saved if a rule is broken. A rule that's followed
  // by `proved require` is also proved for every mutation, including any that's added later.
  fn rules(before: State, after: State, edit tx: saved_state.Tx) {
    State { names, years, subjects, votes, remarks } = after
    is_secretary = tx.role >= Role.secretary.rank()

    only_own_name = names.all_changes(before.names, (member_id, _, _) => member_id == tx.user_id)
    tx.guard_rule("only the secretary can set someone else's name", only_own_name or is_secretary)

    years_are_secretarys = years.all_changes(before.years, (_, _, _) => is_secretary)
    kept_secretary = tx.keeps_rule("only the secretary can change a year", years_are_secretarys)
    proved require kept_secretary

    // Ties go to the lower number, so nobody may slip a subject in ahead of the others.
    keeps_origin = subjects.all_changes(before.subjects, (number, was, now) => match (was, now) {
      (_, none) => false
      (none, some(added)) => added.proposer_id == tx.user_id and number > before.subjects.size()
      (some(earlier), some(later)) => later.proposer_id == earlier.proposer_id
    })

    kept_origin = tx.keeps_rule("a subject keeps its proposer and its place in line", keeps_origin)
    proved require kept_origin

    only_own_subjects = subjects.all_old_rows(
      before.subjects,
      subject => is_secretary or subject.proposer_id == tx.user_id,
    )
    kept_own_subjects =
      tx.keeps_rule("only its proposer or the secretary can change a subject", only_own_subjects)
    proved require kept_own_subjects

    only_own_remarks = remarks.all_changes(before.remarks, (_, was, now) => match (was, now) {
      (none, some(added)) => added.author_id == tx.user_id
      (some(deleted), none) => deleted.author_id == tx.user_id or is_secretary
      else => false
    })

    tx.guard_rule("a remark is its author's, but the secretary can delete it", only_own_remarks)

    only_own_votes = votes.all_changes(before.votes, (key, _, _) => key.1 == tx.user_id)
    kept_own_votes = tx.keeps_rule("only a member can cast or take back their vote", only_own_votes)
    proved require kept_own_votes

    only_while_proposed = votes.all_changes(before.votes, (key, _, _) => {
      before.subjects.get(key.0)?.status == :proposed
    })

    kept_voting =
      tx.keeps_rule("voting ends when a subject is announced or withdrawn", only_while_proposed)
    proved require kept_voting

    years_are_final = years.all_old_rows(before.years, year => year.announcement is none)
    kept_years = tx.keeps_rule("an announced year never changes", years_are_final)
    proved require kept_years

    subjects_are_final =
      subjects.all_old_rows(before.subjects, subject => subject.status is not :announced(_))
    kept_subjects = tx.keeps_rule("an announced subject never changes", subjects_are_final)
    proved require kept_subjects

    kept_lineups = tx.keeps_rule(
      "a year only gains subjects as it's announced",
      joins_only_at_announcement(before, after),
    )
    proved require kept_lineups

    tx.guard_rule("years are announced one at a time, in order", years_go_in_order(before, after))
    tx.guard_rule("what's announced is what the plan had", announces_the_plan(before, after))
  }
}
