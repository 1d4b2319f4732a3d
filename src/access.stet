// Who may do what. Queries and mutations get their rows from these functions, and don't test the
// user themselves. Exports that only the secretary may call take `Staff` in place of `User`.
import calls
import server/backend { User }
import ./roles { Role }
import ./rows { Remark, Status, Subject, Year }
import ./state { State }

fn is_secretary(user: User) -> Bool { user.role >= Role.secretary.rank() }

// Returns a year that can still be changed.
pub fn open_year(db: State, year: Int) -> Year {
  saved = db.years.get(year) else fail calls.not_found("{year} isn't being planned.")
  if saved.announcement is not none { fail calls.forbidden("{year} has already been announced.") }
  saved
}

// ## Subjects

pub type SubjectAction = read | vote | revise | withdraw | reinstate | merge
type Relation = secretary | proposer | other_member

// The first row that matches wins.
table subject_rules(action: SubjectAction, status: Status, who: Relation) -> Str? {
  :read      | _             | _                       => none
  _          | :announced(_) | _                       => "That subject has been announced, so it's final."
  _          | :merged(_)    | _                       => "That subject has been merged."
  :reinstate | :withdrawn    | :secretary              => none
  :reinstate | :withdrawn    | _                       => "Only the secretary can reinstate a subject."
  :reinstate | _             | _                       => "That subject isn't withdrawn."
  _          | :withdrawn    | _                       => "That subject has been withdrawn."
  :vote      | _             | _                       => none
  :merge     | _             | :secretary              => none
  :merge     | _             | _                       => "Only the secretary can merge subjects."
  _          | _             | :secretary or :proposer => none
  _          | _             | :other_member           => "Only its proposer or the secretary can change a subject."
}

// Returns why `user` may not do this, or none if they may. The screens ask this too, so that they
// offer only what the server would allow.
pub fn subject_refusal(user: User, saved: Subject, action: SubjectAction) -> Str? {
  who: Relation = if is_secretary(user) {
    :secretary
  } else if saved.proposer_id == user.id {
    :proposer
  } else {
    :other_member
  }

  subject_rules(action, saved.status, who)
}

pub fn subject(db: State, user: User, number: Int, action: SubjectAction) -> Subject {
  saved = db.subjects.get(number) else fail calls.not_found("There's no such subject.")
  reason = subject_refusal(user, saved, action) else return saved

  // Someone whose screen is out of date needs to know where to go instead.
  if saved.status is :merged(kept) {
    kept_title = db.subjects.get(kept)?.details.title else panic("a subject is never deleted")
    fail calls.forbidden("“{saved.details.title}” has been merged into “{kept_title}”.")
  }

  fail calls.forbidden(reason)
}

// A proposer can't gather votes for one subject, and then turn it into another, or dodge a limit by
// changing its theme. So this covers both its title and its theme.
pub fn may_relabel(db: State, user: User, number: Int) -> Bool {
  is_secretary(user) or db.votes_for(number) == Int(db.has_vote_from(user, number))
}

// ## Remarks

pub fn may_delete_remark(user: User, saved: Remark) -> Bool {
  saved.author_id == user.id or is_secretary(user)
}

pub fn check_may_delete_remark(user: User, saved: Remark) {
  if not may_delete_remark(user, saved) {
    fail calls.forbidden("Only its author or the secretary can delete a remark.")
  }
}
