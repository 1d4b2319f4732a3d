// The discussion under each subject.
import server/backend { Tx, User }
import ./access
import ./account
import ./rows { Remark }
import ./state { State }

pub type RemarkText = rows.RemarkText

pub data ListedRemark { key id: Text, author: Text, at: Moment, text: Text, may_delete: Bool }

// Gives the oldest first.
export query list(user: User, db: State, number: Int) -> List<ListedRemark> {
  _ = access.subject(db, user, number, :read)
  db.remarks.all().under(number).map(row => ListedRemark {
    id: row.key().1,
    author: account.name_of(db, row.value().author_id),
    at: row.value().at,
    text: row.value().text,
    may_delete: access.may_delete_remark(user, row.value()),
  })
}

export mutation add(user: User, edit db: State, edit tx: Tx, number: Int, text: RemarkText) {
  _ = access.subject(db, user, number, :read)
  db.remarks.insert((number, tx.new_id()), Remark { author_id: user.id, at: tx.now, text })
}

// A remark is never edited, so its id is enough to say what was seen.
export mutation delete(user: User, edit db: State, number: Int, id: Text) {
  access.check_may_delete_remark(user, db.remarks.get((number, id)) else return)
  db.remarks.remove((number, id))
}
