// Who may do what. Queries and mutations get their rows from these functions, and don't test the
// user themselves. Exports that only the secretary may call take `Staff` in place of `User`.
import calls
import ./rows { Subject, Year }
import ./state { State }

// Returns a year that can still be changed.
pub fn open_year(db: State, year: Int) -> Year {
  db.years.get(year) else fail calls.not_found("{year} is no longer being planned.")
}

// Every member may see every subject.
pub fn subject(db: State, number: Int) -> Subject {
  db.subjects.get(number) else fail calls.not_found("There's no such subject.")
}
