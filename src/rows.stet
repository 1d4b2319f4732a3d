// The rows that the server saves. A form shows the message that follows each `where`.

pub type YearNumber = Int where 1000 <= it <= 9999, "Enter a year with four digits."
pub type IssueCount = Int where 1 <= it <= 12, "A year has from 1 to 12 issues."

pub data Year { issues: IssueCount }
