// Dates and lists, as they're written in a sentence.
import locale
import time

// The date where the reader is.
pub fn day_of(moment: Moment) -> Text {
  locale.date(locale.local_date(moment) else time.date(moment))
}

// Joins items as a sentence would, as in "2028, 2029 and 2030".
fn in_words(items: [Text], last_link: Str = "and") -> Text {
  last = items.last() else return ""
  if items.size == 1 { return last }
  "{items[..items.size - 1].join(", ")} {last_link} {last}"
}

pub fn years_in_words(years: [Int], last_link: Str = "and") -> Text {
  in_words(years.map(year => "{year}"), last_link: last_link)
}

// A title may have a comma or an "and" of its own, so each is quoted.
pub fn titles_in_words(titles: [Text]) -> Text { in_words(titles.map(title => "“{title}”")) }

expect in_words([]) == "" and years_in_words([2028]) == "2028"
expect years_in_words([2028, 2029, 2031], last_link: "or") == "2028, 2029 or 2031"
