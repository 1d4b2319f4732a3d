// How a subject's title is tidied, and when two count as the same.
import unicode
import ./rows { Title }

// Removes stray spaces. Returns none if nothing is left.
pub fn tidied(title: Str) -> Title? { Title.of(unicode.words(title).join(" ")) }

// Two titles count as the same if they have the same key.
pub fn key_of(title: Str) -> Text { unicode.name_key(title) }
