// How a subject's title is tidied, and when two count as the same.
import unicode
import ./rows { Title }

// Removes stray spaces, control characters and changes of direction, which would also turn round
// the sentence that the title is in. Returns none if nothing that can be seen is left.
pub fn tidied(title: Str) -> Title? {
  var safe = ""
  for char in title.chars {
    if char.is_space() or not char.is_unsafe_to_print() { safe.push_char(char) }
  }

  if key_of(safe).is_empty() { return none }
  Title.of(unicode.words(safe).join(" "))
}

// Two titles count as the same if they have the same key. It ignores case, spacing, characters that
// can't be seen, and the differences between keyboards, such as a curly apostrophe.
pub fn key_of(title: Str) -> Text {
  var seen = ""
  for char in unicode.nfkc(title).chars {
    if char.is_space() or not (char.is_unsafe_to_print() or unicode.is_default_ignorable(char)) {
      seen.push_char(plain(char))
    }
  }

  unicode.name_key(unicode.words(seen).join(" "))
}

fn plain(char: Char) -> Char {
  match char {
    '‘' | '’' | '‚' | 'ʼ' => '\''
    '“' | '”' | '„' => '"'
    else => if unicode.category(char) is :dash_punctuation { '-' } else { char }
  }
}
