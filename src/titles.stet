// How a subject's title is tidied, and when two count as the same.
import unicode
import ./rows { Title }

// Removes stray spaces, control characters and changes of direction, which would also turn round
// the sentence that the title is in. Returns none if nothing that can be seen is left.
pub fn tidied(title: Str) -> Title? {
  var safe = ""
  for char in title.chars {
    if char.is_space() or not char.is_unsafe_to_print() { safe.push_char(char) }
  }

  if key_of(safe).is_empty() { return none }
  Title.of(unicode.words(safe).join(" "))
}

// Two titles count as the same if they have the same key. It ignores case, spaces, characters that
// can't be seen, and which kind of quote or dash was typed.
pub fn key_of(title: Str) -> Text {
  // NFKC would take ´ for an accent and split a double prime in two, so the marks go first. It can
  // also bring out new ones, as from a fullwidth quote.
  unicode.name_key(plain(unicode.nfkc(plain(title))))
}

fn plain(title: Str) -> Text {
  var seen = ""
  for char in title.chars {
    if is_quote(char) {
      seen.push('\'')
    } else if is_dash(char) {
      seen.push('-')
    } else if not is_unseen(char) {
      seen.push_char(char)
    }
  }

  seen
}

table is_quote(char: Char) -> Bool {
  '\'' or '"'                                => true
  '\u{2018}'..='\u{201f}' or '\u{2e42}'      => true  // curly and low
  '«' or '»' or '\u{2039}' or '\u{203a}'     => true  // angled
  '\u{300c}'..='\u{300f}'                    => true  // corner brackets
  '\u{301d}'..='\u{301f}'                    => true  // other East Asian quotes
  '\u{275b}'..='\u{2760}'                    => true  // curly ornaments
  '\u{1f676}'..='\u{1f678}'                  => true  // sans-serif ornaments
  '\u{276e}' or '\u{276f}'                   => true  // angled ornaments
  '\u{2bb}'..='\u{2bd}' or '\u{2ee}'         => true  // apostrophes that are letters
  '\u{55a}' or '\u{7f4}' or '\u{7f5}'        => true  // other alphabets' apostrophes
  '`' or '\u{b4}' or '\u{384}' or '\u{1ffd}' => true  // accents that stand alone
  '\u{2032}'..='\u{2037}' or '\u{2057}'      => true  // primes
  '\u{2b9}' or '\u{2ba}'                     => true  // primes that are letters
  else                                       => false
}

table is_dash(char: Char) -> Bool {
  '\u{2212}' or '\u{2d7}' or '\u{2796}' => true  // minus signs
  '\u{2043}' or '\u{2053}'              => true  // the hyphen bullet and the swung dash
  else                                  => unicode.category(char) is :dash_punctuation
}

// U+2800 is the Braille cell with no dots.
fn is_unseen(char: Char) -> Bool {
  char.is_space()
    or char == '\u{2800}'
    or unicode.category(char) is :space_separator
    or char.is_unsafe_to_print()
    or unicode.is_default_ignorable(char)
}
