// Finding a plan by a piece of its title.
import unicode
import server/http

pub type Phrase = Text where it.char_count() <= 200, "must have at most 200 characters"

// This is apart from `paging.Wanted`, so that a list that can't be searched ignores `q`.
pub data Query is http.Query { q: Phrase = "" }

pub type Search { key: Text }

// A key has no case, and no spaces at either end.
pub fn Search.new(phrase: Str) -> Search { Search { key: unicode.name_key(phrase) } }

pub fn Search.is_blank(self) -> Bool { @key.is_empty() }

pub fn Search.matches(self, title: Str) -> Bool {
  @is_blank() or contains_letters(unicode.name_key(title), @key)
}

// Like `contains`, but `part` can't stop between a letter and its accent. Even in a key, some
// accented letters are two characters, as "x̄" is.
fn contains_letters(text: [u8], part: [u8]) -> Bool {
  var rest = text
  while rest.find_bytes(part) is some(at) {
    gap = gap_before_accent(rest[at + part.size..]) else return true
    rest = rest[at + gap + 1..]  // A match that ended in the gap would meet the same accent.
  }

  false
}

// The size of the invisible characters before the text's first visible one, if that's an accent.
fn gap_before_accent(text: [u8]) -> Int? {
  var gap = 0
  loop {
    (char, size) = try text.decode_char(gap)
    if not unicode.is_default_ignorable(char) {
      return if is_accent(char) { gap } else { none }
    }

    gap += size
  }
}

// Unicode counts the two voicing marks of half-width kana as letters.
fn is_accent(char: Char) -> Bool {
  unicode.category(char) is :nonspacing_mark or char is '\u{ff9e}' | '\u{ff9f}'
}
