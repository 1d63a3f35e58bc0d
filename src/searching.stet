// Finding a plan by a piece of its title.
import unicode
import server/http

pub type Phrase = Text where it.char_count() <= 200, "must have at most 200 characters"

// This is apart from `paging.Wanted`, so that a list that can't be searched ignores `q`.
pub data Query is http.Query { q: Phrase = "" }

pub type Search { key: Text }

// A key has no case, and no spaces at either end.
pub fn Search.new(phrase: Str) -> Search { Search { key: unicode.name_key(phrase) } }

pub fn Search.is_blank(self) -> Bool { @key.is_empty() }

pub fn Search.matches(self, title: Str) -> Bool {
  @is_blank() or contains_letters(unicode.name_key(title), @key)
}

// Like `contains`, but `part` can't stop between a letter and its accent. Even in a key, some
// accented letters are two characters, as "x̄" is.
fn contains_letters(text: [u8], part: [u8]) -> Bool {
  var rest = text
  while rest.find_bytes(part) is some(at) {
    if not starts_with_accent(rest[at + part.size..]) { return true }
    rest = rest[at + 1..]
  }

  false
}

fn starts_with_accent(text: [u8]) -> Bool {
  text.decode_char(0) is some(('\u{300}'..='\u{36f}', _))  // Combining Diacritical Marks
}
