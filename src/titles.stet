// A plan's or an activity's title, and a period's or a department's name.
import unicode

// These two are stored, so they have to allow all that any build has saved. Tightening either one
// shuts old data out. To refuse more, tighten the two below them.
pub type Title = Text
  where not unicode.trim(it).is_empty() and it.char_count() <= 200, "must have 1 to 200 characters"

pub type Name = Text
  where not unicode.trim(it).is_empty() and it.char_count() <= 100, "must have 1 to 100 characters"

// What a request may send.
pub type TitleInput = Title
  where is_readable(it), "must have a visible character, and no control character but white space"

pub type NameInput = Name
  where is_readable(it), "must have a visible character, and no control character but white space"

fn is_readable(text: Str) -> Bool {
  text.chars.any(char => not char.is_space() and not is_invisible(char))
    and text.chars.all(char => char.is_space() or unicode.category(char) is not :control)
}

// Unicode's list leaves out the blank Braille cell, and the marks that lay out annotations and
// hieroglyphs.
fn is_invisible(char: Char) -> Bool {
  unicode.is_default_ignorable(char)
    or char is '\u{2800}' | '\u{fff9}'..='\u{fffb}' | '\u{13430}'..='\u{1343f}'
}
