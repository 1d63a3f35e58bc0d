// What a request may send as a title, or as a period's or a department's name. The stored types are
// looser, since they have to hold whatever was saved before this rule.
import unicode
import ./locker/state { Name }
import ./timeline { Title }

pub type SentTitle = Title
  where is_readable(it), "must have a visible character, and no control character but white space"

pub type SentName = Name
  where is_readable(it), "must have a visible character, and no control character but white space"

fn is_readable(text: Str) -> Bool {
  text.chars.any(char => not char.is_space() and not is_invisible(char))
    and text.chars.all(char => char.is_space() or unicode.category(char) is not :control)
}

// Unicode's list leaves out the blank Braille cell, and the marks that lay out annotations and
// hieroglyphs.
fn is_invisible(char: Char) -> Bool {
  unicode.is_default_ignorable(char)
    or char is '\u{2800}' | '\u{fff9}'..='\u{fffb}' | '\u{13430}'..='\u{1343f}'
}
