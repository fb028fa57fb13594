// How text that people type looks on a page. This goes by the characters, and not by any font.
import unicode

// U+2800 is a Braille cell with no dots.
fn is_gap(c: Char) -> Bool { c.is_space() or c == '\u{2800}' }

// U+FFF9 to U+FFFC stand for notes and objects that didn't come along with copied text.
fn is_hidden(c: Char) -> Bool {
  is_control = c is '\u{0}'..='\u{1f}' | '\u{7f}'..='\u{9f}' and not is_gap(c)
  is_control or unicode.is_default_ignorable(c) or c is '\u{fff9}'..='\u{fffc}'
}

pub fn can_be_seen(text: Str) -> Bool {
  not unicode.trim_where(text, c => is_gap(c) or is_hidden(c)).is_empty()
}

// Texts have the same spelling if they differ only in case or in spaces, since a page draws any run
// of those as one.
pub fn spelling(text: Str) -> Text { unicode.name_key(unicode.words(text).join(" ")) }

// The same, with any gap taken for a space, and without the hidden characters.
pub fn appearance(text: Str) -> Text {
  drawn = unicode.split_where(text, is_hidden).join("")
  spelling(unicode.split_where(drawn, is_gap).join(" "))
}
