// How text that people type looks on a page.
import unicode

// Texts have the same spelling if they differ only in case or in spaces, since a page draws any run
// of those as one.
pub fn spelling(text: Str) -> Text { unicode.name_key(unicode.words(text).join(" ")) }

// The same, without the characters that a page doesn't draw.
pub fn appearance(text: Str) -> Text {
  spelling(unicode.split_where(text, unicode.is_default_ignorable).join(""))
}
