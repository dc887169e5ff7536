// People tell drains apart, and each other, by name.
import unicode

// Two names have the same key if they differ only in their case, their spacing, or characters that
// can't be seen. Letters that only look alike, such as a Latin and a Cyrillic A, still differ.
pub fn key_of(name: Str) -> Text {
  visible = unicode.split_where(name, unicode.is_default_ignorable).join("")
  unicode.name_key(unicode.words(unicode.nfkc(visible)).join(" "))
}
