// Compares names as someone reading the page would.
import unicode

// A page draws any run of spaces as one, and doesn't draw a character such as a soft hyphen at all.
pub fn key_of(name: Str) -> Text {
  seen = unicode.split_where(name, unicode.is_default_ignorable).join("")
  unicode.name_key(unicode.words(seen).join(" "))
}

pub fn are_alike(one: Str, other: Str) -> Bool { one == other or key_of(one) == key_of(other) }
