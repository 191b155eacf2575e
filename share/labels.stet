// Compares names as someone reading the page would.
import text_search
import unicode

// A page draws any run of spaces as one, and doesn't draw a character such as a soft hyphen at all.
pub fn key_of(name: Str) -> Text {
  seen = unicode.split_where(name, unicode.is_default_ignorable).join("")
  unicode.name_key(unicode.words(seen).join(" "))
}

pub fn are_alike(one: Str, other: Str) -> Bool { one == other or key_of(one) == key_of(other) }

pub fn is_found_by(name: Str, search: Str) -> Bool {
  unicode.words(search).all(word => text_search.contains(name, word))
}

// Picks what a poster's line has become, or what it was. A visitor only sees names, so whatever has
// the name comes first, and the id only follows a renaming. It also tells namesakes apart.
pub fn counterpart<T: Copy>(items: [T], has_name: fn(T) -> Bool, has_id: fn(T) -> Bool) -> T? {
  items.first_where(it => has_id(it) and has_name(it))
    else items.first_where(has_name)
    else items.first_where(has_id)
}
