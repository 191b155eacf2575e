// Compares, orders and finds names as someone reading the page would.
import text_search
import unicode
import extra/text_order

// A page draws any run of spaces as one, and doesn't draw a character such as a soft hyphen at all.
pub fn key_of(name: Str) -> Text {
  seen = unicode.split_where(name, unicode.is_default_ignorable).join("")
  unicode.name_key(unicode.words(seen).join(" "))
}

pub fn are_alike(one: Str, other: Str) -> Bool { one == other or key_of(one) == key_of(other) }

// Where a reader would look for a name. Accents and leading zeros only break a tie.
pub fn alphabetical(name: Str) -> (Text, Text) {
  as_read = key_of(name)
  (text_order.sort_key(as_read), as_read)
}

pub fn is_found_by(name: Str, search: Str) -> Bool {
  unicode.words(search).all(word => text_search.contains(name, word))
}

// Finds what a poster's line has become, or what it was. A visitor only sees names, so whatever has
// the name comes first, and the id only follows a renaming. It also tells namesakes apart. Only an
// item that `fits` is picked, but one that doesn't can still have the name.
pub fn counterpart<T: Copy>(
  items: [T],
  name: Str,
  name_of: fn(T) -> Str,
  has_id: fn(T) -> Bool,
  fits: fn(T) -> Bool,
) -> T? {
  by_id = items.first_where(it => has_id(it) and fits(it))
    else return items.first_where(it => fits(it) and are_alike(name_of(it), name))
  if are_alike(name_of(by_id), name) { return by_id }

  name_key = key_of(name)
  namesakes = items.filter(it => key_of(name_of(it)) == name_key)
  if namesakes.is_empty() { by_id } else { namesakes.first_where(fits) }
}
