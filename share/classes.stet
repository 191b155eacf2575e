// The classes of mail that the counter sells, from cheapest to dearest.

pub table Class | title: Str {
  economy       | "Economy"
  standard      | "Standard"
  express       | "Express"
}

pub fn Class.is_cheaper_than(self, other: Class) -> Bool {
  claim result
    == ((self == :economy and other != :economy) or (self == :standard and other == :express))

  Int(self) < Int(other)
}

// A line's name in full, as in "France Express".
pub fn title(name: Str, class: Class, has_only_standard: Bool) -> Text {
  if has_only_standard { Text(name) } else { "{name} {class.title}" }
}
