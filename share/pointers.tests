import ./schedules { Line }
import ./testing/examples { december }
import ./warnings { Warning }

fn entry(id: Str, class: Class, date: Date?, warning: Warning? = none) -> Entry {
  Entry { line: Line { id, name: id, class, date }, warning }
}

test "a line with no date, or with any warning, points to the cheapest class that will do" {
  for unusable in [entry("a", :economy, none)]
      + Warning.all.map(it => entry("a", :economy, december(20), it)) {
    entries = [
      entry("a", :express, december(12)),
      entry("a", :standard, december(14)),
      copy unusable,
    ]
    expect for_entry(entries, unusable, december(12))
      == Pointer { class: :standard, date: december(14) }
    expect for_entry(entries, unusable, december(15)) is none
  }
}

test "a line never points to another destination" {
  entries = [entry("a", :standard, december(8)), entry("b", :express, december(22))]
  expect for_entry(entries, entries[0], december(9)) is none
}
