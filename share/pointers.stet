// Tells a visitor who can't use a date which other class would still do.
import time { Date }
import ./classes { Class }
import ./display { Entry }
import ./schedules { LineId }

pub data Pointer { class: Class, date: Date }

// `today` is the date on the reader's device, and hasn't passed.
pub fn is_usable(entry: Entry, today: Date) -> Bool {
  claim result
    == (entry.warning is none
      and entry.line.date is some(date)
      and date.day_number() >= today.day_number())

  entry.warning is none
    and entry.line.date is some(date)
    and date.day_number() >= today.day_number()
}

// `entries` are all of the edition's, in any order.
pub fn for_entry(entries: [Entry], entry: Entry, today: Date) -> Pointer? {
  spec has_other = any it in entries { it.line.id == entry.line.id and is_usable(it, today) }
  claim (result is not none) == (has_other and not is_usable(entry, today))

  // It repeats a usable line of the same destination, and none of those is cheaper.
  claim if result is some(pointer) {
    any it in entries {
      it.line.id == entry.line.id
        and it.line.class == pointer.class
        and it.line.date == pointer.date
        and is_usable(it, today)
    }
  }

  claim every it in entries {
    if result is some(pointer) and it.line.id == entry.line.id and is_usable(it, today) {
      not it.line.class.is_cheaper_than(pointer.class)
    }
  }

  if is_usable(entry, today) { return none }
  usable = entries.filter(it => it.line.id == entry.line.id and is_usable(it, today))
  cheapest = try usable.min_by(it => Int(it.line.class))
  Pointer { class: cheapest.line.class, date: try cheapest.line.date }
}

pub fn by_line(entries: [Entry], today: Date) -> Map<LineId, Pointer> {
  claim every line, pointer in result {
    any entry in entries {
      entry.line.line_id() == line and for_entry(entries, entry, today) == pointer
    }
  }

  claim every entry in entries {
    if for_entry(entries, entry, today) is not none { result.has(entry.line.line_id()) }
  }

  var found = Map<LineId, Pointer>()
  for entry in entries {
    if for_entry(entries, entry, today) is some(pointer) { found[entry.line.line_id()] = pointer }
  }

  found
}
