// A published poster, laid out for visitors.
import time { Date }
import ./moves { Move }
import ./schedules { Line, Season }
import ./warnings { Warning }

// `change` is there if an earlier edition had a different date.
pub data Entry { line: Line, change: Move? = none, warning: Warning? = none }
pub data Group { date: Date?, entries: List<Entry> }

pub data Display {
  number: Int,
  published_at: Moment,
  season: Season,
  notice: Text,
  groups: List<Group>,
}

pub spec fn is_in_date_order(groups: [Group]) -> Bool {
  every i in 0..groups.size {
    every j in 0..i { comes_before(groups[j].date, groups[i].date) }
  }
}

spec fn comes_before(first: Date?, second: Date?) -> Bool {
  earlier = first else return false
  later = second else return true
  earlier.day_number() < later.day_number()
}

// Gives a group for each date, earliest first. The destinations that have no date come last.
pub fn group_by_date(entries: [Entry]) -> List<Group> {
  claim every entry in entries {
    any group in result { group.date == entry.line.date }
  }

  claim every group in result {
    group.entries == entries.filter(entry => entry.line.date == group.date)
      and not group.entries.is_empty()
  }

  claim every i in 0..result.size {
    every j in 0..i { result[j].date != result[i].date }
  }

  claim is_in_date_order(result)

  dates_in_order(entries)
    .map(date => Group { date, entries: entries.filter(entry => entry.line.date == date) })
}

fn dates_in_order(entries: [Entry]) -> List<Date?> {
  claim every entry in entries { result.has(entry.line.date) }
  claim every date in result { entries.any(entry => entry.line.date == date) }
  claim every i in 0..result.size {
    every j in 0..i { comes_before(result[j], result[i]) }
  }

  var dates = List<Date?>()
  for entry in entries {
    invariant every i in 0..dates.size {
      every j in 0..i { dates[j] != dates[i] }
    }

    if not dates.has(entry.line.date) { dates.push(entry.line.date) }
  }

  dates.sorted_by(date => if date is some(day) { Int(day.day_number()) } else { Int.max_value() })
}
