// Which dates a change to the schedules moves.
import time { Date }
import ./labels
import ./schedules { Line, Schedules }

pub data Move { key id: Text, name: Text, from: Date?, to: Date? }

pub fn between(before: Schedules, after: Schedules) -> List<Move> {
  between_lines(current_lines(before), current_lines(after))
}

// The line that a visitor would take for this destination's, on an earlier poster.
pub fn earlier_line(old_lines: [Line], id: Str, name: Str) -> Line? {
  spec own = old_lines.first_where(it => it.id == id)
  claim if old_lines.any(it => labels.are_alike(it.name, name)) {
    result is some(found) and old_lines.has(found) and labels.are_alike(found.name, name)
  } else {
    result == own
  }

  claim if own?.name == name { result == own }

  labels.counterpart(old_lines, it => labels.are_alike(it.name, name), it => it.id == id)
}

// Whether the old lines have this line's name, and not beside its date.
pub spec fn reads_as_moved(old_lines: [Line], line: Line) -> Bool {
  is_known = any was in old_lines { labels.are_alike(was.name, line.name) }
  is_known and every was in old_lines {
    if labels.are_alike(was.name, line.name) { was.date != line.date }
  }
}

pub fn between_lines(old_lines: [Line], new_lines: [Line]) -> List<Move> {
  // No date that has moved is left out.
  claim every line in new_lines {
    if earlier_line(old_lines, line.id, line.name) is some(was) and was.date != line.date {
      any move in result {
        move.id == line.id and move.from == was.date and move.to == line.date
      }
    }
  }

  // Nor is one that has moved for a reader, who goes by the name.
  claim every line in new_lines {
    if reads_as_moved(old_lines, line) { result.any(move => move.id == line.id) }
  }

  // None is listed that hasn't moved, and no line is listed twice.
  claim every move in result {
    move.from != move.to
      and new_lines.has(Line { id: move.id, name: move.name, date: move.to })
      and earlier_line(old_lines, move.id, move.name) is some(was)
      and was.date == move.from
  }

  claim every id: Text {
    result.count(move => move.id == id) <= new_lines.count(line => line.id == id)
  }

  new_lines.filter_map(line => {
    old_line = try earlier_line(old_lines, line.id, line.name)
    if old_line.date == line.date { return none }
    Move { id: line.id, name: line.name, from: old_line.date, to: line.date }
  })
}

fn current_lines(schedules: Schedules) -> List<Line> {
  season = schedules.season else return []
  schedules.lines(season.arrive_by)
}
