// Which dates a change to the schedules moves.
import time { Date }
import ./classes { Class }
import ./labels
import ./schedules { Line, Schedules }

// The id is the destination's. The name is the line's title at the time, which the history keeps.
pub data Move { id: Text, name: Text, class: Class = :standard, from: Date?, to: Date? }

pub fn Move.is_of(self, line: Line) -> Bool {
  claim result == (@id == line.id and @class == line.class)

  @id == line.id and @class == line.class
}

// `lines` are the ones that `line` is among.
pub fn of(line: Line, from: Date?, lines: [Line]) -> Move {
  claim result.is_of(line) and result.from == from and result.to == line.date

  Move { id: line.id, name: line.title_among(lines), class: line.class, from, to: line.date }
}

pub fn between(before: Schedules, after: Schedules) -> List<Move> {
  between_lines(current_lines(before), current_lines(after))
}

// The line that a visitor would take for this one, on an earlier poster. They find the destination,
// and then the same class there.
pub fn earlier_line(old_lines: [Line], id: Str, name: Str, class: Class) -> Line? {
  spec own = old_lines.first_where(it => it.id == id and it.class == class)
  claim if result is some(found) { old_lines.has(found) and found.class == class }
  claim if old_lines.any(it => labels.are_alike(it.name, name)) {
    if result is some(found) {
      labels.are_alike(found.name, name)
    } else {
      not old_lines.any(it => it.class == class and labels.are_alike(it.name, name))
    }
  } else {
    result == own
  }

  claim if own?.name == name { result == own }

  by_id = old_lines.first_where(it => it.id == id and it.class == class)
    else return old_lines.first_where(it => it.class == class and labels.are_alike(it.name, name))
  if labels.are_alike(by_id.name, name) { return by_id }

  // The id only follows a renaming if no destination had the name, in any class.
  name_key = labels.key_of(name)
  namesakes = old_lines.filter(it => labels.key_of(it.name) == name_key)
  prove if namesakes.first() is some(first) {
    old_lines.has(first) and labels.are_alike(first.name, name)
  }

  if namesakes.is_empty() { by_id } else { namesakes.first_where(it => it.class == class) }
}

// Whether the old lines have this line's name and class, and not beside its date.
pub spec fn reads_as_moved(old_lines: [Line], line: Line) -> Bool {
  is_known = any was in old_lines {
    was.class == line.class and labels.are_alike(was.name, line.name)
  }

  is_known and every was in old_lines {
    if was.class == line.class and labels.are_alike(was.name, line.name) { was.date != line.date }
  }
}

pub fn between_lines(old_lines: [Line], new_lines: [Line]) -> List<Move> {
  // No date that has moved is left out.
  claim every line in new_lines {
    if earlier_line(old_lines, line.id, line.name, line.class) is some(was)
        and was.date != line.date {
      any move in result {
        move.is_of(line) and move.from == was.date and move.to == line.date
      }
    }
  }

  // Nor is one that has moved for a reader, who goes by the name.
  claim every line in new_lines {
    if reads_as_moved(old_lines, line) { result.any(move => move.is_of(line)) }
  }

  // None is listed that hasn't moved, and no line is listed twice.
  claim every move in result {
    move.from != move.to and any line in new_lines {
      earlier_line(old_lines, line.id, line.name, line.class) is some(was)
        and move == of(line, was.date, new_lines)
    }
  }

  claim every id: Text, class: Class {
    result.count(move => move.id == id and move.class == class)
      <= new_lines.count(line => line.id == id and line.class == class)
  }

  new_lines.filter_map(line => {
    old_line = try earlier_line(old_lines, line.id, line.name, line.class)
    if old_line.date == line.date { return none }
    of(line, old_line.date, new_lines)
  })
}

fn current_lines(schedules: Schedules) -> List<Line> {
  season = schedules.season else return []
  schedules.lines(season.arrive_by)
}
