// Which dates a change to the schedules moves.
import bytes { Bytes }
import json { Json }
import time { Date }
import ./classes { Class }
import ./labels
import ./schedules { Line, LineId, Schedules }

// The id is the destination's. The title is what staff called the line at the time, as in "France
// Express", which the history keeps.
pub data Move { id: Text, title: Text, class: Class = :standard, from: Date?, to: Date? }

// The title is saved and sent under the name that it had before there were classes.
pub Move is Bytes { title as "name" }
pub Move is Json { title as "name" }

pub fn Move.line_id(self) -> LineId { LineId { id: @id, class: @class } }

pub fn Move.is_of(self, line: Line) -> Bool {
  claim result == (@id == line.id and @class == line.class)

  @id == line.id and @class == line.class
}

// `lines` are the ones that `line` is among.
pub fn of(line: Line, from: Date?, lines: [Line]) -> Move {
  claim result.is_of(line) and result.from == from and result.to == line.date

  Move { id: line.id, title: line.title_among(lines), class: line.class, from, to: line.date }
}

pub fn between(before: Schedules, after: Schedules) -> List<Move> {
  between_lines(current_lines(before), current_lines(after))
}

// The line that a visitor would take for this one, on an earlier poster. They find the destination,
// and then the same class there.
pub fn earlier_line(old_lines: [Line], line: Line) -> Line? {
  spec own = old_lines.first_where(it => it.id == line.id and it.class == line.class)
  claim if result is some(found) { old_lines.has(found) and found.class == line.class }
  claim if old_lines.any(it => labels.are_alike(it.name, line.name)) {
    if result is some(found) {
      labels.are_alike(found.name, line.name)
    } else {
      not old_lines.any(it => it.class == line.class and labels.are_alike(it.name, line.name))
    }
  } else {
    result == own
  }

  claim if own?.name == line.name { result == own }

  labels.counterpart(
    old_lines,
    line.name,
    name_of: it => it.name,
    has_id: it => it.id == line.id,
    fits: it => it.class == line.class,
  )
}

// Whether the old lines have this line's name and class, and not beside its date.
pub spec fn reads_as_moved(old_lines: [Line], line: Line) -> Bool {
  is_known = any was in old_lines {
    was.class == line.class and labels.are_alike(was.name, line.name)
  }

  is_known and every was in old_lines {
    if was.class == line.class and labels.are_alike(was.name, line.name) { was.date != line.date }
  }
}

pub fn between_lines(old_lines: [Line], new_lines: [Line]) -> List<Move> {
  // No date that has moved is left out.
  claim every line in new_lines {
    if earlier_line(old_lines, line) is some(was) and was.date != line.date {
      any move in result {
        move.is_of(line) and move.from == was.date and move.to == line.date
      }
    }
  }

  // Nor is one that has moved for a reader, who goes by the name.
  claim every line in new_lines {
    if reads_as_moved(old_lines, line) { result.any(move => move.is_of(line)) }
  }

  // None is listed that hasn't moved, and no line is listed twice.
  claim every move in result {
    move.from != move.to and any line in new_lines {
      earlier_line(old_lines, line) is some(was) and move == of(line, was.date, new_lines)
    }
  }

  claim every id: Text, class: Class {
    result.count(move => move.id == id and move.class == class)
      <= new_lines.count(line => line.id == id and line.class == class)
  }

  new_lines.filter_map(line => {
    old_line = try earlier_line(old_lines, line)
    if old_line.date == line.date { return none }
    of(line, old_line.date, new_lines)
  })
}

fn current_lines(schedules: Schedules) -> List<Line> {
  season = schedules.season else return []
  schedules.lines(season.arrive_by)
}
