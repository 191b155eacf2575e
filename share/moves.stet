// Which dates a change to the schedules moves.
import time { Date }
import ./schedules { Line, Schedules }

pub data Move { key id: Text, name: Text, from: Date?, to: Date? }

pub fn between(before: Schedules, after: Schedules) -> List<Move> {
  old_lines = current_lines(before)
  current_lines(after).filter_map(line => {
    old_line = try old_lines.first_where(other => other.id == line.id)
    if old_line.date == line.date { return none }
    Move { id: line.id, name: line.name, from: old_line.date, to: line.date }
  })
}

fn current_lines(schedules: Schedules) -> List<Line> {
  season = schedules.season else return []
  schedules.lines(season.arrive_by)
}
