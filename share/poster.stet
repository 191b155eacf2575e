// What a poster says.
import unicode
import ./classes { Class }
import ./schedules { Line, LineId, Schedules, Season }

pub data Poster { season: Season, lines: List<Line> }

pub fn Poster.line(self, wanted: LineId) -> Line? {
  claim (result is none) == @lines.all(line => line.line_id() != wanted)
  claim if result is some(line) { line.line_id() == wanted and @lines.has(line) }

  @lines.first_where(line => wanted.is_of(line))
}

// Whether each destination has one name, and no class twice.
pub spec fn Poster.lists_each_once(self) -> Bool {
  every i in 0..@lines.size {
    every j in 0..i {
      if @lines[j].id == @lines[i].id {
        @lines[j].name == @lines[i].name and @lines[j].class != @lines[i].class
      }
    }
  }
}

// The postmaster's own words to visitors, which may be blank.
pub type Notice = Text where it.char_count() <= 300, "Keep the notice to 300 characters."

// A notice without the spaces and line breaks at its ends. The poster doesn't draw a blank notice,
// so this drops whatever `is_blank` counts, which includes a space that has no width.
pub fn wording(notice: Str) -> Text { unicode.trim_where(notice, c => "{c}".is_blank()) }

// What the postmaster agrees to publish. The number says which edition it would be, so a proposal
// is out of date once someone else has published.
pub data Proposal { number: Int, poster: Poster }

// The poster that the schedules give now.
pub fn draft(schedules: Schedules) -> Poster? {
  claim (result is none) == (schedules.season is none)
  claim if result is some(poster) { poster.season == schedules.season }
  claim if result is some(poster) and schedules.has_distinct_ids() { poster.lists_each_once() }

  // The lines are in the destinations' order, and then cheapest first.
  claim if result is some(poster) {
    poster.lines.map(line => line.line_id()) == schedules.offers().map(offer => offer.line)
  }

  // Each line is a class that its destination offers, and has the date of that class's own route.
  claim if result is some(poster) {
    every line in poster.lines {
      any it in schedules.destinations {
        line.id == it.id
          and line.name == it.plan.name
          and it.plan.route(line.class) is some(route)
          and line.date == schedules.deadline(route, poster.season.arrive_by)
      }
    }
  }

  claim if result is some(poster) {
    every it in schedules.destinations {
      every class: Class {
        if it.plan.route(class) is not none { poster.line(LineId { id: it.id, class }) is not none }
      }
    }
  }

  season = try schedules.season
  Poster { season, lines: schedules.lines(season.arrive_by) }
}

// Whatever is done to the other classes and destinations, a line whose route stays keeps its date.
pub proof fn other_routes_move_no_date(before: Schedules, after: Schedules, line: LineId) {
  require after.season == before.season
    and after.calendar == before.calendar
    and after.legs == before.legs
  require before.has_distinct_ids() and after.has_distinct_ids()
  require before.destination(line.id) is some(was)
    and after.destination(line.id) is some(now)
    and was.plan.route(line.class) == now.plan.route(line.class)

  claim if draft(before) is some(first) and draft(after) is some(second) {
    first.line(line)?.date == second.line(line)?.date
  }
}
