// What a poster says.
import unicode
import ./classes { Class }
import ./schedules { Line, Schedules, Season }

pub data Poster { season: Season, lines: List<Line> }

pub fn Poster.line(self, id: Str, class: Class) -> Line? {
  claim (result is none) == @lines.all(line => line.id != id or line.class != class)
  claim if result is some(line) { line.id == id and line.class == class and @lines.has(line) }

  @lines.first_where(line => line.id == id and line.class == class)
}

// Whether each destination has one name, and no class twice.
pub spec fn Poster.lists_each_once(self) -> Bool {
  every i in 0..@lines.size {
    every j in 0..i {
      if @lines[j].id == @lines[i].id {
        @lines[j].name == @lines[i].name and @lines[j].class != @lines[i].class
      }
    }
  }
}

// The postmaster's own words to visitors, which may be blank.
pub type Notice = Text where it.char_count() <= 300, "Keep the notice to 300 characters."

// A notice without the spaces and line breaks at its ends. The poster doesn't draw a blank notice,
// so this drops whatever `is_blank` counts, which includes a space that has no width.
pub fn wording(notice: Str) -> Text { unicode.trim_where(notice, c => "{c}".is_blank()) }

// What the postmaster agrees to publish. The number says which edition it would be, so a proposal
// is out of date once someone else has published.
pub data Proposal { number: Int, poster: Poster }

// The poster that the schedules give now.
pub fn draft(schedules: Schedules) -> Poster? {
  claim (result is none) == (schedules.season is none)
  claim if result is some(poster) {
    poster.season == schedules.season and every line: Line {
      poster.lines.has(line) == any it in schedules.destinations {
        line.id == it.id
          and line.name == it.plan.name
          and it.plan.route(line.class) is some(route)
          and line.date == schedules.deadline(route, poster.season.arrive_by)
      }
    }
  }

  season = try schedules.season
  Poster { season, lines: schedules.lines(season.arrive_by) }
}
