// How the next poster differs from the published one.
import time
import ./labels
import ./moves { Move }
import ./poster { Poster }
import ./schedules { Line, Season }

pub data Rename { key id: Text, from: Text, to: Text }

pub data Correction {
  moved: List<Move>,
  added: List<Line>,
  removed: List<Line>,
  renamed: List<Rename>,
  has_new_heading: Bool,
}

pub fn between(published: Poster, draft: Poster) -> Correction {
  claim result.moved == moves.between_lines(published.lines, draft.lines)
  claim result.added == draft.lines.filter(line => published.line(line.line_id()) is none)
  claim result.removed == published.lines.filter(was => draft.line(was.line_id()) is none)
  claim result.renamed == renamings(published, draft)
  claim result.has_new_heading == (published.season != draft.season)

  Correction {
    moved: moves.between_lines(published.lines, draft.lines),
    added: draft.lines.filter(line => published.line(line.line_id()) is none),
    removed: published.lines.filter(line => draft.line(line.line_id()) is none),
    renamed: renamings(published, draft),
    has_new_heading: published.season != draft.season,
  }
}

// Lists a renaming once, however many classes it touches.
fn renamings(published: Poster, draft: Poster) -> List<Rename> {
  claim every rename in result {
    rename.from != rename.to
      and published.lines.any(was => was.id == rename.id and was.name == rename.from)
      and draft.lines.any(line => line.id == rename.id and line.name == rename.to)
  }

  claim every line in draft.lines {
    if published.lines.any(was => was.id == line.id and was.name != line.name) {
      result.any(rename => rename.id == line.id)
    }
  }

  claim every i in 0..result.size {
    every j in 0..i { result[j].id != result[i].id }
  }

  var renamed = List<Rename>()
  for line in draft.lines {
    was = published.lines.first_where(it => it.id == line.id and it.name != line.name) else continue
    if renamed.any(it => it.id == line.id) { continue }
    renamed.push(Rename { id: line.id, from: was.name, to: line.name })
  }

  renamed
}

pub fn Correction.count(self) -> Int {
  spec rows = @moved.size + @added.size + @removed.size + @renamed.size
  claim result == if @has_new_heading { rows + 1 } else { rows }

  @moved.size + @added.size + @removed.size + @renamed.size + Int(@has_new_heading)
}

// The page says that the poster matches the schedules when the count is 0. So the postmaster is
// never told that of a poster that's out of date, or asked to correct one that's right.
pub proof fn count_is_zero_just_if_nothing_differs(published: Poster, draft: Poster) {
  spec is_zero = between(published, draft).count() == 0
  spec is_the_same = published.season == draft.season
    and draft.lines.all(line => published.lines.has(line))
    and published.lines.all(was => draft.line(was.line_id()) is not none)

  claim if is_zero { is_the_same }
  claim if is_the_same and published.lists_each_once() { is_zero }

  if is_the_same and published.lists_each_once() {
    prove every line in draft.lines { published.line(line.line_id()) == line }
    prove every line in draft.lines { moves.earlier_line(published.lines, line) == line }

    prove between(published, draft).moved.first() is none
    prove every line in draft.lines {
      every was in published.lines {
        if was.id == line.id { was.name == line.name }
      }
    }

    prove between(published, draft).renamed.first() is none
  }
}

// Posters whose due dates are further apart than this are for different holidays.
const days_in_a_season = 60

// A new name alone may be a corrected spelling, and a new due date alone is a correction.
fn is_new_holiday(published: Season, draft: Season) -> Bool {
  gap = time.days_between(published.arrive_by, draft.arrive_by)
  gap.abs() > days_in_a_season
    or (gap != 0 and not labels.are_alike(published.holiday, draft.holiday))
}

// The dates that a new edition marks as changed. A mark lasts through later editions, for the
// visitor who last looked a week ago, but a new holiday's poster starts clean.
pub fn marks(published: Poster, old_marks: [Move], draft: Poster) -> List<Move> {
  spec shift = draft.season.arrive_by.day_number() - published.season.arrive_by.day_number()
  spec has_same_name = labels.are_alike(published.season.holiday, draft.season.holiday)
  spec is_same_holiday = shift == 0 or (has_same_name and -60 <= shift <= 60)
  claim if not is_same_holiday { result.is_empty() }
  claim if is_same_holiday and draft.lists_each_once() {
    every line in draft.lines {
      result.first_where(mark => mark.is_of(line))
        == match moves.earlier_line(published.lines, line) {
          none => none
          some(was) if was.date != line.date => some(moves.of(line, was.date, draft.lines))
          some(was) =>
            old_marks.first_where(mark => mark.is_of(was)).map(mark => Move { ..mark, id: line.id })
        }
    }
  }

  // A visitor who finds a name under another date than before finds a mark beside it.
  claim if is_same_holiday {
    every line in draft.lines {
      if moves.reads_as_moved(published.lines, line) { result.any(mark => mark.is_of(line)) }
    }
  }

  // However many editions a mark lasts, it never says that a date changed from itself.
  claim if marks_fit(old_marks, published)
      and published.lists_each_once()
      and draft.lists_each_once() {
    marks_fit(result, draft)
  }

  if is_new_holiday(published.season, draft.season) { return [] }
  draft.lines.filter_map(line => {
    was = try moves.earlier_line(published.lines, line)
    if was.date != line.date { return moves.of(line, was.date, draft.lines) }

    old_mark = try old_marks.first_where(mark => mark.is_of(was))
    Move { ..old_mark, id: line.id }
  })
}

pub spec fn marks_fit(marked: [Move], poster: Poster) -> Bool {
  every mark in marked {
    poster.line(mark.line_id()) is some(line) and mark.to == line.date and mark.from != line.date
  }
}
