// Shows dates that have moved, or that would.
import time { Date }
import ../../share/holds
import ../../share/moves { Move }
import ../../share/schedules
import ../../share/transport { Leg }
import ../../share/words
import ../../src/office { Overview }
import ./hold_list { HoldList }

// Says what would happen if this leg were saved.
pub view MovePreview(overview: Overview, leg: Leg) {
  live before = overview.schedules
  live after = @before.with_leg(leg)
  live moved = moves.between(@before, @after)
  live held = holds.by_due_date(overview.due_dates, due => holds.added(@before, @after, due))

  <div class="preview" role="status">
    if @moved.is_empty() {
      <p>"This moves no dates."</p>
    } else {
      <p><strong>"This moves {@moved.size.with_noun("date", "dates")}."</strong></p>
      <MoveList moved={@moved} year={@before.due_year()}/>
    }
    if not @held.is_empty() {
      <h3>"Hold mail back"</h3>
      for due in @held { <HoldList due={due} schedules={@after}/> }
    }
  </div>
}

pub view MoveList(moved: List<Move>, year: Int?) {
  <ul class="moves">
    for move in moved key move.line_id() {
      <li>
        <span class="name">{move.title}</span> <DateChange
          from={move.from}
          to={move.to}
          year={year}
        />
      </li>
    }
  </ul>
}

pub view DateChange(from: Date?, to: Date?, year: Int?) {
  <span class="date-change">
    <del>{words.deadline(from, year)}</del>
    "→"
    <ins>{words.deadline(to, year)}</ins>
    if from is some(old_date) and to is some(new_date) {
      <span class="badge" class.danger={new_date < old_date} class.success={new_date > old_date}>
        {words.shift(old_date, new_date)}
      </span>
    }
  </span>
}
