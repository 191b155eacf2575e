// What publishing would change on the poster.
import ../../share/corrections
import ../../share/moves { Move }
import ../../share/poster { Poster }
import ../../share/words
import ../../src/history { ShownChange }
import ./move_list { DateChange }

pub view CorrectionList(published: Poster, draft: Poster, causes: List<ShownChange>) {
  live correction = corrections.between(published, draft)
  live both = copy published.lines + draft.lines
  live year = draft.season.arrive_by.year

  if @correction.count() == 0 {
    <p class="alert success">"The poster matches the schedules."</p>
  } else {
    <section>
      <h2>"Proposed correction"</h2>
      <ul class="list correction">
        if @correction.has_new_heading {
          <li>
            <div>
              <strong>{words.season(draft.season)}</strong>
              <small>"Was {words.season(published.season)}"</small>
            </div>
            <span class="badge">"New heading"</span>
          </li>
        }
        for move in @correction.moved key (move.id, move.class) {
          <MovedRow move={move} causes={causes} year={@year}/>
        }
        for line in @correction.added key line.line_id() {
          <li>
            <div><strong>{line.title_among(draft.lines)}</strong></div>
            {words.deadline(line.date, @year)}
            <span class="badge">"Added"</span>
          </li>
        }
        for line in @correction.removed key line.line_id() {
          <li>
            <div><strong>{line.title_among(@both)}</strong></div>
            <span class="badge">"Removed"</span>
          </li>
        }
        for rename in @correction.renamed {
          <li>
            <div><strong>{rename.to}</strong><small>"Was {rename.from}"</small></div>
            <span class="badge">"Renamed"</span>
          </li>
        }
      </ul>
    </section>
  }
}

view MovedRow(move: Move, causes: List<ShownChange>, year: Int) {
  <li>
    <div>
      <strong>{move.name}</strong>
      for cause in causes if is_behind(cause, move) {
        <small>"{cause.summary} · {cause.author}"</small>
      }
    </div>
    <DateChange from={move.from} to={move.to} year={year}/>
  </li>
}

fn is_behind(cause: ShownChange, move: Move) -> Bool {
  cause.moved.any(other => other.id == move.id and other.class == move.class)
    or cause.added.any(line => line.id == move.id and line.class == move.class)
}
