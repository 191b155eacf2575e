// What publishing would change on the poster.
import ../../share/causes { Candidate }
import ../../share/corrections
import ../../share/moves { Move }
import ../../share/poster { Poster }
import ../../share/schedules { Schedules }
import ../../share/words
import ./move_list { DateChange }

pub view CorrectionList(
  published: Poster,
  draft: Poster,
  changes: List<Candidate>,
  schedules: Schedules,
) {
  live correction = corrections.between(published, draft)
  live both = copy published.lines + draft.lines
  live year = draft.season.arrive_by.year

  if @correction.count() == 0 {
    <p class="alert success">"The poster matches the schedules."</p>
  } else {
    <section>
      <h2>"Proposed correction"</h2>
      <ul class="list correction">
        if @correction.has_new_heading {
          <li>
            <div>
              <strong>{words.season(draft.season)}</strong>
              <small>"Was {words.season(published.season)}"</small>
            </div>
            <span class="badge">"New heading"</span>
          </li>
        }
        for move in @correction.moved key move.line_id() {
          <MovedRow move={move} behind={causes.of(move, changes, schedules)} year={@year}/>
        }
        for line in @correction.added key line.line_id() {
          <li>
            <div><strong>{line.title_among(draft.lines)}</strong></div>
            {words.deadline(line.date, @year)}
            <span class="badge">"Added"</span>
          </li>
        }
        for line in @correction.removed key line.line_id() {
          <li>
            <div><strong>{line.title_among(@both)}</strong></div>
            <span class="badge">"Removed"</span>
          </li>
        }
        for rename in @correction.renamed {
          <li>
            <div><strong>{rename.to}</strong><small>"Was {rename.from}"</small></div>
            <span class="badge">"Renamed"</span>
          </li>
        }
      </ul>
    </section>
  }
}

view MovedRow(move: Move, behind: List<Candidate>, year: Int) {
  <li>
    <div>
      <strong>{move.title}</strong>
      for cause in behind {
        <small>"{cause.summary} · {cause.author}"</small>
      }
    </div>
    <DateChange from={move.from} to={move.to} year={year}/>
  </li>
}
