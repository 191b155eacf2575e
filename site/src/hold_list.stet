// Tells the staff which departures to keep mail off.
import locale
import time { Date }
import ../../share/holds { DueHolds, Hold }
import ../../share/schedules { LineId, Schedules }
import ../../share/words

// A leg's departures that are held for the same lines share a row, which goes where the first
// would.
data Row { leg_id: Text, lines: List<LineId>, days: List<Int> }

fn rows_for(held: [Hold]) -> List<Row> {
  var days = Map<(Text, List<LineId>), List<Int>>()
  for hold in held {
    days.get_or_insert((hold.leg_id, copy hold.lines), []).push(hold.day)
  }

  days.map(((leg_id, lines), shared) => Row { leg_id, lines, days: shared })
}

pub view HoldSection(held: List<DueHolds>, schedules: Schedules) {
  if not held.is_empty() {
    <section>
      <hgroup>
        <h2>"Hold mail back"</h2>
        <p>
          "Mail for these places would miss the holiday on these departures. Keep it for a later one."
        </p>
      </hgroup>
      for due in held { <HoldList due={due} schedules={schedules}/> }
    </section>
  }
}

pub view HoldList(due: DueHolds, schedules: Schedules) {
  live titles = Map.of(schedules.offers(), it => (copy it.line, copy it.title))

  <div class="hold-list">
    <p class="due-date">"To arrive by {words.date_with_year(due.arrive_by)}"</p>
    <ul class="list holds">
      for at, row in rows_for(due.holds) key at {
        <li>
          <div>
            <strong>{words.leg_name(schedules, row.leg_id)}</strong>
            <div class="departures">
              for day in row.days {
                if day != row.days[0] { " · " }
                <span>{words.date_in(Date.from_day_number(day), due.arrive_by.year)}</span>
              }
            </div>
            <small>"For {locale.list(row.lines.filter_map(line => @titles.get(line)))}"</small>
          </div>
        </li>
      }
    </ul>
  </div>
}
