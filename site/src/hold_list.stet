// Tells the staff which departures to keep mail off.
import locale
import time { Date }
import ../../share/holds { Hold }
import ../../share/schedules { Schedules }
import ../../share/words

// A leg's departures that have the same destinations share a row, which goes where the first would.
data Row { leg_id: Text, destination_ids: List<Text>, days: List<Int> }

fn rows_for(held: [Hold]) -> List<Row> {
  var days = Map<(Text, List<Text>), List<Int>>()
  for hold in held {
    days.get_or_insert((hold.leg_id, copy hold.destination_ids), []).push(hold.day)
  }

  days.map(((leg_id, destination_ids), shared) => Row { leg_id, destination_ids, days: shared })
}

pub view HoldSection(held: List<Hold>, schedules: Schedules) {
  if not held.is_empty() {
    <section>
      <hgroup>
        <h2>"Hold mail back"</h2>
        <p>
          "Mail for these places would miss the holiday on these departures. Keep it for a later one."
        </p>
      </hgroup>
      <HoldList held={held} schedules={schedules}/>
    </section>
  }
}

pub view HoldList(held: List<Hold>, schedules: Schedules) {
  <ul class="list holds">
    for at, row in rows_for(held) key at {
      places = schedules.destinations.filter(it => row.destination_ids.has(it.id))
      <li>
        <div>
          <strong>{schedules.leg_name(row.leg_id)}</strong>
          <div class="departures">
            for day in row.days {
              if day != row.days[0] { " · " }
              <span>{words.date_in(Date.from_day_number(day), schedules.due_year())}</span>
            }
          </div>
          <small>"For {locale.list(places.map(it => it.plan.name))}"</small>
        </div>
      </li>
    }
  </ul>
}
