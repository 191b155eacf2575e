// Draws a journey, with a row for each leg and a column for each day.
import icons { Icon }
import time { Date }
import ../../share/calendar { Calendar, weekday_of }
import ../../share/journeys { Hop }
import ../../share/words
import ./leg_parts { ModeIcon }

// What a day's square shows.
table Mark  | title: Str {
  blank     | ""
  posted    | "Posted"
  closed    | "Counter closed"
  traveling | "On its way"
  delayed   | "Delay"
  idle      | "Waiting"
  departure | "Another departure"
  late      | "Delayed departure"
  canceled  | "Canceled"
}

fn counter_mark(calendar: Calendar, posted: Int, day: Int) -> Mark {
  if not calendar.is_open(day) { :closed } else if day == posted { :posted } else { :blank }
}

fn hop_mark(hop: Hop, day: Int) -> Mark {
  if hop.departs <= day <= hop.arrives {
    return if day > hop.departs + hop.leg.days_on(hop.departs) { :delayed } else { :traveling }
  }

  if hop.leg.departs_on(day) {
    return if hop.leg.delay_on(day) > 0 { :late } else { :departure }
  }

  if hop.leg.is_scheduled_on(day) { return :canceled }
  if hop.ready <= day < hop.departs { :idle } else { :blank }
}

// The chart runs a day past each end of the journey, and on to the due date if that's near.
fn days_to_draw(hops: [Hop], posted: Int, due: Int) -> List<Int> {
  end = hops.last()?.arrives else posted
  last = if end < due <= end + 14 { due } else { end }
  List.filled_by(last - posted + 3, i => posted - 1 + i)
}

fn date_text(day: Int, due: Int) -> Text {
  words.date_in(Date.from_day_number(day), Date.from_day_number(due).year)
}

pub view JourneyChart(calendar: Calendar, hops: List<Hop>, posted: Int, due: Int) {
  live days = days_to_draw(hops, posted, due)

  <div class="journey" tabindex="0" role="group" aria-label="The journey, day by day">
    <div class="stage scale" aria-hidden="true">
      <div class="label"></div>
      for day in @days {
        <span class="day" class.due={day == due}>
          <small>{weekday_of(day).short.first_bytes(2)}</small>
          <b>"{Date.from_day_number(day).day}"</b>
        </span>
      }
    </div>
    <div class="stage">
      <div class="label">
        <span class="with-icon"><Icon name={icons.mailbox}/>"Counter"</span>
        <small>{date_text(posted, due)}</small>
      </div>
      for day in @days {
        <Square mark={counter_mark(calendar, posted, day)} day={day} due={due}/>
      }
    </div>
    for hop in hops key hop.leg.id { <HopRow hop={hop} days={@days} due={due}/> }
  </div>
  <Legend/>
}

view HopRow(hop: Hop, days: List<Int>, due: Int) {
  <div class="stage">
    <div class="label">
      <a class="with-icon" href="/transport/{hop.leg.id}">
        <ModeIcon mode={hop.leg.service.mode}/>{hop.leg.service.name}
      </a>
      <small>"{date_text(hop.departs, due)} → {date_text(hop.arrives, due)}"</small>
    </div>
    for day in days {
      <Square mark={hop_mark(hop, day)} day={day} due={due}/>
    }
  </div>
}

view Square(mark: Mark, day: Int, due: Int) {
  <span
    class="day {mark.name}"
    class.due={day == due}
    data-tip={if mark != :blank { "{date_text(day, due)}: {mark.title}" }}
  ></span>
}

view Legend() {
  <p class="legend" aria-hidden="true">
    for mark in Mark.all if mark != :blank {
      <span class="with-icon"><span class="day {mark.name}"></span>{mark.title}</span>
    }
    <span class="with-icon"><span class="day due"></span>"Due"</span>
  </p>
}
