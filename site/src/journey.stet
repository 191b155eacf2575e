// Answers the question that's asked at the counter: if I post it on this day, when does it arrive?
import time { Date }
import ../../share/calendar { Calendar, Day }
import ../../share/deadlines
import ../../share/journeys
import ../../share/transport { Leg }
import ../../share/words
import ./journey_chart { JourneyChart }

pub view Journey(calendar: Calendar, route: List<Leg>, arrive_by: Day) {
  var chosen: Day? = none
  live deadline = deadlines.last_posting_date(calendar, route, arrive_by)
  live posted: Date = @chosen else @deadline else arrive_by
  live hops = journeys.follow(route, @posted.day_number())
  live arrival = @hops.get(route.size - 1).map(hop => Date.from_day_number(hop.arrives))

  <dl class="stats">
    <div><dt>"Last posting date"</dt><dd>{words.deadline(@deadline, arrive_by.year)}</dd></div>
    <div><dt>"To arrive by"</dt><dd>{words.date_with_year(arrive_by)}</dd></div>
  </dl>
  <section>
    <header>
      <h2>"If it's posted on {words.date_with_year(@posted)}"</h2>
      <label>"Try another day" <input type="date" value={edit @chosen}/></label>
    </header>
    <Verdict
      is_open={calendar.is_open(@posted.day_number())}
      arrival={@arrival}
      arrive_by={arrive_by}
    />
    <JourneyChart
      calendar={calendar}
      hops={@hops}
      posted={@posted.day_number()}
      due={arrive_by.day_number()}
    />
  </section>
}

view Verdict(is_open: Bool, arrival: Date?, arrive_by: Day) {
  live is_in_time = is_open and arrival is some(date) and date <= arrive_by

  <p role="status" class="alert verdict" class.success={@is_in_time} class.danger={not @is_in_time}>
    if not is_open {
      "The counter is closed that day."
    } else if arrival is some(date) {
      late = time.days_between(arrive_by, date).with_noun("day", "days")
      "It arrives on {words.date_in(date, arrive_by.year)}, "
      if @is_in_time { "in time." } else { "{late} late." }
    } else {
      "It wouldn't arrive within a year. Look at this route's disruptions."
    }
  </p>
}
