// Short ways to write the dates, legs, holidays and spaces that tests use.
import time { Date }
import ../calendar { Calendar, ClosedDay, Day, Weekdays, monday_to_saturday }
import ../schedules { Season }
import ../transport { Disruption, Effect, Leg, Service, Special }

// In 2027, December 1 is a Wednesday, and so the 24th is a Friday.
pub fn december(day: Int) -> Day {
  Date.of(2027, 12, day) else panic("December has no such day")
}

pub fn christmas(arrive_by: Day = december(24)) -> Season {
  Season { office: "Harbor Street Post Office", holiday: "Christmas", arrive_by }
}

pub fn leg(departs: Weekdays, days: Int, disruptions: List<Disruption> = []) -> Leg {
  Leg { id: "leg", service: Service { name: "Leg", mode: :road, departs, days }, disruptions }
}

pub fn disrupted(first: Int, last: Int, effect: Effect) -> Disruption {
  Disruption { first_day: december(first), last_day: december(last), effect, reason: "Gales" }
}

pub fn relief(day: Int, days: Int) -> Special {
  Special { date: december(day), days, reason: "Relief boat" }
}

pub fn closed_on(days: [Int]) -> Calendar {
  closed_days = days.map(day => ClosedDay { date: december(day), reason: "Closed" })
  Calendar { open_weekdays: monday_to_saturday, closed_days }
}

pub table Gap | text: Str {
  space       | " "
  spaces      | "   "
  tab         | "\t"
  line_break  | "\r\n"
  no_break    | "\u{a0}"
  narrow      | "\u{202f}"
}
