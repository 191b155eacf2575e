import ./calendar { ClosedDay, Weekday, Weekdays, december, monday_to_saturday }
import ./transport { Disruption, Effect, Service, Special, Specials }

pub fn leg(departs: Weekdays, days: Int, disruptions: List<Disruption> = []) -> Leg {
  Leg { id: "leg", service: Service { name: "Leg", mode: :road, departs, days }, disruptions }
}

pub fn disrupted(first: Int, last: Int, effect: Effect) -> Disruption {
  Disruption { first_day: december(first), last_day: december(last), effect, reason: "Gales" }
}

pub fn relief(day: Int, days: Int) -> Special {
  Special { date: december(day), days, reason: "Relief boat" }
}

pub fn closed_on(days: [Int]) -> Calendar {
  closed_days = days.map(day => ClosedDay { date: december(day), reason: "Closed" })
  Calendar { open_weekdays: monday_to_saturday, closed_days }
}

// The deadline for Friday, December 24.
fn deadline(route: [Leg], closed: [Int] = []) -> Date? {
  last_posting_date(closed_on(closed), route, december(24))
}

test "mail may arrive on the due date, but not after it" {
  expect deadline([leg([:tuesday], 3)]) == december(21)
  expect deadline([leg([:tuesday], 4)]) == december(14)
}

test "mail makes a connection on the day that it arrives, and the order of the legs matters" {
  (van, ferry) = (leg([:monday, :thursday], 1), leg([:tuesday], 2))
  expect deadline([copy van, copy ferry]) == december(20)
  expect deadline([ferry, van]) == december(21)
}

test "a deadline moves back over closed days and Sundays, though transport still runs" {
  expect deadline([leg([:tuesday], 1)], closed: [21, 20]) == december(18)
}

test "a cancellation covers its first and last days, and no others" {
  expect deadline([leg(monday_to_saturday, 1, [disrupted(21, 23, :canceled)])]) == december(20)
  expect deadline([leg(monday_to_saturday, 1, [disrupted(21, 22, :canceled)])]) == december(23)
}

test "delays that overlap add up" {
  delays: List<Disruption> = [disrupted(1, 31, :delayed(2)), disrupted(10, 31, :delayed(4))]
  expect deadline([leg(monday_to_saturday, 1, delays)]) == december(17)
}

test "a departure after a delay has ended overtakes the delayed ones" {
  expect deadline([leg([:tuesday], 1, [disrupted(1, 20, :delayed(30))])]) == december(21)
}

test "a deadline may be a year ahead, and no more" {
  expect deadline([leg([:thursday], 365)]) == Date.of(2026, 12, 24)
  expect deadline([leg([:wednesday], 365)]) is none
}

test "a special departure runs on its own date alone, and takes its own days" {
  ferry = leg([:tuesday], 1)
  expect deadline([ferry.with_special(relief(22, 2))]) == december(22)
  expect deadline([ferry.with_special(relief(22, 3))]) == december(21)
  expect deadline([ferry.with_special(relief(15, 0))]) == december(21)
  expect deadline([ferry.with_special(relief(24, 0))]) == december(24)
}

test "a special departure takes the usual one's place, whether it's slower or quicker" {
  expect deadline([leg([:tuesday], 1).with_special(relief(21, 4))]) == december(14)
  expect deadline([leg([:tuesday], 4).with_special(relief(21, 3))]) == december(21)
}

test "a leg's special departures go earliest first, with one a day at most" {
  ferry = leg([:tuesday], 1).with_special(relief(22, 1)).with_special(relief(2, 1))
  expect ferry.with_special(relief(9, 5)).specials == [relief(2, 1), relief(9, 5), relief(22, 1)]
  expect ferry.with_special(relief(22, 0)) == ferry
  expect Specials.of([relief(22, 1), relief(22, 0)]) is none
  expect Specials.of([relief(22, 1), relief(2, 1)]) is none
}

// ## Against a plain model

pub type Small = Int where 0 <= it <= 6
pub type DayOfMonth = Int where 1 <= it <= 31

pub data DrawnLeg {
  departs: Weekdays,
  days: Small,
  disruptions: List<(DayOfMonth, Small, Small)>,
  specials: List<(DayOfMonth, Small)>,
}

pub fn DrawnLeg.leg(self) -> Leg {
  disruptions = @disruptions.map(((first, length, delay)) => {
    disrupted(
      first,
      min(31, Int(first) + length),
      if delay < 3 { :canceled } else { :delayed(delay - 2) },
    )
  })

  var drawn = leg(@departs, @days, disruptions)
  for (day, days) in @specials { drawn = drawn.with_special(relief(day, days)) }
  drawn
}

// Follows a letter forward by calendar dates. It shares no sums with the code that it checks.
pub fn model_arrives(route: [Leg], posted: Date, due: Date) -> Bool {
  var ready = posted
  for stage in route {
    ready =
      ready.through(due).filter_map(date => model_arrival(stage, date)).min() else return false
  }

  ready <= due
}

pub fn model_arrival(stage: Leg, date: Date) -> Date? {
  var days: Int = stage.service.days
  if stage.specials.last_where(it => it.date == date) is some(special) {
    days = special.days
  } else if not stage.service.departs.has(Weekday.all[date.weekday() - 1]) {
    return none
  }

  for disruption in stage.disruptions.filter(it => it.first_day <= date <= it.last_day) {
    :delayed(more) = disruption.effect else return none
    days += more
  }

  date.plus_days(days)
}

test "working backward agrees with trying each open day forward" (
  drawn: List<DrawnLeg>,
  closed: List<DayOfMonth>,
  due_day: DayOfMonth,
) {
  route = drawn[..min(drawn.size, 4)].map(it => it.leg())
  due = december(due_day)
  year = (due.plus_days(-365) else never).through(due)
  open_days =
    year.filter(date => date.weekday() != 7 and not closed.any(day => december(day) == date))
  expect last_posting_date(closed_on(closed.map(day => Int(day))), route, due)
    == open_days.last_where(date => model_arrives(route, date, due))
}
