import ./calendar { monday_to_saturday }
import ./testing/examples { closed_on, december, disrupted, leg, relief }
import ./testing/letter_model { DayOfMonth, DrawnLeg, model_arrives }
import ./transport { Disruption, Specials }

// The deadline for Friday, December 24.
fn deadline(route: [Leg], closed: [Int] = []) -> Date? {
  last_posting_date(closed_on(closed), route, december(24))
}

test "mail may arrive on the due date, but not after it" {
  expect deadline([leg([:tuesday], 3)]) == december(21)
  expect deadline([leg([:tuesday], 4)]) == december(14)
}

test "mail makes a connection on the day that it arrives, and the order of the legs matters" {
  (van, ferry) = (leg([:monday, :thursday], 1), leg([:tuesday], 2))
  expect deadline([copy van, copy ferry]) == december(20)
  expect deadline([ferry, van]) == december(21)
}

test "a deadline moves back over closed days and Sundays, though transport still runs" {
  expect deadline([leg([:tuesday], 1)], closed: [21, 20]) == december(18)
}

test "a cancellation covers its first and last days, and no others" {
  expect deadline([leg(monday_to_saturday, 1, [disrupted(21, 23, :canceled)])]) == december(20)
  expect deadline([leg(monday_to_saturday, 1, [disrupted(21, 22, :canceled)])]) == december(23)
}

test "delays that overlap add up" {
  delays: List<Disruption> = [disrupted(1, 31, :delayed(2)), disrupted(10, 31, :delayed(4))]
  expect deadline([leg(monday_to_saturday, 1, delays)]) == december(17)
}

test "a departure after a delay has ended overtakes the delayed ones" {
  expect deadline([leg([:tuesday], 1, [disrupted(1, 20, :delayed(30))])]) == december(21)
}

test "a deadline may be a year ahead, and no more" {
  expect deadline([leg([:thursday], 365)]) == Date.of(2026, 12, 24)
  expect deadline([leg([:wednesday], 365)]) is none
}

test "a special departure runs on its own date alone, and takes its own days" {
  ferry = leg([:tuesday], 1)
  expect deadline([ferry.with_special(relief(22, 2))]) == december(22)
  expect deadline([ferry.with_special(relief(22, 3))]) == december(21)
  expect deadline([ferry.with_special(relief(15, 0))]) == december(21)
  expect deadline([ferry.with_special(relief(24, 0))]) == december(24)
}

test "a special departure takes the usual one's place, whether it's slower or quicker" {
  expect deadline([leg([:tuesday], 1).with_special(relief(21, 4))]) == december(14)
  expect deadline([leg([:tuesday], 4).with_special(relief(21, 3))]) == december(21)
}

test "a leg's special departures go earliest first, with one a day at most" {
  ferry = leg([:tuesday], 1).with_special(relief(22, 1)).with_special(relief(2, 1))
  expect ferry.with_special(relief(9, 5)).specials == [relief(2, 1), relief(9, 5), relief(22, 1)]
  expect ferry.with_special(relief(22, 0)) == ferry
  expect Specials.of([relief(22, 1), relief(22, 0)]) is none
  expect Specials.of([relief(22, 1), relief(2, 1)]) is none
}

// ## Against a plain model

test "working backward agrees with trying each open day forward" (
  drawn: List<DrawnLeg>,
  closed: List<DayOfMonth>,
  due_day: DayOfMonth,
) {
  route = drawn[..min(drawn.size, 4)].map(it => it.leg())
  due = december(due_day)
  year = (due.plus_days(-365) else never).through(due)
  open_days =
    year.filter(date => date.weekday() != 7 and not closed.any(day => december(day) == date))
  expect last_posting_date(closed_on(closed.map(day => Int(day))), route, due)
    == open_days.last_where(date => model_arrives(route, date, due))
}
