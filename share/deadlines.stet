// Works backward from the day that mail is due to the last day that it can be posted. All the days
// here are day numbers.
import time { Date }
import ./calendar { Calendar, Day }
import ./transport { Leg, arrival_of }

// How many days before the due date a deadline can be. A route that needs longer has no deadline.
pub const horizon = 365

// What "in time" means, read forward as the mail travels: mail that's ready on a day can take a
// departure on that day or later, and is ready for the next leg on the day that it arrives. So it's
// taken to be held back from a departure that a later one would overtake, and holds.stet
// finds the ones where that matters.
pub spec fn arrives_in_time(route: [Leg], ready: Int, due: Int) -> Bool {
  leg = route.first() else return ready <= due
  any day in ready..=due {
    leg.departs_on(day)
      and arrival_of(leg, day) <= due
      and arrives_in_time(route[1..], arrival_of(leg, day), due)
  }
}

pub fn last_posting_date(calendar: Calendar, route: [Leg], arrive_by: Day) -> Date? {
  spec due = arrive_by.day_number()
  spec deadline = if result is some(date) { date.day_number() } else { due - 366 }

  // The deadline is an open day from which mail arrives in time, and no later day is. If there's
  // none, then no day in the year before will do.
  claim if result is not none {
    calendar.is_open(deadline) and arrives_in_time(route, deadline, due)
  }

  claim every day in deadline + 1..=due {
    not (calendar.is_open(day) and arrives_in_time(route, day, due))
  }

  // Nobody misses the holiday by posting early, or is told to post after it.
  claim every day in due - 365..=deadline { arrives_in_time(route, day, due) }
  claim if result is not none { due - 365 <= deadline <= due }

  earliest = arrive_by.day_number() - horizon
  ready = try ready_by(route, earliest, arrive_by.day_number())
  Date.from_day_number(try last_open_day(calendar, earliest, ready))
}

// The last day on which mail can be at the start of the route, and still arrive in time.
pub fn ready_by(route: [Leg], earliest: Int, due: Int) -> Int? {
  require earliest <= due
  claim terminates
  claim if result is some(last) { earliest <= last <= due }
  claim every day: Int {
    if day >= earliest {
      arrives_in_time(route, day, due) == (result is some(last) and day <= last)
    }
  }

  leg = route.first() else return due

  // allow(deep-input): a Route has at most 20 legs.
  last_departure(leg, earliest, try ready_by(route[1..], earliest, due))
}

fn last_departure(leg: Leg, earliest: Int, due: Int) -> Int? {
  claim if result is some(last) {
    earliest <= last and leg.departs_on(last) and arrival_of(leg, last) <= due
  }

  claim every day in earliest..=due {
    if leg.departs_on(day) and arrival_of(leg, day) <= due { result is some(last) and day <= last }
  }

  for day in reverse earliest..=due {
    if leg.departs_on(day) and leg.arrival(day) <= due { return day }
  }

  none
}

fn last_open_day(calendar: Calendar, earliest: Int, latest: Int) -> Int? {
  for day in reverse earliest..=latest {
    if calendar.is_open(day) { return day }
  }

  none
}
