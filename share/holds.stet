// The departures that staff have to keep mail off, because it would miss the holiday on them and
// wouldn't on a later one. The days here are day numbers.
import ./calendar { Calendar, Day }
import ./deadlines { arrives_in_time, horizon, last_posting_date, ready_by }
import ./schedules { Line, LineId, Offer, Schedules, Season }
import ./transport { Leg, arrival_of }
import ./warnings

// One departure, and the lines that it's held back for.
pub data Hold { leg_id: Text, day: Int, lines: List<LineId> }

// What's held back so that mail arrives by one due date.
pub data DueHolds { key arrive_by: Day, holds: List<Hold> }

// Visitors go by the published due date until the next edition, whatever has been set since. So
// mail is held back for that one, and also for the one that's set.
pub fn due_dates(published: Season?, set: Season?) -> List<Day> {
  claim every day: Day {
    result.count(it => it == day) == Int(published?.arrive_by == day or set?.arrive_by == day)
  }

  var dates = List<Day>()
  if published is some(season) { dates.push(season.arrive_by) }
  if set is some(season) and not dates.has(season.arrive_by) { dates.push(season.arrive_by) }
  dates
}

// Leaves out a due date that has no holds.
pub fn by_due_date(dates: [Day], find: fn(Day) -> List<Hold>) -> List<DueHolds> {
  dates
    .map(arrive_by => DueHolds { arrive_by, holds: find(arrive_by) })
    .filter(it => not it.holds.is_empty())
}

// Whether the first leg departs on this day, and mail on that departure arrives in time.
spec fn gets_there(route: [Leg], day: Int, due: Int) -> Bool {
  leg = route.first() else return false
  leg.departs_on(day)
    and arrival_of(leg, day) <= due
    and arrives_in_time(route[1..], arrival_of(leg, day), due)
}

// What "held back" means, for a departure of the first leg.
spec fn is_held_back(route: [Leg], day: Int, due: Int) -> Bool {
  leg = route.first() else return false
  day >= due - 365
    and leg.departs_on(day)
    and not gets_there(route, day, due)
    and any later in day + 1..=due { gets_there(route, later, due) }
}

spec fn is_held_for(
  schedules: Schedules,
  leg_ids: [Text],
  leg_id: Str,
  day: Int,
  due: Int,
) -> Bool {
  leg_ids.find(leg_id) is some(at)
    and schedules.legs_of(leg_ids) is some(route)
    and is_held_back(route[at..], day, due)
}

spec fn is_held(schedules: Schedules, leg_id: Str, day: Int, line: LineId, due: Int) -> Bool {
  any it in schedules.destinations {
    it.id == line.id
      and it.plan.route(line.class) is some(route)
      and is_held_for(schedules, route, leg_id, day, due)
  }
}

spec fn lists(holds: [Hold], leg_id: Str, day: Int, line: LineId) -> Bool {
  any hold in holds {
    hold.leg_id == leg_id and hold.day == day and hold.lines.has(line)
  }
}

// Gives every leg's holds, earliest first.
pub fn all(schedules: Schedules, arrive_by: Day) -> List<Hold> {
  claim every leg_id: Text, day: Int, line: LineId {
    lists(result, leg_id, day, line)
      == is_held(schedules, leg_id, day, line, arrive_by.day_number())
  }

  holds = schedules.legs.flat_map(leg => on_leg(schedules, leg.id, arrive_by))
  prove every leg_id: Text, day: Int, line: LineId {
    lists(holds, leg_id, day, line)
      == lists(on_leg(schedules, leg_id, arrive_by), leg_id, day, line)
  }

  holds.sorted_by(hold => hold.day)
}

// What a change to the schedules would hold back that isn't held back yet, earliest first.
pub fn added(before: Schedules, after: Schedules, arrive_by: Day) -> List<Hold> {
  after.legs
    .flat_map(leg => without(on_leg(after, leg.id, arrive_by), on_leg(before, leg.id, arrive_by)))
    .sorted_by(hold => hold.day)
}

// Both lists are for the same leg.
fn without(holds: [Hold], known: [Hold]) -> List<Hold> {
  holds.filter_map(hold => {
    same_day = known.first_where(it => it.day == hold.day) else return hold
    known_lines = Set.of(same_day.lines)
    lines = hold.lines.filter(line => not known_lines.has(line))
    if lines.is_empty() { none } else { Hold { ..hold, lines } }
  })
}

// Gives the earliest first.
pub fn on_leg(schedules: Schedules, leg_id: Str, arrive_by: Day) -> List<Hold> {
  claim every hold in result { hold.leg_id == leg_id }
  claim if schedules.leg(leg_id) is none { result.is_empty() }
  claim every day: Int, line: LineId {
    lists(result, leg_id, day, line)
      == is_held(schedules, leg_id, day, line, arrive_by.day_number())
  }

  leg = schedules.leg(leg_id) else return []

  // Most legs just run as usual, and then no departure overtakes another.
  if leg.disruptions.is_empty() and leg.specials.is_empty() { return [] }

  due: Int = arrive_by.day_number()
  offers = schedules.offers()
  cutoffs = offers.filter_map(it => cutoff_for(schedules, it, leg_id, arrive_by))
  var holds = List<Hold>()
  for day in due - horizon..=due {
    invariant every hold in holds { hold.leg_id == leg_id and hold.day < day }
    invariant every earlier: Int, line: LineId {
      lists(holds, leg_id, earlier, line)
        == (earlier < day and is_held(schedules, leg_id, earlier, line, due))
    }

    if not leg.departs_on(day) { continue }
    arrival = leg.arrival(day)
    lines =
      cutoffs.filter(it => day < it.last_departure and arrival > it.last_arrival).map(it => it.line)
    prove every offer in offers {
      if is_held_for(schedules, offer.route, leg_id, day, due) { lines.has(offer.line) }
    }

    prove every line: LineId {
      lines.has(line) == is_held(schedules, leg_id, day, line, due)
    }

    if not lines.is_empty() { holds.push(Hold { leg_id, day, lines }) }
  }

  holds
}

// The last days on which a line's mail can leave on a leg, and can reach that leg's end.
data Cutoff { line: LineId, last_departure: Int, last_arrival: Int }

// Gives none if the line doesn't use the leg, or if no departure of it would do.
fn cutoff_for(schedules: Schedules, offer: Offer, leg_id: Str, arrive_by: Day) -> Cutoff? {
  claim if result is some(cutoff) { cutoff.line == offer.line }
  claim every day: Int {
    is_held_for(schedules, offer.route, leg_id, day, arrive_by.day_number())
      == (result is some(cutoff)
        and schedules.leg(leg_id) is some(leg)
        and arrive_by.day_number() - 365 <= day < cutoff.last_departure
        and leg.departs_on(day)
        and arrival_of(leg, day) > cutoff.last_arrival)
  }

  claim if result is some(cutoff) and schedules.leg(leg_id) is some(leg) {
    cutoff.last_departure <= arrive_by.day_number()
      and arrival_of(leg, cutoff.last_departure) <= cutoff.last_arrival
  }

  due: Int = arrive_by.day_number()
  at = try offer.route.find(leg_id)
  route = try schedules.legs_of(offer.route)
  Cutoff {
    line: offer.line,
    last_departure: try ready_by(route[at..], due - horizon, due),
    last_arrival: try ready_by(route[at + 1..], due - horizon, due),
  }
}

// Whether mail that's ready on this day arrives in time, if on each leg it takes the first
// departure that isn't held back.
spec fn arrives_when_held(route: [Leg], day: Int, due: Int) -> Bool {
  decreases (route.size, max(0, due - day + 1))

  leg = route.first() else return day <= due
  if day > due { return false }
  if leg.departs_on(day) and not is_held_back(route, day, due) {
    arrival_of(leg, day) <= due and arrives_when_held(route[1..], arrival_of(leg, day), due)
  } else {
    day < due and arrives_when_held(route, day + 1, due)
  }
}

// Nobody who posts by the deadline misses the holiday, so long as staff hold back what they're
// told.
pub proof fn timely_mail_arrives(calendar: Calendar, route: [Leg], arrive_by: Day, posted: Int) {
  spec due = arrive_by.day_number()

  require last_posting_date(calendar, route, arrive_by) is some(deadline)
    and due - 365 <= posted <= deadline.day_number()

  claim arrives_when_held(route, posted, due)

  holding_back_is_enough(route, posted, due)
}

// Nor does anyone who posts by a published date that has no warning. That goes by the poster's own
// due date, whatever has become of the holiday and the schedules since.
pub proof fn unwarned_mail_arrives(schedules: Schedules, line: Line, arrive_by: Day, posted: Int) {
  spec due = arrive_by.day_number()

  require warnings.for_line(schedules, line, arrive_by) is none
    and line.date is some(date)
    and due - 365 <= posted <= date.day_number()

  claim schedules.route_for(line) is some(leg_ids)
    and schedules.legs_of(leg_ids) is some(route)
    and arrives_when_held(route, posted, due)

  leg_ids = schedules.route_for(line) else return
  route = schedules.legs_of(leg_ids) else return
  timely_mail_arrives(schedules.calendar, route, arrive_by, posted)
}

proof fn holding_back_is_enough(route: [Leg], day: Int, due: Int) {
  require day >= due - 365 and arrives_in_time(route, day, due)
  decreases (route.size, max(0, due - day + 1))
  claim arrives_when_held(route, day, due)

  leg = route.first() else return
  if leg.departs_on(day) and not is_held_back(route, day, due) {
    holding_back_is_enough(route[1..], arrival_of(leg, day), due)
  } else {
    holding_back_is_enough(route, day + 1, due)
  }
}
