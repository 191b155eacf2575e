// The departures that staff have to keep mail off, because it would miss the holiday on them and
// wouldn't on a later one. The days here are day numbers.
import ./deadlines { arrives_in_time, horizon, ready_by }
import ./schedules { Destination, Schedules }
import ./transport { Leg, arrival_of }

// One departure, and the destinations that it's held back for.
pub data Hold { leg_id: Text, day: Int, destination_ids: List<Text> }

// Gives every leg's holds, earliest first.
pub fn all(schedules: Schedules) -> List<Hold> {
  schedules.legs.flat_map(leg => on_leg(schedules, leg.id)).sorted_by(hold => hold.day)
}

// What a change to the schedules would hold back that isn't held back yet, earliest first.
pub fn added(before: Schedules, after: Schedules) -> List<Hold> {
  after.legs
    .flat_map(leg => without(on_leg(after, leg.id), on_leg(before, leg.id)))
    .sorted_by(hold => hold.day)
}

// Both lists are for the same leg.
fn without(holds: [Hold], known: [Hold]) -> List<Hold> {
  holds.filter_map(hold => {
    same_day = known.first_where(it => it.day == hold.day) else return hold
    known_ids = Set.of(same_day.destination_ids)
    destination_ids = hold.destination_ids.filter(id => not known_ids.has(id))
    if destination_ids.is_empty() { none } else { Hold { ..hold, destination_ids } }
  })
}

// Gives the earliest first.
pub fn on_leg(schedules: Schedules, leg_id: Str) -> List<Hold> {
  season = schedules.season else return []
  leg = schedules.leg(leg_id) else return []

  // Most legs have no disruptions, and then no departure overtakes another.
  if leg.disruptions.is_empty() { return [] }

  due: Int = season.arrive_by.day_number()
  cutoffs = schedules.destinations.filter_map(it => cutoff_for(schedules, it, leg_id, due))
  var holds = List<Hold>()
  for day in due - horizon..=due {
    if not leg.departs_on(day) { continue }
    arrival = leg.arrival(day)
    destination_ids = cutoffs
      .filter(it => day < it.last_departure and arrival > it.last_arrival)
      .map(it => it.destination_id)
    if not destination_ids.is_empty() { holds.push(Hold { leg_id, day, destination_ids }) }
  }

  holds
}

// The last days on which a destination's mail can leave on a leg, and can reach that leg's end.
data Cutoff { destination_id: Text, last_departure: Int, last_arrival: Int }

// Gives none if the destination doesn't use the leg, or if no departure of it would do.
fn cutoff_for(schedules: Schedules, destination: Destination, leg_id: Str, due: Int) -> Cutoff? {
  at = try destination.plan.route.find(leg_id)
  route = try schedules.legs_of(destination.plan.route)
  Cutoff {
    destination_id: destination.id,
    last_departure: try ready_by(route[at..], due - horizon, due),
    last_arrival: try ready_by(route[at + 1..], due - horizon, due),
  }
}
