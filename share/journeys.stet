// Follows mail forward from the day that it's posted. The days here are day numbers.
import ./deadlines { horizon }
import ./transport { Leg }

pub data Hop { leg: Leg, ready: Int, departs: Int, arrives: Int }

// The quickest way along the route. It stops short at a leg that wouldn't have the mail there
// within a year of its posting.
pub fn follow(route: [Leg], posted: Int) -> List<Hop> {
  var hops = List<Hop>(), ready = posted
  for leg in route {
    hop = quickest_hop(leg, ready, posted + horizon) else break
    ready = hop.arrives
    hops.push(hop)
  }

  hops
}

// The first departure isn't always the quickest. It may be delayed, or be a slow special departure,
// or be overtaken by a quick one.
fn quickest_hop(leg: Leg, ready: Int, limit: Int) -> Hop? {
  var best: Hop? = none, to_beat = limit + 1
  for day in ready..=limit {
    if day >= to_beat { break }
    if leg.departs_on(day) and leg.arrival(day) < to_beat {
      to_beat = leg.arrival(day)
      best = Hop { leg: copy leg, ready, departs: day, arrives: to_beat }
    }
  }

  best
}
