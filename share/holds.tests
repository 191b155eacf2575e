import time { Date }
import ./calendar { monday_to_saturday }
import ./classes { Class }
import ./schedules { Destination, Plan, Route }
import ./testing/examples { closed_on, december, disrupted, leg, relief }
import ./testing/letter_model { DayOfMonth, DrawnLeg, model_arrival, model_arrives }
import ./transport { Disruption }

// The legs' ids are their positions. A destination is named after its Standard route's legs, as
// "02" is, or after all three of its routes, as "1//02" is for Economy and Express.
fn office(legs: [Leg], routes: [Str]) -> Schedules {
  Schedules {
    season: none,
    calendar: closed_on([]),
    legs: List.filled_by(legs.size, at => Leg { ..legs[at], id: "{at}" }),
    destinations: routes.map(name => Destination { id: name, plan: plan_named(name) }),
  }
}

fn plan_named(name: Str) -> Plan {
  routes = name.split('/').list().map(part => Route.of(part.bytes.map(digit => "{Char(digit)}")))
  if routes.size == 1 { return Plan { name, standard: routes[0] } }
  Plan { name, economy: routes[0], standard: routes[1], express: routes[2] }
}

fn dates(holds: [Hold]) -> List<Text> { holds.map(hold => "{Date.from_day_number(hold.day)}") }

test "a departure is held back only if it runs, is too late, and a later one isn't" {
  for (disruptions, expected) in [
    ([disrupted(14, 14, :delayed(9)), disrupted(1, 1, :canceled)], 0),  // It arrives on the 24th.
    ([disrupted(14, 14, :delayed(10)), disrupted(1, 1, :canceled)], 1),
    ([disrupted(14, 14, :delayed(10)), disrupted(14, 14, :canceled)], 0),
    ([disrupted(14, 14, :delayed(10)), disrupted(21, 21, :canceled)], 0),
  ] {
    expect all(office([leg([:tuesday], 1, disruptions.map(it => it))], ["0"]), december(24)).size
      == expected
  }
}

test "a special departure can overtake or be overtaken, with no disruption" {
  slow_special = leg([:tuesday], 1).with_special(relief(15, 10))
  expect dates(all(office([slow_special], ["0"]), december(24))) == ["2027-12-15"]
  quick_special = leg([:tuesday], 4).with_special(relief(22, 1))
  expect dates(all(office([quick_special], ["0"]), december(24))) == ["2027-12-21"]
}

test "departures count from 365 days before the due date, and there are none with no holiday" {
  first_day = Date { year: 2026, month: 12, day: 1 }
  last_day = Date { year: 2026, month: 12, day: 25 }
  stuck = Disruption { first_day, last_day, effect: :delayed(365), reason: "Ice" }
  schedules = office([leg(monday_to_saturday, 1, [stuck])], ["0"])
  expect dates(all(schedules, december(24))) == ["2026-12-24", "2026-12-25"]
  expect due_dates(none, none).is_empty()
}

// ## Against a plain model

const shared_routes: [Str] = ["0", "01", "012", "21", "102", "210/20/2", "12//10"]

// Tries each departure for each line. Only December is disrupted, so this begins before it.
fn model_holds(schedules: Schedules, due: Date) -> List<(Date, Text, LineId)> {
  var held = List<(Date, Text, LineId)>()
  for date in Date { year: 2027, month: 11, day: 24 }.through(due) {
    for stage in schedules.legs {
      for destination in schedules.destinations {
        Plan { economy, standard, express, .. } = destination.plan
        for (class, offered) in [
          (Class.economy, economy),
          (Class.standard, standard),
          (Class.express, express),
        ] {
          route = offered else continue
          at = route.find(stage.id) else continue
          onward = route[at + 1..].map(id => schedules.leg(id) else never)
          if model_arrival(stage, date) is not none
              and not gets_there_from(stage, date, onward, due)
              and date.through(due).any(later => gets_there_from(stage, later, onward, due)) {
            held.push((date, stage.id, LineId { id: destination.id, class }))
          }
        }
      }
    }
  }

  held
}

fn gets_there_from(stage: Leg, date: Date, onward: [Leg], due: Date) -> Bool {
  model_arrival(stage, date) is some(arrival) and model_arrives(onward, arrival, due)
}

fn spelled_out(holds: [Hold]) -> List<(Date, Text, LineId)> {
  holds.flat_map(hold => {
    hold.lines.map(line => (Date.from_day_number(hold.day), hold.leg_id, line))
  })
}

test "the holds agree with trying each departure for each destination" (
  drawn: (DrawnLeg, DrawnLeg, DrawnLeg),
  due_day: DayOfMonth,
) {
  schedules = office([drawn.0.leg(), drawn.1.leg(), drawn.2.leg()], shared_routes)
  expect spelled_out(all(schedules, december(due_day))) == model_holds(schedules, december(due_day))
}

test "a change to a leg adds just the holds that the model has after it, and not before" (
  drawn: (DrawnLeg, DrawnLeg, DrawnLeg),
  changed: DrawnLeg,
) {
  before = office([drawn.0.leg(), drawn.1.leg(), drawn.2.leg()], shared_routes)
  after = before.with_leg(Leg { ..changed.leg(), id: "1" })
  known = model_holds(before, december(24))
  expect spelled_out(added(before, after, december(24)))
    == model_holds(after, december(24)).filter(it => not known.has(it))
  expect added(before, after, december(24)).all(hold => not hold.lines.is_empty())
}
