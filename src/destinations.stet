// Adding, changing and removing destinations, and so their classes.
import calls { Edit, Seen }
import server/backend { Tx }
import ../share/classes { Class }
import ../share/labels
import ../share/schedules { Destination, Plan, Schedules }
import ../share/words
import ./access
import ./history
import ./state { SavedDestination, State }

export mutation add(edit db: State, edit tx: Tx, plan: Plan) -> Text {
  claim if succeeds {
    db.destinations.row(result)?.plan == plan
      and db.destinations.differs_only_at(old db.destinations, result)
  }

  access.check_clerk(tx)
  id = tx.new_id()
  check_plan(db, id, plan)
  before = db.schedules()
  db.destinations.insert(id, SavedDestination { plan })
  history.record(edit db, tx, before, "Added {words.plan(before, plan)}")
  id
}

export mutation update(edit db: State, edit tx: Tx, id: Text, change: Edit<Plan>) -> Plan {
  claim if succeeds {
    old db.destinations.row(id) is some(was)
      and db.destinations.row(id)?.plan == change.over(was.plan)
  }

  claim db.destinations.differs_only_at(old db.destinations, id)

  saved = access.destination_to_change(db, tx, id)
  plan = change.over(saved.plan)
  if plan == saved.plan { return plan }
  check_plan(db, id, plan)
  before = db.schedules()
  db.destinations.put(id, SavedDestination { plan })
  history.record(edit db, tx, before, summary(before, saved.plan, plan))
  plan
}

// Says what has happened to each line, and leaves out the ones that are as they were.
fn summary(schedules: Schedules, was: Plan, now: Plan) -> Text {
  if was.has_only_standard() and now.has_only_standard() {
    return "Changed {words.plan(schedules, was)} to {words.plan(schedules, now)}"
  }

  var parts = List<Text>()
  if was.name != now.name { parts.push("Renamed {was.name} to {now.name}") }
  for class in Class.all {
    if was.route(class) == now.route(class) { continue }
    parts.push(match (words.line(schedules, was, class), words.line(schedules, now, class)) {
      (some(old_text), some(new_text)) => "Changed {old_text} to {new_text}"
      (some(old_text), none) => "Dropped {old_text}"
      (none, some(new_text)) => "Added {new_text}"
      (none, none) => panic("the routes differ")
    })
  }

  parts.join(". ")
}

export mutation remove(edit db: State, edit tx: Tx, seen: Seen<Destination>) {
  claim if succeeds { db.destinations.row(seen.value.id) is none }
  claim db.destinations.differs_only_at(old db.destinations, seen.value.id)

  id = seen.value.id
  saved = access.destination_to_change(db, tx, id)
  seen.check_unchanged(Destination { id, plan: saved.plan })
  before = db.schedules()
  db.destinations.remove(id)
  history.record(edit db, tx, before, "Removed {words.plan(before, saved.plan)}")
}

fn check_plan(db: State, id: Str, plan: Plan) {
  namesakes = db.destinations.all_with_key(it => it.name, labels.key_of(plan.name)).keys()
  if namesakes.any(other_id => other_id != id) {
    fail calls.invalid("Another destination already has that name.")
  }

  if not db.has_legs(plan) {
    fail calls.invalid("One of those legs has been removed. Take it off the route.")
  }

  if plan.routes().any(route => Set.of(route).size < route.size) {
    fail calls.invalid("A route can only use each leg once.")
  }
}
