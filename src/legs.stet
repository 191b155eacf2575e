// Adding, changing and removing legs.
import calls { Edit, Seen }
import server/backend { Tx }
import ../share/labels
import ../share/transport { Leg, Service }
import ../share/words
import ./access
import ./history
import ./state { SavedLeg, State }

export mutation add(edit db: State, edit tx: Tx, service: Service) -> Text {
  claim if succeeds {
    db.legs.row(result) == SavedLeg { service, disruptions: [], specials: [] }
      and db.legs.differs_only_at(old db.legs, result)
  }

  access.check_clerk(tx)
  id = tx.new_id()
  check_name_is_free(db, id, service.name)
  before = db.schedules()
  db.legs.insert(id, SavedLeg { service })
  history.record(edit db, tx, before, "Added {words.service(service)}")
  id
}

export mutation update(edit db: State, edit tx: Tx, id: Text, change: Edit<Service>) -> Service {
  // The leg keeps its disruptions, or a canceled departure would seem to be running again.
  // It keeps its special departures too, each with its own days.
  claim if succeeds {
    old db.legs.row(id) is some(was)
      and db.legs.row(id) == SavedLeg { ..was, service: change.over(was.service) }
  }

  claim db.legs.differs_only_at(old db.legs, id)

  leg = access.leg_to_change(db, tx, id)
  service = change.over(leg.service)
  if service == leg.service { return service }
  check_name_is_free(db, id, service.name)
  before = db.schedules()
  db.legs.put(id, SavedLeg { ..leg, service })
  history.record(
    edit db,
    tx,
    before,
    "Changed {words.service(leg.service)} to {words.service(service)}",
  )
  service
}

export mutation remove(edit db: State, edit tx: Tx, seen: Seen<Leg>) {
  claim if succeeds { db.legs.row(seen.value.id) is none }
  claim db.legs.differs_only_at(old db.legs, seen.value.id)

  id = seen.value.id
  leg = access.leg_to_change(db, tx, id)
  seen.check_unchanged(leg.with_id(id))
  routes = db.routes_with(id)
  if routes > 0 {
    fail calls.invalid(
      "This leg is on {routes.with_noun("route", "routes")}. Take it off before you remove it."
    )
  }

  before = db.schedules()
  db.legs.remove(id)
  history.record(edit db, tx, before, "Removed {words.service(leg.service)}")
}

fn check_name_is_free(db: State, id: Str, name: Str) {
  namesakes = db.legs.all_with_key(it => it.name, labels.key_of(name)).keys()
  if namesakes.any(other_id => other_id != id) {
    fail calls.invalid("Another leg already has that name.")
  }
}
