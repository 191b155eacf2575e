// Adding, changing and removing legs.
import calls { Edit, Seen }
import unicode
import server/backend { Tx }
import ../share/transport { Leg, Service }
import ./access
import ./state { SavedLeg, State }

export mutation add(edit db: State, edit tx: Tx, service: Service) -> Text {
  access.check_clerk(tx)
  id = tx.new_id()
  check_name_is_free(db, id, service.name)
  db.legs.insert(id, SavedLeg { service })
  id
}

export mutation update(edit db: State, edit tx: Tx, id: Text, change: Edit<Service>) -> Service {
  var leg = access.leg_to_change(db, tx, id)
  leg.service = change.over(leg.service)
  check_name_is_free(db, id, leg.service.name)
  db.legs.put(id, leg)
  leg.service
}

export mutation remove(edit db: State, edit tx: Tx, seen: Seen<Leg>) {
  id = seen.value.id
  leg = access.leg_to_change(db, tx, id)
  seen.check_unchanged(leg.with_id(id))
  routes = db.routes_with(id)
  if routes > 0 {
    fail calls.invalid(
      "This leg is on {routes.with_noun("route", "routes")}. Take it off before you remove it."
    )
  }

  db.legs.remove(id)
}

fn check_name_is_free(db: State, id: Str, name: Str) {
  if db.legs.find(it => it.name, unicode.name_key(name)) is some((other_id, _)) and other_id != id {
    fail calls.invalid("Another leg already has that name.")
  }
}
