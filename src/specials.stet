// Adding and removing a leg's special departures.
import calls { Seen }
import server/backend { Tx }
import ../share/transport { Special }
import ../share/words
import ./access
import ./history
import ./state { SavedLeg, State }

export mutation add(edit db: State, edit tx: Tx, leg_id: Text, special: Special) {
  saved = access.leg_to_change(db, tx, leg_id)
  leg = saved.with_id(leg_id)
  if leg.special_on(special.date.day_number()) is not none {
    fail calls.invalid(
      "This leg already has a special departure on {words.date_with_year(special.date)}."
    )
  }

  before = db.schedules()
  db.legs.put(leg_id, SavedLeg { ..saved, specials: leg.with_special(special).specials })
  history.record(edit db, tx, before, "Added {summary(saved, special)}")
}

// Someone else may have put another on the same date since the clerk saw this one.
export mutation remove(edit db: State, edit tx: Tx, leg_id: Text, seen: Seen<Special>) {
  saved = access.leg_to_change(db, tx, leg_id)
  leg = saved.with_id(leg_id)
  special = leg.special_on(seen.value.date.day_number()) else return
  seen.check_unchanged(special)
  before = db.schedules()
  db.legs.put(leg_id, SavedLeg { ..saved, specials: leg.without_special(special).specials })
  history.record(edit db, tx, before, "Removed {summary(saved, special)}")
}

fn summary(leg: SavedLeg, special: Special) -> Text {
  "a special departure of {leg.service.name}: {words.special(special)} ({special.reason})"
}
