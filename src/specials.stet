// Adding and removing a leg's special departures.
import calls { Seen }
import server/backend { Tx }
import ../share/transport { Special }
import ../share/words
import ./access
import ./history
import ./state { SavedLeg, State }

export mutation add(edit db: State, edit tx: Tx, leg_id: Text, special: Special) {
  claim if succeeds {
    old db.legs.row(leg_id) is some(was)
      and was.specials.all(other => other.date != special.date)
      and db.legs.row(leg_id)?.with_id(leg_id) == was.with_id(leg_id).with_special(special)
  }

  claim db.legs.differs_only_at(old db.legs, leg_id)
  claim has_just_changed_legs(old db, db)

  saved = access.leg_to_change(db, tx, leg_id)
  leg = saved.with_id(leg_id)
  if leg.special_on(special.date.day_number()) is not none {
    fail calls.invalid(
      "This leg already has a special departure on {words.date_with_year(special.date)}."
    )
  }

  before = db.schedules()
  db.legs.put(leg_id, SavedLeg { ..saved, specials: leg.with_special(special).specials })
  history.record(edit db, tx, before, "Added {summary(saved, special)}")
}

// Someone else may have put another on the same date since the clerk saw this one.
export mutation remove(edit db: State, edit tx: Tx, leg_id: Text, seen: Seen<Special>) {
  claim if succeeds {
    old db.legs.row(leg_id) is some(was)
      and db.legs.row(leg_id)
        == SavedLeg { ..was, specials: was.specials.filter(other => other != seen.value) }
  }

  claim db.legs.differs_only_at(old db.legs, leg_id)
  claim has_just_changed_legs(old db, db)

  saved = access.leg_to_change(db, tx, leg_id)
  leg = saved.with_id(leg_id)
  special = leg.special_on(seen.value.date.day_number()) else return
  seen.check_unchanged(special)
  before = db.schedules()
  db.legs.put(leg_id, SavedLeg { ..saved, specials: leg.without_special(special).specials })
  history.record(edit db, tx, before, "Removed {summary(saved, special)}")
}

// Whether all else that the deadlines come from is as it was, including when the counter is open.
spec fn has_just_changed_legs(before: State, after: State) -> Bool {
  after.season == before.season
    and after.open_weekdays == before.open_weekdays
    and identical(after.closed_days, before.closed_days)
    and identical(after.destinations, before.destinations)
}

fn summary(leg: SavedLeg, special: Special) -> Text {
  "a special departure of {leg.service.name}: {words.special(special)} ({special.reason})"
}
