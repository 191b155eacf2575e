// Recording that some of a leg's departures are canceled or delayed.
import calls
import server/backend { Tx }
import ../share/transport { Disruption }
import ../share/words
import ./access
import ./history
import ./state { SavedLeg, State }

export mutation add(edit db: State, edit tx: Tx, leg_id: Text, disruption: Disruption) {
  claim if succeeds {
    old db.legs.row(leg_id) is some(was)
      and db.legs.row(leg_id) is some(now)
      and now.service == was.service
      and now.specials == was.specials
      and is_permutation(now.disruptions, was.disruptions + [disruption])
  }

  claim db.legs.differs_only_at(old db.legs, leg_id)

  saved = access.leg_to_change(db, tx, leg_id)
  leg = saved.with_id(leg_id)

  // Two clerks may well read the same bulletin, and a delay would then count twice.
  if leg.has_recorded(disruption) {
    fail calls.invalid("That disruption has already been recorded.")
  }

  before = db.schedules()
  db.legs.put(leg_id, SavedLeg {
    ..saved,
    disruptions: leg.with_disruption(disruption).disruptions,
  })

  history.record(edit db, tx, before, summary(saved, disruption))
}

// A disruption is never edited, so the one that's sent back is just what the clerk saw.
export mutation remove(edit db: State, edit tx: Tx, leg_id: Text, disruption: Disruption) {
  claim if succeeds {
    old db.legs.row(leg_id) is some(was)
      and db.legs.row(leg_id) is some(saved)
      and saved.service == was.service
      and saved.specials == was.specials
      and saved.disruptions == was.disruptions.filter(other => other != disruption)
  }

  claim db.legs.differs_only_at(old db.legs, leg_id)

  var leg = access.leg_to_change(db, tx, leg_id)
  if not leg.disruptions.has(disruption) { return }
  leg.disruptions.retain(other => other != disruption)
  before = db.schedules()
  db.legs.put(leg_id, leg)
  history.record(edit db, tx, before, "Lifted a disruption to {summary(leg, disruption)}")
}

fn summary(leg: SavedLeg, disruption: Disruption) -> Text {
  "{leg.service.name}: {words.disruption(disruption)} ({disruption.reason})"
}
