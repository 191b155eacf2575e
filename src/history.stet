// The record of who changed what, and which dates each change moved.
import server/backend { Tx, User }
import ../share/moves { Move }
import ../share/schedules { LineId, Schedules }
import ./access
import ./account
import ./state { Change, State }

pub data ShownChange {
  key number: Int,
  at: Moment,
  author: Text,
  summary: Text,
  moved: List<Move>,
  added: List<LineId>,
}

// `older` is what to pass as `through` for the next page, if there is one.
pub data HistoryPage { changes: List<ShownChange>, older: Int? }

const page_size = 30

// Every mutation that changes the schedules ends with this. `before` is how it found them.
pub fn record(edit db: State, tx: Tx, before: Schedules, summary: Text) {
  after = db.schedules()
  db.add_change(tx.user_id, Change {
    at: tx.now,
    summary,
    moved: moves.between(before, after),
    added: added_classes(before, after),
  })
}

fn added_classes(before: Schedules, after: Schedules) -> List<LineId> {
  known = Set.of(before.offers().map(offer => offer.line))
  after.offers()
    .map(offer => offer.line)
    .filter(line => not known.has(line) and before.destination(line.id) is not none)
}

// Gives the newest first.
export query page(user: User, db: State, through: Int?) -> HistoryPage {
  newest = (through else db.history.size()).clamp(0, db.history.size())
  older = max(0, newest - page_size)
  HistoryPage {
    changes: shown(db, user, older, newest).reversed(),
    older: if older > 0 { older } else { none },
  }
}

// The changes that have moved a date since the poster was published, oldest first. A class that's
// dropped and added again can come back with another date, so adding one counts too.
export query causes(user: User, db: State) -> List<ShownChange> {
  latest = access.public_edition(db) else return []
  shown(db, user, latest.last_change, db.history.size())
    .filter(change => not change.moved.is_empty() or not change.added.is_empty())
}

fn shown(db: State, user: User, after: Int, through: Int) -> List<ShownChange> {
  db.history.all().after(after).through(through).map(row => {
    stored = row.value()
    Change { at, summary, moved, added } = access.change(user, stored)
    ShownChange {
      number: row.key(),
      at,
      author: account.name_of(db, stored.owner),
      summary,
      moved,
      added,
    }
  })
}
