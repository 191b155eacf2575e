// The record of who changed what, and which dates each change moved.
import server/backend { Tx, User }
import ../share/causes { Candidate, lasting, touched_between }
import ../share/moves { Move }
import ../share/older_changes
import ../share/schedules { Schedules }
import ./access
import ./account
import ./state { Change, State }

pub data ShownChange { key number: Int, at: Moment, author: Text, summary: Text, moved: List<Move> }

// `older` is what to pass as `through` for the next page, if there is one.
pub data HistoryPage { changes: List<ShownChange>, older: Int? }

const page_size = 30

// Every mutation that changes the schedules ends with this. `before` is how it found them.
pub fn record(edit db: State, tx: Tx, before: Schedules, summary: Text) {
  after = db.schedules()
  db.add_change(tx.user_id, Change {
    at: tx.now,
    summary,
    moved: moves.between(before, after),
    touched: touched_between(before, after),
  })
}

// Gives the newest first.
export query page(user: User, db: State, through: Int?) -> HistoryPage {
  newest = (through else db.history.size()).clamp(0, db.history.size())
  older = max(0, newest - page_size)
  HistoryPage {
    changes: shown(db, user, older, newest).reversed(),
    older: if older > 0 { older } else { none },
  }
}

// The changes since the last edition that could be behind a moved date, oldest first.
export query causes(user: User, db: State) -> List<Candidate> {
  latest = access.public_edition(db) else return []
  lasting(db.history.all().after(latest.last_change).map(row => {
    stored = row.value()
    Change { summary, moved, touched, added, .. } = access.change(user, stored)
    candidate = Candidate {
      number: row.key(),
      summary,
      author: account.name_of(db, stored.owner),
      moved: Set.of(moved.map(it => it.line_id())),
      touched,
    }

    older_changes.counting_added(candidate, added)
  }))
}

fn shown(db: State, user: User, after: Int, through: Int) -> List<ShownChange> {
  db.history.all().after(after).through(through).map(row => {
    stored = row.value()
    Change { at, summary, moved, .. } = access.change(user, stored)
    ShownChange { number: row.key(), at, author: account.name_of(db, stored.owner), summary, moved }
  })
}
