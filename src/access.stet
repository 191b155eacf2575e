// Who may see and do what. Queries and mutations ask these functions, and don't test the user
// themselves.
import calls
import server/backend { Tx, User }
import server/private_rows { Private }
import ../share/display { Entry }
import ../share/schedules { Schedules }
import ../share/warnings
import ./roles { Role }
import ./state { Change, Edition, SavedDestination, SavedLeg, State }

pub fn is_clerk(rank: Int) -> Bool { rank >= Role.clerk.rank() }
pub fn is_postmaster(rank: Int) -> Bool { rank >= Role.postmaster.rank() }

pub fn check_clerk(tx: Tx) {
  if not is_clerk(tx.role) {
    fail calls.forbidden("Only a clerk or the postmaster can change the schedules.")
  }
}

pub fn check_postmaster(tx: Tx) {
  if not is_postmaster(tx.role) { fail calls.forbidden("Only the postmaster can do that.") }
}

// All of the staff may read the schedules. A visitor has no User to ask with.
pub fn schedules(db: State, _user: User) -> Schedules { db.schedules() }

pub fn editions(db: State, _user: User) -> List<Edition> { db.editions.all().values() }

// All of the staff may read the history, and this is the only way into it.
pub fn change(_user: User, stored: Private<Change>) -> Change {
  stored.read(private_rows.read_as(stored.owner)) else panic("a row opens for its own owner")
}

// Anyone may read this.
pub fn public_edition(db: State) -> Edition? { db.latest_edition() }

// These warnings are all that a visitor learns of the schedules.
pub fn public_entries(db: State, edition: Edition) -> List<Entry> {
  claim edition.has_just_entries(result)
  claim every entry in result {
    entry.warning == warnings.for_line(db.schedules(), entry.line, edition.poster.season.arrive_by)
  }

  current = db.schedules()
  arrive_by = edition.poster.season.arrive_by
  edition.entries()
    .map(entry => Entry { ..entry, warning: warnings.for_line(current, entry.line, arrive_by) })
}

pub fn leg_to_change(db: State, tx: Tx, id: Str) -> SavedLeg {
  check_clerk(tx)
  db.legs.get(id) else fail calls.not_found("That leg has been removed.")
}

pub fn destination_to_change(db: State, tx: Tx, id: Str) -> SavedDestination {
  check_clerk(tx)
  db.destinations.get(id) else fail calls.not_found("That destination has been removed.")
}
