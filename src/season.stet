// Setting the holiday that the dates are worked back from.
import calls { Edit }
import time
import server/backend { Tx }
import ../share/schedules { Season }
import ../share/words
import ./access
import ./history
import ./state { State }

// allow(mass-assignment): the postmaster sets every field of a season.
export mutation set(edit db: State, edit tx: Tx, change: Edit<Season?>) -> Season? {
  claim if succeeds {
    db.season is not none and db.season == change.over(old db.season)
  }

  access.check_postmaster(tx)
  season = change.over(db.season) else fail calls.invalid("Fill in the holiday first.")
  if db.season == season { return season }
  check_is_ahead(season, tx.now)
  before = db.schedules()
  db.season = season
  history.record(edit db, tx, before, "Set the holiday to {words.season(season)}")
  season
}

// The server doesn't know the office's time zone, so a day has passed once it's over everywhere.
pub fn check_is_ahead(season: Season, now: Moment) {
  if season.arrive_by < time.date(now - 12h) {
    fail calls.invalid("The day that mail has to arrive by has passed. Set a later one.")
  }
}
