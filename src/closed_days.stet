// Changing the days on which the counter is open.
import calls { Edit, Seen }
import server/backend { Tx }
import ../share/calendar { ClosedDay, Day, Label, Weekdays }
import ../share/words
import ./access
import ./history
import ./state { State }

export mutation add(edit db: State, edit tx: Tx, date: Day, reason: Label) {
  claim if succeeds { db.closed_days.row(date) == reason }
  claim db.closed_days.differs_only_at(old db.closed_days, date)

  access.check_clerk(tx)
  if db.closed_days.has(date) {
    fail calls.invalid("{words.date_with_year(date)} is already a closed day.", field: "date")
  }

  before = db.schedules()
  db.closed_days.insert(date, reason)
  history.record(edit db, tx, before, "Closed {words.date_with_year(date)} ({reason})")
}

export mutation remove(edit db: State, edit tx: Tx, seen: Seen<ClosedDay>) {
  claim if succeeds { db.closed_days.row(seen.value.date) is none }
  claim db.closed_days.differs_only_at(old db.closed_days, seen.value.date)

  access.check_clerk(tx)
  date = seen.value.date
  reason = db.closed_days.get(date) else return
  seen.check_unchanged(ClosedDay { date, reason })
  before = db.schedules()
  db.closed_days.remove(date)
  history.record(edit db, tx, before, "Reopened {words.date_with_year(date)}")
}

export mutation set_open_weekdays(edit db: State, edit tx: Tx, change: Edit<Weekdays>) -> Weekdays {
  claim if succeeds { db.open_weekdays == change.over(old db.open_weekdays) }

  access.check_clerk(tx)
  days = change.over(db.open_weekdays)
  if days == db.open_weekdays { return days }
  before = db.schedules()
  db.open_weekdays = days
  history.record(edit db, tx, before, "Set the usual week to {words.weekdays(days)}")
  days
}
