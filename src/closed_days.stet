// Changing the days on which the counter is open.
import calls { Edit, Seen }
import server/backend { Tx }
import ../share/calendar { ClosedDay, Day, Label, Weekdays }
import ../share/words
import ./access
import ./state { State }

export mutation add(edit db: State, edit tx: Tx, date: Day, reason: Label) {
  access.check_clerk(tx)
  if db.closed_days.has(date) {
    fail calls.invalid("{words.short_date(date)} is already a closed day.", field: "date")
  }

  db.closed_days.insert(date, reason)
}

export mutation remove(edit db: State, edit tx: Tx, seen: Seen<ClosedDay>) {
  access.check_clerk(tx)
  date = seen.value.date
  reason = db.closed_days.get(date) else return
  seen.check_unchanged(ClosedDay { date, reason })
  db.closed_days.remove(date)
}

export mutation set_open_weekdays(edit db: State, edit tx: Tx, change: Edit<Weekdays>) -> Weekdays {
  access.check_clerk(tx)
  db.open_weekdays = change.over(db.open_weekdays)
  db.open_weekdays
}
