import ./testing/examples { december }

test "a day number has the weekday of its date" (date: Date) {
  expect Int(weekday_of(date.day_number())) + 1 == date.weekday()
}

test "the counter is open on its weekdays, apart from closed days" {
  closed = ClosedDay { date: december(20), reason: "Stocktaking" }
  calendar = Calendar { open_weekdays: monday_to_saturday, closed_days: [closed] }
  expect [18, 19, 20, 21].filter(day => calendar.is_open(december(day).day_number())) == [18, 21]
}
