// The days on which the counter takes mail.
import time { Date }

// The range catches a mistyped year, such as 0027.
pub type Day = Date where 2000 <= it.year <= 2199, "Enter a date from the years 2000 to 2199."

pub type Label = Text where not it.is_blank() and it.char_count() <= 80, "Enter 1 to 80 characters."

pub table Weekday | title: Str  | short: Str {
  monday          | "Monday"    | "Mon"
  tuesday         | "Tuesday"   | "Tue"
  wednesday       | "Wednesday" | "Wed"
  thursday        | "Thursday"  | "Thu"
  friday          | "Friday"    | "Fri"
  saturday        | "Saturday"  | "Sat"
  sunday          | "Sunday"    | "Sun"
}

pub type Weekdays = List<Weekday> where 1 <= it.size <= 7, "Choose at least one day."

pub const monday_to_saturday: Weekdays = [
  :monday, :tuesday, :wednesday, :thursday, :friday, :saturday,
]

// Sums on dates use day numbers, which count from Thursday, January 1, 1970.
pub fn weekday_of(day: Int) -> Weekday { Weekday.all[(day.floor_mod(7) + 3) % 7] }

// The deadlines and their claims both call `weekday_of`, so they'd agree even if it were a day out.
pub proof fn weekdays_are_the_calendars(date: Date) {
  claim date.weekday() == match weekday_of(date.day_number()) {
    :monday => 1
    :tuesday => 2
    :wednesday => 3
    :thursday => 4
    :friday => 5
    :saturday => 6
    :sunday => 7
  }
}

pub data ClosedDay { key date: Day, reason: Label }

pub data Calendar { open_weekdays: Weekdays, closed_days: List<ClosedDay> }

pub fn Calendar.is_open(self, day: Int) -> Bool {
  spec is_closure = any closed in @closed_days { closed.date.day_number() == day }
  claim result == (@open_weekdays.has(weekday_of(day)) and not is_closure)

  @open_weekdays.has(weekday_of(day))
    and not @closed_days.any(closed => closed.date.day_number() == day)
}
