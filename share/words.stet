// How dates and schedules are written. The poster is in English, so these don't follow the reader's
// language.
import time { Date }
import ./calendar { Weekday, weekday_of }
import ./classes { Class }
import ./schedules { Plan, Schedules, Season }
import ./transport { Disruption, Service, Special }

pub fn weekday(date: Date) -> Weekday { weekday_of(date.day_number()) }

pub fn month(date: Date) -> Text { time.month_names[date.month - 1] }

fn short_date(date: Date) -> Text {
  "{weekday(date).short}, {month(date).first_bytes(3)} {date.day}"
}

pub fn date_with_year(date: Date) -> Text { "{short_date(date)}, {date.year}" }

// Leaves out the year only if it's the one that a reader would assume, which is the due date's.
pub fn date_in(date: Date, year: Int?) -> Text {
  if year == Int(date.year) { short_date(date) } else { date_with_year(date) }
}

pub fn long_date(date: Date) -> Text {
  "{weekday(date).title}, {month(date)} {date.day}, {date.year}"
}

pub fn countdown(today: Date, date: Date) -> Text {
  match time.days_between(today, date) {
    0 => "Today"
    1 => "Tomorrow"
    days if days < 0 => "Passed"
    days => "In {days} days"
  }
}

pub fn deadline(date: Date?, year: Int?) -> Text {
  if date is some(day) { date_in(day, year) } else { "No date" }
}

pub fn transit(days: Int) -> Text {
  if days == 0 { "Same day" } else { days.with_noun("day", "days") }
}

pub fn shift(from: Date, to: Date) -> Text {
  days = time.days_between(from, to)
  "{days.abs().with_noun("day", "days")} {if days < 0 { "earlier" } else { "later" }}"
}

pub fn weekdays(days: [Weekday]) -> Text {
  Weekday.all.filter(day => days.has(day)).map(day => Text(day.short)).join("/")
}

pub fn service(usual: Service) -> Text {
  "{usual.name} ({usual.mode.name}, {weekdays(usual.departs)}, {transit(usual.days).lower_ascii()})"
}

// A form can still hold a leg that someone else has removed.
pub fn leg_name(schedules: Schedules, id: Str) -> Text {
  schedules.leg(id)?.service.name else "A removed leg"
}

pub fn route(schedules: Schedules, leg_ids: [Text]) -> Text {
  leg_ids.map(id => leg_name(schedules, id)).join(" → ")
}

// Gives none if the destination doesn't offer that class.
pub fn line(schedules: Schedules, destination: Plan, class: Class) -> Text? {
  Text("{destination.title(class)} ({route(schedules, try destination.route(class))})")
}

pub fn plan(schedules: Schedules, destination: Plan) -> Text {
  Class.all.filter_map(class => line(schedules, destination, class)).join(", ")
}

pub fn season(heading: Season) -> Text {
  "{heading.holiday} at {heading.office}, to arrive by {date_with_year(heading.arrive_by)}"
}

pub fn disruption(recorded: Disruption) -> Text {
  when = period(recorded.first_day, recorded.last_day)
  match recorded.effect {
    :canceled => "Canceled {when}"
    :delayed(days) => "Delayed {days.with_noun("day", "days")} {when}"
  }
}

pub fn special(added: Special) -> Text {
  "{date_with_year(added.date)}, taking {added.days.with_noun("day", "days")}"
}

fn period(first: Date, last: Date) -> Text {
  if first == last { return "on {date_with_year(last)}" }
  "from {date_in(first, last.year)} through {date_with_year(last)}"
}

expect date_with_year(Date { year: 2027, month: 12, day: 24 }) == "Fri, Dec 24, 2027"
