// Whether a published date can still be trusted.
import ./calendar { Day }
import ./classes { Class }
import ./deadlines { arrives_in_time }
import ./labels
import ./schedules { Line, Schedules }

// The words are fixed, so nothing that a clerk types reaches the poster unpublished.
pub table Warning | title: Str        | advice: Str {
  too_late        | "Now too late"    | "Don't wait for this date. Ask at the counter as soon as you can."
  closed          | "Closed that day" | "Please post before this date."
  withdrawn       | "Withdrawn"       | "We can no longer vouch for this date. Please ask at the counter."
}

// Whether someone can post on this day, and have their mail arrive in time.
pub spec fn is_good_day(schedules: Schedules, line: Line, day: Int, due: Int) -> Bool {
  schedules.destination_for(line) is some(destination)
    and destination.plan.route(line.class) is some(leg_ids)
    and schedules.legs_of(leg_ids) is some(route)
    and schedules.calendar.is_open(day)
    and arrives_in_time(route, day, due)
}

// A visitor goes by the name on the poster, and knows nothing of ids. This is whether the schedules
// have a place of that name, and someone who posts to it by this class on this day is let down.
pub spec fn is_bad_day_for(
  schedules: Schedules,
  name: Str,
  class: Class,
  day: Int,
  due: Int,
) -> Bool {
  is_known = any it in schedules.destinations { labels.are_alike(it.plan.name, name) }
  is_known and every it in schedules.destinations {
    if labels.are_alike(it.plan.name, name)
        and it.plan.route(class) is some(leg_ids)
        and schedules.legs_of(leg_ids) is some(route) {
      not (schedules.calendar.is_open(day) and arrives_in_time(route, day, due))
    }
  }
}

// `arrive_by` is the day that the poster promised, whatever the holiday has been set to since.
pub fn for_line(schedules: Schedules, line: Line, arrive_by: Day) -> Warning? {
  spec due = arrive_by.day_number()

  // Nobody who trusts a date that has no warning is let down, and nobody is warned off a good one.
  claim if line.date is some(date) and date.day_number() >= due - 365 {
    (result is none) == is_good_day(schedules, line, date.day_number(), due)
  }

  claim if result is none and line.date is some(date) and date.day_number() >= due - 365 {
    not is_bad_day_for(schedules, line.name, line.class, date.day_number(), due)
  }

  // A date is called too late just if neither it nor any later day will do.
  claim if result != :withdrawn and line.date is some(date) and date.day_number() >= due - 365 {
    (result == :too_late)
      == every day in date.day_number()..=due { not is_good_day(schedules, line, day, due) }
  }

  // "Closed that day" is true, and so is its advice: any earlier day that's open will do.
  claim if result == :closed and line.date is some(date) {
    not schedules.calendar.is_open(date.day_number())
      and every day in due - 365..date.day_number() {
        if schedules.calendar.is_open(day) { is_good_day(schedules, line, day, due) }
      }
  }

  claim (result == :withdrawn) == (line.date is not none and schedules.route_for(line) is none)
  claim if line.date is none { result is none }

  published = try line.date
  route = schedules.route_for(line) else return :withdrawn
  deadline = schedules.deadline(route, arrive_by) else return :too_late
  if deadline.day_number() < published.day_number() { return :too_late }
  if schedules.calendar.is_open(published.day_number()) { none } else { :closed }
}
