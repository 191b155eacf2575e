// Which changes a correction lists beside a moved date. A change can matter without moving a date
// when it's made, so this goes by what each one touched, and may list one that had no effect.
import ./calendar { Calendar, Day, Weekday }
import ./moves { Move }
import ./older_changes
import ./schedules { LineId, Schedules }
import ./transport { Disruption, Leg, Service, Special }

// ## What a change touched

// Something that keeps a leg from running as usual.
pub type Exception = disruption(Disruption) | special(Special)

// What a change touched, of the things that a date or its pairing with a published one depends on.
pub type Subject =
  | every_line    // by the usual week or the due date
  | line(LineId)  // which was added, renamed or given another route
  | day(Day)      // which was closed or reopened
  | service(leg_id: Text)
  | recorded(leg_id: Text, exception: Exception)
  | taken_away(leg_id: Text, exception: Exception)

pub fn touched_between(before: Schedules, after: Schedules) -> List<Subject> {
  touched_week_or_due_date(before, after)
    + touched_lines(before, after)
    + touched_days(before.calendar, after.calendar)
    + before.legs.flat_map(leg => touched_on_leg(leg, after))
}

fn touched_week_or_due_date(before: Schedules, after: Schedules) -> List<Subject> {
  is_as_before = before.season?.arrive_by == after.season?.arrive_by
    and are_same_days(before.calendar.open_weekdays, after.calendar.open_weekdays)
  if is_as_before { [] } else { [:every_line] }
}

fn touched_lines(before: Schedules, after: Schedules) -> List<Subject> {
  known = Set.of(before.offers().map(it => (it.line, it.name, it.route)))
  var touched = List<Subject>()
  for it in after.offers() {
    if not known.has((it.line, it.name, it.route)) { touched.push(:line(it.line)) }
  }

  touched
}

fn touched_days(before: Calendar, after: Calendar) -> List<Subject> {
  was_closed = before.closed_days.map(it => it.date)
  is_closed = after.closed_days.map(it => it.date)
  (only_in(was_closed, is_closed) + only_in(is_closed, was_closed)).map(date => Subject.day(date))
}

fn touched_on_leg(was: Leg, after: Schedules) -> List<Subject> {
  now: read Leg? = after.legs.first_where(it => it.id == was.id)
  if now == was { return [] }

  var touched = List<Subject>()
  if now is some(leg) and not is_same_service(was.service, leg.service) {
    touched.push(:service(was.id))
  }

  // A leg that's removed takes its exceptions with it.
  (had, has) = (exceptions(was), now.map(leg => exceptions(leg)) else [])
  for it in only_in(has, had) { touched.push(:recorded(was.id, it)) }
  for it in only_in(had, has) { touched.push(:taken_away(was.id, it)) }
  touched
}

// Weekdays are saved in the order that they were ticked.
fn are_same_days(one: [Weekday], other: [Weekday]) -> Bool {
  Weekday.all.all(day => one.has(day) == other.has(day))
}

fn is_same_service(one: Service, other: Service) -> Bool {
  Service { ..one, departs: other.departs } == other and are_same_days(one.departs, other.departs)
}

fn exceptions(leg: Leg) -> List<Exception> {
  leg.disruptions.map(it => Exception.disruption(it))
    + leg.specials.map(it => Exception.special(it))
}

fn only_in<T: Copy + Equal + Owned>(these: [T], others: [T]) -> List<T> {
  these.filter(it => not others.has(it))
}

// ## Which changes are causes

// A change since the last edition, which may be a cause of some moved dates, or of none. `touched`
// is none for one of the older changes that older_changes.stet deals with.
pub data Candidate {
  key number: Int,
  summary: Text,
  author: Text,
  moved: Set<LineId>,
  touched: List<Subject>?,
}

// Leaves out both halves of each exception that was recorded, and then taken away.
pub fn lasting(changes: [Candidate]) -> List<Candidate> {
  var recorded_by = Map<(Text, Exception), Int>(), undone = Set<Int>()
  for change in changes {
    for subject in (change.touched else continue) {
      match subject {
        :recorded(leg_id, it) => recorded_by[(leg_id, it)] = change.number
        :taken_away(leg_id, it) => if recorded_by.swap_remove((leg_id, it)) is some(number) {
          undone.add(number)
          undone.add(change.number)
        }
        else => {}
      }
    }
  }

  changes.filter(change => not undone.has(change.number))
}

// `changes` are the lasting ones since the last edition, and `schedules` are what they led to.
pub fn of(move: Move, changes: [Candidate], schedules: Schedules) -> List<Candidate> {
  line = move.line_id()
  plan = schedules.destination(move.id)?.plan else panic("a moved line is in the proposal")
  route = plan.route(move.class) else panic("a moved line is in the proposal")
  found = changes.filter(change => {
    change.moved.has(line)
      or (change.touched is some(subjects) and subjects.any(it => bears_on(it, move, route)))
  })

  if found.is_empty() { older_changes.likely_causes(plan.name, changes) } else { found }
}

fn bears_on(subject: Subject, move: Move, route: [Text]) -> Bool {
  match subject {
    :every_line => true
    :line(line) => line.id == move.id and line.class == move.class
    :service(leg_id) | :recorded(leg_id, _) | :taken_away(leg_id, _) => route.has(leg_id)
    :day(date) => match (move.from, move.to) {
      (some(from), some(to)) => min(from, to) <= date <= max(from, to)
      else => true
    }
  }
}
