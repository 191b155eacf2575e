// Which changes a correction lists beside a moved date. A change can matter without moving a date
// when it's made, so this goes by what each one touched, and may list one that had no effect.
import ./calendar { Day, Weekday }
import ./moves { Move }
import ./schedules { LineId, Schedules }
import ./transport { Disruption, Leg, Service, Special }

// Something that keeps a leg from running as usual.
pub type Exception = disruption(Disruption) | special(Special)

// What a change touched, of the things that a date or its pairing with a published one depends on.
pub type Subject =
  | every_line    // by the usual week or the due date
  | line(LineId)  // which was added, renamed or given another route
  | day(Day)      // which was closed or reopened
  | service(leg_id: Text)
  | recorded(leg_id: Text, exception: Exception)
  | taken_away(leg_id: Text, exception: Exception)

// `touched` is none for a change that was saved by a release that didn't record it.
pub data Cause {
  key number: Int,
  summary: Text,
  author: Text,
  moved: Set<LineId>,
  touched: List<Subject>?,
}

pub fn touched_between(before: Schedules, after: Schedules) -> List<Subject> {
  var touched = List<Subject>()
  if before.season?.arrive_by != after.season?.arrive_by
      or not are_same_days(before.calendar.open_weekdays, after.calendar.open_weekdays) {
    touched.push(:every_line)
  }

  known = Set.of(before.offers().map(it => (it.line, it.name, it.route)))
  for it in after.offers() {
    if not known.has((it.line, it.name, it.route)) { touched.push(:line(it.line)) }
  }

  was_closed = before.calendar.closed_days.map(it => it.date)
  is_closed = after.calendar.closed_days.map(it => it.date)
  for date in only_in(was_closed, is_closed) + only_in(is_closed, was_closed) {
    touched.push(:day(date))
  }

  for was in before.legs {
    now: read Leg? = after.legs.first_where(it => it.id == was.id)
    if now == was { continue }
    if now is some(leg) and not is_same_service(was.service, leg.service) {
      touched.push(:service(was.id))
    }

    // A leg that's removed takes its exceptions with it.
    (had, has) = (exceptions(was), now.map(leg => exceptions(leg)) else [])
    for it in only_in(has, had) { touched.push(:recorded(was.id, it)) }
    for it in only_in(had, has) { touched.push(:taken_away(was.id, it)) }
  }

  touched
}

// Weekdays are saved in the order that they were ticked.
fn are_same_days(one: [Weekday], other: [Weekday]) -> Bool {
  Weekday.all.all(day => one.has(day) == other.has(day))
}

fn is_same_service(one: Service, other: Service) -> Bool {
  Service { ..one, departs: other.departs } == other and are_same_days(one.departs, other.departs)
}

fn exceptions(leg: Leg) -> List<Exception> {
  leg.disruptions.map(it => Exception.disruption(it))
    + leg.specials.map(it => Exception.special(it))
}

fn only_in<T: Copy + Equal + Owned>(these: [T], others: [T]) -> List<T> {
  these.filter(it => not others.has(it))
}

// Leaves out both halves of each exception that was recorded, and then taken away.
pub fn lasting(changes: [Cause]) -> List<Cause> {
  var recorded_by = Map<(Text, Exception), Int>(), undone = Set<Int>()
  for change in changes {
    for subject in (change.touched else continue) {
      match subject {
        :recorded(leg_id, it) => recorded_by[(leg_id, it)] = change.number
        :taken_away(leg_id, it) => if recorded_by.swap_remove((leg_id, it)) is some(number) {
          undone.add(number)
          undone.add(change.number)
        }
        else => {}
      }
    }
  }

  changes.filter(change => not undone.has(change.number))
}

// `changes` are the lasting ones since the last edition, and `schedules` are what they led to.
pub fn of(move: Move, changes: [Cause], schedules: Schedules) -> List<Cause> {
  line = move.line_id()
  plan = schedules.destination(move.id)?.plan else panic("a moved line is in the proposal")
  route = plan.route(move.class) else panic("a moved line is in the proposal")
  found = changes.filter(change => {
    change.moved.has(line)
      or (change.touched is some(subjects) and subjects.any(it => bears_on(it, move, route)))
  })

  if not found.is_empty() { return found }

  // Then the line was added or renamed by a change that doesn't say what it touched. Unless that
  // loaded the sample, its summary has the line's name.
  unknown = changes.filter(change => change.touched is none)
  named = unknown.filter(change => change.summary.contains(plan.name))
  if named.is_empty() { unknown } else { named }
}

fn bears_on(subject: Subject, move: Move, route: [Text]) -> Bool {
  match subject {
    :every_line => true
    :line(line) => line.id == move.id and line.class == move.class
    :service(leg_id) | :recorded(leg_id, _) | :taken_away(leg_id, _) => route.has(leg_id)
    :day(date) => match (move.from, move.to) {
      (some(from), some(to)) => min(from, to) <= date <= max(from, to)
      else => true
    }
  }
}
