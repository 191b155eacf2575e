// Takes generated steps on both the server and a plain model of the office, and compares what
// visitors and staff are sent after each one.
import calls { Edit, Seen }
import test_tabs
import time { Date }
import server/scenarios { kill, start }
import ../share/calendar { ClosedDay, Weekday, Weekdays, monday_to_saturday }
import ../share/classes { Class }
import ../share/schedules { Season }
import ../share/testing/examples { christmas, december, disrupted, leg, relief }
import ../share/testing/letter_model { Small, model_arrives }
import ../share/transport { Effect, Leg }
import ./closed_days
import ./destinations
import ./disruptions
import ./history
import ./main { play }
import ./specials
import ./testing/changes { add_destination, publish_draft, rename, set_days, set_route, set_season }
import ./testing/offices { TestOffice, published_office }
import ./testing/replies {
  destination_of, entries_of, proposal, public_lines, public_poster, unpublished,
}
import ./testing/screens { moved_dates }

// These days are near enough to the due date for a change on one of them to matter.
type BusyDay = Int where 16 <= it <= 24
type WhichLeg = van | ferry
type WhichPlace = Int where 0 <= it <= 2

table WhichRoute | legs: List<WhichLeg> {
  by_van         | [:van]
  by_ferry       | [:ferry]
  by_both        | [:van, :ferry]
}

table Holiday | title: Str         | is_yule: Bool {
  christmas   | "Christmas"        | false
  respelled   | " CHRIST\u{ad}MAS" | false
  yule        | "Yule"             | true
}

type Step =
  | close_or_reopen(BusyDay)
  | open_on_all_but(Weekday)
  | set_transit(WhichLeg, Small)
  | disrupt_or_lift(WhichLeg, BusyDay, is_delay: Bool)
  | add_or_remove_special(WhichLeg, BusyDay, Small)
  | reverse_skerrys_route
  | offer(WhichPlace, Class, WhichRoute)
  | drop(WhichPlace, Class)
  | remove_or_add_skerry
  | give_spare_name(WhichPlace)
  | set_due(BusyDay)
  | name_holiday(Holiday)
  | publish
  | crash

type Steps = List<Step> where 8 <= it.size <= 20

data Place { id: Text, name: Text, routes: Map<Class, List<WhichLeg>> }
data Printed { id: Text, name: Text, class: Class, date: Date }

fn standard_place(id: Str, name: Str, route: WhichRoute) -> Place {
  Place { id, name, routes: Map.of([route], it => (Class.standard, copy it.legs)) }
}

fn Printed.text(self) -> Text {
  if @class == :standard { "{@name} {@date.day}" } else { "{@name} {@class.name} {@date.day}" }
}

data Model {
  due: Int = 24,
  holiday: Holiday = :christmas,
  week: Weekdays = monday_to_saturday,
  closed: List<Int> = [],
  legs: List<Leg>,
  places: List<Place>,  // The one that began as Skerry is last.
  spare_names: List<Text> = ["Reef"],
  printed: List<Printed> = [],
  printed_due: Int = 24,
  printed_holiday: Holiday = :christmas,
  changed_from: Map<(Text, Class), Date> = Map(),  // by printed name and class
}

fn Model.is_open(self, date: Date) -> Bool {
  @week.has(Weekday.all[date.weekday() - 1]) and not @closed.any(day => december(day) == date)
}

// Only December is ever disrupted, so some day since October always works.
fn Model.last_good_day(self, legs: [WhichLeg], due: Int) -> Date {
  route = legs.map(which => @legs[Int(which)])
  days = Date { year: 2027, month: 10, day: 1 }.through(december(due))
  days.last_where(date => @is_open(date) and model_arrives(route, date, december(due)))
    else panic("no day will do")
}

fn Model.draft(self) -> List<Printed> {
  @places
    .sorted_by(it => it.name)
    .flat_map(it => [Class.economy, Class.standard, Class.express].filter_map(class => Printed {
      id: it.id,
      name: it.name,
      class,
      date: @last_good_day(try it.routes.get(class), @due),
    }))
}

fn Model.warning(self, line: Printed) -> Text {
  place = @places.first_where(it => it.name == line.name)
    else @places.first_where(it => it.id == line.id)
    else return " withdrawn"
  route = place.routes.get(line.class) else return " withdrawn"
  if @last_good_day(route, @printed_due) < line.date { return " too_late" }
  if @is_open(line.date) { "" } else { " closed" }
}

fn Model.as_printed(self, line: Printed) -> Printed? {
  place = try (@printed.first_where(it => it.name == line.name)
    else @printed.first_where(it => it.id == line.id))
  @printed.first_where(it => it.id == place.id and it.class == line.class)
}

fn Model.publish(edit self) {
  var marks = Map<(Text, Class), Date>()
  for line in @draft() {
    was = @as_printed(line) else continue
    if was.date != line.date {
      marks[(line.name, line.class)] = was.date
    } else if @changed_from.get((was.name, was.class)) is some(date) {
      marks[(line.name, line.class)] = date
    }
  }

  is_new_holiday = @due != @printed_due and @holiday.is_yule != @printed_holiday.is_yule
  @changed_from = if is_new_holiday { Map() } else { marks }
  @printed = @draft()
  @printed_due = @due
  @printed_holiday = @holiday
}

fn Model.differences(self) -> Int {
  moved = @draft().count(line => @as_printed(line) is some(was) and was.date != line.date)
  added =
    @draft().count(it => not @printed.any(line => line.id == it.id and line.class == it.class))
  renamed = @places.count(it => @printed.any(line => line.id == it.id and line.name != it.name))
  removed =
    @printed.count(line => not @places.any(it => it.id == line.id and it.routes.has(line.class)))
  moved + added + renamed + removed + Int(@due != @printed_due or @holiday != @printed_holiday)
}

fn take_step(staff: TestOffice, edit model: Model, step: Step) {
  TestOffice { pat, ann, .. } = staff
  match step {
    :close_or_reopen(day) => if model.closed.has(day) {
      ann.send(Server.closed_days.remove(Seen.of(ClosedDay {
        date: december(day),
        reason: "Snow",
      })))

      model.closed.retain(other => other != day)
    } else {
      ann.send(Server.closed_days.add(december(day), "Snow"))
      model.closed.push(day)
    }
    :open_on_all_but(day_off) => {
      days: Weekdays = Weekday.all.filter(day => day != day_off)
      _ = ann.send(Server.closed_days.set_open_weekdays(Edit.of(model.week, days)))
      model.week = days
    }
    :set_transit(which, days) => {
      set_days(ann, model.legs[Int(which)].id, days)
      model.legs[Int(which)].service.days = days
    }
    :disrupt_or_lift(which, day, is_delay) => {
      edit chosen = model.legs[Int(which)]
      disruption = disrupted(day, day + 1, if is_delay { Effect.delayed(3) } else { :canceled })
      if chosen.disruptions.has(disruption) {
        ann.send(Server.disruptions.remove(chosen.id, disruption))
        chosen.disruptions.retain(other => other != disruption)
      } else {
        ann.send(Server.disruptions.add(chosen.id, disruption))
        chosen.disruptions.push(disruption)
      }
    }
    :add_or_remove_special(which, day, days) => {
      edit chosen = model.legs[Int(which)]
      if chosen.specials.first_where(it => it.date == december(day)) is some(special) {
        ann.send(Server.specials.remove(chosen.id, Seen.of(special)))
        chosen.specials = chosen.specials.filter(it => it.date != december(day))
      } else {
        ann.send(Server.specials.add(chosen.id, relief(day, days)))
        chosen.specials = (copy chosen.specials + [relief(day, days)]).sorted_by(it => it.date)
      }
    }
    :reverse_skerrys_route => if model.places.size == 3 {
      edit skerry = model.places[2]
      if destination_of(ann, skerry.id).plan.standard is some(route) {
        set_route(ann, skerry.id, :standard, route.reversed())
      }

      if edit skerry.routes.get(:standard) is some(legs) { legs.reverse() }
    }
    :offer(which, class, route) => if which < model.places.size {
      set_route(ann, model.places[which].id, class, route.legs.map(it => model.legs[Int(it)].id))
      model.places[which].routes[class] = route.legs
    }

    // A Plan with no class can't be built, so classes.tests sends that one as JSON.
    :drop(which, class) => if which < model.places.size and model.places[which].routes.size > 1 {
      set_route(ann, model.places[which].id, class, none)
      _ = model.places[which].routes.swap_remove(class)
    }
    :remove_or_add_skerry => if model.places.size == 3 {
      ann.send(Server.destinations.remove(Seen.of(destination_of(ann, model.places[2].id))))
      model.spare_names.push(model.places.remove(2).name)
    } else {
      name = model.spare_names.pop() else never
      id = add_destination(ann, name, [staff.van, staff.ferry])
      model.places.push(standard_place(id, name, :by_both))
    }
    :give_spare_name(which) => if which < model.places.size {
      edit place = model.places[which]
      name = model.spare_names.pop() else never
      rename(ann, place.id, name)
      model.spare_names.push(replace(edit place.name, name))
    }
    :set_due(day) => {
      set_season(pat, Season { ..christmas(december(day)), holiday: model.holiday.title })
      model.due = day
    }
    :name_holiday(holiday) => {
      set_season(pat, Season { ..christmas(december(model.due)), holiday: holiday.title })
      model.holiday = holiday
    }
    :publish => if model.differences() == 0 {
      expect publish_draft(pat) fails e and e.message.contains("already says")
    } else {
      publish_draft(pat)
      model.publish()
    }
    :crash => {
      kill()
      start([])
    }
  }
}

fn model_of(staff: TestOffice) -> Model {
  [holm, mainland, skerry] = proposal(staff.pat).poster.lines else panic("there are three places")
  var model = Model {
    legs: [
      Leg { ..leg(monday_to_saturday, 1), id: staff.van },
      Leg { ..leg([:tuesday, :friday], 1), id: staff.ferry },
    ],
    places: [
      standard_place(holm.id, "Holm", :by_both),
      standard_place(mainland.id, "Mainland", :by_van),
      standard_place(skerry.id, "Skerry", :by_both),
    ],
  }

  model.printed = model.draft()
  model
}

test "the poster, the proposal and the history agree with a plain model" (steps: Steps)
    with scenarios {
  set_time_limit(5m)
  compare_with_model(steps)
}

// Generated steps seldom undo an earlier one while it's still moving a date.
test "they also agree when each kind of change is made, and then undone" with scenarios {
  compare_with_model([
    :close_or_reopen(20), :close_or_reopen(20),
    :open_on_all_but(:monday), :open_on_all_but(:sunday),
    :disrupt_or_lift(:ferry, 21, false), :disrupt_or_lift(:ferry, 21, false),
    :disrupt_or_lift(:van, 23, true), :disrupt_or_lift(:van, 23, true),
    :add_or_remove_special(:ferry, 23, 1), :add_or_remove_special(:ferry, 23, 1),
    :add_or_remove_special(:van, 23, 2), :crash, :add_or_remove_special(:van, 23, 2),
    :reverse_skerrys_route, :reverse_skerrys_route,
    :set_due(18), :set_due(24),
    :set_transit(:van, 0), :close_or_reopen(23), :set_transit(:van, 1),
    :remove_or_add_skerry, :remove_or_add_skerry,
    :crash, :publish, :publish,
  ])
}

test "they also agree when two places swap names, and swap back" with scenarios {
  swap: List<Step> = [:give_spare_name(0), :give_spare_name(1), :give_spare_name(0), :publish]
  compare_with_model(swap + [:give_spare_name(1), :publish] + swap)
}

test "they also agree when the holiday's name and due date change, together or in turn"
    with scenarios {
  compare_with_model([
    :set_due(18), :publish, :name_holiday(:yule), :publish,
    :set_due(22), :name_holiday(:christmas), :publish,
    :set_due(24), :name_holiday(:respelled), :publish,
  ])
}

test "they also agree when places with different classes change them, and swap names"
    with scenarios {
  compare_with_model([
    :offer(0, :express, :by_van), :offer(1, :economy, :by_both), :offer(2, :express, :by_ferry),
    :publish,
    :offer(0, :express, :by_ferry), :disrupt_or_lift(:ferry, 21, false), :publish,
    :give_spare_name(0), :give_spare_name(1), :give_spare_name(0), :publish,
    :drop(2, :standard), :drop(2, :express), :offer(2, :standard, :by_van), :crash, :publish,
    :remove_or_add_skerry, :remove_or_add_skerry, :offer(2, :express, :by_van), :publish,
  ])
}

fn compare_with_model(steps: [Step]) {
  play(() => {
    staff = published_office()
    var model = model_of(staff), changes = 6  // the holiday, two legs and three places
    for step in steps {
      before = copy model
      take_step(staff, edit model, step)
      lines = model.printed.sorted_by(line => line.date)
      expect public_lines() == lines.map(it => "{it.text()}{model.warning(it)}")
      expect entries_of(public_poster()).map(entry => entry.change?.from)
        == lines.map(it => model.changed_from.get((it.name, it.class)))
      expect proposal(staff.pat).poster.lines.map(it => it.date)
        == model.draft().map(it => some(it.date))
      expect unpublished(staff.pat) == model.differences()

      newest = staff.pat.send(Server.history.page(none)).changes[0]
      if step is not :publish and model != before {
        changes += 1
        expect newest.author
          == if step is :set_due(_) | :name_holiday(_) { "Postmaster" } else { "ann" }
        expect newest.moved.map(it => (it.id, it.class, it.from, it.to))
          == model.draft().filter_map(line => {
            was = try before.draft().first_where(
              it => it.id == line.id and it.class == line.class and it.date != line.date
            )
            (line.id, line.class, some(was.date), some(line.date))
          })
      }

      expect newest.number == changes
    }
  })
}

// ## Causes

// A step that changed something since the last edition. `shown` is its summary as a page draws it.
data Made { step: Step, before: Model, after: Model, shown: Text }

fn Model.name_and_route(self, line: Printed) -> (Text, List<WhichLeg>)? {
  place = try @places.first_where(it => it.id == line.id)
  (copy place.name, copy try place.routes.get(line.class))
}

fn Model.date_of(self, line: Printed) -> Date? {
  @last_good_day((try @name_and_route(line)).1, @due)
}

fn Model.count_of_exceptions(self) -> Int {
  @legs.sum(it => Int(it.disruptions.size) + it.specials.size)
}

// Whether these record or take away the same disruption, or the same day's special departure.
fn are_about_the_same(one: Step, other: Step) -> Bool {
  match (one, other) {
    (:disrupt_or_lift(_, _, _), _) => one == other
    (:add_or_remove_special(a, day_a, _), :add_or_remove_special(b, day_b, _)) =>
      a == b and day_a == day_b
    else => false
  }
}

fn is_cause(all_made: [Made], at: Int, line: Printed, was: Date) -> Bool {
  Made { step, before, after, .. } = all_made[at]
  is_recording = after.count_of_exceptions() > before.count_of_exceptions()
  others = if is_recording { all_made[at + 1..] } else { all_made[..at] }
  if others.any(it => are_about_the_same(step, it.step)) { return false }
  if before.date_of(line) is some(from) and after.date_of(line) is some(to) and from != to {
    return true
  }

  (_, route) = all_made.last()?.after.name_and_route(line) else never
  match step {
    :set_transit(which, _) | :disrupt_or_lift(which, _, _) | :add_or_remove_special(which, _, _) =>
      route.has(which)
    :open_on_all_but(_) | :set_due(_) => true
    :close_or_reopen(day) => min(was, line.date) <= december(day) <= max(was, line.date)
    else => after.name_and_route(line) is some(now) and before.name_and_route(line) != now
  }
}

fn compare_causes(steps: [Step]) {
  play(() => {
    staff = published_office()
    var model = model_of(staff), all_made = List<Made>()
    for step in steps {
      before = copy model
      take_step(staff, edit model, step)
      if step is :publish and model != before {
        all_made.clear()
      } else if model != before {
        newest = staff.pat.send(Server.history.page(none)).changes[0]
        all_made.push(Made {
          step,
          before,
          after: model,
          shown: "{newest.summary.words().list().join(" ")} · {newest.author}",
        })
      }
    }

    listed = moved_dates(staff.pat.open_tab("/publish")).map(it => it.1)
    expect listed.all(causes => not causes.is_empty())
    expect listed == model.draft().filter_map(line => {
      was = try model.as_printed(line)
      if was.date == line.date { return none }
      var causes = List<Text>()
      for at, made in all_made {
        if is_cause(all_made, at, line, was.date) { causes.push(made.shown) }
      }

      causes
    })
  })
}

// Many steps undo themselves when they're taken again, so some of them are.
test "every moved date has a cause, and just the ones that a plain model gives" (
  steps: Steps,
  again: List<u8>,
) with scenarios, test_tabs {
  set_time_limit(5m)
  repeats = again[..min(6, again.size)].map(it => steps[Int(it) % steps.size])
  compare_causes(copy steps + repeats.filter(step => step is not :publish))
}

test "so it does when names are swapped, and a cancellation comes and goes around an edition"
    with scenarios, test_tabs {
  storm = Step.disrupt_or_lift(:ferry, 21, false)
  swap: List<Step> = [:give_spare_name(0), :give_spare_name(1), :give_spare_name(0)]
  compare_causes(
    each(
      swap,
      [storm, storm, storm],
      [storm, :publish, storm, storm, storm],
      [storm, :publish, storm, :set_due(18), storm],
    )
  )
}
