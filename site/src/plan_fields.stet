// The fields for a destination's name, its classes and each one's chain of legs.
import editing { Draft }
import icons { Icon }
import extra/sortable { Sortable }
import widgets/combobox { Combobox }
import ../../share/classes { Class }
import ../../share/labels
import ../../share/schedules { Plan, Route, Schedules }
import ../../share/transport { Leg }
import ../../share/words
import ./layout { Field }
import ./leg_parts { ModeIcon }

pub type Cleared = Text where it.is_blank(), "Pick from the list, or clear this box."

// A picker's text isn't in the draft, so saving would drop it. A form that has PlanFields passes
// itself to this first, and is stopped if any field named "unpicked" doesn't fit its type.
pub fn check_pickers(_plan: Plan, unpicked: List<Cleared>) { _ = unpicked }

pub view PlanFields(edit plan: Draft<Plan>, schedules: Schedules) {
  live has_only_standard = not @plan.economy.is_on() and not @plan.express.is_on()

  <Field
    label="Name"
    value={edit @plan.name}
    placeholder="As it should read on the poster"
    required
  />
  <fieldset>
    <legend>"Classes"</legend>
    <div class="row class-choices">
      <label><input type="checkbox" checked={edit @plan.economy}/>{Class.economy.title}</label>
      <label><input type="checkbox" checked={edit @plan.standard}/>{Class.standard.title}</label>
      <label><input type="checkbox" checked={edit @plan.express}/>{Class.express.title}</label>
    </div>
  </fieldset>
  if @plan.economy.is_on() {
    <RouteFields legs={edit @plan.economy} named={Class.economy} schedules={schedules}/>
  }
  if @plan.standard.is_on() {
    <RouteFields
      legs={edit @plan.standard}
      named={if @has_only_standard { none } else { Class.standard }}
      schedules={schedules}
    />
  }
  if @plan.express.is_on() {
    <RouteFields legs={edit @plan.express} named={Class.express} schedules={schedules}/>
  }
}

// `named` is the route's class, unless that goes without saying.
view RouteFields(edit legs: Draft<Route?>, named: Class?, schedules: Schedules) {
  live route = @legs.filter_map(leg_id => leg_id.value())
  live title: Text = if named is some(class) { "{class.title} route" } else { "Route" }
  live the_route: Text = if named is none { "the route" } else { "the {@title}" }

  <fieldset class="stack route-fields" form-part={edit @legs}>
    <legend>"{@title}, from this office onward"</legend>
    <Sortable
      items={@route}
      id={leg_id => leg_id}
      name={leg_id => words.leg_name(schedules, leg_id)}
      label={@title}
      on.move={
        moved = @legs.remove(value.from.index)
        @legs.insert(value.to.index, moved)
      }
    >
      view row(leg_id) {
        <RouteLeg
          leg={schedules.leg(leg_id)}
          name={words.leg_name(schedules, leg_id)}
          on.remove={@legs.retain(other => other.value() != leg_id)}
        />
      }
    </Sortable>
    <LegPicker
      label="Add a leg to {@the_route}"
      legs={schedules.legs.filter(leg => not @route.has(leg.id))}
      on.pick={@legs.push(Draft.of(value))}
    />
    if not schedules.destinations.is_empty() {
      <RoutePicker
        label="Start {@the_route} as a copy"
        schedules={schedules}
        on.pick={@legs.set(value)}
      />
    }
    if schedules.season is some(season) and not @route.is_empty() {
      <p role="status" class="preview">
        if named is some(class) {
          "Last posting date for {class.title}: "
        } else {
          "Last posting date: "
        }
        <strong>
          {words.deadline(schedules.deadline(@route, season.arrive_by), season.arrive_by.year)}
        </strong>
      </p>
    }
  </fieldset>
}

view RouteLeg(leg: Leg?, name: Str, on.remove) {
  <div class="route-leg">
    <span class="with-icon">
      if leg is some(found) { <ModeIcon mode={found.service.mode}/> }
      {name}
    </span>
    <button
      type="button"
      class="ghost icon small"
      aria-label="Take off {name}"
      on.click={on.remove()}
    >
      <Icon name={icons.x}/>
    </button>
  </div>
}

view LegPicker(label: Str, legs: List<Leg>, on.pick: Text) {
  var typed = ""
  live matches = legs.filter(leg => labels.is_found_by(leg.service.name, @typed))

  <Combobox
    aria-label={label}
    name="unpicked"
    placeholder="Add a leg…"
    mode={:auto_highlight}
    text={@typed}
    options={@matches}
    no_options="No other leg matches. Add legs under Transport."
    on.keydown={keep_enter_from_form(event)}
    on.input={@typed = value}
    on.pick={
      on.pick(value.id)
      @typed = ""
    }
  >
    view row(leg) {
      <span class="with-icon"><ModeIcon mode={leg.service.mode}/>{leg.service.name}</span>
    }
  </Combobox>
}

view RoutePicker(label: Str, schedules: Schedules, on.pick: Route) {
  var typed = ""
  live matches =
    schedules.offers().filter(it => labels.is_found_by("{it.name} {it.line.class.title}", @typed))

  <Combobox
    aria-label={label}
    name="unpicked"
    placeholder="Or start from a copy of a saved route…"
    mode={:auto_highlight}
    text={@typed}
    options={@matches}
    no_options="No saved route matches."
    on.keydown={keep_enter_from_form(event)}
    on.input={@typed = value}
    on.pick={
      @typed = ""
      on.pick(value.route)
    }
  >
    view row(offer) {
      <span class="two-lines">
        {offer.title}<small class="muted">{words.route(schedules, offer.route)}</small>
      </span>
    }
  </Combobox>
}

// With nothing to pick, Enter would send the form. `on.keydown.enter` misses it if Shift is held.
fn keep_enter_from_form(event: KeyEvent) {
  if event.key == "Enter" { event.prevent_default() }
}
