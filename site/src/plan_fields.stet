// The fields for a destination's name, its classes and each one's chain of legs.
import editing { Draft }
import icons { Icon }
import extra/sortable { Sortable }
import ../../share/classes { Class }
import ../../share/labels
import ../../share/schedules { Plan, Route, Schedules }
import ../../share/transport { Leg }
import ../../share/words
import ./layout { Field }
import ./leg_parts { ModeIcon }
import ./picker { Picker }

pub view PlanFields(edit plan: Draft<Plan>, schedules: Schedules) {
  live has_only_standard = not @plan.economy.is_on() and not @plan.express.is_on()

  <Field
    label="Name"
    value={edit @plan.name}
    placeholder="As it should read on the poster"
    required
  />
  <fieldset>
    <legend>"Classes"</legend>
    <div class="row class-choices">
      <label><input type="checkbox" checked={edit @plan.economy}/>{Class.economy.title}</label>
      <label><input type="checkbox" checked={edit @plan.standard}/>{Class.standard.title}</label>
      <label><input type="checkbox" checked={edit @plan.express}/>{Class.express.title}</label>
    </div>
  </fieldset>
  if @plan.economy.is_on() {
    <RouteFields legs={edit @plan.economy} named={Class.economy} schedules={schedules}/>
  }
  if @plan.standard.is_on() {
    <RouteFields
      legs={edit @plan.standard}
      named={if @has_only_standard { none } else { Class.standard }}
      schedules={schedules}
    />
  }
  if @plan.express.is_on() {
    <RouteFields legs={edit @plan.express} named={Class.express} schedules={schedules}/>
  }
}

// `named` is the route's class, unless that goes without saying.
view RouteFields(edit legs: Draft<Route?>, named: Class?, schedules: Schedules) {
  live route = @legs.filter_map(leg_id => leg_id.value())
  live title: Text = if named is some(class) { "{class.title} route" } else { "Route" }
  live the_route: Text = if named is none { "the route" } else { "the {@title}" }

  <fieldset class="stack route-fields" form-part={edit @legs}>
    <legend>"{@title}, from this office onward"</legend>
    <Sortable
      items={@route}
      id={leg_id => leg_id}
      name={leg_id => words.leg_name(schedules, leg_id)}
      label={@title}
      on.move={
        moved = @legs.remove(value.from.index)
        @legs.insert(value.to.index, moved)
      }
    >
      view row(leg_id) {
        <RouteLeg
          leg={schedules.leg(leg_id)}
          name={words.leg_name(schedules, leg_id)}
          on.remove={@legs.retain(other => other.value() != leg_id)}
        />
      }
    </Sortable>
    <Picker
      label="Add a leg to {@the_route}"
      placeholder="Add a leg…"
      no_match="No other leg matches. Add legs under Transport."
      choices={schedules.legs.filter(leg => not @route.has(leg.id))}
      is_found={(leg, typed) => labels.is_found_by(leg.service.name, typed)}
      on.pick={@legs.push(Draft.of(value.id))}
    >
      view row(leg) {
        <span class="with-icon"><ModeIcon mode={leg.service.mode}/>{leg.service.name}</span>
      }
    </Picker>
    if not schedules.destinations.is_empty() {
      <Picker
        label="Start {@the_route} as a copy"
        placeholder="Or start from a copy of a saved route…"
        no_match="No saved route matches."
        choices={schedules.offers()}
        is_found={(it, typed) => labels.is_found_by("{it.name} {it.line.class.title}", typed)}
        on.pick={@legs.set(value.route)}
      >
        view row(offer) {
          <span class="two-lines">
            {offer.title}<small class="muted">{words.route(schedules, offer.route)}</small>
          </span>
        }
      </Picker>
    }
    if schedules.season is some(season) and not @route.is_empty() {
      <p role="status" class="preview">
        if named is some(class) {
          "Last posting date for {class.title}: "
        } else {
          "Last posting date: "
        }
        <strong>
          {words.deadline(schedules.deadline(@route, season.arrive_by), season.arrive_by.year)}
        </strong>
      </p>
    }
  </fieldset>
}

view RouteLeg(leg: Leg?, name: Str, on.remove) {
  <div class="route-leg">
    <span class="with-icon">
      if leg is some(found) { <ModeIcon mode={found.service.mode}/> }
      {name}
    </span>
    <button
      type="button"
      class="ghost icon small"
      aria-label="Take off {name}"
      on.click={on.remove()}
    >
      <Icon name={icons.x}/>
    </button>
  </div>
}
