// The fields for a destination's name and its chain of legs.
import editing { Draft }
import icons { Icon }
import extra/sortable { Sortable }
import widgets/combobox { Combobox }
import ../../share/labels
import ../../share/schedules { Plan, Schedules }
import ../../share/transport { Leg }
import ../../share/words
import ./layout { Field }
import ./leg_parts { ModeIcon }

pub view PlanFields(edit plan: Draft<Plan>, schedules: Schedules) {
  live route = @plan.standard.filter_map(leg_id => leg_id.value())

  <Field
    label="Name"
    value={edit @plan.name}
    placeholder="As it should read on the poster"
    required
  />
  <fieldset class="stack" form-part={edit @plan.standard}>
    <legend>"Route, from this office onward"</legend>
    <Sortable
      items={@route}
      id={leg_id => leg_id}
      name={leg_id => schedules.leg_name(leg_id)}
      label="Route"
      on.move={
        moved = @plan.standard.remove(value.from.index)
        @plan.standard.insert(value.to.index, moved)
      }
    >
      view row(leg_id) {
        <RouteLeg
          leg={schedules.leg(leg_id)}
          name={schedules.leg_name(leg_id)}
          on.remove={@plan.standard.retain(other => other.value() != leg_id)}
        />
      }
    </Sortable>
    <LegPicker
      legs={schedules.legs.filter(leg => not @route.has(leg.id))}
      on.pick={@plan.standard.push(Draft.of(value))}
    />
  </fieldset>
  if schedules.season is some(season) and not @route.is_empty() {
    <p role="status" class="preview">
      "Last posting date: "
      <strong>
        {words.deadline(schedules.deadline(@route, season.arrive_by), season.arrive_by.year)}
      </strong>
    </p>
  }
}

view RouteLeg(leg: Leg?, name: Str, on.remove) {
  <div class="route-leg">
    <span class="with-icon">
      if leg is some(found) { <ModeIcon mode={found.service.mode}/> }
      {name}
    </span>
    <button
      type="button"
      class="ghost icon small"
      aria-label="Take off {name}"
      on.click={on.remove()}
    >
      <Icon name={icons.x}/>
    </button>
  </div>
}

view LegPicker(legs: List<Leg>, on.pick: Text) {
  var typed = ""
  live matches = legs.filter(leg => labels.is_found_by(leg.service.name, @typed))

  <Combobox
    aria-label="Add a leg to the route"
    placeholder="Add a leg…"
    mode={:auto_highlight}
    text={@typed}
    options={@matches}
    no_options="No other leg matches. Add legs under Transport."
    on.input={@typed = value}
    on.pick={
      on.pick(value.id)
      @typed = ""
    }
  >
    view row(leg) {
      <span class="with-icon"><ModeIcon mode={leg.service.mode}/>{leg.service.name}</span>
    }
  </Combobox>
}
