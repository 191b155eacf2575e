// One destination, with each class's journey and the form that edits it.
import calls
import editing { Draft }
import icons { Icon }
import router
import widgets/dialog
import widgets/tabs
import widgets/toasts
import ../../share/classes { Class }
import ../../share/schedules { Destination, Plan, Schedules }
import ../../share/words
import ../../src/destinations
import ../../src/office
import ./journey { Journey }
import ./layout { Missing, Shell }
import ./picker { stop_if_unpicked }
import ./plan_fields { PlanFields }

view DestinationScreen(id: Text, edit mail: Class = :standard) at "/destinations/{id}" in Shell {
  live overview = await Server.office.overview()
  live schedules = @overview.schedules

  if @schedules.destination(id) is some(destination) {
    <title>{destination.plan.name}</title>
    <header>
      <h1>{destination.plan.name}</h1>
      if @overview.may_edit { <RemoveButton destination={destination}/> }
    </header>
    <Journeys plan={destination.plan} schedules={@schedules} chosen={edit @mail}/>
    if @overview.may_edit {
      <DestinationForm destination={destination} schedules={@schedules}/>
    }
  } else {
    <Missing thing="destination"/>
  }
}

view Journeys(plan: Plan, schedules: Schedules, edit chosen: Class) {
  live offered = Class.all.filter(class => plan.route(class) is not none)
  live shown = if @offered.has(@chosen) { @chosen } else { @offered[0] }
  live route = plan.route(@shown) else panic("that class is offered")

  if plan.has_only_standard() {
    <RouteJourney leg_ids={@route} schedules={schedules}/>
  } else {
    <tabs.Tabs
      id="classes"
      aria-label="Classes"
      items={@offered}
      selected={@shown}
      on.select={@chosen = value}
    >
      view label(class) { {class.title} }
    </tabs.Tabs>
    <tabs.Panel id="classes" class="journey-panel">
      <RouteJourney leg_ids={@route} schedules={schedules}/>
    </tabs.Panel>
  }
}

view RouteJourney(leg_ids: List<Text>, schedules: Schedules) {
  if schedules.season is some(season) and schedules.legs_of(leg_ids) is some(route) {
    <Journey calendar={schedules.calendar} route={route} arrive_by={season.arrive_by}/>
  } else {
    <p class="muted">{words.route(schedules, leg_ids)}</p>
  }
}

view RemoveButton(destination: Destination) {
  live decision = calls.deciding_on(destination)

  <button
    class="ghost"
    on.click={
      question: Text = "Remove {destination.plan.name}?"
      detail = "If it's on the poster, it stays there with a warning until the next edition."
      if await dialog.confirm(question, detail: detail, accept: "Remove", is_destructive: true) {
        await Server.destinations.remove(@decision.seen)
        router.push("/destinations")
      }
    }
  >
    <Icon name={icons.trash}/>"Remove this destination"
  </button>
}

view DestinationForm(destination: Destination, schedules: Schedules) {
  var draft = Draft.of(destination.plan)

  <section>
    <h2>"Name, classes and routes"</h2>
    <form
      class="short-form"
      edits={edit @draft}
      key={destination.id}
      on.submit={
        // allow(unchecked-edit): this saves nothing.
        stop_if_unpicked(form)
        await Server.destinations.update(destination.id, form)
        toasts.show("The destination has been saved.", kind: :success)
      }
    >
      <PlanFields plan={edit @draft} schedules={schedules}/>
      <footer><button class="primary">"Save the destination"</button></footer>
    </form>
  </section>
}
