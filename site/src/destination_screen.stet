// One destination, with its mail's journey and the form that changes its route.
import calls
import editing { Draft }
import icons { Icon }
import router
import widgets/dialog
import widgets/toasts
import ../../share/schedules { Destination, Schedules }
import ../../src/destinations
import ../../src/office
import ./journey { Journey }
import ./layout { Missing, Shell }
import ./plan_fields { PlanFields }

view DestinationScreen(id: Text) at "/destinations/{id}" in Shell {
  live overview = await Server.office.overview()
  live schedules = @overview.schedules

  if @schedules.destination(id) is some(destination) {
    <title>{destination.plan.name}</title>
    <header>
      <h1>{destination.plan.name}</h1>
      if @overview.may_edit { <RemoveButton destination={destination}/> }
    </header>
    for offer in destination.offers() {
      if @schedules.season is some(season) and @schedules.legs_of(offer.route) is some(route) {
        <Journey calendar={@schedules.calendar} route={route} arrive_by={season.arrive_by}/>
      } else {
        <p class="muted">{@schedules.route_text(offer.route)}</p>
      }
    }
    if @overview.may_edit {
      <RouteForm destination={destination} schedules={@schedules}/>
    }
  } else {
    <Missing thing="destination"/>
  }
}

view RemoveButton(destination: Destination) {
  live decision = calls.deciding_on(destination)

  <button
    class="ghost"
    on.click={
      question: Text = "Remove {destination.plan.name}?"
      detail = "If it's on the poster, it stays there with a warning until the next edition."
      if await dialog.confirm(question, detail: detail, accept: "Remove", is_destructive: true) {
        await Server.destinations.remove(@decision.seen)
        router.push("/destinations")
      }
    }
  >
    <Icon name={icons.trash}/>"Remove this destination"
  </button>
}

view RouteForm(destination: Destination, schedules: Schedules) {
  var draft = Draft.of(destination.plan)

  <section>
    <h2>"Name, classes and routes"</h2>
    <form
      class="short-form"
      edits={edit @draft}
      key={destination.id}
      on.submit={
        await Server.destinations.update(destination.id, form)
        toasts.show("The route has been saved.", kind: :success)
      }
    >
      <PlanFields plan={edit @draft} schedules={schedules}/>
      <footer><button class="primary">"Save the route"</button></footer>
    </form>
  </section>
}
