// One leg, and the form that changes its schedule.
import calls
import editing { Draft }
import router
import widgets/dialog
import ../../share/transport { Leg }
import ../../share/words
import ../../src/legs
import ../../src/office
import ./layout { Missing, Shell }
import ./leg_parts { ModeIcon, ServiceFields }
import ./weekdays { Week }

view LegScreen(id: Text) at "/transport/{id}" in Shell {
  live overview = await Server.office.overview()

  if @overview.schedules.leg(id) is some(leg) {
    <title>{leg.service.name}</title>
    <LegHeader leg={leg} may_edit={@overview.may_edit}/>
    <div class="columns">
      if @overview.may_edit { <ScheduleForm leg={leg}/> }
    </div>
  } else {
    <Missing thing="leg"/>
  }
}

view LegHeader(leg: Leg, may_edit: Bool) {
  live decision = calls.deciding_on(leg)

  <header>
    <hgroup>
      <h1>{leg.service.name}</h1>
      <p class="row">
        <span class="with-icon"><ModeIcon mode={leg.service.mode}/>{leg.service.mode.title}</span>
        <Week days={leg.service.departs}/>
        {words.transit(leg.service.days)}
      </p>
    </hgroup>
    if may_edit {
      <button
        class="ghost"
        on.click={
          if await dialog.confirm(
            "Remove {leg.service.name}?",
            accept: "Remove",
            is_destructive: true,
          ) {
            await Server.legs.remove(@decision.seen)
            router.push("/transport")
          }
        }
      >
        "Remove this leg"
      </button>
    }
  </header>
}

view ScheduleForm(leg: Leg) {
  var draft = Draft.of(leg.service)

  <section>
    <h2>"Usual schedule"</h2>
    <form edits={edit @draft} key={leg.id} on.submit={await Server.legs.update(leg.id, form)}>
      <ServiceFields service={edit @draft}/>
      <footer><button class="primary">"Save the schedule"</button></footer>
    </form>
  </section>
}
