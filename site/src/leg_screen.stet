// One leg, with its disruptions, special departures and schedule, and the places that rely on it.
import calls
import editing { Draft }
import icons { Icon }
import router
import widgets/dialog
import widgets/toasts
import ../../share/holds
import ../../share/schedules { Offer }
import ../../share/transport { Leg }
import ../../share/words
import ../../src/legs
import ../../src/office
import ./disruption_list { DisruptionList }
import ./hold_list { HoldSection }
import ./layout { Missing, Shell }
import ./leg_parts { ModeIcon, ServiceFields }
import ./move_list { MovePreview }
import ./special_list { SpecialList }
import ./weekdays { Week }

view LegScreen(id: Text) at "/transport/{id}" in Shell {
  live overview = await Server.office.overview()
  live schedules = @overview.schedules
  live held = holds.by_due_date(@overview.due_dates, due => holds.on_leg(@schedules, id, due))

  if @schedules.leg(id) is some(leg) {
    <title>{leg.service.name}</title>
    <LegHeader leg={leg} may_edit={@overview.may_edit}/>
    <HoldSection held={@held} schedules={@schedules}/>
    <div class="columns">
      <DisruptionList leg={leg} may_edit={@overview.may_edit}>
        view preview(changed) { <MovePreview overview={@overview} leg={changed}/> }
      </DisruptionList>
      if @overview.may_edit {
        <ScheduleForm leg={leg}>
          view preview(changed) { <MovePreview overview={@overview} leg={changed}/> }
        </ScheduleForm>
      }
    </div>
    <SpecialList leg={leg} may_edit={@overview.may_edit}>
      view preview(changed) { <MovePreview overview={@overview} leg={changed}/> }
    </SpecialList>
    <Served offers={@schedules.served_by(id)}/>
  } else {
    <Missing thing="leg"/>
  }
}

view LegHeader(leg: Leg, may_edit: Bool) {
  live decision = calls.deciding_on(leg)

  <header>
    <hgroup>
      <h1>{leg.service.name}</h1>
      <p class="row">
        <span class="with-icon"><ModeIcon mode={leg.service.mode}/>{leg.service.mode.title}</span>
        <Week days={leg.service.departs}/>
        {words.transit(leg.service.days)}
      </p>
    </hgroup>
    if may_edit {
      <button
        class="ghost"
        on.click={
          if await dialog.confirm(
            "Remove {leg.service.name}?",
            accept: "Remove",
            is_destructive: true,
          ) {
            await Server.legs.remove(@decision.seen)
            router.push("/transport")
          }
        }
      >
        <Icon name={icons.trash}/>"Remove this leg"
      </button>
    }
  </header>
}

view ScheduleForm(leg: Leg, preview: view(Leg)) {
  var draft = Draft.of(leg.service)

  <section>
    <h2>"Usual schedule"</h2>
    <form
      edits={edit @draft}
      key={leg.id}
      on.submit={
        await Server.legs.update(leg.id, form)
        toasts.show("The schedule has been saved.", kind: :success)
      }
    >
      <ServiceFields service={edit @draft}/>
      if @draft.value() is some(service) and service != leg.service {
        preview(Leg { ..leg, service })
      }
      <footer><button>"Save the schedule"</button></footer>
    </form>
  </section>
}

view Served(offers: List<Offer>) {
  <section>
    <h2>"Carries mail for"</h2>
    <p class="row served">
      if offers.is_empty() { <span class="muted">"No route uses this leg yet."</span> }
      for offer in offers {
        <a class="button small" href="/destinations/{offer.line.id}?mail={offer.line.class.name}">
          {offer.title}
        </a>
      }
    </p>
  </section>
}
