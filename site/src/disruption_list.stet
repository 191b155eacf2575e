// A leg's disruptions, and the form that records one.
import editing { Draft }
import ../../share/transport { Disruption, Leg }
import ../../share/words
import ../../src/disruptions
import ./form_dialog { FormDialog }
import ./layout { Field }

// `preview` shows what would follow if the leg that it's given were saved.
pub view DisruptionList(leg: Leg, may_edit: Bool, preview: view(Leg)) {
  var is_adding = false

  <section>
    <header>
      <h2>"Disruptions"</h2>
      if may_edit {
        <button class="primary" on.click={@is_adding = true}>"Record a disruption"</button>
      }
    </header>
    if leg.disruptions.is_empty() {
      <p class="empty">
        if leg.specials.is_empty() {
          "This leg is running as usual."
        } else {
          "Nothing is canceled or delayed."
        }
      </p>
    }
    <ul class="list">
      for disruption in leg.disruptions key words.disruption(disruption) {
        <li>
          <div><span>{words.disruption(disruption)}</span><small>{disruption.reason}</small></div>
          if may_edit {
            <button
              class="small"
              aria-label="Lift: {words.disruption(disruption)}"
              on.click={await Server.disruptions.remove(leg.id, disruption)}
            >
              "Lift"
            </button>
          }
        </li>
      }
    </ul>
    if @is_adding {
      <NewDisruptionDialog leg={leg} preview={preview} on.close={@is_adding = false}/>
    }
  </section>
}

view NewDisruptionDialog(leg: Leg, preview: view(Leg), on.close) {
  var draft = Draft<Disruption>.blank().preset((edit new) => new.effect.set(:canceled))

  <FormDialog
    label="New disruption"
    heading="Disruption to {leg.service.name}"
    verb="Record"
    edits={edit @draft}
    key={leg.id}
    on.submit={
      await Server.disruptions.add(leg.id, form)
      on.close()
    }
    on.close={on.close()}
  >
    <DisruptionFields disruption={edit @draft}/>
    if @draft.value() is some(disruption) { preview(leg.with_disruption(disruption)) }
  </FormDialog>
}

view DisruptionFields(edit disruption: Draft<Disruption>) {
  <Field label="Reason" value={edit @disruption.reason} placeholder="Only staff see this" required/>
  <div class="pair">
    <label>
      "Departures are"
      <select value={edit @disruption.effect}>
        <option value="canceled">"Canceled"</option>
        <option value="delayed">"Delayed"</option>
      </select>
    </label>
    if @disruption.effect.delayed.is_on() {
      <Field label="Extra days" type="number" value={edit @disruption.effect.delayed} required/>
    }
  </div>
  <div class="pair">
    <Field label="First day" type="date" value={edit @disruption.first_day} required/>
    <Field label="Last day" type="date" value={edit @disruption.last_day} required/>
  </div>
}
