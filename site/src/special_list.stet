// A leg's special departures, and the form that adds one.
import calls
import editing { Draft }
import ../../share/transport { Leg, Special }
import ../../share/words
import ../../src/specials
import ./form_dialog { FormDialog }
import ./layout { Field }

// `preview` shows what would follow if the leg that it's given were saved.
pub view SpecialList(leg: Leg, may_edit: Bool, preview: view(Leg)) {
  var is_adding = false

  <section>
    <header>
      <h2>"Special departures"</h2>
      if may_edit {
        <button on.click={@is_adding = true}>"Add a special departure"</button>
      }
    </header>
    if leg.specials.is_empty() { <p class="empty">"This leg has no special departures."</p> }
    <ul class="list specials">
      for special in leg.specials {
        <SpecialRow leg={leg} special={special} may_edit={may_edit}/>
      }
    </ul>
    if @is_adding {
      <NewSpecialDialog leg={leg} preview={preview} on.close={@is_adding = false}/>
    }
  </section>
}

view SpecialRow(leg: Leg, special: Special, may_edit: Bool) {
  live decision = calls.deciding_on(special)
  live day = special.date.day_number()
  live delay = leg.delay_on(@day)

  <li>
    <div><span>{words.special(special)}</span><small>{special.reason}</small></div>
    if not leg.departs_on(@day) {
      <span class="badge danger">"Canceled"</span>
    } else if @delay > 0 {
      <span class="badge warning">"Delayed {@delay.with_noun("day", "days")}"</span>
    }
    if may_edit {
      <button
        class="small"
        aria-label="Remove the special departure on {words.date_with_year(special.date)}"
        on.click={await Server.specials.remove(leg.id, @decision.seen)}
      >
        "Remove"
      </button>
    }
  </li>
}

view NewSpecialDialog(leg: Leg, preview: view(Leg), on.close) {
  var draft = Draft<Special>.blank().preset((edit new) => new.days.set(leg.service.days))

  <FormDialog
    label="New special departure"
    heading="Special departure of {leg.service.name}"
    edits={edit @draft}
    key={leg.id}
    on.submit={
      await Server.specials.add(leg.id, form)
      on.close()
    }
    on.close={on.close()}
  >
    <Field label="Reason" value={edit @draft.reason} placeholder="Only staff see this" required/>
    <div class="pair">
      <Field label="Date" type="date" value={edit @draft.date} required/>
      <Field label="Days it takes" type="number" value={edit @draft.days} required/>
    </div>
    if @draft.value() is some(special) { preview(leg.with_special(special)) }
  </FormDialog>
}
