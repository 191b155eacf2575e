// The poster's heading, and the day that its dates are worked back from.
import editing { Draft }
import widgets/toasts
import ../../share/schedules { Season }
import ../../src/season
import ./layout { Field }

pub view SeasonForm(saved: Season?) {
  var draft = Draft.of(saved)

  <section>
    <h2>"The holiday"</h2>
    <form
      edits={edit @draft}
      key={1}
      on.submit={
        await Server.season.set(form)
        toasts.show("The holiday has been saved.", kind: :success)
      }
    >
      <Field label="Post office" value={edit @draft.office} required/>
      <div class="pair">
        <Field label="Holiday" value={edit @draft.holiday} placeholder="Christmas" required/>
        <Field label="Mail arrives by" type="date" value={edit @draft.arrive_by} required/>
      </div>
      <footer><button>"Save the holiday"</button></footer>
    </form>
  </section>
}
