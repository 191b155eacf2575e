// The counter's usual week, and the dates on which it's closed besides.
import calls
import editing { Draft }
import widgets/toasts
import ../../share/calendar { ClosedDay, Weekdays }
import ../../share/words
import ../../src/closed_days
import ../../src/office
import ./layout { Field, Shell }
import ./weekdays { Week, WeekdayPicker }

view ClosedDaysScreen() at "/closed-days" in Shell {
  live overview = await Server.office.overview()
  live calendar = @overview.schedules.calendar

  <title>"Closed days"</title>
  <header>
    <hgroup>
      <h1>"Closed days"</h1>
      <p>"No deadline falls on a day when the counter is shut. Transport still runs."</p>
    </hgroup>
  </header>
  <div class="columns">
    <section>
      <h2>"The usual week"</h2>
      if @overview.may_edit {
        <WeekForm days={@calendar.open_weekdays}/>
      } else {
        <p class="row">"Open on" <Week days={@calendar.open_weekdays}/></p>
      }
    </section>
    <section>
      <h2>"Holidays and other closures"</h2>
      if @calendar.closed_days.is_empty() {
        <p class="empty">"No closures have been recorded."</p>
      }
      <ul class="list">
        for closed in @calendar.closed_days {
          <ClosedDayRow closed={closed} may_edit={@overview.may_edit}/>
        }
      </ul>
      if @overview.may_edit { <ClosedDayForm/> }
    </section>
  </div>
}

view WeekForm(days: Weekdays) {
  var draft = Draft.of(days)

  <form
    class="inline-form"
    edits={edit @draft}
    key={1}
    on.submit={
      await Server.closed_days.set_open_weekdays(form)
      toasts.show("The week has been saved.", kind: :success)
    }
  >
    <WeekdayPicker legend="Open on" days={edit @draft}/>
    <button>"Save the week"</button>
  </form>
}

view ClosedDayRow(closed: ClosedDay, may_edit: Bool) {
  live decision = calls.deciding_on(closed)
  live date = words.date_with_year(closed.date)

  <li>
    <div><strong>{@date}</strong><small>{closed.reason}</small></div>
    if may_edit {
      <button
        class="small"
        aria-label="Reopen {@date}"
        on.click={await Server.closed_days.remove(@decision.seen)}
      >
        "Reopen"
      </button>
    }
  </li>
}

view ClosedDayForm() {
  <form
    class="inline-form"
    on.submit={
      await Server.closed_days.add(form)
      form.reset()
    }
  >
    <Field label="Date" name="date" type="date" required/>
    <Field label="Reason" name="reason" placeholder="Public holiday" required/>
    <button class="primary">"Close this day"</button>
  </form>
}
