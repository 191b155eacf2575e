// The table of destinations, with a row for each class and the deadline that it has now.
import editing { Draft }
import fields
import icons { Icon }
import time { Date }
import extra/data_table
import ../../share/classes { Class }
import ../../share/moves
import ../../share/schedules { Line, Offer, Plan, Schedules }
import ../../share/warnings { Warning }
import ../../share/words
import ../../src/destinations
import ../../src/office { Overview }
import ./first_steps { FirstSteps }
import ./form_dialog { FormDialog }
import ./layout { Shell }
import ./picker { stop_if_unpicked }
import ./plan_fields { PlanFields }

data LineRow {
  id: Text,
  class: Class,
  name: Text,
  route: Text,
  deadline: Date?,
  published: Date?,
  warning: Warning?,
}

LineRow is fields.Fields

// Gives none if the destination's old name, and so its line, now belongs to another.
fn published_line(line: Line, overview: Overview) -> Line? {
  latest = try overview.published
  was = try moves.earlier_line(latest.poster.lines, line)
  if overview.schedules.destination_for(was)?.id == line.id { was } else { none }
}

fn row_for(offer: Offer, overview: Overview) -> LineRow {
  schedules = overview.schedules
  deadline = if schedules.season is some(season) {
    schedules.deadline(offer.route, season.arrive_by)
  } else {
    none
  }

  line = published_line(offer.with_date(deadline), overview)
  LineRow {
    id: offer.line.id,
    class: offer.line.class,
    name: offer.title,
    route: words.route(schedules, offer.route),
    deadline,
    published: line?.date,
    warning: if overview.published is some(latest) and line is some(printed) {
      warnings.for_line(schedules, printed, latest.poster.season.arrive_by)
    } else {
      none
    },
  }
}

view DestinationsScreen() at "/destinations" in Shell {
  live overview = await Server.office.overview()
  live rows = @overview.schedules.offers().map(it => row_for(it, @overview))
  live columns = [
    data_table.column("name", "Destination", also_shows: ["route"]),
    data_table.column("deadline", "Last posting date", width: 176, searchable: false),
    data_table.column("published", "On the poster", width: 224, searchable: false),
  ]
  live table = data_table.table(
    @rows,
    row => "{row.id} {row.class.name}",
    @columns,
    default_sort: "deadline",
    is_paged: false,
  )
  var is_adding = false

  <title>"Destinations"</title>
  <header>
    <hgroup>
      <h1>"Destinations"</h1>
      if @overview.schedules.season is some(season) {
        <p>"Worked back from {words.date_with_year(season.arrive_by)}, by today's schedules."</p>
      } else {
        <p>
          "There are no dates until the postmaster " <a href="/publish">"sets the holiday"</a> "."
        </p>
      }
    </hgroup>
    if @overview.may_edit {
      <button class="primary" on.click={@is_adding = true}>
        <Icon name={icons.plus}/>"Add a destination"
      </button>
    }
  </header>
  if @rows.is_empty() {
    <FirstSteps overview={@overview}/>
  } else {
    <data_table.Search table={@table} label="Search"/>
    <data_table.Table table={@table} label="Destinations">
      view cell(row, field) {
        <DestinationCell row={row} field={field} year={@overview.schedules.due_year()}/>
      }
    </data_table.Table>
  }
  if @is_adding {
    <NewDestinationDialog schedules={@overview.schedules} on.close={@is_adding = false}/>
  }
}

view DestinationCell(row: LineRow, field: Str, year: Int?) {
  match field {
    "name" => <div class="two-lines">
      <a class="row-link" href="/destinations/{row.id}?mail={row.class.name}">{row.name}</a>
      <small class="route muted">{row.route}</small>
    </div>
    "deadline" => <strong>{words.deadline(row.deadline, year)}</strong>
    else => <span class="date-change">
      <span class="published">
        if row.published is some(date) { {words.date_in(date, year)} } else { "No date published" }
      </span>
      if row.warning is some(warning) { <span class="badge danger">{warning.title}</span> }
    </span>
  }
}

view NewDestinationDialog(schedules: Schedules, on.close) {
  var draft = Draft<Plan>.blank().preset((edit new) => new.standard.switch(true))

  <FormDialog
    label="New destination"
    edits={edit @draft}
    key={1}
    on.submit={
      stop_if_unpicked(form)
      _ = await Server.destinations.add(form)
      on.close()
    }
    on.close={on.close()}
  >
    <PlanFields plan={edit @draft} schedules={schedules}/>
  </FormDialog>
}
