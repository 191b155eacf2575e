// The table of legs.
import editing { Draft }
import fields
import icons { Icon }
import extra/data_table
import ../../share/calendar { Weekday }
import ../../share/schedules { Offer }
import ../../share/transport { Leg, Mode, Service }
import ../../share/words
import ../../src/legs
import ../../src/office
import ./form_dialog { FormDialog }
import ./layout { Shell }
import ./leg_parts { ModeIcon, ServiceFields }
import ./weekdays { Week }

data LegRow {
  id: Text,
  name: Text,
  mode: Mode,
  departs: List<Weekday>,
  days: Int,
  routes: Int,
  disruptions: Int,
}

LegRow is fields.Fields

fn row_for(leg: Leg, offers: [Offer]) -> LegRow {
  Service { name, mode, departs, days } = leg.service
  LegRow {
    id: leg.id,
    name,
    mode,
    departs,
    days,
    routes: offers.count(offer => offer.route.has(leg.id)),
    disruptions: leg.disruptions.size,
  }
}

view TransportScreen() at "/transport" in Shell {
  live overview = await Server.office.overview()
  live offers = @overview.schedules.offers()
  live rows = @overview.schedules.legs.map(leg => row_for(leg, @offers))
  live columns = [
    data_table.column("name", "Leg"),
    data_table.column("mode", "Kind", width: 120),
    data_table.column("departs", "Departs", sortable: false, width: 192),
    data_table.column("days", "Takes", width: 104),
    data_table.column("routes", "Used by", width: 112),
    data_table.column("disruptions", "Disruptions", width: 128),
  ]
  live table =
    data_table.table(@rows, row => row.id, @columns, default_sort: "name", is_paged: false)
  var is_adding = false

  <title>"Transport"</title>
  <header>
    <hgroup>
      <h1>"Transport"</h1>
      <p>"Change a leg once, and every destination that uses it follows."</p>
    </hgroup>
    if @overview.may_edit {
      <button class="primary" on.click={@is_adding = true}>
        <Icon name={icons.plus}/>"Add a leg"
      </button>
    }
  </header>
  <data_table.Table
    table={@table}
    label="Legs"
    empty="There are no legs yet. Begin with the van that collects from this office."
  >
    view cell(row, field) { <LegCell row={row} field={field}/> }
  </data_table.Table>
  if @is_adding { <NewLegDialog on.close={@is_adding = false}/> }
}

view LegCell(row: LegRow, field: Str) {
  match field {
    "name" => <a class="row-link" href="/transport/{row.id}">{row.name}</a>
    "mode" => <span class="with-icon"><ModeIcon mode={row.mode}/>{row.mode.title}</span>
    "departs" => <Week days={row.departs}/>
    "days" => "{words.transit(row.days)}"
    "routes" => "{row.routes.with_noun("route", "routes")}"
    else => if row.disruptions > 0 {
      <span class="badge warning">"{row.disruptions} recorded"</span>
    } else {
      <span class="muted">"None"</span>
    }
  }
}

view NewLegDialog(on.close) {
  var draft = Draft<Service>.blank().preset((edit new) => new.mode.set(:road))

  <FormDialog
    label="New leg"
    edits={edit @draft}
    key={1}
    on.submit={
      _ = await Server.legs.add(form)
      on.close()
    }
    on.close={on.close()}
  >
    <ServiceFields service={edit @draft}/>
  </FormDialog>
}
