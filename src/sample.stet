// A made-up harbor town's schedules, for a postmaster who wants to try the app.
import calls
import time { Date }
import server/backend { Tx }
import ../share/calendar { Day, Weekdays, monday_to_saturday }
import ../share/schedules { Plan, Season }
import ../share/transport { Mode, Service }
import ./access
import ./history
import ./state { SavedDestination, SavedLeg, State }

const monday_to_friday: Weekdays = [:monday, :tuesday, :wednesday, :thursday, :friday]

table SampleLeg | title: Str         | mode: Mode | days: Int | departs: Weekdays {
  van           | "Collection van"   | :road      | 0         | monday_to_saturday
  train         | "Night mail train" | :rail      | 1         | monday_to_friday
  ferry         | "Island ferry"     | :sea       | 1         | [:tuesday, :friday]
  europe        | "Europe flight"    | :air       | 1         | [:monday, :wednesday, :friday]
  long_haul     | "Long-haul flight" | :air       | 2         | [:tuesday, :saturday]
  ship          | "Supply ship"      | :sea       | 24        | [:thursday]
  customs       | "Customs abroad"   | :sorting   | 3         | monday_to_friday
  local         | "Local delivery"   | :delivery  | 1         | monday_to_saturday
  abroad        | "Delivery abroad"  | :delivery  | 3         | monday_to_friday
}

table SamplePlace | title: Str             | route: List<SampleLeg> {
  town            | "Town and county"      | [:van, :local]
  mainland        | "Rest of the mainland" | [:van, :train, :local]
  holm            | "Great Holm"           | [:van, :ferry, :local]
  skerries        | "Outer Skerries"       | [:van, :ferry, :local]
  france          | "France"               | [:van, :train, :europe, :customs, :abroad]
  germany         | "Germany"              | [:van, :train, :europe, :customs, :abroad]
  australia       | "Australia"            | [:van, :train, :long_haul, :customs, :abroad]
  japan           | "Japan"                | [:van, :train, :long_haul, :customs, :abroad]
  antarctic       | "Antarctic stations"   | [:van, :train, :ship]
}

export mutation load(edit db: State, edit tx: Tx) {
  access.check_postmaster(tx)
  if db.legs.size() > 0 {
    fail calls.invalid("The sample can only be loaded before any leg has been added.")
  }

  before = db.schedules()
  if db.season is none {
    db.season = Season {
      office: "Harbor Street Post Office",
      holiday: "Christmas",
      arrive_by: next_christmas_eve(time.date(tx.now)),
    }
  }

  for leg in SampleLeg.all {
    service = Service { name: leg.title, mode: leg.mode, departs: leg.departs, days: leg.days }
    db.legs.insert(leg.name, SavedLeg { service })
  }

  for place in SamplePlace.all {
    plan = Plan { name: place.title, standard: place.route.map(leg => Text(leg.name)) }
    if not db.has_legs(plan) { panic("every sample leg has just been added") }
    db.destinations.insert(place.name, SavedDestination { plan })
  }

  history.record(edit db, tx, before, "Loaded the sample office")
}

fn next_christmas_eve(today: Date) -> Day {
  this_year = Date { year: today.year, month: 12, day: 24 }
  if today < this_year { this_year } else { Date { ..this_year, year: today.year + 1 } }
}
