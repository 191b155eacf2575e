// What the server saves. Rows are held in memory, and each change is synced to a log on disk before
// the reply is sent.
import server/members
import server/private_rows { Private }
import server/saved_state
import server/store
import ../share/calendar { Calendar, ClosedDay, Day, Label, Weekdays, monday_to_saturday }
import ../share/causes { Subject }
import ../share/classes { Class }
import ../share/display { Entry }
import ../share/labels
import ../share/moves { Move }
import ../share/poster { Notice, Poster }
import ../share/schedules { Destination, LineId, Plan, Route, Schedules, Season }
import ../share/transport { Disruption, Leg, Service, Specials }
import ./roles { Role }

part state_rules, state_upgrades

// A form shows the message that follows each `where`.
pub type UserName = Text
  where not it.is_blank() and it.char_count() <= 100, "Enter a name of up to 100 characters."

pub data SavedLeg { service: Service, disruptions: List<Disruption> = [], specials: Specials = [] }

pub fn SavedLeg.with_id(self, id: Str) -> Leg {
  Leg { id, service: @service, disruptions: @disruptions, specials: @specials }
}

pub data LegIndexes { name: store.Index<Text> }

pub LegIndexes is store.Indexes<Text, SavedLeg> {
  fn add_keys(edit self, _id: Text, leg: SavedLeg) { @name.add(labels.key_of(leg.service.name)) }
}

pub data SavedDestination { plan: Plan }

pub data DestinationIndexes { name: store.Index<Text> }

pub DestinationIndexes is store.Indexes<Text, SavedDestination> {
  fn add_keys(edit self, _id: Text, saved: SavedDestination) {
    @name.add(labels.key_of(saved.plan.name))
  }
}

// A published poster. It has its own copy of every name and date, so no later change reaches it.
pub data Edition {
  number: Int,
  poster: Poster,
  notice: Notice,
  marks: List<Move> = [],
  published_at: Moment,
  publisher_id: Text,
  last_change: Int,  // how far the history had got
}

// Whether these are the published lines, in order, each with its own mark.
pub spec fn Edition.has_just_entries(self, listed: [Entry]) -> Bool {
  listed.map(entry => entry.line) == @poster.lines and every entry in listed {
    entry.change == @marks.first_where(mark => mark.is_of(entry.line))
  }
}

pub fn Edition.entries(self) -> List<Entry> {
  claim @has_just_entries(result) and result.all(entry => entry.warning is none)

  @poster.lines.map(line => Entry { line, change: @marks.first_where(mark => mark.is_of(line)) })
}

pub data Change {
  at: Moment,
  summary: Text,
  moved: List<Move>,
  touched: List<Subject>? = none,

  // A change from before `touched` has this in its place: the classes that it gave to a destination
  // that was already there. Only share/older_changes.stet uses it.
  added: List<LineId> = [],
}

pub type State {
  // By user id. Show these to others, and not email addresses.
  pub names: store.Table<Text, UserName> = store.Table(),

  // By an invitee's id, the id of whoever last sent their invitation or changed its role. A row can
  // outlast the invitation's acceptance, and invitations from before this table have none.
  pub inviters: store.Table<Text, Text> = store.Table(),
  pub season: Season? = none,
  pub open_weekdays: Weekdays = monday_to_saturday,
  pub closed_days: store.Table<Day, Label> = store.Table(),  // each with its reason
  pub legs: store.Table<Text, SavedLeg, store.InMemory, LegIndexes> = store.Table(),
  pub destinations: store.Table<Text, SavedDestination, store.InMemory, DestinationIndexes> =
    store.Table(),
  pub editions: store.Table<Int, Edition> = store.Table(),  // numbered from 1

  // These are numbered from 1 too, and each row's owner is its author. They have the reasons for
  // closures, disruptions and special departures, which aren't for the public.
  pub history: store.Table<Int, Private<Change>> = store.Table(),
}

pub fn State.add_change(edit self, author_id: Str, take change: Change) {
  @history.insert(@history.size() + 1, Private(author_id, change))
}

pub fn State.latest_edition(self) -> Edition? { @editions.get(@editions.size()) }

// Publishing, the warnings and the rule that checks an edition all read this, so none of them would
// notice a row that it dropped.
pub fn State.schedules(self) -> Schedules {
  claim result.season == @season and result.calendar.open_weekdays == @open_weekdays
  claim @has_just_closed_days(result.calendar.closed_days)
  claim @has_just_legs(result.legs)
  claim @has_just_destinations(result.destinations)

  Schedules {
    season: @season,
    calendar: Calendar { open_weekdays: @open_weekdays, closed_days: @closed_days_by_date() },
    legs: @legs_by_name(),
    destinations: @destinations_by_name(),
  }
}

pub spec fn State.has_just_closed_days(self, listed: [ClosedDay]) -> Bool {
  are_saved = every closed in listed { @closed_days.row(closed.date) == closed.reason }
  are_saved and every date: Day {
    @closed_days.row(date) is none or listed.any(it => it.date == date)
  }
}

fn State.closed_days_by_date(self) -> List<ClosedDay> {
  claim @has_just_closed_days(result)

  @closed_days.all().map(row => ClosedDay { date: row.key(), reason: row.value() })
}

pub spec fn State.has_just_legs(self, listed: [Leg]) -> Bool {
  are_saved = every leg in listed {
    @legs.row(leg.id)
      == SavedLeg { service: leg.service, disruptions: leg.disruptions, specials: leg.specials }
  }

  are_saved and every id: Text { @legs.row(id) is none or listed.any(it => it.id == id) }
}

fn State.legs_by_name(self) -> List<Leg> {
  claim @has_just_legs(result)

  by_id = @legs.all().to_list().map(((id, saved)) => saved.with_id(id))
  by_id.sorted_by(it => labels.alphabetical(it.service.name))
}

pub spec fn State.has_just_destinations(self, listed: [Destination]) -> Bool {
  are_saved = every it in listed { @destinations.row(it.id)?.plan == it.plan }
  are_distinct = every i in 0..listed.size {
    every j in 0..i { listed[j].id != listed[i].id }
  }

  are_saved and are_distinct and every id: Text {
    @destinations.row(id) is none or listed.any(it => it.id == id)
  }
}

fn State.destinations_by_name(self) -> List<Destination> {
  claim @has_just_destinations(result)

  by_id = @destinations.all().to_list().map(((id, saved)) => Destination { id, plan: saved.plan })
  by_id.sorted_by(it => labels.alphabetical(it.plan.name))
}

// The mutations and the invariants that check them both call this and `routes_with`.
pub fn State.has_legs(self, plan: Plan) -> Bool {
  claim result == every class: Class {
    if plan.route(class) is some(route) {
      every id in route { @legs.row(id) is not none }
    }
  }

  plan.routes().all(route => route.all(id => @legs.has(id)))
}

pub fn State.routes_with(self, leg_id: Str) -> Int {
  claim result >= 0
  claim (result == 0) == every id: Text, class: Class {
    if @destinations.row(id) is some(saved) and saved.plan.route(class) is some(route) {
      not route.has(leg_id)
    }
  }

  @destinations.all().values().sum(saved => Int(saved.plan.routes_with(leg_id)))
}

pub State is store.Tables

pub const database = saved_state.Database<State>.new()

// Users sign in with an email address that they've shown is theirs. Their session is in a cookie.
pub const store_options: saved_state.Options = saved_state.Options {
  members: members.Options {
    token_transport: :cookie,
    names: :confirmed_emails,
    // Postmasters can demote or disable each other, so that one who leaves can be removed.
    top_role: Role.postmaster.rank(),
  },
}
