// These tests break each rule in `State.rules` on purpose. The mutations never do, so nothing else
// would notice if a rule were weakened or removed.
import ../share/testing/examples { christmas, december }

// Returns the rule that Ann would break by making this edit, or "" if it's allowed.
fn broken_rule(role: Role, recorded_as: Str? = "ann", make_edit: fn(edit State)) -> Text {
  var before = State {}
  before.legs.insert("van", saved_leg("Van"))
  before.destinations.insert("holm", holm_by("van"))
  before.season = christmas()
  before.editions.insert(1, edition_of(before, 1))
  before.add_change("ann", some_change("Set up"))
  var after = copy before, tx = saved_state.fake_tx("ann", Moment.epoch(), role.rank())
  if recorded_as is some(author) { after.add_change(author, some_change("Anything")) }
  make_edit(edit after)
  saved_state.run_rules(before, after, edit tx)
  if tx.broken_rule is some(rule) { "{rule.text()}" } else { "" }
}

test "a trainee can't set someone else's name" {
  expect broken_rule(:trainee, db => db.names.put("ann", "Ann")) == ""
  expect broken_rule(:trainee, db => db.names.put("bo", "Bo")).contains("someone else's name")
  expect broken_rule(:clerk, db => db.names.put("bo", "Bo")) == ""
}

test "nobody puts an invitation in someone else's name" {
  expect broken_rule(:postmaster, db => db.inviters.put("cy", "ann")) == ""
  expect broken_rule(:postmaster, db => db.inviters.put("cy", "bo")).contains("an invitation")
}

fn some_change(summary: Str) -> Change { Change { at: Moment.epoch(), summary, moved: [] } }

fn edition_of(db: State, number: Int) -> Edition {
  draft = poster.draft(db.schedules()) else panic("there's a season")
  Edition {
    number,
    poster: draft,
    notice: "",
    published_at: Moment.epoch(),
    publisher_id: "ann",
    last_change: 0,
  }
}

fn saved_leg(name: Str) -> SavedLeg {
  SavedLeg { service: Service { name, mode: :road, departs: [:monday], days: 1 } }
}

fn holm_by(leg_id: Str) -> SavedDestination {
  SavedDestination { plan: Plan { name: "Holm", standard: [leg_id] } }
}

test "the schedules list destinations by name, whatever their ids and capitals" {
  var db = State {}
  for id, name in ["Skerry", "mainland", "Holm"] {
    db.destinations.insert("{id}", SavedDestination { plan: Plan { name, standard: ["van"] } })
  }

  expect db.schedules().destinations.map(it => it.plan.name) == ["Holm", "mainland", "Skerry"]
}

// `rank` is a word's place in the alphabet, which its other spellings share.
table Word      | text: Str      | rank: Int {
  aland         | "Åland"        | 1
  aland_in_two  | "A\u{30a}LAND" | 1
  aruba         | " aruba"       | 2
  eire          | "Éire"         | 3
  eire_plain    | "eire"         | 3
  lodz          | "Łódź"         | 4
  oman          | "O\u{ad}man"   | 5
  oresund       | "Øresund"      | 6
  oresund_plain | "ORESUND"      | 6
  zone          | "Zone"         | 7
}

table Number | text: Str                | rank: Int {
  nothing    | ""                       | 0
  zero       | " 0"                     | 1
  two        | " 2"                     | 2
  padded     | "  002"                  | 2
  two_west   | " 2 west 9"              | 3
  two_wester | " 2 West 11"             | 4
  ten        | " 10"                    | 5
  huge       | " 99999999999999999999"  | 6
  huger      | " 100000000000000000000" | 7
}

test "names go by their letters and numbers, and a destination's classes stay together" (
  drawn: List<(Word, Number)>,
) {
  var db = State { season: christmas() }
  var ranked = List<(Int, Int, Text, Text)>()
  for at, (word, number) in drawn {
    (id, name) = (Text("{at}"), Text("{word.text}{number.text}"))
    db.legs.insert(id, saved_leg(name))
    db.destinations.insert(id, SavedDestination {
      plan: Plan { name, economy: [id], express: [id] },
    })

    ranked.push((word.rank, number.rank, labels.key_of(name), id))
  }

  ids = ranked.sorted().map(it => it.3)
  expect edition_of(db, 1).poster.lines.map(line => (line.id, line.class))
    == ids.flat_map(id => [(copy id, Class.economy), (copy id, Class.express)])
  expect db.schedules().legs.map(leg => leg.id) == ids
}

type Part = open_weekdays | closed_days | legs | destinations

fn change_schedules(edit db: State, part: Part) {
  match part {
    :open_weekdays => db.open_weekdays = [:monday]
    :closed_days => db.closed_days.put(december(1), "Snow")
    :legs => db.legs.put("ferry", saved_leg("Ferry"))
    :destinations => db.destinations.remove("holm")
  }
}

test "a trainee can't change the schedules" {
  for part in Part.all {
    expect broken_rule(:clerk, db => change_schedules(edit db, part)) == ""
    expect broken_rule(:trainee, db => change_schedules(edit db, part)).contains("only a clerk")
  }
}

test "only the postmaster can set the holiday" {
  expect broken_rule(:postmaster, db => { db.season = christmas(december(23)) }) == ""
  expect broken_rule(:clerk, db => { db.season = christmas(december(23)) })
    .contains("set the holiday")
}

test "no route has a leg that doesn't exist" {
  expect broken_rule(:clerk, db => db.destinations.put("holm", holm_by("sled")))
    .contains("legs exist")
  expect broken_rule(:clerk, db => db.legs.remove("van")).contains("isn't removed")
  plan = holm_by("van").plan
  for broken in [Plan { ..plan, economy: ["sled"] }, Plan { ..plan, express: ["sled"] }] {
    expect broken_rule(:clerk, db => db.destinations.put("holm", SavedDestination { plan: broken }))
      .contains("legs exist")
  }
}

test "no leg or destination is given a name that reads like another's" {
  expect broken_rule(:clerk, db => db.legs.put("twin", saved_leg("V\u{ad}an")))
    .contains("reads like")
  expect broken_rule(:clerk, db => db.destinations.put("twin", holm_by("van")))
    .contains("reads like")
}

fn publish_as(edit db: State, number: Int, tamper: fn(edit Edition)) {
  var edition = edition_of(db, number)
  tamper(edit edition)
  db.editions.put(number, edition)
}

test "only the postmaster can publish" {
  expect broken_rule(:postmaster, db => publish_as(edit db, 2, _ => {})) == ""
  expect broken_rule(:clerk, db => publish_as(edit db, 2, _ => {})).contains("can publish")
}

test "not even the postmaster can rewrite or remove a published poster" {
  rewritten = broken_rule(:postmaster, db => publish_as(edit db, 1, it => { it.notice = "New" }))
  expect rewritten.contains("never rewritten")
  expect broken_rule(:postmaster, db => db.editions.remove(1)).contains("never rewritten")
}

test "a new edition comes next, and has the dates that the schedules give" {
  expect broken_rule(:postmaster, db => publish_as(edit db, 3, _ => {})).contains("comes next")
  misdated = broken_rule(:postmaster, db => publish_as(edit db, 2, it => {
    it.poster.lines[0].date = december(23)
  }))

  expect misdated.contains("the schedules give")
}

test "a change can't publish a poster and also put it out of date" {
  for part in Part.all {
    outdated = broken_rule(:postmaster, db => {
      publish_as(edit db, 2, _ => {})
      change_schedules(edit db, part)
    })

    expect outdated.contains("leaves the schedules alone")
  }

  redated = broken_rule(:postmaster, db => {
    publish_as(edit db, 2, _ => {})
    db.season = christmas(december(10))
  })

  expect redated.contains("leaves the schedules alone")
}

test "an edition can't have another's number, or name someone else as its publisher" {
  renumbered = broken_rule(:postmaster, db => publish_as(edit db, 2, it => { it.number = 1 }))
  expect renumbered.contains("its own number")
  forged = broken_rule(:postmaster, db => publish_as(edit db, 2, it => { it.publisher_id = "bo" }))
  expect forged.contains("who published it")
}

test "a change can't be recorded where the history's pages wouldn't show it" {
  hidden = broken_rule(:clerk, recorded_as: none, db => {
    change_schedules(edit db, :closed_days)
    db.history.put(each(0, 3), Private("ann", some_change("Hidden")))
  })

  expect hidden.contains("no gaps")
}

test "every change to the schedules goes in the history under its maker's name, and stays" {
  for part in Part.all {
    expect broken_rule(:clerk, recorded_as: none, db => change_schedules(edit db, part))
      .contains("goes in the history")
  }

  expect broken_rule(:clerk, recorded_as: "bo", _ => {}).contains("own name")
  expect broken_rule(:postmaster, db => db.history.remove(1)).contains("only added to")
  expect broken_rule(:postmaster, db => db.history.put(1, Private("ann", some_change("Nothing"))))
    .contains("only added to")
}
