import tasks
import test_tabs { BrowserTab, css }
import server/scenarios { TestClient, wait }
import ../share/testing/examples { december, disrupted, relief }
import ./closed_days
import ./disruptions
import ./legs
import ./main { play }
import ./office
import ./testing/changes { add_leg, set_days }
import ./testing/offices { published_sample }
import ./testing/replies { leg_of, proposal, public_lines, unpublished, warned }
import ./testing/screens { HoldRow, days_field, draft_special, for_the_islands, held, visitor_tab }
import ./testing/staff { clerk, trainee }

// The day in December that the schedules now give for both islands.
fn islands_deadline(staff: TestClient) -> Int {
  [holm, skerries] = proposal(staff).poster.lines.filter(it => it.id is "holm" | "skerries")
    else panic("there are two islands")
  expect holm.date == skerries.date and holm.date?.month == 12
  holm.date?.day else never
}

fn changes_made(staff: TestClient) -> Int {
  staff.send(Server.history.page(none)).changes[0].number
}

test "a special departure doesn't open the counter" with scenarios {
  play(() => {
    pat = published_sample()
    pat.send(Server.specials.add("ferry", relief(23, 0)))
    expect islands_deadline(pat) == 23
    pat.send(Server.closed_days.add(december(23), "Flood"))
    expect islands_deadline(pat) == 22
  })
}

test "a slow special departure takes the usual one's place, until it's removed" with scenarios {
  play(() => {
    pat = published_sample()
    before = pat.send(Server.office.overview())
    pat.send(Server.specials.add("ferry", relief(21, 3)))
    expect warned() == ["Great Holm 21 too_late", "Outer Skerries 21 too_late"]
    expect islands_deadline(pat) == 17
    pat.send(Server.specials.remove("ferry", Seen.of(relief(21, 3))))
    expect warned().is_empty() and unpublished(pat) == 0
    expect pat.send(Server.office.overview()) == before
  })
}

test "a special departure keeps its own days when the usual ones change" with scenarios {
  play(() => {
    pat = published_sample()
    pat.send(Server.specials.add("ferry", relief(22, 1)))
    set_days(pat, "ferry", 2)
    expect leg_of(pat, "ferry").specials == [relief(22, 1)] and islands_deadline(pat) == 22
    pat.send(Server.specials.remove("ferry", Seen.of(relief(22, 1))))
    expect islands_deadline(pat) == 21
  })
}

test "a disruption that was recorded first still cancels or delays it" with scenarios {
  play(() => {
    pat = published_sample()
    pat.send(Server.disruptions.add("ferry", disrupted(22, 22, each(:canceled, :delayed(1)))))
    pat.send(Server.specials.add("ferry", relief(22, 1)))
    expect islands_deadline(pat) == 21
  })
}

test "a second on one date, bad days, a blank reason and a trainee are refused" with scenarios {
  play(() => {
    (pat, tim) = (published_sample(), trainee("tim"))
    pat.send(Server.specials.add("ferry", relief(22, 1)))
    pat.send(Server.specials.add("europe", relief(22, 1)))
    before = (pat.send(Server.office.overview()), changes_made(pat))

    for second in [relief(22, 1), relief(22, 2), Special { ..relief(22, 1), reason: "Hired" }] {
      expect pat.send(Server.specials.add("ferry", second)) fails e
        and e.message == "This leg already has a special departure on Wed, Dec 22, 2027."
    }

    for days in [-1, 366] {
      expect add_as_json(pat, 23, days, "Relief boat").contains("from 0 to 365")
    }

    expect add_as_json(pat, 23, 1, " ").contains("1 to 80 characters")
    expect tim.send(Server.specials.add("ferry", relief(23, 1))) fails e and e.kind is :forbidden
    expect tim.send(Server.specials.remove("ferry", Seen.of(relief(22, 1)))) fails e
      and e.kind is :forbidden
    expect (pat.send(Server.office.overview()), changes_made(pat)) == before

    expect add_as_json(pat, 23, 0, "Jet").status() == 200
    expect add_as_json(pat, 24, 365, "Raft").status() == 200
  })
}

// A Special that's out of range can't be built.
fn add_as_json(staff: TestClient, day: Int, days: Int, reason: Str) -> scenarios.Reply {
  special: Text = "\{\"date\": \"{december(day)}\", \"days\": {days}, \"reason\": \"{reason}\"}"
  staff.with_header("idempotency-key", "special-{day}-{days}")
    .post("/_calls/specials/add", "\{\"leg_id\": \"ferry\", \"special\": {special}}")
}

test "when two people add one for the same date at once, just one is saved" with scenarios {
  play(() => {
    staff = [published_sample(), clerk("ann")]
    replies = simulate(
      only: [],
      () => tasks.map_index(
        2,
        i => staff[i].post_call(Server.specials.add("ferry", relief(22, i))),
      ),
    )
    expect replies.count(reply => reply.contains("already has a special departure")) == 1
    winner = replies.find_where(reply => reply.status() == 200) else never
    expect leg_of(staff[0], "ferry").specials == [relief(22, winner)]
    expect changes_made(staff[0]) == 2
  })
}

test "nobody removes one that has replaced the one that they saw" with scenarios {
  play(() => {
    (pat, ann) = (published_sample(), clerk("ann"))
    removing = Server.specials.remove("ferry", Seen.of(relief(22, 1)))
    pat.send(Server.specials.add("ferry", relief(22, 1)))
    pat.send(removing)
    ann.send(removing)  // It has gone already, so this isn't in the history.
    pat.send(Server.specials.add("ferry", relief(22, 0)))
    expect ann.send(removing) fails e and e.code == "changed_elsewhere"
    expect leg_of(pat, "ferry").specials == [relief(22, 0)] and changes_made(pat) == 4
  })
}

test "a leg's special departures go with it, once whoever removes it has seen them" with scenarios {
  play(() => {
    ann = clerk("ann")
    sled = leg_of(ann, add_leg(ann, "Sled", [:monday], 1))
    ann.send(Server.specials.add(sled.id, relief(22, 1)))
    expect ann.send(Server.legs.remove(Seen.of(sled))) fails e and e.code == "changed_elsewhere"
    ann.send(Server.legs.remove(Seen.of(leg_of(ann, sled.id))))
    expect ann.send(Server.specials.add(sled.id, relief(23, 1))) fails e and e.kind is :not_found
    expect leg_of(ann, add_leg(ann, "Sled", [:monday], 1)).specials.is_empty()
  })
}

// ## On the leg's screen

test "a relief boat saves the islands' date after a storm, until it's removed"
    with scenarios, test_tabs {
  set_time_limit(2m)
  play(() => {
    (pat, ann, bo) = (published_sample(), clerk("ann"), clerk("bo"))
    (before, poster) = (public_lines(), visitor_tab().screen())
    pat.send(Server.disruptions.add("ferry", disrupted(21, 21, :canceled)))
    expect warned() == ["Great Holm 21 too_late", "Outer Skerries 21 too_late"]

    tab = ann.open_tab("/transport/ferry")
    draft_special(tab, 22, 1)
    expect tab.texts(css(".moves .name")) == ["Great Holm", "Outer Skerries"]
    expect tab.texts(css(".moves del")) == ["Fri, Dec 17", "Fri, Dec 17"]
    expect tab.texts(css(".moves ins")) == ["Wed, Dec 22", "Wed, Dec 22"]
    tab.click("Add")
    expect public_lines() == before and visitor_tab().screen() == poster

    boat = "a special departure of Island ferry: Wed, Dec 22, 2027, taking 1 day (Relief boat)"
    gales = "Island ferry: Canceled on Tue, Dec 21, 2027 (Gales) · Postmaster"
    desk = pat.open_tab("/publish")
    expect desk.texts(css(".correction strong")) == ["Great Holm", "Outer Skerries"]
    expect desk.texts(css(".correction del")) == ["Tue, Dec 21", "Tue, Dec 21"]
    expect desk.texts(css(".correction ins")) == ["Wed, Dec 22", "Wed, Dec 22"]
    expect desk.texts(css(".correction li:first-child small")) == [gales, "Added {boat} · ann"]
    desk.click("Publish the poster")
    lobby = visitor_tab()
    expect lobby.texts(css(".group:has(.changed) h3")) == ["Wednesday December 22"]
    expect lobby.texts(css(".group li:has(.changed)"))
      == ["Great HolmChanged from Tue, Dec 21", "Outer SkerriesChanged from Tue, Dec 21"]
    expect not lobby.screen().contains("Relief boat")

    bo.open_tab("/transport/ferry").click("Remove the special departure on Wed, Dec 22, 2027")
    expect warned() == ["Great Holm 22 too_late", "Outer Skerries 22 too_late"]
    desk.visit("/publish")
    expect desk.texts(css(".correction ins")) == ["Fri, Dec 17", "Fri, Dec 17"]
    expect desk.texts(css(".correction small")) == ["Removed {boat} · bo", "Removed {boat} · bo"]
    desk.visit("/history")
    expect desk.texts(css(".changes strong"))[..2] == ["Removed {boat}", "Added {boat}"]
    expect desk.texts(css(".changes .author"))[..2] == ["bo", "ann"]
  })
}

test "one that's delayed or canceled says so" with scenarios, test_tabs {
  play(() => {
    pat = published_sample()
    pat.send(Server.specials.add("ferry", relief(22, 1)))
    tab = pat.open_tab("/transport/ferry")
    expect islands_deadline(pat) == 22 and tab.count(css(".specials .badge")) == 0

    pat.send(Server.disruptions.add("ferry", disrupted(22, 22, :delayed(1))))
    tab.reload()
    expect tab.texts(css(".specials .badge")) == ["Delayed 1 day"]
    expect islands_deadline(pat) == 21 and unpublished(pat) == 0

    tab.click("Lift: Delayed 1 day on Wed, Dec 22, 2027")
    expect tab.count(css(".specials .badge")) == 0
    pat.send(Server.disruptions.add("ferry", disrupted(20, 23, :canceled)))
    tab.reload()
    expect tab.texts(css(".specials .badge")) == ["Canceled"] and islands_deadline(pat) == 17

    pat.send(Server.disruptions.add("ferry", disrupted(22, 22, :delayed(1))))
    tab.reload()
    expect tab.texts(css(".specials .badge")) == ["Canceled"]
  })
}

test "a trainee sees them, earliest first, and can't add or remove one" with scenarios, test_tabs {
  play(() => {
    pat = published_sample()
    tab = trainee("tim").open_tab("/transport/ferry")
    expect tab.is_visible("This leg has no special departures.")
    expect tab.is_visible("This leg is running as usual.")
    for special in [
      relief(22, 1),
      Special { ..relief(2, 0), reason: "Hired plane" },
      relief(9, 3),
    ] {
      pat.send(Server.specials.add("ferry", special))
    }

    wait(5s)
    expect tab.texts(css(".specials div span")) == [
      "Thu, Dec 2, 2027, taking 0 days",
      "Thu, Dec 9, 2027, taking 3 days",
      "Wed, Dec 22, 2027, taking 1 day",
    ]
    expect tab.texts(css(".specials small")) == ["Hired plane", "Relief boat", "Relief boat"]
    expect tab.is_visible("Nothing is canceled or delayed.") and tab.count(css("main button")) == 0
  })
}

test "the form starts with the leg's usual days, and says why it refuses"
    with scenarios, test_tabs {
  play(() => {
    pat = published_sample()
    pat.send(Server.specials.add("long_haul", relief(15, 30)))
    tab = pat.open_tab("/transport/long_haul")
    tab.click("Add a special departure")
    expect tab.value(css(days_field)) == "2"
    tab.type("Reason", "Extra flight")
    tab.type("Date", "2027-12-15")
    expect tab.texts(css(".preview")) == ["This moves no dates."]  // It would, if it were saved.
    tab.click("Add")
    expect tab.is_visible("This leg already has a special departure on Wed, Dec 15, 2027.")

    tab.type("Date", "2027-12-16")
    tab.type(css(days_field), each("-1", "366"))
    tab.click("Add")
    expect tab.is_visible("Enter a number of days from 0 to 365.") and changes_made(pat) == 2
  })
}

test "a disruption's form and a special departure's start afresh after Cancel"
    with scenarios, test_tabs {
  play(() => {
    pat = published_sample()
    tab = pat.open_tab("/transport/long_haul")
    tab.click("Record a disruption")
    tab.type("Reason", "Fog")
    tab.type("Departures are", "Delayed")
    tab.click("Cancel")
    tab.click("Record a disruption")
    wait(1s)
    expect tab.value("Reason") == "" and tab.value("Departures are") == "canceled"
    tab.click("Cancel")

    tab.click("Add a special departure")
    tab.type(css(days_field), "9")
    tab.click("Cancel")
    tab.click("Add a special departure")
    wait(1s)
    expect tab.value(css(days_field)) == "2" and changes_made(pat) == 1
  })
}

test "a slow one's preview says to hold mail back from it, and then the screens do"
    with scenarios, test_tabs {
  play(() => {
    pat = published_sample()
    tab = pat.open_tab("/transport/ferry")
    draft_special(tab, 18, 6)
    expected: List<HoldRow> = [("Island ferry", "Sat, Dec 18", for_the_islands)]
    expect tab.is_visible("This moves no dates.") and held(tab, within: ".preview") == expected
    tab.click("Add")
    expect held(tab) == expected and held(pat.open_tab("/publish")) == expected
  })
}

// ## On the journey chart

// The days in December that have this mark, in the chart's row for the long-haul flight.
fn flight_days(tab: BrowserTab, mark: Str) -> List<Int> {
  squares: Text = ".stage:has([href='/transport/long_haul']) .{mark}"
  List
    .filled_by(31, i => i + 1)
    .filter(day => tab.count(css("{squares}[data-tip*='Dec {day}:']")) > 0)
}

test "an extra flight moves just the places that it serves, and is drawn on its own date alone"
    with scenarios, test_tabs {
  play(() => {
    pat = published_sample()
    pat.send(Server.specials.add("long_haul", relief(15, 2)))
    tab = pat.open_tab("/publish")
    expect tab.texts(css(".correction strong")) == ["Australia", "Japan"]
    expect tab.texts(css(".correction del")) == ["Mon, Dec 13", "Mon, Dec 13"]
    expect tab.texts(css(".correction ins")) == ["Tue, Dec 14", "Tue, Dec 14"]

    tab.visit("/destinations/australia")
    expect tab.is_visible("If it's posted on Tue, Dec 14, 2027")
    expect tab.texts(css(".label small"))[3] == "Wed, Dec 15 → Fri, Dec 17"
    expect tab.texts(css(".verdict")) == ["It arrives on Thu, Dec 23, in time."]
    expect tab.texts(css(".scale .due b")) == ["24"]
    expect flight_days(tab, "traveling") == [15, 16, 17]
    expect flight_days(tab, "departure") == [14, 18, 21, 25] and not flight_days(tab, "day").has(22)
  })
}

test "only the days beyond a special departure's own are drawn as a delay"
    with scenarios, test_tabs {
  days = each(1, 3)  // The usual flight takes 2.
  play(() => {
    pat = published_sample()
    pat.send(Server.specials.add("long_haul", relief(15, days)))
    pat.send(Server.disruptions.add("long_haul", disrupted(15, 15, :delayed(1))))
    tab = pat.open_tab("/destinations/australia")
    tab.type("Try another day", "2027-12-14")
    expect flight_days(tab, "traveling") == List.filled_by(days + 1, i => 15 + i)
    expect flight_days(tab, "delayed") == [16 + days]
  })
}

test "one that the mail doesn't take is drawn as on time, delayed or canceled"
    with scenarios, test_tabs {
  play(() => {
    pat = published_sample()
    for day in [20, 22, 23] { pat.send(Server.specials.add("long_haul", relief(day, 2))) }
    pat.send(Server.disruptions.add("long_haul", disrupted(22, 22, :delayed(1))))
    pat.send(Server.disruptions.add("long_haul", disrupted(23, 24, :canceled)))
    tab = pat.open_tab("/destinations/australia")
    expect flight_days(tab, "departure") == [18, 20, 21, 25]
    expect flight_days(tab, "late") == [22] and flight_days(tab, "canceled") == [23]
  })
}
