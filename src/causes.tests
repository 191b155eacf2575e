// The changes that a correction lists beside a moved date.
import calls { Edit, Seen }
import test_tabs { css }
import server/scenarios
import ../share/calendar { Weekdays, monday_to_saturday }
import ../share/schedules { Season }
import ../share/testing/examples { christmas, december, disrupted, relief }
import ../share/transport { Disruption, Service }
import ../share/words
import ./closed_days
import ./destinations
import ./disruptions
import ./legs
import ./main { play }
import ./specials
import ./testing/changes {
  add_destination, add_leg, publish_draft, rename, set_days, set_route, set_season,
}
import ./testing/offices { TestOffice, published_office, published_sample }
import ./testing/replies { destination_of, leg_of }
import ./testing/screens { moved_dates, visitor_tab }
import ./testing/staff { clerk }

test "a correction gives each date's causes since the last edition" with scenarios, test_tabs {
  play(() => {
    TestOffice { pat, ann, ferry, .. } = published_office()
    ann.send(Server.closed_days.add(december(23), "Flood"))
    publish_draft(pat)
    ann.send(Server.closed_days.add(december(22), "Repairs"))
    ann.send(Server.disruptions.add(ferry, disrupted(21, 21, :canceled)))
    gales = "Ferry: Canceled on Tue, Dec 21, 2027 (Gales) · ann"
    expect pat.open_tab("/publish").texts(css(".correction small"))
      == [gales, "Closed Wed, Dec 22, 2027 (Repairs) · ann", gales]  // Holm, Mainland, Skerry
  })
}

fn islands_moved_to(date: Str, causes: List<Text>) -> List<(Text, List<Text>)> {
  ["Great Holm", "Outer Skerries"].map(name => (Text("{name}: Tue, Dec 21 → {date}"), copy causes))
}

const ferry_gales = "Island ferry: Canceled on Tue, Dec 21, 2027 (Gales) · Postmaster"

test "a correction blames the disruption that's in force, and not one that was lifted"
    with scenarios, test_tabs {
  play(() => {
    pat = published_sample()
    engine = Disruption { ..disrupted(20, 23, :canceled), reason: "Engine failure" }
    pat.send(Server.disruptions.add("ferry", disrupted(21, 21, :canceled)))
    pat.send(Server.disruptions.add("ferry", engine))
    pat.send(Server.disruptions.remove("ferry", disrupted(21, 21, :canceled)))
    cause = "Island ferry: Canceled from Mon, Dec 20 through Thu, Dec 23, 2027 (Engine failure)"
    expect moved_dates(pat.open_tab("/publish"))
      == islands_moved_to("Fri, Dec 17", ["{cause} · Postmaster"])
  })
}

test "a special departure that came and went isn't a cause" with scenarios, test_tabs {
  play(() => {
    pat = published_sample()
    pat.send(Server.specials.add("ferry", relief(22, 1)))
    pat.send(Server.disruptions.add("ferry", disrupted(21, 21, :canceled)))
    pat.send(Server.specials.remove("ferry", Seen.of(relief(22, 1))))
    expect moved_dates(pat.open_tab("/publish")) == islands_moved_to("Fri, Dec 17", [ferry_gales])
  })
}

test "a cancellation that moved nothing at first is a cause, if it's on the route"
    with scenarios, test_tabs {
  play(() => {
    pat = published_sample()
    pat.send(Server.disruptions.add("ferry", disrupted(17, 17, :canceled)))
    pat.send(Server.disruptions.add("long_haul", disrupted(4, 4, :canceled)))
    pat.send(Server.closed_days.add(december(3), "Training"))
    pat.send(Server.disruptions.add("ferry", disrupted(21, 21, :canceled)))
    first = "Island ferry: Canceled on Fri, Dec 17, 2027 (Gales) · Postmaster"
    expect moved_dates(pat.open_tab("/publish"))
      == islands_moved_to("Tue, Dec 14", [first, ferry_gales])
  })
}

test "a destination that's entered again has the adding as its cause" with scenarios, test_tabs {
  play(() => {
    (pat, ann) = (published_sample(), clerk("ann"))
    pat.send(Server.destinations.remove(Seen.of(destination_of(pat, "holm"))))
    _ = add_destination(ann, "Great Holm", ["van", "train", "ferry", "local"])
    route = "Collection van → Night mail train → Island ferry → Local delivery"
    expect moved_dates(pat.open_tab("/publish"))
      == [("Great Holm: Tue, Dec 21 → Mon, Dec 20", ["Added Great Holm ({route}) · ann"])]
  })
}

test "a closed day is a cause from one date through the other, or on any day if one is missing"
    with scenarios, test_tabs {
  play(() => {
    TestOffice { pat, ann, ferry, .. } = published_office()
    for day in [15, 17, 21] { ann.send(Server.closed_days.add(december(day), "Snow")) }
    closed = [15, 17, 21].map(day => {
      Text("Closed {words.date_with_year(december(day))} (Snow) · ann")
    })

    set_days(ann, ferry, 4)
    desk = pat.open_tab("/publish")
    (dates, listed) = moved_dates(desk)[0]
    expect dates == "Holm: Mon, Dec 20 → Thu, Dec 16" and listed[..listed.size - 1] == closed[1..2]

    set_days(ann, ferry, 365)
    desk.reload()
    expect moved_dates(desk)[0].0 == "Holm: Mon, Dec 20 → No date"
    expect moved_dates(desk)[0].1[..3] == closed
  })
}

test "a removed leg's disruption, a new leg and weekdays that are ticked again aren't causes"
    with scenarios, test_tabs {
  play(() => {
    TestOffice { pat, ann, van, skerry, .. } = published_office()
    (service, ticked_again) = (leg_of(ann, van).service, Weekdays(monday_to_saturday.reversed()))
    _ = ann.send(Server.closed_days.set_open_weekdays(Edit.of(monday_to_saturday, ticked_again)))
    _ = ann.send(Server.legs.update(van, Edit.of(service, Service {
      ..service,
      departs: ticked_again,
    })))

    sled = add_leg(ann, "Sled", [:monday], 1)
    set_route(ann, skerry, :standard, [sled])
    ann.send(Server.disruptions.add(sled, disrupted(20, 20, :canceled)))
    set_route(ann, skerry, :standard, [van, add_leg(ann, "Rowboat", [:wednesday], 3)])
    ann.send(Server.legs.remove(Seen.of(leg_of(ann, sled))))
    expect moved_dates(pat.open_tab("/publish")) == [
      (
        "Skerry: Mon, Dec 20 → Tue, Dec 14",
        [
          "Changed Skerry (Van → Ferry) to Skerry (Sled) · ann",
          "Changed Skerry (Sled) to Skerry (Van → Rowboat) · ann",
        ],
      ),
    ]
  })
}

test "renaming a leg is a cause, and renaming the post office isn't" with scenarios, test_tabs {
  play(() => {
    pat = published_sample()
    ferry = leg_of(pat, "ferry").service
    _ = pat.send(Server.legs.update("ferry", Edit.of(ferry, Service {
      ..ferry,
      name: "Isles boat",
    })))

    set_season(pat, Season { ..christmas(), office: "Quay Office" })
    pat.send(Server.disruptions.add("ferry", disrupted(21, 21, :canceled)))
    desk = pat.open_tab("/publish")
    expect moved_dates(desk) == islands_moved_to("Fri, Dec 17", [
      "Changed Island ferry (sea, Tue/Fri, 1 day) to Isles boat (sea, Tue/Fri, 1 day) · Postmaster",
      "Isles boat: Canceled on Tue, Dec 21, 2027 (Gales) · Postmaster",
    ])
    expect desk.texts(css(".waiting")) == ["3"]
  })
}

test "renaming a destination is a cause for its own line, which visitors see under its old name"
    with scenarios, test_tabs {
  play(() => {
    pat = published_sample()
    set_route(pat, "holm", :express, ["van", "local"])
    publish_draft(pat)
    rename(pat, "holm", "Holm")
    pat.send(Server.disruptions.add("ferry", disrupted(21, 21, :canceled)))
    renaming = "Renamed Great Holm to Holm · Postmaster"
    expect moved_dates(pat.open_tab("/publish")) == [
      ("Holm Standard: Tue, Dec 21 → Fri, Dec 17", [renaming, ferry_gales]),
      ("Outer Skerries: Tue, Dec 21 → Fri, Dec 17", [ferry_gales]),
    ]

    lobby = visitor_tab()
    lobby.type("Find a destination", "holm")
    expect lobby.texts(css(".poster h3")) == ["Tuesday December 21", "Thursday December 23"]
    expect lobby.texts(css(".name")) == ["Great Holm Standard", "Great Holm Express"]
    expect lobby.texts(css(".warned .name")) == ["Great Holm Standard"]
    expect lobby.texts(css(".caution")) == ["Now too late"]
  })
}
