// Classes of mail, through the whole app.
import calls { Edit, Seen }
import tasks
import test_tabs { BrowserTab, css, open_blank_tab, role }
import server/scenarios { TestClient, wait }
import ../share/calendar { Weekdays }
import ../share/classes { Class }
import ../share/schedules { Plan }
import ../share/testing/examples { december, disrupted }
import ./destinations
import ./disruptions
import ./legs
import ./main { play }
import ./testing/changes { add_destination, add_leg, publish_draft, rename, set_route }
import ./testing/offices { published_sample }
import ./testing/replies { destination_of, leg_of, proposal, public_lines, unpublished, warned }
import ./testing/screens { pick, visitor_tab }
import ./testing/staff { clerk, trainee }

// Pat is the postmaster. The other fields are ids, and the sample's own are words such as "van".
data ClassOffice { pat: TestClient, courier: Text, truck: Text }

const to_europe: List<Text> = ["van", "train", "europe", "customs", "abroad"]

// The sample is published, and then France gets Economy and Express, and Great Holm gets Express.
fn drafted_classes() -> ClassOffice {
  pat = published_sample()
  weekdays: Weekdays = [:monday, :tuesday, :wednesday, :thursday, :friday]
  courier = add_leg(pat, "Courier", weekdays, 2)
  truck = add_leg(pat, "Freight truck", [:wednesday], 5)
  set_route(pat, "france", :economy, ["van", truck, "customs", "abroad"])
  for id in ["france", "holm"] { set_route(pat, id, :express, ["van", courier]) }
  ClassOffice { pat, courier, truck }
}

fn published_classes() -> ClassOffice {
  drafted = drafted_classes()
  publish_draft(drafted.pat)
  drafted
}

test "each class is a line of its own, once it's published" with scenarios, test_tabs {
  play(() => {
    ClassOffice { pat, .. } = drafted_classes()
    desk = pat.open_tab("/publish")
    expect desk.texts(css(".waiting")) == ["3"] and public_lines().size == 9
    expect desk.texts(css(".correction strong"))
      == ["France Economy", "France Express", "Great Holm Express"]
    desk.click("Publish the poster")
    expect public_lines() == [
      "Antarctic stations 24", "France economy 8", "Australia 13", "Japan 13", "France 14",
      "Germany 14", "Great Holm 21", "Outer Skerries 21", "France express 22",
      "Great Holm express 22", "Rest of the mainland 22", "Town and county 23",
    ]
    expect desk.count(css(".changed")) == 0 and unpublished(pat) == 0
  })
}

test "a disruption warns of, and moves, just the classes that it affects"
    with scenarios, test_tabs {
  play(() => {
    ClassOffice { pat, courier, .. } = published_classes()
    pat.send(Server.disruptions.add("europe", disrupted(15, 15, :canceled)))
    expect warned() == ["France 14 too_late", "Germany 14 too_late"]
    desk = pat.open_tab("/publish")
    expect desk.texts(css(".correction strong")) == ["France Standard", "Germany"]
    expect desk.texts(css(".correction ins")) == ["Fri, Dec 10", "Fri, Dec 10"]

    pat.send(Server.disruptions.add(courier, disrupted(22, 22, :canceled)))
    expect warned()[2..] == ["France express 22 too_late", "Great Holm express 22 too_late"]
    desk.reload()
    expect desk.texts(css(".correction strong"))
      == ["France Standard", "France Express", "Germany", "Great Holm Express"]
    expect desk.texts(css(".correction small")).map(it => Text(it.cut(':').0))
      == ["Europe flight", "Courier", "Europe flight", "Courier"]
  })
}

test "a line finds its destination by name, and then its own class there" with scenarios {
  play(() => {
    ClassOffice { pat, .. } = published_classes()
    set_route(pat, "france", :standard, none)
    expect warned() == ["France 14 withdrawn"] and unpublished(pat) == 1
    set_route(pat, "france", :standard, to_europe)
    expect warned().is_empty() and unpublished(pat) == 0
    rename(pat, "france", "French Republic")
    expect warned().is_empty() and unpublished(pat) == 1
    _ = add_destination(pat, "France", to_europe)
    expect warned() == ["France economy 8 withdrawn", "France express 22 withdrawn"]
    expect unpublished(pat) == 2
  })
}

test "every class's route is held to the rules for routes" with scenarios {
  play(() => {
    ClassOffice { pat, truck, .. } = published_classes()
    expect pat.send(Server.legs.remove(Seen.of(leg_of(pat, truck)))) fails e
      and e.message == "This leg is on 1 route. Take it off before you remove it."
    expect pat.send(Server.legs.remove(Seen.of(leg_of(pat, "van")))) fails e
      and e.message.contains("on 12 routes")
    for class in Class.all {
      expect set_route(pat, "japan", class, ["gone"]) fails e and e.message.contains("been removed")
      expect set_route(pat, "japan", class, ["van", "van"]) fails e
        and e.message.contains("each leg once")
    }
  })
}

test "the server refuses to drop a destination's last class" with scenarios {
  play(() => {
    pat = published_sample()
    was = `{"name":"Town and county","standard":["van","local"]}`
    for (now, status) in [
      (`{"name":"Town and county"}`, 400),
      (`{"name":"Town and county","express":["van"]}`, 200),
    ] {
      body: Text = `{"id":"town","change":{"was":` + was + `,"now":` + now + "}}"
      reply =
        pat.with_header("idempotency-key", "try-{status}").post("/_calls/destinations/update", body)
      expect reply.status() == status and reply.contains("at least one class") == (status == 400)
    }
  })
}

test "two people who each drop a class at once don't leave a destination with none" with scenarios {
  play(() => {
    staff = [drafted_classes().pat, clerk("ann")]
    plan = destination_of(staff[0], "holm").plan
    wanted = [Plan { ..plan, standard: none }, Plan { ..plan, express: none }]
    replies = tasks.map_index(2, i => {
      staff[i].post_call(Server.destinations.update("holm", Edit.of(plan, wanted[i])))
    })

    expect replies.count(reply => reply.contains("changed_elsewhere")) == 1
    winner = replies.find_where(reply => reply.status() == 200) else panic("one is saved")
    expect destination_of(staff[0], "holm").plan == wanted[winner]
  })
}

test "a departure is held back for one class alone" with scenarios, test_tabs {
  play(() => {
    ClassOffice { pat, .. } = published_classes()
    pat.send(Server.disruptions.add("van", disrupted(7, 7, :delayed(2))))
    desk = pat.open_tab("/publish")
    expect desk.texts(css(".holds .departures")) == ["Tue, Dec 7"]
    expect desk.texts(css(".holds small")) == ["For France Economy"]
    expect warned().is_empty() and unpublished(pat) == 0
  })
}

test "previews and the history name a class, unless there was only Standard at the time"
    with scenarios, test_tabs {
  play(() => {
    ClassOffice { pat, courier, .. } = published_classes()
    desk = pat.open_tab("/transport/ferry")
    expect desk.texts(css(".served a")) == ["Great Holm Standard", "Outer Skerries"]
    desk.type("Days it takes", "4")
    expect desk.texts(css(".moves .name")) == ["Great Holm Standard", "Outer Skerries"]
    desk.click("Save the schedule")
    set_route(pat, "holm", :express, none)
    set_route(pat, "skerries", :express, [courier])
    set_route(pat, "france", :express, ["train", courier])
    rename(pat, "france", "Gaul")

    desk.visit("/history")
    expect desk.texts(css(".changes strong"))[..4] == [
      "Renamed France to Gaul",
      "Changed France Express (Collection van → Courier) to France Express (Night mail train → Courier)",
      "Added Outer Skerries Express (Courier)",
      "Dropped Great Holm Express (Collection van → Courier)",
    ]
    expect desk.texts(css(".moves .name"))
      == ["France Express", "Great Holm Standard", "Outer Skerries"]
  })
}

test "a class that comes back with another date has that as its cause" with scenarios, test_tabs {
  play(() => {
    ClassOffice { pat, truck, .. } = published_classes()
    set_route(pat, "france", :express, none)
    set_route(pat, "france", :express, [truck])
    pat.send(Server.disruptions.add("europe", disrupted(15, 15, :canceled)))
    desk = pat.open_tab("/publish")
    expect desk.texts(css(".correction strong")) == ["France Standard", "France Express", "Germany"]
    flight = "Europe flight: Canceled on Wed, Dec 15, 2027 (Gales) · Postmaster"
    expect desk.texts(css(".correction small"))
      == [flight, "Added France Express (Freight truck) · Postmaster", flight]
  })
}

test "a correction says which class has gone" with scenarios, test_tabs {
  play(() => {
    ClassOffice { pat, .. } = published_classes()
    for id in ["holm", "japan"] {
      pat.send(Server.destinations.remove(Seen.of(destination_of(pat, id))))
    }

    set_route(pat, "germany", :express, to_europe)
    set_route(pat, "germany", :standard, none)
    desk = pat.open_tab("/publish")
    expect desk.texts(css(".correction strong")) == [
      "Germany Express",
      "Germany Standard",
      "Great Holm Standard",
      "Great Holm Express",
      "Japan",
    ]
    expect desk.texts(css(".waiting")) == ["5"]
  })
}

// ## The poster

test "a poster names every line's class, unless the whole edition is Standard"
    with scenarios, test_tabs {
  play(() => {
    ClassOffice { pat, .. } = drafted_classes()
    lobby = visitor_tab()
    first_edition = lobby.texts(css(".name"))
    expect first_edition.size == 9 and lobby.count(css(".mail-class")) == 0
    expect pat.open_tab("/publish").count(css(".poster .mail-class")) == 12

    publish_draft(pat)
    wait(5s)
    expect lobby.count(css(".name")) == 12 and lobby.count(css(".mail-class")) == 12
    expect lobby.texts(css(".poster h3"))[5] == "Wednesday December 22"
    expect lobby.texts(css(".group:nth-child(6) .name"))
      == ["France Express", "Great Holm Express", "Rest of the mainland Standard"]
    expect pat.open_tab("/history/editions/1").texts(css(".name")) == first_edition
  })
}

test "lines that share a date and a name go cheapest first" with scenarios, test_tabs {
  play(() => {
    pat = published_sample()
    for class in [Class.express, Class.economy] { set_route(pat, "france", class, to_europe) }
    publish_draft(pat)
    expect visitor_tab().texts(css(".group:nth-child(3) .name"))
      == ["France Economy", "France Standard", "France Express", "Germany Standard"]
  })
}

test "a search matches classes where they're named, and then counts lines"
    with scenarios, test_tabs {
  play(() => {
    ClassOffice { pat, .. } = drafted_classes()
    lobby = visitor_tab()
    lobby.type("Find a destination", "standard")
    expect lobby.is_visible("This shows 0 of the poster's 9 destinations.")
    expect lobby.is_visible("Nothing matches “standard”. Please ask at the counter.")

    publish_draft(pat)
    wait(5s)
    expect lobby.is_visible("This shows 9 of the poster's 12 lines.")
    expect lobby.count(css(".mail-class")) == 9  // though all that's shown is Standard
    lobby.type("Find a destination", "france")
    expect lobby.texts(css(".name")) == ["France Economy", "France Standard", "France Express"]
    expect lobby.texts(css(".poster h3"))
      == ["Wednesday December 8", "Tuesday December 14", "Wednesday December 22"]
    lobby.type("Find a destination", "express france")
    expect lobby.texts(css(".name")) == ["France Express"]
    expect lobby.is_visible("This shows 1 of the poster's 12 lines.")
  })
}

test "a line that's alone under a warned one keeps its class beside its name"
    with scenarios, test_tabs {
  play(() => {
    ClassOffice { pat, courier, .. } = published_classes()
    pat.send(Server.disruptions.add(courier, disrupted(22, 22, :canceled)))
    lobby = visitor_tab()
    lobby.resize(1280, 800)
    lobby.set_printing(each(false, true))
    expect lobby.texts(css(".warned + li:not(.warned)")) == ["Rest of the mainland Standard"]
    name = lobby.bounding_box(css(".warned + li:not(.warned) .name"))
    class = lobby.bounding_box(css(".warned + li:not(.warned) .mail-class"))
    expect class.y < name.y + class.height and class.x > name.x + class.width

    // Short lines still go two across.
    [australia, japan] = lobby.bounding_boxes(css(".group:nth-child(3) li")) else never
    expect japan.y == australia.y and japan.width == australia.width
  })
}

// ## Pointers

fn wait_for_december(day: Int, hour: Int = 9) {
  wait(december(day).start_of_day() + 1h * hour - Clock.now())
}

// Each line that has a pointer, as in "France Economy: Try Standard, by Tue, Dec 14".
fn pointed(tab: BrowserTab) -> List<Text> {
  (names, pointers) =
    (tab.texts(css(".group li:has(.pointer) > .name")), tab.texts(css(".pointer")))
  List.filled_by(names.size, i => "{names[i]}: {pointers[i]}")
}

const try_express = "Try Express, by Wed, Dec 22"

test "a poster that's left open points on from each date as it passes" with scenarios, test_tabs {
  set_time_limit(5m)
  play(() => {
    wait_for_december(8)
    _ = published_classes()
    wait(20s)
    lobby = visitor_tab()
    wait(december(9).start_of_day() - Clock.now() - 2s)
    expect pointed(lobby).is_empty()
    wait(4s)
    expect pointed(lobby) == ["France Economy: Try Standard, by Tue, Dec 14"]

    // The page reconnects as the clock jumps, and a fortnight of that in one wait looks like a
    // loop.
    for day in 10..=22 { wait_for_december(day) }
    expect pointed(lobby) == [
      "France Economy: {try_express}",
      "France Standard: {try_express}",
      "Great Holm Standard: {try_express}",
    ]
    lobby.type("Find a destination", "france economy")
    expect lobby.count(css(".name")) == 1 and pointed(lobby) == ["France Economy: {try_express}"]
    lobby.type("Find a destination", "")
    wait_for_december(23)
    expect pointed(lobby).is_empty()
  })
}

test "pointers keep up with warnings, and may lead to a cheaper class" with scenarios, test_tabs {
  play(() => {
    wait_for_december(8, hour: 22)
    ClassOffice { pat, courier, .. } = published_classes()
    lobby = visitor_tab()
    pat.send(Server.disruptions.add("europe", disrupted(15, 15, :canceled)))
    wait(5s)
    expect pointed(lobby) == ["France Standard: Try Economy, by Wed, Dec 8"]
    expect lobby.texts(css(".warned:has(.pointer) .caution")) == ["Now too late"]

    wait_for_december(9, hour: 1)
    expect pointed(lobby) == ["France Economy: {try_express}", "France Standard: {try_express}"]
    pat.send(Server.disruptions.add(courier, disrupted(22, 22, :canceled)))
    wait(5s)
    expect lobby.texts(css(".caution")).size == 4
    expect pointed(lobby) == ["Great Holm Express: Try Standard, by Tue, Dec 21"]
  })
}

test "a pointer waits for its class to be published, and only the visitors' poster has it"
    with scenarios, test_tabs {
  play(() => {
    wait_for_december(11)
    ClassOffice { pat, courier, .. } = published_classes()
    pat.send(Server.disruptions.add("europe", disrupted(15, 15, :canceled)))
    set_route(pat, "germany", :express, ["van", courier])
    lobby = visitor_tab()
    lobby.type("Find a destination", "germany")
    expect lobby.texts(css(".caution")) == ["Now too late"] and pointed(lobby).is_empty()

    desk = pat.open_tab("/publish")
    expect desk.count(css(".poster .name")) == 13 and pointed(desk).is_empty()
    desk.click("Publish the poster")
    wait(5s)
    lobby.set_printing(each(false, true))
    expect lobby.texts(css(".poster h3")) == ["Friday December 10", "Wednesday December 22"]
    expect pointed(lobby) == ["Germany Standard: {try_express}"] and lobby.is_visible(try_express)
    expect lobby.texts(css(".changed")) == ["Changed from Tue, Dec 14"]
    expect lobby.count(css(".group li:has(.pointer) > .changed")) == 1

    desk.visit("/history/editions/3")
    expect desk.count(css(".poster .name")) == 13 and pointed(desk).is_empty()
  })
}

test "a date has passed when it has on the reader's device" with scenarios, test_tabs {
  play(() => {
    wait_for_december(8, hour: 20)
    _ = published_classes()
    lobby = visitor_tab()
    expect pointed(lobby).is_empty()
    abroad = open_blank_tab()
    abroad.set_time_zone("Asia/Tokyo")
    abroad.visit("/")
    expect pointed(abroad) == ["France Economy: Try Standard, by Tue, Dec 14"]
  })
}

// ## The form

test "a clerk adds a class by copying a route, changes it, and drops another"
    with scenarios, test_tabs {
  play(() => {
    ClassOffice { pat, courier, .. } = published_classes()
    france = destination_of(pat, "france")
    tab = clerk("ann").open_tab("/destinations/germany")
    tab.click(role(:checkbox, "Express"))
    tab.click("Save the destination")
    expect tab.is_visible("A route needs 1 to 20 legs.")

    pick(tab, "Start the Express route as a copy", "france express")
    expect tab.texts(css(".preview strong")) == ["Tue, Dec 14", "Wed, Dec 22"]
    pick(tab, "Add a leg to the Express route", "local")
    expect tab.texts(css(".preview strong")) == ["Tue, Dec 14", "Tue, Dec 21"]
    tab.click("Save the destination")
    both = Plan { name: "Germany", standard: to_europe, express: ["van", courier, "local"] }
    expect destination_of(pat, "germany").plan == both and destination_of(pat, "france") == france

    tab.click(role(:checkbox, "Standard"))
    wait(1s)
    tab.click("Save the destination")
    expect destination_of(pat, "germany").plan == Plan { ..both, standard: none }
  })
}

test "the form refuses to drop a destination's only class" with scenarios, test_tabs {
  play(() => {
    ClassOffice { pat, .. } = published_classes()
    tab = pat.open_tab("/destinations/germany")
    tab.click(role(:checkbox, "Standard"))
    tab.click("Save the destination")
    expect tab.is_visible("A destination needs at least one class.") and unpublished(pat) == 0
  })
}

test "a new destination starts as Standard, and can have any classes" with scenarios, test_tabs {
  play(() => {
    ClassOffice { pat, .. } = published_classes()
    tab = pat.open_tab("/destinations")
    tab.click("Add a destination")
    tab.type("Name", "Spain")
    for name in ["japan", "germany"] { pick(tab, "Start the route as a copy", name) }
    tab.click(role(:checkbox, "Economy"))
    pick(tab, "Start the Economy route as a copy", "economy")
    tab.click("Add")
    expect proposal(pat).poster.lines
        .filter(it => it.name == "Spain")
        .map(it => (it.class, it.date))
      == [(:economy, december(8)), (:standard, december(14))]
  })
}

test "two people who change different classes at once both keep their change"
    with scenarios, test_tabs {
  play(() => {
    ClassOffice { pat, courier, .. } = published_classes()
    tab = clerk("ann").open_tab("/destinations/holm")
    tab.click("Take off Local delivery")
    set_route(pat, "holm", :express, [courier])
    wait(5s)

    // The first press only says that someone else has changed it.
    for _ in 0..2 {
      tab.click("Save the destination")
      wait(1s)
    }

    expect destination_of(pat, "holm").plan
      == Plan { name: "Great Holm", standard: ["van", "ferry"], express: [courier] }
  })
}

// ## Journeys

test "each class has a row of its own, which leads to its own journey" with scenarios, test_tabs {
  play(() => {
    ClassOffice { pat, courier, .. } = published_classes()
    pat.send(Server.disruptions.add("van", disrupted(7, 7, :delayed(2))))
    pat.send(Server.disruptions.add(courier, disrupted(22, 22, :canceled)))
    tab = pat.open_tab("/destinations")
    tab.type("Search", "france")
    wait(1s)
    expect tab.texts(css(".row-link")) == ["France Economy", "France Standard", "France Express"]
    expect tab.texts(css("td strong")) == ["Wed, Dec 8", "Tue, Dec 14", "Tue, Dec 21"]
    expect tab.texts(css("td .date-change"))
      == ["Wed, Dec 8", "Tue, Dec 14", "Wed, Dec 22 Now too late"]

    tab.click("France Economy")
    expect tab.is_visible("If it's posted on Wed, Dec 8, 2027")
    expect tab.texts(css(".journey a"))
      == ["Collection van", "Freight truck", "Customs abroad", "Delivery abroad"]
    expect tab.attribute(css(".journey .late"), "data-tip") == "Tue, Dec 7: Delayed departure"

    tab.click(role(:tab, "Express"))
    expect tab.texts(css(".stats dd"))[0] == "Tue, Dec 21"
    expect tab.texts(css(".journey a")) == ["Collection van", "Courier"]

    set_route(pat, "france", :express, none)
    wait(5s)
    expect tab.texts(role(:tab)) == ["Economy", "Standard"]
    expect tab.texts(css(".stats dd"))[0] == "Wed, Dec 8"
    expect pat.open_tab("/destinations/germany").count(role(:tab)) == 0
  })
}

// ## Classes out of order

test "Publish says which classes are out of order, and still publishes" with scenarios, test_tabs {
  play(() => {
    ClassOffice { pat, courier, .. } = published_classes()
    desk = pat.open_tab("/publish")
    expect desk.count(css(".out-of-order")) == 0

    pat.send(Server.disruptions.add(courier, disrupted(15, 24, :canceled)))
    desk.reload()
    expect desk.texts(css(".correction strong")) == ["France Express", "Great Holm Express"]
    expect desk.texts(css(".correction ins")) == ["Tue, Dec 14", "Tue, Dec 14"]
    expect desk.texts(css(".out-of-order")) == [
      "The classes for Great Holm are out of order (Express: Tue, Dec 14; Standard: Tue, Dec 21).",
    ]

    pat.send(Server.disruptions.add(courier, disrupted(14, 14, :canceled)))
    desk.reload()
    for tab in [copy desk, trainee("tim").open_tab("/publish")] {
      expect tab.texts(css(".waiting")) == ["2"]
        and tab.texts(css(".out-of-order")) == [
          "The classes for France are out of order (Express: Mon, Dec 13; Standard: Tue, Dec 14).",
          "The classes for Great Holm are out of order (Express: Mon, Dec 13; Standard: Tue, Dec 21).",
        ]
    }

    desk.click("Publish the poster")
    expect public_lines().has("France express 13") and unpublished(pat) == 0
  })
}

test "a dearer class that has no date is out of order" with scenarios, test_tabs {
  play(() => {
    pat = published_sample()
    set_route(pat, "japan", :express, [add_leg(pat, "Raft", [:monday], 365)])
    expect pat.open_tab("/publish").texts(css(".alert")) == [
      "No day gets mail to Japan Express in time.",
      "The classes for Japan are out of order (Express: No date; Standard: Mon, Dec 13).",
    ]
  })
}
