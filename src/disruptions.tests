import tasks
import test_tabs { css }
import server/scenarios
import ../share/testing/examples { disrupted }
import ../share/transport
import ./main { play }
import ./testing/offices { TestOffice, published_sample, small_office }
import ./testing/replies { leg_of }
import ./testing/screens { draft_delay, held }
import ./testing/staff { trainee }

test "a clerk sees which dates a disruption would move, records it, and lifts it"
    with scenarios, test_tabs {
  play(() => {
    TestOffice { ann, ferry, .. } = small_office()
    tab = ann.open_tab("/transport/{ferry}")
    expect tab.texts(css(".served a")) == ["Holm", "Skerry"]
    tab.click("Record a disruption")
    tab.type("First day", "2027-12-21")
    tab.type("Last day", "2027-12-20")
    tab.type("Reason", "Gales")
    tab.click("Record")
    expect tab.is_visible("The last day can't be before the first.")

    tab.type("Last day", "2027-12-21")
    expect tab.texts(css(".moves .name")) == ["Holm", "Skerry"]
    expect tab.texts(css(".moves del")) == ["Mon, Dec 20", "Mon, Dec 20"]
    expect tab.texts(css(".moves ins")) == ["Thu, Dec 16", "Thu, Dec 16"]
    expect tab.texts(css(".moves .badge")) == ["4 days earlier", "4 days earlier"]
    tab.click("Record")
    expect leg_of(ann, ferry).disruptions == [disrupted(21, 21, :canceled)]

    tab.click("Lift: Canceled on Tue, Dec 21, 2027")
    expect leg_of(ann, ferry).disruptions.is_empty()
  })
}

test "a clerk records a delay, which a trainee sees and can't lift" with scenarios, test_tabs {
  play(() => {
    TestOffice { ann, ferry, .. } = small_office()
    tab = ann.open_tab("/transport/{ferry}")
    tab.click("Record a disruption")
    tab.type("Departures are", "Delayed")
    tab.type("Extra days", "2")
    tab.type("First day", "2027-12-10")
    tab.type("Last day", "2027-12-21")
    tab.type("Reason", "Gales")
    expect tab.is_visible("This moves no dates.")
    tab.click("Record")

    tim = trainee("tim")
    counter = tim.open_tab("/transport/{ferry}")
    expect counter.is_visible("Delayed 2 days from Fri, Dec 10 through Tue, Dec 21, 2027")
    expect counter.count(css("main button")) == 0
    counter.click("Transport")
    expect counter.texts(css("td:nth-child(5)")) == ["2 routes", "3 routes"]
    expect counter.texts(css("td:nth-child(6)")) == ["1 recorded", "None"]
    expect tim.send(Server.disruptions.remove(ferry, disrupted(10, 21, :delayed(2)))) fails e
      and e.kind is :forbidden
  })
}

test "a change to a leg's schedule shows the dates that it would move" with scenarios, test_tabs {
  play(() => {
    TestOffice { ann, ferry, .. } = small_office()
    tab = ann.open_tab("/transport/{ferry}")
    tab.click("Thursday")
    expect tab.texts(css(".moves ins")) == ["Wed, Dec 22", "Wed, Dec 22"]
    expect tab.texts(css(".moves .badge")) == ["2 days later", "2 days later"]
  })
}

test "a delay that two people record at once counts once" with scenarios {
  play(() => {
    TestOffice { ann, pat, ferry, .. } = small_office()
    staff = [ann, pat]
    recording = Server.disruptions.add(ferry, disrupted(10, 21, :delayed(2)))
    replies = tasks.map_index(2, i => staff[i].post_call(recording))
    expect replies.count(reply => reply.contains("already been recorded")) == 1
    expect leg_of(staff[0], ferry).disruptions.size == 1
  })
}

test "a disruption is a repeat if it has the same dates and effect, whatever its reason"
    with scenarios {
  play(() => {
    TestOffice { ann, ferry, .. } = small_office()
    distinct = [
      disrupted(10, 21, :delayed(2)),
      disrupted(11, 21, :delayed(2)),
      disrupted(10, 22, :delayed(2)),
      disrupted(10, 21, :delayed(3)),
      disrupted(10, 21, :canceled),
    ]

    for disruption in distinct { ann.send(Server.disruptions.add(ferry, disruption)) }
    reworded = Disruption { ..distinct[0], reason: "High winds" }
    expect ann.send(Server.disruptions.add(ferry, reworded)) fails e
      and e.message.contains("already been recorded")
    expect leg_of(ann, ferry).disruptions.size == 5
  })
}

test "a leg's disruptions are listed by their first days, and then as they were recorded"
    with scenarios, test_tabs {
  play(() => {
    pat = published_sample()
    for disruption in [
      disrupted(17, 17, :canceled),
      disrupted(3, 3, :delayed(2)),
      disrupted(10, 10, :canceled),
      disrupted(3, 3, :canceled),
    ] {
      pat.send(Server.disruptions.add("ferry", disruption))
    }

    tab = pat.open_tab("/transport/ferry")
    expect tab.texts(css(".columns .list span")) == [
      "Delayed 2 days on Fri, Dec 3, 2027",
      "Canceled on Fri, Dec 3, 2027",
      "Canceled on Fri, Dec 10, 2027",
      "Canceled on Fri, Dec 17, 2027",
    ]
    tab.visit("/publish")
    expect tab.is_visible("The poster matches the schedules.")
  })
}

test "a delay that has been recorded isn't counted again in a preview" with scenarios, test_tabs {
  play(() => {
    pat = published_sample()
    pat.send(Server.disruptions.add("ferry", disrupted(17, 17, :delayed(3))))
    tab = pat.open_tab("/transport/ferry")
    draft_delay(tab, 17, 3)
    expect tab.texts(css(".preview")) == ["This moves no dates."]
  })
}

test "a preview has just the dates and the holds that pressing Record then brings"
    with scenarios, test_tabs {
  set_time_limit(2m)
  (recorded_day, day, extra_days) = (each(17, 21), each(17, 21), each(1, 3, 6))
  recorded_days = if recorded_day == 17 { 3 } else { 1 }  // It's harmless, unless it's doubled.
  play(() => {
    pat = published_sample()
    pat.send(
      Server.disruptions.add(
        "ferry",
        disrupted(recorded_day, recorded_day, :delayed(recorded_days)),
      )
    )
    tab = pat.open_tab("/transport/ferry")
    draft_delay(tab, day, extra_days)
    promised = (tab.texts(css(".moves ins")), held(tab, within: ".preview"))
    tab.click("Record")
    desk = pat.open_tab("/publish")
    expect (desk.texts(css(".correction ins")), held(desk)) == promised
  })
}
