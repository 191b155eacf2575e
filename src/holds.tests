// What staff are told to hold mail back from.
import test_tabs { BrowserTab, css }
import time { Date }
import server/scenarios { wait }
import ../share/poster { Poster }
import ../share/schedules { Season }
import ../share/testing/examples { christmas, december, disrupted, relief }
import ../share/testing/letter_model { DayOfMonth, Small, model_arrival, model_arrives }
import ../share/transport { Leg }
import ../share/words
import ./disruptions
import ./main { play }
import ./office
import ./specials
import ./testing/changes { publish_draft, set_season }
import ./testing/offices { TestOffice, published_office, published_sample, small_office }
import ./testing/replies { entries_of, public_lines, public_poster, warned }
import ./testing/screens { HoldRow, draft_delay, draft_special, for_the_islands, held, visitor_tab }
import ./testing/staff { trainee }

test "staff are told to hold mail back from a delayed ferry, though no date moves"
    with scenarios, test_tabs {
  play(() => {
    pat = published_sample()
    before = public_lines()
    pat.send(Server.disruptions.add("ferry", disrupted(17, 17, :delayed(7))))
    desk = pat.open_tab("/publish")
    expect public_lines() == before and desk.is_visible("The poster matches the schedules.")
    expect desk.is_visible("Hold mail back")
    expect held(desk) == [("Island ferry", "Fri, Dec 17", for_the_islands)]
  })
}

test "nothing is held back once there's no later ferry to wait for" with scenarios, test_tabs {
  play(() => {
    pat = published_sample()
    pat.send(Server.disruptions.add("ferry", disrupted(17, 17, :delayed(7))))
    pat.send(Server.disruptions.add("ferry", disrupted(21, 21, :canceled)))
    desk = pat.open_tab("/publish")
    expect not desk.is_visible("Hold mail back")
    expect warned() == ["Great Holm 21 too_late", "Outer Skerries 21 too_late"]
    expect desk.texts(css(".correction ins")) == ["Tue, Dec 14", "Tue, Dec 14"]
  })
}

test "a departure is held back just for the destinations that a later one would serve"
    with scenarios, test_tabs {
  play(() => {
    pat = published_sample()
    pat.send(Server.disruptions.add("train", disrupted(13, 13, :delayed(3))))
    desk = pat.open_tab("/publish")
    expect held(desk) == [("Night mail train", "Mon, Dec 13", "For France and Germany")]
    expect public_lines().has("France 14") and public_lines().has("Germany 14")
    expect warned() == ["Australia 13 too_late", "Japan 13 too_late"]
    expect desk.texts(css(".correction strong")) == ["Australia", "Japan"]
    expect desk.texts(css(".correction ins")) == ["Fri, Dec 10", "Fri, Dec 10"]
  })
}

test "weeks of delayed ferries are held back until the disruption is lifted"
    with scenarios, test_tabs {
  play(() => {
    pat = published_sample()
    before = public_lines()
    pat.send(Server.disruptions.add("ferry", disrupted(1, 20, :delayed(30))))
    tab = pat.open_tab("/transport/ferry")
    ferries = "Fri, Dec 3 · Tue, Dec 7 · Fri, Dec 10 · Tue, Dec 14 · Fri, Dec 17"
    expect held(tab) == [("Island ferry", ferries, for_the_islands)]
    expect public_lines() == before and before.has("Great Holm 21")
    tab.click("Lift: Delayed 30 days from Wed, Dec 1 through Mon, Dec 20, 2027")
    expect not tab.is_visible("Hold mail back")
  })
}

test "Publish has every leg's holds, earliest first, and a leg's screen has its own"
    with scenarios, test_tabs {
  play(() => {
    pat = published_sample()
    pat.send(Server.disruptions.add("ferry", disrupted(17, 17, :delayed(7))))
    pat.send(Server.disruptions.add("train", disrupted(13, 13, :delayed(3))))
    pat.send(Server.disruptions.add("train", disrupted(20, 20, :delayed(3))))
    tab = pat.open_tab("/publish")
    expect held(tab) == [
      ("Night mail train", "Mon, Dec 13", "For France and Germany"),
      ("Island ferry", "Fri, Dec 17", for_the_islands),
      ("Night mail train", "Mon, Dec 20", "For Rest of the mainland"),
    ]
    tab.visit("/transport/train")
    expect held(tab).map(line => line.1) == ["Mon, Dec 13", "Mon, Dec 20"]
    tab.visit("/transport/van")
    expect not tab.is_visible("Hold mail back")
  })
}

test "a held departure has its year if that isn't its own list's due date's"
    with scenarios, test_tabs {
  play(() => {
    pat = published_sample()
    pat.send(Server.disruptions.add("ferry", disrupted(14, 17, :delayed(20))))
    set_season(pat, christmas(Date { year: 2028, month: 1, day: 5 }))
    expect held_by_due_date(pat.open_tab("/publish")) == [
      (by_the_24th, [("Island ferry", "Tue, Dec 14 · Fri, Dec 17", for_the_islands)]),
      ("To arrive by Wed, Jan 5, 2028", [("Island ferry", "Fri, Dec 17, 2027", for_the_islands)]),
    ]
  })
}

test "a delay's preview says what to hold back, and then all of the staff see it, but no visitor"
    with scenarios, test_tabs {
  play(() => {
    (pat, tim) = (published_sample(), trainee("tim"))
    poster = visitor_tab().screen()
    tab = pat.open_tab("/transport/ferry")
    draft_delay(tab, 17, 5)
    expect tab.is_visible("This moves no dates.") and not tab.is_visible("Hold mail back")

    tab.type("Extra days", "6")
    expected: List<HoldRow> = [("Island ferry", "Fri, Dec 17", for_the_islands)]
    expect tab.is_visible("Hold mail back") and held(tab, within: ".preview") == expected
    tab.click("Record")
    expect held(tab) == expected and held(tim.open_tab("/transport/ferry")) == expected
    for desk in [pat.open_tab("/publish"), tim.open_tab("/publish")] {
      expect held(desk) == expected and desk.count(css(".waiting")) == 0
      expect desk.is_visible("The poster matches the schedules.")
    }

    expect visitor_tab().screen() == poster
  })
}

test "a preview leaves out the destinations that a departure is already held back for"
    with scenarios, test_tabs {
  play(() => {
    pat = published_sample()
    pat.send(Server.disruptions.add("train", disrupted(13, 13, :delayed(3))))
    tab = pat.open_tab("/transport/train")
    draft_delay(tab, 13, 10)
    expect held(tab, within: ".preview")
      == [("Night mail train", "Mon, Dec 13", "For Rest of the mainland")]
  })
}

test "a schedule's preview has the holds that it would add, on any leg" with scenarios, test_tabs {
  play(() => {
    TestOffice { ann, van, ferry, .. } = small_office()
    ann.send(Server.disruptions.add(van, disrupted(15, 15, :delayed(3))))
    tab = ann.open_tab("/transport/{ferry}")

    // Tuesday's ferry would be too late, and that van misses the Friday's before it.
    tab.type("Days it takes", "4")
    expect held(tab, within: ".preview") == [("Van", "Wed, Dec 15", "For Holm and Skerry")]
  })
}

// Each list under "Hold mail back", as the due date that it names and its rows.
fn held_by_due_date(
  tab: BrowserTab,
  within: Str = "main > section",
) -> List<(Text, List<HoldRow>)> {
  due_dates = tab.texts(css("{within} .hold-list .due-date"))
  List.filled_by(
    due_dates.size,
    i => (copy due_dates[i], held(tab, within: "{within} .hold-list:nth-of-type({i + 1})")),
  )
}

const by_the_24th = "To arrive by Fri, Dec 24, 2027"
const easter = Date { year: 2028, month: 4, day: 14 }

test "holds stay while their poster is up, though the holiday is set to Easter"
    with scenarios, test_tabs {
  play(() => {
    pat = published_sample()
    set_season(pat, Season { ..christmas(easter), holiday: "Easter" })
    tab = pat.open_tab("/transport/ferry")
    draft_delay(tab, 14, 20)
    rows: List<HoldRow> = [("Island ferry", "Tue, Dec 14", for_the_islands)]
    expect held(tab, within: ".preview") == rows
    expect held_by_due_date(tab, within: ".preview") == [(by_the_24th, rows)]
    tab.click("Record")
    desk = pat.open_tab("/publish")
    for screen in [copy tab, copy desk] { expect held_by_due_date(screen) == [(by_the_24th, rows)] }

    publish_draft(pat)
    wait(5s)
    expect not tab.is_visible("Hold mail back") and not desk.is_visible("Hold mail back")
  })
}

test "each preview lists what it would add for each due date" with scenarios, test_tabs {
  play(() => {
    pat = published_sample()
    set_season(pat, christmas(december(23)))
    pat.send(Server.disruptions.add("ferry", disrupted(17, 17, :delayed(5))))  // for the 23rd alone
    tab = pat.open_tab("/transport/ferry")
    draft_delay(tab, 17, 1)
    expect held_by_due_date(tab, within: ".preview")
      == [(by_the_24th, [("Island ferry", "Fri, Dec 17", for_the_islands)])]
    tab.click("Cancel")

    draft_special(tab, 15, 20)
    rows: List<HoldRow> = [("Island ferry", "Wed, Dec 15", for_the_islands)]
    expect held_by_due_date(tab, within: ".preview")
      == [(by_the_24th, rows), ("To arrive by Thu, Dec 23, 2027", rows)]
    tab.click("Cancel")

    // With Tuesday's ferry too late for the 23rd, there's none to wait for.
    tab.type("Days it takes", "2")
    expect held_by_due_date(tab, within: ".preview")
      == [(by_the_24th, [("Island ferry", "Fri, Dec 17", for_the_islands)])]
  })
}

test "the published due date and the one that's set each have a list" with scenarios, test_tabs {
  play(() => {
    pat = published_sample()
    pat.send(Server.disruptions.add("ferry", disrupted(14, 14, :delayed(20))))
    pat.send(Server.disruptions.add("ferry", disrupted(17, 17, :delayed(5))))
    set_season(pat, christmas(december(23)))
    published: (Text, List<HoldRow>) =
      (by_the_24th, [("Island ferry", "Tue, Dec 14", for_the_islands)])
    for address in ["/publish", "/transport/ferry"] {
      expect held_by_due_date(pat.open_tab(address)) == [
        copy published,
        (
          "To arrive by Thu, Dec 23, 2027",
          [("Island ferry", "Tue, Dec 14 · Fri, Dec 17", for_the_islands)],
        ),
      ]
    }

    set_season(pat, christmas())
    expect held_by_due_date(pat.open_tab("/publish")) == [published]
  })
}

data Trouble { is_ferry: Bool, first_day: DayOfMonth, more_days: Small, half_delay: Small }
type Troubles = List<Trouble> where 1 <= it.size <= 5

data Extra { is_ferry: Bool, day: DayOfMonth, half_days: Small }
type Extras = List<Extra> where it.size <= 4

test "staff who do as the screen says get all timely mail there, and hold none back for nothing" (
  troubles: Troubles,
  extras: Extras,
  new_due: DayOfMonth?,
) with scenarios, test_tabs {
  set_time_limit(5m)
  play(() => {
    TestOffice { pat, ann, van, ferry, .. } = published_office()
    if new_due is some(day) { set_season(pat, christmas(december(day))) }
    for Trouble { is_ferry, first_day, more_days, half_delay } in troubles {
      disruption = disrupted(
        first_day,
        min(31, Int(first_day) + more_days),
        if half_delay == 0 { :canceled } else { :delayed(2 * Int(half_delay)) },
      )

      // A repeat is refused, and what was saved is read back below.
      _ = ann.post_call(Server.disruptions.add(if is_ferry { ferry } else { van }, disruption))
    }

    for Extra { is_ferry, day, half_days } in extras {
      special = relief(day, 2 * Int(half_days))
      _ = ann.post_call(Server.specials.add(if is_ferry { ferry } else { van }, special))
    }

    desk = ann.open_tab("/publish")
    overview = ann.send(Server.office.overview())
    on_display = public_poster()
    trusted = entries_of(on_display).filter(it => it.warning is none)
    for Poster { season, lines } in [
      Poster { season: on_display.season, lines: trusted.map(entry => entry.line) },
      (overview.proposal else never).poster,
    ] {
      shown = held_for(desk, season.arrive_by)
      for line in lines {
        route = overview.schedules.legs_of(overview.schedules.route_for(line) else never) else never
        for posted in Date { year: 2027, month: 11, day: 20 }.through(line.date else never) {
          follow_orders(shown, line.name, route, posted, season.arrive_by)
        }
      }
    }
  })
}

fn held_for(tab: BrowserTab, due: Date) -> List<HoldRow> {
  held_by_due_date(tab).filter(it => it.0.ends_with(words.date_with_year(due))).flat_map(it => it.1)
}

// Puts a letter on each leg's first departure that isn't shown as held back for its destination.
fn follow_orders(shown: [HoldRow], name: Str, route: [Leg], posted: Date, due: Date) {
  var ready = posted
  for at, leg in route {
    var arrival: Date? = none
    for date in ready.through(due) {
      arrives = model_arrival(leg, date) else continue
      is_held = shown.any(((leg_name, departures, destinations)) => {
        leg_name == leg.service.name
          and departures.split_text(" · ").list().has(words.date_in(date, 2027))
          and destinations.contains(name)
      })

      expect is_held != model_arrives(route[at + 1..], arrives, due)
      if not is_held {
        arrival = arrives
        break
      }
    }

    ready = arrival else panic("every departure is held back")
  }

  expect ready <= due
}
