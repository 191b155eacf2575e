import calls { Edit }
import test_tabs { BrowserTab, css }
import time { Date }
import server/scenarios { TestClient, anonymous, wait }
import ../share/calendar { Day, Weekday }
import ../share/schedules { Destination, Line, Plan, Season }
import ../share/testing/examples { Gap, christmas, december, disrupted }
import ../share/transport { Disruption }
import ./closed_days
import ./destinations
import ./disruptions
import ./main { play }
import ./office
import ./testing/changes { add_destination, add_leg, publish_draft, rename, set_days, set_season }
import ./testing/offices { TestOffice, published_office, published_sample, small_office }
import ./testing/replies { destination_of, marked, proposal, public_lines, public_poster }
import ./testing/screens { pick, visitor_tab }
import ./testing/staff { postmaster }

test "visitors see the poster once the postmaster publishes it" with scenarios, test_tabs {
  play(() => {
    (desk, lobby) = (small_office().pat.open_tab("/publish"), visitor_tab())
    expect lobby.is_visible("The dates haven't been published yet. Please ask at the counter.")
    expect desk.texts(css(".poster h3")) == ["Monday December 20", "Thursday December 23"]
    desk.type("Notice to visitors", "The last collection is at 4 pm.")
    desk.click("Publish the poster")

    wait(5s)
    expect lobby.texts(css(".poster h3")) == ["Monday December 20", "Thursday December 23"]
    expect lobby.texts(css(".group:first-child .name")) == ["Holm", "Skerry"]
    expect lobby.texts(css(".group:last-child .name")) == ["Mainland"]
    expect lobby.is_visible("To arrive by Friday, December 24, 2027")
    expect lobby.is_visible("The last collection is at 4 pm.")
  })
}

test "the poster counts down to each date, and past it" with scenarios, test_tabs {
  play(() => {
    TestOffice { pat, .. } = small_office()

    // A scene starts on Monday, March 1, which is then the islands' deadline.
    set_season(pat, christmas(Date { year: 2027, month: 3, day: 4 }))
    publish_draft(pat)
    lobby = visitor_tab()
    expect lobby.texts(css(".countdown")) == ["Today", "In 2 days"]
      and lobby.count(css(".past")) == 0
    lobby.hide()
    wait(16h)
    lobby.show()
    wait(1m)
    expect lobby.texts(css(".countdown")) == ["Passed", "Tomorrow"]
    expect lobby.texts(css(".past .name")) == ["Holm", "Skerry"]

    lobby.close()
    wait(96h)
    expect publish_draft(pat, "Too late") fails e and e.message.contains("has passed")
  })
}

test "a date has its year if that isn't the due date's" with scenarios, test_tabs {
  play(() => {
    TestOffice { pat, .. } = small_office()
    set_season(pat, christmas(Date { year: 2028, month: 1, day: 4 }))  // a Tuesday
    publish_draft(pat)
    expect visitor_tab().texts(css(".poster h3"))
      == ["Thursday December 30, 2027", "Monday January 3"]
  })
}

test "a date is level with the first of its names, however many there are"
    with scenarios, test_tabs {
  play(() => {
    TestOffice { pat, ann, van, ferry, .. } = small_office()
    for n in 0..40 { _ = add_destination(ann, "Isle {n}", [van, ferry]) }
    publish_draft(pat)
    lobby = visitor_tab()
    lobby.set_printing(each(false, true))
    date = lobby.bounding_box(css(".group:first-child h3"))
    names = lobby.bounding_boxes(css(".group:first-child li"))
    expect names.size == 42 and names[41].y > date.y + date.height
    expect date.y == names[0].y
  })
}

test "a visitor finds a destination though their phone adds a space" with scenarios, test_tabs {
  play(() => {
    _ = published_office()
    lobby = visitor_tab()
    lobby.type("Find a destination", "Skerry ")
    expect lobby.texts(css(".name")) == ["Skerry"]
  })
}

test "a name is found however it, or the search, is spaced" (saved: Gap, typed: Gap)
    with scenarios, test_tabs {
  name: Text = "Great{saved.text}Holm"
  search: Text = " great {typed.text}holm{typed.text}"
  play(() => {
    TestOffice { pat, ann, skerry, .. } = small_office()
    _ = add_destination(ann, name, [add_leg(ann, name, [:monday], 1)])
    publish_draft(pat)
    lobby = visitor_tab()
    lobby.type("Find a destination", search)
    expect lobby.texts(css(".name")).map(text => text.starts_with("Great")) == [true]

    desk = ann.open_tab("/destinations/{skerry}")
    pick(desk, "Add a leg to the route", search)
    expect desk.count(css(".route-leg")) == 3
  })
}

test "a poster that's printed during a search doesn't pass for the whole one"
    with scenarios, test_tabs {
  play(() => {
    _ = published_office()
    lobby = visitor_tab()
    lobby.type("Find a destination", "main")
    lobby.set_printing(true)
    expect lobby.texts(css(".name")) == ["Mainland"]
    expect lobby.is_visible("This shows 1 of the poster's 3 destinations.")
  })
}

test "on a screen or on paper, a poster has every destination or says that it hasn't"
    with scenarios, test_tabs {
  play(() => {
    _ = published_office()
    lobby = visitor_tab()
    lobby.type("Find a destination", each("", " ", "l", "SKERRY", "Peru"))
    lobby.set_printing(each(false, true))
    shown = lobby.count(css(".poster .name"))
    says_so = lobby.is_visible("This shows {shown} of the poster's 3 destinations.")
    expect says_so == (shown < 3)
  })
}

test "only the postmaster can publish" with scenarios, test_tabs {
  play(() => {
    TestOffice { ann, .. } = small_office()
    expect not ann.open_tab("/publish").is_visible("Publish the poster")
    publishing = Server.editions.publish(Seen.of(proposal(ann)), "")
    expect ann.send(publishing) fails e and e.kind is :forbidden
    expect anonymous().send(publishing) fails e and e.kind is :signed_out
  })
}

test "the postmaster never publishes dates that they haven't seen" with scenarios {
  play(() => {
    TestOffice { pat, ann, van, .. } = small_office()
    seen = Seen.of(proposal(pat))
    set_days(ann, van, 2)
    expect pat.send(Server.editions.publish(seen, "")) fails e and e.code == "changed_elsewhere"
    expect anonymous().send(Server.editions.current()) is none
  })
}

test "a poster isn't published if it's empty, or says nothing new" with scenarios {
  play(() => {
    set_season(postmaster(), christmas())
    expect publish_draft(postmaster()) fails e and e.message.contains("at least one destination")
    TestOffice { pat, .. } = small_office()
    publish_draft(pat)
    expect publish_draft(pat) fails e and e.message.contains("already says")
    publish_draft(pat, "We're open late on Thursday.")
  })
}

test "a notice of one space says nothing new" with scenarios {
  play(() => {
    expect publish_draft(published_sample(), " ") fails e
      and e.message == "The poster already says all of that."
  })
}

table Wording | text: Str {
  nothing     | ""
  one_line    | "Open late"
  two_lines   | "Open\nlate"
  capitals    | "OPEN LATE"
}

table Margin  | text: Str {
  nothing     | ""
  space       | " "
  line_break  | "\n"
  mixed       | " \t\r\n"
  no_break    | "\u{a0}"
  ideographic | "\u{3000}"
  zero_width  | "\u{200b}"
}

test "a notice makes a new edition just if it differs apart from its ends" (
  first: (Margin, Wording, Margin),
  second: (Margin, Wording, Margin),
) with scenarios {
  play(() => {
    TestOffice { pat, .. } = small_office()
    publish_draft(pat, "{first.0.text}{first.1.text}{first.2.text}")
    notice: Text = "{second.0.text}{second.1.text}{second.2.text}"
    if first.1 == second.1 {
      expect publish_draft(pat, notice) fails e and e.message.contains("already says")
    } else {
      publish_draft(pat, notice)
    }
  })
}

// ## Warnings

test "a disruption puts warnings on the lobby's poster, and leaves its dates alone"
    with scenarios, test_tabs {
  play(() => {
    TestOffice { ann, ferry, .. } = published_office()
    lobby = visitor_tab()
    ann.send(Server.disruptions.add(ferry, disrupted(21, 21, :canceled)))
    wait(5s)
    expect lobby.texts(css(".poster h3")) == ["Monday December 20", "Thursday December 23"]
    expect lobby.texts(css(".warned .name")) == ["Holm", "Skerry"]
    expect lobby.texts(css(".countdown")) == ["In 297 days"]
    lobby.type("Find a destination", "sker")
    expect lobby.texts(css(".name")) == ["Skerry"] and lobby.is_visible("Now too late")

    ann.send(Server.disruptions.remove(ferry, disrupted(21, 21, :canceled)))
    wait(5s)
    expect not lobby.is_visible("Now too late")
  })
}

test "staff see each deadline beside the poster's date and its warning" with scenarios, test_tabs {
  play(() => {
    TestOffice { ann, .. } = published_office()
    ann.send(Server.closed_days.add(december(23), "Flood"))
    tab = ann.open_tab("/destinations")
    expect tab.texts(css("td strong")) == ["Mon, Dec 20", "Mon, Dec 20", "Wed, Dec 22"]
    expect tab.texts(css("td .published")) == ["Mon, Dec 20", "Mon, Dec 20", "Thu, Dec 23"]
    expect tab.texts(css("td .badge")) == ["Now too late"]
  })
}

test "a date that has become early has no warning, unless the counter is then shut" with scenarios {
  play(() => {
    TestOffice { ann, van, .. } = published_office()
    set_days(ann, van, 0)
    ann.send(Server.closed_days.add(december(23), "Flood"))
    expect public_lines() == ["Holm 20", "Skerry 20", "Mainland 23 closed"]
  })
}

test "the lobby's poster says which date is closed, and which is withdrawn"
    with scenarios, test_tabs {
  play(() => {
    TestOffice { ann, van, skerry, .. } = published_office()
    lobby = visitor_tab()
    set_days(ann, van, 0)
    ann.send(Server.closed_days.add(december(23), "Flood"))
    ann.send(Server.destinations.remove(Seen.of(destination_of(ann, skerry))))
    wait(5s)
    expect lobby.texts(css(".poster h3")) == ["Monday December 20", "Thursday December 23"]
    expect lobby.texts(css(".warned .name")) == ["Skerry", "Mainland"]
    expect lobby.texts(css(".caution")) == ["Withdrawn", "Closed that day"]
    expect lobby.texts(css(".warned small")) == [
      "We can no longer vouch for this date. Please ask at the counter.",
      "Please post before this date.",
    ]
    expect lobby.texts(css(".countdown")) == ["In 294 days"]  // Holm's date still holds.
  })
}

test "a line with no date has no warning, whatever becomes of its destination" with scenarios {
  play(() => {
    TestOffice { pat, ann, ferry, skerry, .. } = small_office()
    set_days(ann, ferry, 365)
    publish_draft(pat)
    set_days(ann, ferry, 1)
    ann.send(Server.destinations.remove(Seen.of(destination_of(ann, skerry))))
    expect public_lines() == ["Mainland 23", "Holm 0", "Skerry 0"]
  })
}

test "a date is too late if no day will do any more" with scenarios {
  play(() => {
    TestOffice { pat, ann, ferry, .. } = published_office()
    set_days(ann, ferry, 365)
    expect public_lines() == ["Holm 20 too_late", "Skerry 20 too_late", "Mainland 23"]
    publish_draft(pat)
    expect public_lines() == ["Mainland 23", "Holm 0", "Skerry 0"]
  })
}

test "adding, renaming or removing a destination doesn't rewrite the poster" with scenarios {
  play(() => {
    TestOffice { ann, van, ferry, skerry, .. } = published_office()
    renamed = Plan { name: "Outer Skerry", standard: [van, ferry] }
    _ = add_destination(ann, "Upland", [van])
    _ = ann.send(
      Server.destinations.update(skerry, Edit.of(Plan { ..renamed, name: "Skerry" }, renamed))
    )
    expect public_lines() == ["Holm 20", "Skerry 20", "Mainland 23"]
    ann.send(Server.destinations.remove(Seen.of(Destination { id: skerry, plan: renamed })))
    expect public_lines() == ["Holm 20", "Skerry 20 withdrawn", "Mainland 23"]
  })
}

test "a date gets a warning when its name is given to a slower route" with scenarios, test_tabs {
  play(() => {
    TestOffice { ann, van, skerry, .. } = published_office()
    rename(ann, skerry, "Skerry Harbor")
    _ = add_destination(ann, "Skerry", [van, add_leg(ann, "Rowboat", [:wednesday], 3)])
    expect public_lines() == ["Holm 20", "Skerry 20 too_late", "Mainland 23"]

    tab = ann.open_tab("/destinations")
    expect tab.texts(css(".row-link")) == ["Skerry", "Holm", "Skerry Harbor", "Mainland"]
    expect tab.texts(css("td .date-change"))
      == ["Mon, Dec 20 Now too late", "Mon, Dec 20", "No date published", "Thu, Dec 23"]
  })
}

test "warnings go by the day that the poster promised, and not by the next holiday" with scenarios {
  play(() => {
    TestOffice { pat, ann, ferry, .. } = published_office()
    set_season(pat, christmas(december(each(10, 31))))
    set_days(ann, ferry, 4)
    expect public_lines() == ["Holm 20 too_late", "Skerry 20 too_late", "Mainland 23"]
  })
}

test "the staff's warnings go by that day too" with scenarios, test_tabs {
  play(() => {
    TestOffice { pat, ann, ferry, .. } = published_office()
    set_season(pat, christmas(december(31)))
    set_days(ann, ferry, 4)
    expect ann.open_tab("/destinations").texts(css("td .badge")) == ["Now too late", "Now too late"]
  })
}

// ## Corrections

test "the postmaster is shown a correction, and publishing it marks the changed dates"
    with scenarios, test_tabs {
  play(() => {
    TestOffice { pat, ann, van, ferry, .. } = published_office()
    desk = pat.open_tab("/publish")
    expect desk.is_visible("The poster matches the schedules.") and desk.count(css(".waiting")) == 0

    ann.send(Server.disruptions.add(ferry, disrupted(21, 21, :canceled)))
    _ = add_destination(ann, "Upland", [van])
    wait(5s)
    expect desk.texts(css(".waiting")) == ["3"]
    expect desk.texts(css(".correction strong")) == ["Holm", "Skerry", "Upland"]
    expect desk.texts(css(".correction ins")) == ["Thu, Dec 16", "Thu, Dec 16"]
    expect desk.texts(css(".correction .badge")) == ["4 days earlier", "4 days earlier", "Added"]

    // The proposal changed while it was on the screen, so the first press only says so.
    desk.click("Publish the poster")
    expect public_lines() == ["Holm 20 too_late", "Skerry 20 too_late", "Mainland 23"]
    desk.click("Publish the poster")
    expect public_lines() == ["Holm 16", "Skerry 16", "Mainland 23", "Upland 23"]
    expect visitor_tab().texts(css(".changed"))
      == ["Changed from Mon, Dec 20", "Changed from Mon, Dec 20"]
  })
}

test "the postmaster is told of a date that has passed, and of a place that's cut off"
    with scenarios, test_tabs {
  play(() => {
    TestOffice { pat, ann, van, ferry, .. } = published_office()
    set_days(ann, van, 300)
    set_days(ann, ferry, 100)
    desk = pat.open_tab("/publish")
    expect desk.texts(css(".alert")) == [
      "The last posting date has already passed for Mainland.",
      "No day gets mail to Holm and Skerry in time.",
    ]
    expect desk.texts(css(".correction ins")) == ["No date", "Sat, Feb 27", "No date"]
    desk.click("Publish the poster")
    expect public_lines() == ["Mainland 27", "Holm 0", "Skerry 0"]
  })
}

test "a later correction lists what else has changed, and keeps the earlier marks"
    with scenarios, test_tabs {
  play(() => {
    TestOffice { pat, ann, ferry, .. } = published_office()
    set_days(ann, ferry, 4)
    publish_draft(pat)
    [holm, mainland, _] = ann.send(Server.office.overview()).schedules.destinations else never
    ann.send(Server.destinations.remove(Seen.of(holm)))
    renaming = Edit.of(mainland.plan, Plan { ..mainland.plan, name: "Inland" })
    _ = ann.send(Server.destinations.update(mainland.id, renaming))

    desk = pat.open_tab("/publish")
    desk.type("Holiday", "Yule")
    desk.click("Save the holiday")
    expect desk.texts(css(".correction strong"))[1..] == ["Holm", "Inland"]
    expect desk.texts(css(".correction .badge")) == ["New heading", "Removed", "Renamed"]
    desk.click("Publish the poster")
    expect public_lines() == ["Skerry 16", "Inland 23"]
    expect desk.texts(css(".changed")) == ["Changed from Mon, Dec 20"]
  })
}

test "a date that moves back before it's published leaves nothing to correct or mark"
    with scenarios, test_tabs {
  play(() => {
    TestOffice { pat, ann, ferry, .. } = published_office()
    set_days(ann, ferry, 4)
    desk = pat.open_tab("/publish")
    expect desk.texts(css(".waiting")) == ["2"]
    set_days(ann, ferry, 1)
    wait(5s)
    expect desk.is_visible("The poster matches the schedules.") and desk.count(css(".waiting")) == 0
    expect public_lines() == ["Holm 20", "Skerry 20", "Mainland 23"]
    expect publish_draft(pat) fails e and e.message.contains("already says")
    publish_draft(pat, "The ferry is running again.")
    expect visitor_tab().texts(css(".group li")) == ["Holm", "Skerry", "Mainland"]
  })
}

test "a date that moves back after it's published is corrected again" with scenarios, test_tabs {
  play(() => {
    TestOffice { pat, ann, ferry, .. } = published_office()
    set_days(ann, ferry, 4)
    publish_draft(pat)
    set_days(ann, ferry, 1)
    expect public_lines() == ["Holm 16", "Skerry 16", "Mainland 23"]
    desk = pat.open_tab("/publish")
    expect desk.texts(css(".correction .badge")) == ["4 days later", "4 days later"]
    desk.click("Publish the poster")
    expect public_lines() == ["Holm 20", "Skerry 20", "Mainland 23"]
    expect visitor_tab().texts(css(".changed"))
      == ["Changed from Thu, Dec 16", "Changed from Thu, Dec 16"]
  })
}

test "a place that was cut off gets a new date, whose mark gives way to a warning"
    with scenarios, test_tabs {
  play(() => {
    TestOffice { pat, ann, ferry, .. } = small_office()
    set_days(ann, ferry, 365)
    publish_draft(pat)
    lobby = visitor_tab()
    expect lobby.texts(css(".poster h3")) == ["Thursday December 23", "No date Ask at the counter"]

    set_days(ann, ferry, 1)
    publish_draft(pat)
    wait(5s)
    expect lobby.texts(css(".poster h3")) == ["Monday December 20", "Thursday December 23"]
    expect lobby.texts(css(".group:first-child .changed")) == ["New date", "New date"]

    set_days(ann, ferry, 4)
    wait(5s)
    expect lobby.texts(css(".caution")) == ["Now too late", "Now too late"]
    expect lobby.count(css(".changed")) == 0
  })
}

test "a destination that's entered again with another date is marked as changed"
    with scenarios, test_tabs {
  play(() => {
    TestOffice { pat, ann, van, skerry, .. } = published_office()
    ann.send(Server.destinations.remove(Seen.of(destination_of(ann, skerry))))
    _ = add_destination(ann, "Skerry", [van, add_leg(ann, "Rowboat", [:wednesday], 3)])
    desk = pat.open_tab("/publish")
    shown = desk.texts(css(".correction .badge"))
    desk.click("Publish the poster")
    expect public_lines() == ["Skerry 14", "Holm 20", "Mainland 23"]
    expect visitor_tab().texts(css(".changed")) == ["Changed from Mon, Dec 20"]
    expect shown == ["6 days earlier", "Added", "Removed"]
  })
}

test "a new holiday's poster has no marks, and the earlier editions keep theirs"
    with scenarios, test_tabs {
  play(() => {
    pat = published_sample()
    pat.send(Server.disruptions.add("ferry", disrupted(21, 21, :canceled)))
    publish_draft(pat)
    islands: List<Text> = ["Great Holm 17 from 21", "Outer Skerries 17 from 21"]
    expect marked(public_poster()) == islands

    set_season(pat, Season { ..christmas(), holiday: "Christmas Day" })
    publish_draft(pat)
    expect marked(public_poster()) == islands

    arrive_by = Date { year: 2028, month: 1, day: 25 }
    set_season(pat, Season { ..christmas(), holiday: "Lunar New Year", arrive_by })
    publish_draft(pat)
    expect visitor_tab().texts(css(".changed")).is_empty()
    for number in [2, 3] {
      expect marked(pat.send(Server.editions.archived(number))) == islands
    }
  })
}

test "a holiday's name in capitals is the same holiday, so its moved dates are marked"
    with scenarios {
  play(() => {
    pat = published_sample()
    set_season(pat, Season { ..christmas(december(23)), holiday: "CHRISTMAS" })
    publish_draft(pat)
    expect marked(public_poster())
      == ["Rest of the mainland 21 from 22", "Town and county 22 from 23"]
  })
}

// ## Dates in another year

fn suspend_from(client: TestClient, leg_id: Str, first_day: Day) {
  client.send(Server.disruptions.add(leg_id, Disruption {
    ..disrupted(31, 31, :canceled),
    first_day,
  }))
}

test "a deadline that has moved into last year doesn't look like this year's"
    with scenarios, test_tabs {
  play(() => {
    TestOffice { ann, ferry, .. } = published_office()
    suspend_from(ann, ferry, Date { year: 2027, month: 1, day: 1 })
    expect ann.open_tab("/destinations").texts(css("td strong"))
      == ["Mon, Dec 28, 2026", "Mon, Dec 28, 2026", "Thu, Dec 23"]
  })
}

test "no screen leaves out a year that isn't the due date's" with scenarios, test_tabs {
  set_time_limit(5m)
  day = each(1, 10)  // Every deadline is in the old year, or only some are.
  days_out = each(1, 340, 365)
  play(() => {
    TestOffice { pat, ann, van, ferry, skerry } = published_office()
    set_season(pat, christmas(Date { year: 2028, month: 1, day }))
    publish_draft(pat)
    suspend_from(ann, ferry, december(31).plus_days(-days_out) else never)
    _ = add_destination(ann, "Reef", [ferry])
    tab = pat.open_tab("/transport/{van}")
    tab.type("Days it takes", "12")
    check_dates_read_as(2028, tab)
    for address in [
      "/",
      "/destinations",
      "/destinations/{skerry}",
      "/publish",
      "/history",
      "/history/editions/2",
    ] {
      tab.visit(address)
      check_dates_read_as(2028, tab)
    }
  })
}

// A date that has no year is taken to be in this one, and its weekday shows whether it is.
fn check_dates_read_as(year: Int, tab: BrowserTab) {
  text = tab.texts(css("main"))[0]
  shown = text.words().list()
  var dates = 0
  for i in 2..shown.size {
    weekday = Weekday.all.find_where(it => shown[i - 2].ends_with("{it.short},")) else continue
    month = time.month_names.find_where(name => name.first_bytes(3) == shown[i - 1]) else continue
    dates += 1

    // A period within one year only has that at its end.
    if shown.get(i + 1) is some(next)
        and (next == "through" or (next.size >= 4 and next.starts_with("202"))) {
      continue
    }

    day = shown[i].bytes.filter(c => c.is_digit()).utf8()?.to_int()
      else panic("a day follows its month")
    expect Date.of(year, month + 1, day)?.weekday() == weekday + 1
  }

  expect dates > 0
}

// ## The order of names

test "Åland Islands and Éire come before Zambia, and Zone 2 before Zone 10"
    with scenarios, test_tabs {
  play(() => {
    pat = published_sample()
    for name in [
      "Zone 10", "zambia", "Österreich", "Zone 2", "Éire", "Oman", "Åland Islands", "Aruba",
    ] {
      _ = add_destination(pat, name, ["van", "local"])
    }

    publish_draft(pat)
    lobby = visitor_tab()
    expect lobby.texts(css(".group:last-child h3")) == ["Thursday December 23"]
    expect lobby.texts(css(".group:last-child .name")) == [
      "Åland Islands", "Aruba", "Éire", "Oman", "Österreich", "Town and county", "zambia", "Zone 2",
      "Zone 10",
    ]
  })
}
