// The correction that the postmaster is offered, and the marks that publishing it leaves.
import calls { Edit, Seen }
import test_tabs { css }
import time { Date }
import server/scenarios { wait }
import ../share/schedules { Plan, Season }
import ../share/testing/examples { christmas, december, disrupted }
import ./destinations
import ./disruptions
import ./editions
import ./main { play }
import ./office
import ./testing/changes { add_destination, add_leg, publish_draft, set_days, set_season }
import ./testing/offices { TestOffice, published_office, published_sample, small_office }
import ./testing/replies { destination_of, marked, public_lines, public_poster }
import ./testing/screens { visitor_tab }

test "the postmaster is shown a correction, and publishing it marks the changed dates"
    with scenarios, test_tabs {
  play(() => {
    TestOffice { pat, ann, van, ferry, .. } = published_office()
    desk = pat.open_tab("/publish")
    expect desk.is_visible("The poster matches the schedules.") and desk.count(css(".waiting")) == 0

    ann.send(Server.disruptions.add(ferry, disrupted(21, 21, :canceled)))
    _ = add_destination(ann, "Upland", [van])
    wait(5s)
    expect desk.texts(css(".waiting")) == ["3"]
    expect desk.texts(css(".correction strong")) == ["Holm", "Skerry", "Upland"]
    expect desk.texts(css(".correction ins")) == ["Thu, Dec 16", "Thu, Dec 16"]
    expect desk.texts(css(".correction .badge")) == ["4 days earlier", "4 days earlier", "Added"]

    // The proposal changed while it was on the screen, so the first press only says so.
    desk.click("Publish the poster")
    expect public_lines() == ["Holm 20 too_late", "Skerry 20 too_late", "Mainland 23"]
    desk.click("Publish the poster")
    expect public_lines() == ["Holm 16", "Skerry 16", "Mainland 23", "Upland 23"]
    expect visitor_tab().texts(css(".changed"))
      == ["Changed from Mon, Dec 20", "Changed from Mon, Dec 20"]
  })
}

test "the postmaster is told of a date that has passed, and of a place that's cut off"
    with scenarios, test_tabs {
  play(() => {
    TestOffice { pat, ann, van, ferry, .. } = published_office()
    set_days(ann, van, 300)
    set_days(ann, ferry, 100)
    desk = pat.open_tab("/publish")
    expect desk.texts(css(".alert")) == [
      "The last posting date has already passed for Mainland.",
      "No day gets mail to Holm and Skerry in time.",
    ]
    expect desk.texts(css(".correction ins")) == ["No date", "Sat, Feb 27", "No date"]
    desk.click("Publish the poster")
    expect public_lines() == ["Mainland 27", "Holm 0", "Skerry 0"]
  })
}

test "a later correction lists what else has changed, and keeps the earlier marks"
    with scenarios, test_tabs {
  play(() => {
    TestOffice { pat, ann, ferry, .. } = published_office()
    set_days(ann, ferry, 4)
    publish_draft(pat)
    [holm, mainland, _] = ann.send(Server.office.overview()).schedules.destinations else never
    ann.send(Server.destinations.remove(Seen.of(holm)))
    renaming = Edit.of(mainland.plan, Plan { ..mainland.plan, name: "Inland" })
    _ = ann.send(Server.destinations.update(mainland.id, renaming))

    desk = pat.open_tab("/publish")
    desk.type("Holiday", "Yule")
    desk.click("Save the holiday")
    expect desk.texts(css(".correction strong"))[1..] == ["Holm", "Inland"]
    expect desk.texts(css(".correction .badge")) == ["New heading", "Removed", "Renamed"]
    desk.click("Publish the poster")
    expect public_lines() == ["Skerry 16", "Inland 23"]
    expect desk.texts(css(".changed")) == ["Changed from Mon, Dec 20"]
  })
}

test "a date that moves back before it's published leaves nothing to correct or mark"
    with scenarios, test_tabs {
  play(() => {
    TestOffice { pat, ann, ferry, .. } = published_office()
    set_days(ann, ferry, 4)
    desk = pat.open_tab("/publish")
    expect desk.texts(css(".waiting")) == ["2"]
    set_days(ann, ferry, 1)
    wait(5s)
    expect desk.is_visible("The poster matches the schedules.") and desk.count(css(".waiting")) == 0
    expect public_lines() == ["Holm 20", "Skerry 20", "Mainland 23"]
    expect publish_draft(pat) fails e and e.message.contains("already says")
    publish_draft(pat, "The ferry is running again.")
    expect visitor_tab().texts(css(".group li")) == ["Holm", "Skerry", "Mainland"]
  })
}

test "a date that moves back after it's published is corrected again" with scenarios, test_tabs {
  play(() => {
    TestOffice { pat, ann, ferry, .. } = published_office()
    set_days(ann, ferry, 4)
    publish_draft(pat)
    set_days(ann, ferry, 1)
    expect public_lines() == ["Holm 16", "Skerry 16", "Mainland 23"]
    desk = pat.open_tab("/publish")
    expect desk.texts(css(".correction .badge")) == ["4 days later", "4 days later"]
    desk.click("Publish the poster")
    expect public_lines() == ["Holm 20", "Skerry 20", "Mainland 23"]
    expect visitor_tab().texts(css(".changed"))
      == ["Changed from Thu, Dec 16", "Changed from Thu, Dec 16"]
  })
}

test "a place that was cut off gets a new date, whose mark gives way to a warning"
    with scenarios, test_tabs {
  play(() => {
    TestOffice { pat, ann, ferry, .. } = small_office()
    set_days(ann, ferry, 365)
    publish_draft(pat)
    lobby = visitor_tab()
    expect lobby.texts(css(".poster h3")) == ["Thursday December 23", "No date Ask at the counter"]

    set_days(ann, ferry, 1)
    publish_draft(pat)
    wait(5s)
    expect lobby.texts(css(".poster h3")) == ["Monday December 20", "Thursday December 23"]
    expect lobby.texts(css(".group:first-child .changed")) == ["New date", "New date"]

    set_days(ann, ferry, 4)
    wait(5s)
    expect lobby.texts(css(".caution")) == ["Now too late", "Now too late"]
    expect lobby.count(css(".changed")) == 0
  })
}

test "a destination that's entered again with another date is marked as changed"
    with scenarios, test_tabs {
  play(() => {
    TestOffice { pat, ann, van, skerry, .. } = published_office()
    ann.send(Server.destinations.remove(Seen.of(destination_of(ann, skerry))))
    _ = add_destination(ann, "Skerry", [van, add_leg(ann, "Rowboat", [:wednesday], 3)])
    desk = pat.open_tab("/publish")
    shown = desk.texts(css(".correction .badge"))
    desk.click("Publish the poster")
    expect public_lines() == ["Skerry 14", "Holm 20", "Mainland 23"]
    expect visitor_tab().texts(css(".changed")) == ["Changed from Mon, Dec 20"]
    expect shown == ["6 days earlier", "Added", "Removed"]
  })
}

test "a new holiday's poster has no marks, and the earlier editions keep theirs"
    with scenarios, test_tabs {
  play(() => {
    pat = published_sample()
    pat.send(Server.disruptions.add("ferry", disrupted(21, 21, :canceled)))
    publish_draft(pat)
    islands: List<Text> = ["Great Holm 17 from 21", "Outer Skerries 17 from 21"]
    expect marked(public_poster()) == islands

    set_season(pat, Season { ..christmas(), holiday: "Christmas Day" })
    publish_draft(pat)
    expect marked(public_poster()) == islands

    arrive_by = Date { year: 2028, month: 1, day: 25 }
    set_season(pat, Season { ..christmas(), holiday: "Lunar New Year", arrive_by })
    publish_draft(pat)
    expect visitor_tab().texts(css(".changed")).is_empty()
    for number in [2, 3] {
      expect marked(pat.send(Server.editions.archived(number))) == islands
    }
  })
}

test "a holiday's name in capitals is the same holiday, so its moved dates are marked"
    with scenarios {
  play(() => {
    pat = published_sample()
    set_season(pat, Season { ..christmas(december(23)), holiday: "CHRISTMAS" })
    publish_draft(pat)
    expect marked(public_poster())
      == ["Rest of the mainland 21 from 22", "Town and county 22 from 23"]
  })
}
