// The warnings beside published dates, for visitors and for staff.
import calls { Edit, Seen }
import test_tabs { css }
import server/scenarios { wait }
import ../share/schedules { Destination, Plan }
import ../share/testing/examples { christmas, december, disrupted }
import ./closed_days
import ./destinations
import ./disruptions
import ./main { play }
import ./testing/changes { add_destination, add_leg, publish_draft, rename, set_days, set_season }
import ./testing/offices { TestOffice, published_office, small_office }
import ./testing/replies { destination_of, public_lines }
import ./testing/screens { visitor_tab }

test "a disruption puts warnings on the lobby's poster, and leaves its dates alone"
    with scenarios, test_tabs {
  play(() => {
    TestOffice { ann, ferry, .. } = published_office()
    lobby = visitor_tab()
    ann.send(Server.disruptions.add(ferry, disrupted(21, 21, :canceled)))
    wait(5s)
    expect lobby.texts(css(".poster h3")) == ["Monday December 20", "Thursday December 23"]
    expect lobby.texts(css(".warned .name")) == ["Holm", "Skerry"]
    expect lobby.texts(css(".countdown")) == ["In 297 days"]
    lobby.type("Find a destination", "sker")
    expect lobby.texts(css(".name")) == ["Skerry"] and lobby.is_visible("Now too late")

    ann.send(Server.disruptions.remove(ferry, disrupted(21, 21, :canceled)))
    wait(5s)
    expect not lobby.is_visible("Now too late")
  })
}

test "staff see each deadline beside the poster's date and its warning" with scenarios, test_tabs {
  play(() => {
    TestOffice { ann, .. } = published_office()
    ann.send(Server.closed_days.add(december(23), "Flood"))
    tab = ann.open_tab("/destinations")
    expect tab.texts(css("td strong")) == ["Mon, Dec 20", "Mon, Dec 20", "Wed, Dec 22"]
    expect tab.texts(css("td .published")) == ["Mon, Dec 20", "Mon, Dec 20", "Thu, Dec 23"]
    expect tab.texts(css("td .badge")) == ["Now too late"]
  })
}

test "a date that has become early has no warning, unless the counter is then shut" with scenarios {
  play(() => {
    TestOffice { ann, van, .. } = published_office()
    set_days(ann, van, 0)
    ann.send(Server.closed_days.add(december(23), "Flood"))
    expect public_lines() == ["Holm 20", "Skerry 20", "Mainland 23 closed"]
  })
}

test "the lobby's poster says which date is closed, and which is withdrawn"
    with scenarios, test_tabs {
  play(() => {
    TestOffice { ann, van, skerry, .. } = published_office()
    lobby = visitor_tab()
    set_days(ann, van, 0)
    ann.send(Server.closed_days.add(december(23), "Flood"))
    ann.send(Server.destinations.remove(Seen.of(destination_of(ann, skerry))))
    wait(5s)
    expect lobby.texts(css(".poster h3")) == ["Monday December 20", "Thursday December 23"]
    expect lobby.texts(css(".warned .name")) == ["Skerry", "Mainland"]
    expect lobby.texts(css(".caution")) == ["Withdrawn", "Closed that day"]
    expect lobby.texts(css(".warned small")) == [
      "We can no longer vouch for this date. Please ask at the counter.",
      "Please post before this date.",
    ]
    expect lobby.texts(css(".countdown")) == ["In 294 days"]  // Holm's date still holds.
  })
}

test "a line with no date has no warning, whatever becomes of its destination" with scenarios {
  play(() => {
    TestOffice { pat, ann, ferry, skerry, .. } = small_office()
    set_days(ann, ferry, 365)
    publish_draft(pat)
    set_days(ann, ferry, 1)
    ann.send(Server.destinations.remove(Seen.of(destination_of(ann, skerry))))
    expect public_lines() == ["Mainland 23", "Holm 0", "Skerry 0"]
  })
}

test "a date is too late if no day will do any more" with scenarios {
  play(() => {
    TestOffice { pat, ann, ferry, .. } = published_office()
    set_days(ann, ferry, 365)
    expect public_lines() == ["Holm 20 too_late", "Skerry 20 too_late", "Mainland 23"]
    publish_draft(pat)
    expect public_lines() == ["Mainland 23", "Holm 0", "Skerry 0"]
  })
}

test "adding, renaming or removing a destination doesn't rewrite the poster" with scenarios {
  play(() => {
    TestOffice { ann, van, ferry, skerry, .. } = published_office()
    renamed = Plan { name: "Outer Skerry", standard: [van, ferry] }
    _ = add_destination(ann, "Upland", [van])
    _ = ann.send(
      Server.destinations.update(skerry, Edit.of(Plan { ..renamed, name: "Skerry" }, renamed))
    )
    expect public_lines() == ["Holm 20", "Skerry 20", "Mainland 23"]
    ann.send(Server.destinations.remove(Seen.of(Destination { id: skerry, plan: renamed })))
    expect public_lines() == ["Holm 20", "Skerry 20 withdrawn", "Mainland 23"]
  })
}

test "a date gets a warning when its name is given to a slower route" with scenarios, test_tabs {
  play(() => {
    TestOffice { ann, van, skerry, .. } = published_office()
    rename(ann, skerry, "Skerry Harbor")
    _ = add_destination(ann, "Skerry", [van, add_leg(ann, "Rowboat", [:wednesday], 3)])
    expect public_lines() == ["Holm 20", "Skerry 20 too_late", "Mainland 23"]

    tab = ann.open_tab("/destinations")
    expect tab.texts(css(".row-link")) == ["Skerry", "Holm", "Skerry Harbor", "Mainland"]
    expect tab.texts(css("td .date-change"))
      == ["Mon, Dec 20 Now too late", "Mon, Dec 20", "No date published", "Thu, Dec 23"]
  })
}

test "warnings go by the day that the poster promised, and not by the next holiday" with scenarios {
  play(() => {
    TestOffice { pat, ann, ferry, .. } = published_office()
    set_season(pat, christmas(december(each(10, 31))))
    set_days(ann, ferry, 4)
    expect public_lines() == ["Holm 20 too_late", "Skerry 20 too_late", "Mainland 23"]
  })
}

test "the staff's warnings go by that day too" with scenarios, test_tabs {
  play(() => {
    TestOffice { pat, ann, ferry, .. } = published_office()
    set_season(pat, christmas(december(31)))
    set_days(ann, ferry, 4)
    expect ann.open_tab("/destinations").texts(css("td .badge")) == ["Now too late", "Now too late"]
  })
}
