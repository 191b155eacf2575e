// Reading the poster: its countdowns, its layout, the search and the order of names.
import test_tabs { css }
import time { Date }
import server/scenarios { wait }
import ../share/testing/examples { Gap, christmas }
import ./main { play }
import ./testing/changes { add_destination, add_leg, publish_draft, set_season }
import ./testing/offices { TestOffice, published_office, published_sample, small_office }
import ./testing/screens { pick, visitor_tab }

test "the poster counts down to each date, and past it" with scenarios, test_tabs {
  play(() => {
    TestOffice { pat, .. } = small_office()

    // A scene starts on Monday, March 1, which is then the islands' deadline.
    set_season(pat, christmas(Date { year: 2027, month: 3, day: 4 }))
    publish_draft(pat)
    lobby = visitor_tab()
    expect lobby.texts(css(".countdown")) == ["Today", "In 2 days"]
      and lobby.count(css(".past")) == 0
    lobby.hide()
    wait(16h)
    lobby.show()
    wait(1m)
    expect lobby.texts(css(".countdown")) == ["Passed", "Tomorrow"]
    expect lobby.texts(css(".past .name")) == ["Holm", "Skerry"]

    lobby.close()
    wait(96h)
    expect publish_draft(pat, "Too late") fails e and e.message.contains("has passed")
  })
}

test "a date is level with the first of its names, however many there are"
    with scenarios, test_tabs {
  play(() => {
    TestOffice { pat, ann, van, ferry, .. } = small_office()
    for n in 0..40 { _ = add_destination(ann, "Isle {n}", [van, ferry]) }
    publish_draft(pat)
    lobby = visitor_tab()
    lobby.set_printing(each(false, true))
    date = lobby.bounding_box(css(".group:first-child h3"))
    names = lobby.bounding_boxes(css(".group:first-child li"))
    expect names.size == 42 and names[41].y > date.y + date.height
    expect date.y == names[0].y
  })
}

test "a visitor finds a destination though their phone adds a space" with scenarios, test_tabs {
  play(() => {
    _ = published_office()
    lobby = visitor_tab()
    lobby.type("Find a destination", "Skerry ")
    expect lobby.texts(css(".name")) == ["Skerry"]
  })
}

test "a name is found however it, or the search, is spaced" (saved: Gap, typed: Gap)
    with scenarios, test_tabs {
  name: Text = "Great{saved.text}Holm"
  search: Text = " great {typed.text}holm{typed.text}"
  play(() => {
    TestOffice { pat, ann, skerry, .. } = small_office()
    _ = add_destination(ann, name, [add_leg(ann, name, [:monday], 1)])
    publish_draft(pat)
    lobby = visitor_tab()
    lobby.type("Find a destination", search)
    expect lobby.texts(css(".name")).map(text => text.starts_with("Great")) == [true]

    desk = ann.open_tab("/destinations/{skerry}")
    pick(desk, "Add a leg to the route", search)
    expect desk.count(css(".route-leg")) == 3
  })
}

test "a poster that's printed during a search doesn't pass for the whole one"
    with scenarios, test_tabs {
  play(() => {
    _ = published_office()
    lobby = visitor_tab()
    lobby.type("Find a destination", "main")
    lobby.set_printing(true)
    expect lobby.texts(css(".name")) == ["Mainland"]
    expect lobby.is_visible("This shows 1 of the poster's 3 destinations.")
  })
}

test "on a screen or on paper, a poster has every destination or says that it hasn't"
    with scenarios, test_tabs {
  play(() => {
    _ = published_office()
    lobby = visitor_tab()
    lobby.type("Find a destination", each("", " ", "l", "SKERRY", "Peru"))
    lobby.set_printing(each(false, true))
    shown = lobby.count(css(".poster .name"))
    says_so = lobby.is_visible("This shows {shown} of the poster's 3 destinations.")
    expect says_so == (shown < 3)
  })
}

test "Åland Islands and Éire come before Zambia, and Zone 2 before Zone 10"
    with scenarios, test_tabs {
  play(() => {
    pat = published_sample()
    for name in [
      "Zone 10", "zambia", "Österreich", "Zone 2", "Éire", "Oman", "Åland Islands", "Aruba",
    ] {
      _ = add_destination(pat, name, ["van", "local"])
    }

    publish_draft(pat)
    lobby = visitor_tab()
    expect lobby.texts(css(".group:last-child h3")) == ["Thursday December 23"]
    expect lobby.texts(css(".group:last-child .name")) == [
      "Åland Islands", "Aruba", "Éire", "Oman", "Österreich", "Town and county", "zambia", "Zone 2",
      "Zone 10",
    ]
  })
}
