import calls { Seen }
import test_tabs { BrowserTab, css }
import server/scenarios { anonymous }
import ../share/calendar { december }
import ../share/deadlines { disrupted, relief }
import ../share/transport { Disruption }
import ./closed_days
import ./destinations { TestOffice, add_destination, destination_of }
import ./disruptions
import ./editions { publish_draft, published_office }
import ./legs { set_days }
import ./main { play }
import ./people { clerk, trainee }
import ./sample { published_sample }
import ./specials

test "the history says who changed what, and which dates it moved" with scenarios, test_tabs {
  play(() => {
    TestOffice { ann, ferry, .. } = published_office()
    set_days(ann, ferry, 4)
    set_days(ann, ferry, 4)  // This changes nothing, so it isn't listed.
    tab = trainee("tim").open_tab("/history")
    expect tab.texts(css(".changes strong"))[..2] == [
      "Changed Ferry (road, Tue/Fri, 1 day) to Ferry (road, Tue/Fri, 4 days)",
      "Added Holm (Van → Ferry)",
    ]
    expect tab.texts(css(".changes .author"))[0] == "ann"
    expect tab.texts(css(".moves .name")) == ["Holm", "Skerry"]
    expect tab.texts(css(".moves ins")) == ["Thu, Dec 16, 2027", "Thu, Dec 16, 2027"]
  })
}

test "a correction gives each date's causes since the last edition" with scenarios, test_tabs {
  play(() => {
    TestOffice { pat, ann, ferry, .. } = published_office()
    ann.send(Server.closed_days.add(december(23), "Flood"))
    publish_draft(pat)
    ann.send(Server.closed_days.add(december(22), "Repairs"))
    ann.send(Server.disruptions.add(ferry, disrupted(21, 21, :canceled)))
    gales = "Ferry: Canceled on Tue, Dec 21, 2027 (Gales) · ann"
    expect pat.open_tab("/publish").texts(css(".correction small"))
      == [gales, "Closed Wed, Dec 22, 2027 (Repairs) · ann", gales]  // Holm, Mainland, Skerry
  })
}

test "the second page starts where the first one ends" with scenarios, test_tabs {
  play(() => {
    ann = clerk("ann")
    for day in 1..=31 { ann.send(Server.closed_days.add(december(day), "Works")) }
    tab = ann.open_tab("/history")
    expect tab.texts(css(".changes strong")).last() == "Closed Thu, Dec 2, 2027 (Works)"
    tab.click("Older changes")
    expect tab.texts(css(".changes strong")) == ["Closed Wed, Dec 1, 2027 (Works)"]
  })
}

test "staff can read an earlier edition as it was, and visitors can't" with scenarios, test_tabs {
  play(() => {
    TestOffice { pat, ann, ferry, .. } = published_office()
    set_days(ann, ferry, 4)
    publish_draft(pat)
    tab = ann.open_tab("/history")
    expect tab.texts(css(".editions a")) == ["Edition 2: Christmas", "Edition 1: Christmas"]
    tab.click("Edition 1: Christmas")
    expect tab.texts(css(".poster h3")) == ["Monday December 20", "Thursday December 23"]
    expect anonymous().send(Server.editions.archived(1)) fails e and e.kind is :signed_out
  })
}

// ## Causes

// Each moved date in the correction, as in "Holm: Mon, Dec 20 → Thu, Dec 16", with its causes.
pub fn moved_dates(desk: BrowserTab) -> List<(Text, List<Text>)> {
  var listed = List<(Text, List<Text>)>()
  for at in 1..=desk.count(css(".correction > li")) {
    row: Text = ".correction > li:nth-child({at})"
    [name, from, to] = desk.texts(css("{row} :is(strong, del, ins)")) else continue
    listed.push(("{name}: {from} → {to}", desk.texts(css("{row} small"))))
  }

  listed
}

fn islands_moved_to(date: Str, causes: List<Text>) -> List<(Text, List<Text>)> {
  ["Great Holm", "Outer Skerries"].map(name => (Text("{name}: Tue, Dec 21 → {date}"), copy causes))
}

const ferry_gales = "Island ferry: Canceled on Tue, Dec 21, 2027 (Gales) · Postmaster"

test "a correction blames the disruption that's in force, and not one that was lifted"
    with scenarios, test_tabs {
  play(() => {
    pat = published_sample()
    engine = Disruption { ..disrupted(20, 23, :canceled), reason: "Engine failure" }
    pat.send(Server.disruptions.add("ferry", disrupted(21, 21, :canceled)))
    pat.send(Server.disruptions.add("ferry", engine))
    pat.send(Server.disruptions.remove("ferry", disrupted(21, 21, :canceled)))
    cause = "Island ferry: Canceled from Mon, Dec 20 through Thu, Dec 23, 2027 (Engine failure)"
    expect moved_dates(pat.open_tab("/publish"))
      == islands_moved_to("Fri, Dec 17", ["{cause} · Postmaster"])
  })
}

test "a special departure that came and went isn't a cause" with scenarios, test_tabs {
  play(() => {
    pat = published_sample()
    pat.send(Server.specials.add("ferry", relief(22, 1)))
    pat.send(Server.disruptions.add("ferry", disrupted(21, 21, :canceled)))
    pat.send(Server.specials.remove("ferry", Seen.of(relief(22, 1))))
    expect moved_dates(pat.open_tab("/publish")) == islands_moved_to("Fri, Dec 17", [ferry_gales])
  })
}

test "a cancellation that moved nothing at first is a cause, if it's on the route"
    with scenarios, test_tabs {
  play(() => {
    pat = published_sample()
    pat.send(Server.disruptions.add("ferry", disrupted(17, 17, :canceled)))
    pat.send(Server.disruptions.add("long_haul", disrupted(4, 4, :canceled)))
    pat.send(Server.closed_days.add(december(3), "Training"))
    pat.send(Server.disruptions.add("ferry", disrupted(21, 21, :canceled)))
    first = "Island ferry: Canceled on Fri, Dec 17, 2027 (Gales) · Postmaster"
    expect moved_dates(pat.open_tab("/publish"))
      == islands_moved_to("Tue, Dec 14", [first, ferry_gales])
  })
}

test "a destination that's entered again has the adding as its cause" with scenarios, test_tabs {
  play(() => {
    (pat, ann) = (published_sample(), clerk("ann"))
    pat.send(Server.destinations.remove(Seen.of(destination_of(pat, "holm"))))
    _ = add_destination(ann, "Great Holm", ["van", "train", "ferry", "local"])
    route = "Collection van → Night mail train → Island ferry → Local delivery"
    expect moved_dates(pat.open_tab("/publish"))
      == [("Great Holm: Tue, Dec 21 → Mon, Dec 20", ["Added Great Holm ({route}) · ann"])]
  })
}
