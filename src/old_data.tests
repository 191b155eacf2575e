// Opens data that earlier builds saved.
import test_tabs { css }
import server/scenarios { TestClient, anonymous, checkpoint }
import ../share/testing/examples { relief }
import ./main { play_from }
import ./reset
import ./specials
import ./testing/changes { publish_draft }
import ./testing/screens { moved_dates, visitor_tab }
import ./testing/staff { accept, mailed_code, postmaster }

// A scene can't check a password that was saved outside it.
fn old_postmaster() -> TestClient {
  since = checkpoint()
  anonymous().send(Server.reset.send_link("admin@example.com"))
  accept(mailed_code("admin", since))
  postmaster()
}

// The last build before there were classes saved these. Its postmaster loaded the sample, published
// it, canceled the ferry of December 21, and published again.
const before_classes = embed "before_classes/"

test "data from before there were classes reads as it did" with scenarios, test_tabs {
  play_from(before_classes, () => {
    lobby = visitor_tab()
    expect lobby.texts(css(".group li")) == [
      "Antarctic stations", "Australia", "Japan", "France", "Germany",
      "Great HolmChanged from Tue, Dec 21", "Outer SkerriesChanged from Tue, Dec 21",
      "Rest of the mainland", "Town and county",
    ]
    expect lobby.texts(css(".group:has(.changed) h3")) == ["Friday December 17"]

    pat = old_postmaster()
    desk = pat.open_tab("/publish")
    expect desk.is_visible("The poster matches the schedules.") and desk.count(css(".waiting")) == 0
    expect publish_draft(pat) fails e and e.message.contains("already says")

    desk.visit("/history")
    expect desk.texts(css(".changes strong"))
      == ["Island ferry: Canceled on Tue, Dec 21, 2027 (Gales)", "Loaded the sample office"]
    expect desk.texts(css(".moves .name")) == ["Great Holm", "Outer Skerries"]
    expect desk.texts(css(".moves ins")) == ["Fri, Dec 17, 2027", "Fri, Dec 17, 2027"]

    // Its legs were saved with no place for special departures, and can be given one.
    pat.send(Server.specials.add("ferry", relief(22, 1)))
    desk.visit("/publish")
    expect desk.texts(css(".correction ins")) == ["Wed, Dec 22", "Wed, Dec 22"]
  })
}

// The last build before a change said what it touched saved these. Its postmaster published the
// sample with three more places, canceled a flight, and entered Great Holm again by the train.
const before_causes = embed "before_causes/"

test "an older edition keeps its order, and older changes still explain each moved date"
    with scenarios, test_tabs {
  play_from(before_causes, () => {
    old_order: List<Text> = ["Town and county", "Zone 10", "Zone 2", "Éire"]
    expect visitor_tab().texts(css(".group:last-child .name")) == old_order

    pat = old_postmaster()
    desk = pat.open_tab("/publish")
    fog: List<Text> = ["Europe flight: Canceled on Wed, Dec 15, 2027 (Fog) · Postmaster"]
    expect moved_dates(desk) == [
      ("France: Tue, Dec 14 → Fri, Dec 10", fog),
      ("Germany: Tue, Dec 14 → Fri, Dec 10", fog),
      (
        "Great Holm: Tue, Dec 21 → Mon, Dec 20",
        [
          "Removed Great Holm (Collection van → Island ferry → Local delivery) · Postmaster",
          "Added Great Holm (Collection van → Night mail train → Island ferry → Local delivery) · Postmaster",
        ],
      ),
    ]

    publish_draft(pat)
    expect visitor_tab().texts(css(".group:last-child .name"))
      == ["Éire", "Town and county", "Zone 2", "Zone 10"]
    expect pat.open_tab("/history/editions/1").texts(css(".group:last-child .name")) == old_order
  })
}
