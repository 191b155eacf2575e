import test_tabs { BrowserTab, css }
import time { Date }
import server/scenarios { TestClient, anonymous, wait }
import ./destinations { TestOffice, small_office }
import ./legs { set_days }
import ./main { play }
import ./office
import ./people { postmaster }
import ./season { christmas, set_season }

pub fn proposal(client: TestClient) -> Proposal {
  client.send(Server.office.overview()).proposal else panic("there's no holiday")
}

pub fn publish_draft(client: TestClient, notice: Str = "") {
  client.send(Server.editions.publish(Seen.of(proposal(client)), notice))
}

pub fn visitor_tab() -> BrowserTab { anonymous().open_tab("/") }

test "visitors see the poster once the postmaster publishes it" with scenarios, test_tabs {
  play(() => {
    (desk, lobby) = (small_office().pat.open_tab("/publish"), visitor_tab())
    expect lobby.is_visible("The dates haven't been published yet. Please ask at the counter.")
    expect desk.texts(css(".poster h3")) == ["Monday December 20", "Thursday December 23"]
    desk.type("Notice to visitors", "The last collection is at 4 pm.")
    desk.click("Publish the poster")

    wait(5s)
    expect lobby.texts(css(".poster h3")) == ["Monday December 20", "Thursday December 23"]
    expect lobby.texts(css(".group:first-child .name")) == ["Holm", "Skerry"]
    expect lobby.texts(css(".group:last-child .name")) == ["Mainland"]
    expect lobby.is_visible("To arrive by Friday, December 24, 2027")
    expect lobby.is_visible("The last collection is at 4 pm.")
  })
}

test "the poster counts down to each date, and past it" with scenarios, test_tabs {
  play(() => {
    TestOffice { pat, .. } = small_office()

    // A scene starts on Monday, March 1, which is then the islands' deadline.
    set_season(pat, christmas(Date { year: 2027, month: 3, day: 4 }))
    publish_draft(pat)
    lobby = visitor_tab()
    expect lobby.texts(css(".countdown")) == ["Today", "In 2 days"]
    lobby.hide()
    wait(16h)
    lobby.show()
    wait(1m)
    expect lobby.texts(css(".countdown")) == ["Passed", "Tomorrow"]

    lobby.close()
    wait(96h)
    expect publish_draft(pat, "Too late") fails e and e.message.contains("has passed")
  })
}

test "only the postmaster can publish" with scenarios, test_tabs {
  play(() => {
    TestOffice { ann, .. } = small_office()
    expect not ann.open_tab("/publish").is_visible("Publish the poster")
    publishing = Server.editions.publish(Seen.of(proposal(ann)), "")
    expect ann.send(publishing) fails e and e.kind is :forbidden
    expect anonymous().send(publishing) fails e and e.kind is :signed_out
  })
}

test "the postmaster never publishes dates that they haven't seen" with scenarios {
  play(() => {
    TestOffice { pat, ann, van, .. } = small_office()
    seen = Seen.of(proposal(pat))
    set_days(ann, van, 2)
    expect pat.send(Server.editions.publish(seen, "")) fails e and e.code == "changed_elsewhere"
    expect anonymous().send(Server.editions.current()) is none
  })
}

test "a poster isn't published if it's empty, or says nothing new" with scenarios {
  play(() => {
    set_season(postmaster(), christmas())
    expect publish_draft(postmaster()) fails e and e.message.contains("at least one destination")
    TestOffice { pat, .. } = small_office()
    publish_draft(pat)
    expect publish_draft(pat) fails e and e.message.contains("already says")
    publish_draft(pat, "We're open late on Thursday.")
  })
}
