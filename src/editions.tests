// Publishing the poster.
import test_tabs { css }
import server/scenarios { anonymous, wait }
import ../share/testing/examples { christmas }
import ./main { play }
import ./testing/changes { publish_draft, set_days, set_season }
import ./testing/offices { TestOffice, published_sample, small_office }
import ./testing/replies { proposal }
import ./testing/screens { visitor_tab }
import ./testing/staff { postmaster }

test "visitors see the poster once the postmaster publishes it" with scenarios, test_tabs {
  play(() => {
    (desk, lobby) = (small_office().pat.open_tab("/publish"), visitor_tab())
    expect lobby.is_visible("The dates haven't been published yet. Please ask at the counter.")
    expect desk.texts(css(".poster h3")) == ["Monday December 20", "Thursday December 23"]
    desk.type("Notice to visitors", "The last collection is at 4 pm.")
    desk.click("Publish the poster")

    wait(5s)
    expect lobby.texts(css(".poster h3")) == ["Monday December 20", "Thursday December 23"]
    expect lobby.texts(css(".group:first-child .name")) == ["Holm", "Skerry"]
    expect lobby.texts(css(".group:last-child .name")) == ["Mainland"]
    expect lobby.is_visible("To arrive by Friday, December 24, 2027")
    expect lobby.is_visible("The last collection is at 4 pm.")
  })
}

test "only the postmaster can publish" with scenarios, test_tabs {
  play(() => {
    TestOffice { ann, .. } = small_office()
    expect not ann.open_tab("/publish").is_visible("Publish the poster")
    publishing = Server.editions.publish(Seen.of(proposal(ann)), "")
    expect ann.send(publishing) fails e and e.kind is :forbidden
    expect anonymous().send(publishing) fails e and e.kind is :signed_out
  })
}

test "the postmaster never publishes dates that they haven't seen" with scenarios {
  play(() => {
    TestOffice { pat, ann, van, .. } = small_office()
    seen = Seen.of(proposal(pat))
    set_days(ann, van, 2)
    expect pat.send(Server.editions.publish(seen, "")) fails e and e.code == "changed_elsewhere"
    expect anonymous().send(Server.editions.current()) is none
  })
}

test "a poster isn't published if it's empty, or says nothing new" with scenarios {
  play(() => {
    set_season(postmaster(), christmas())
    expect publish_draft(postmaster()) fails e and e.message.contains("at least one destination")
    TestOffice { pat, .. } = small_office()
    publish_draft(pat)
    expect publish_draft(pat) fails e and e.message.contains("already says")
    publish_draft(pat, "We're open late on Thursday.")
  })
}

test "the notice starts as the last edition's, and publishing uses the saved holiday"
    with scenarios, test_tabs {
  play(() => {
    pat = published_sample()
    publish_draft(pat, "Open late")
    desk = pat.open_tab("/publish")
    expect desk.value("Notice to visitors") == "Open late"
      and desk.count(css(".poster .notice")) == 0
    desk.type("Mail arrives by", "2027-12-23")
    desk.type("Notice to visitors", "Open early")
    desk.click("Publish the poster")
    lobby = visitor_tab()
    expect lobby.texts(css(".poster .notice")) == ["Open early"]
    expect lobby.is_visible("To arrive by Friday, December 24, 2027")
  })
}

test "a notice of one space says nothing new" with scenarios {
  play(() => {
    expect publish_draft(published_sample(), " ") fails e
      and e.message == "The poster already says all of that."
  })
}

table Wording | text: Str {
  nothing     | ""
  one_line    | "Open late"
  two_lines   | "Open\nlate"
  capitals    | "OPEN LATE"
}

table Margin  | text: Str {
  nothing     | ""
  space       | " "
  line_break  | "\n"
  mixed       | " \t\r\n"
  no_break    | "\u{a0}"
  ideographic | "\u{3000}"
  zero_width  | "\u{200b}"
}

test "a notice makes a new edition just if it differs apart from its ends" (
  first: (Margin, Wording, Margin),
  second: (Margin, Wording, Margin),
) with scenarios {
  play(() => {
    TestOffice { pat, .. } = small_office()
    publish_draft(pat, "{first.0.text}{first.1.text}{first.2.text}")
    notice: Text = "{second.0.text}{second.1.text}{second.2.text}"
    if first.1 == second.1 {
      expect publish_draft(pat, notice) fails e and e.message.contains("already says")
    } else {
      publish_draft(pat, notice)
    }
  })
}
