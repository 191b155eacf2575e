import test_tabs { css, open_tab }
import server/scenarios { wait }
import ./main { play }
import ./testing/changes { set_season }
import ./testing/offices { published_sample }
import ./testing/replies { entries_of, public_poster }
import ./testing/screens { sign_in_by_form }
import ./testing/staff { clerk, postmaster }

test "only the postmaster loads the sample, and only into an empty office"
    with scenarios, test_tabs {
  play(() => {
    expect clerk("ann").send(Server.sample.load()) fails e and e.kind is :forbidden
    tab = postmaster().open_tab("/destinations")
    tab.click("Load a sample office")
    tab.click("Publish")
    expect tab.texts(css(".poster h3")) == [
      "Wednesday November 24",
      "Monday December 13",
      "Tuesday December 14",  // for Wednesday's flight, to reach customs by Friday
      "Tuesday December 21",
      "Wednesday December 22",
      "Thursday December 23",
    ]
    expect postmaster().send(Server.sample.load()) fails e and e.kind is :invalid
  })
}

test "the README's example works, whatever the year" with scenarios, test_tabs {
  set_time_limit(2m)
  (years, last_ferry, was, now) = each(
    (0, "2027-12-21", "Tue, Dec 21", "Friday December 17"),
    (1, "2028-12-22", "Fri, Dec 22", "Tuesday December 19"),
  )
  play(() => {
    wait(8760h * years)
    tab = open_tab("/")
    tab.click("Staff sign-in")
    sign_in_by_form(tab, "admin", "a-password")
    for control in ["Load a sample office", "Publish", "Publish the poster"] { tab.click(control) }
    expect entries_of(public_poster()).first_where(it => it.line.name == "Great Holm")?.line.date
      == Date.parse(last_ferry)

    for control in ["Transport", "Island ferry", "Record a disruption"] { tab.click(control) }
    tab.type("Reason", "Gales")
    for field in ["First day", "Last day"] { tab.type(field, last_ferry) }
    for control in ["Record", "Last Posting Dates"] { tab.click(control) }
    expect tab.texts(css(".warned .name")) == ["Great Holm", "Outer Skerries"]
    expect tab.texts(css(".caution")) == ["Now too late", "Now too late"]

    tab.click(css("nav a[href='/publish']"))
    expect tab.texts(css(".correction small")).map(it => it.contains("(Gales)")) == [true, true]
    tab.click("Publish the poster")
    expect tab.texts(css(".group:has(.changed) h3")) == [now]
    expect tab.texts(css(".changed")) == ["Changed from {was}", "Changed from {was}"]
  })
}

test "the sample keeps a holiday that has already been set" with scenarios {
  play(() => {
    pat = postmaster()
    easter = Season {
      office: "Quay Office",
      holiday: "Easter",
      arrive_by: Date { year: 2028, month: 4, day: 14 },
    }

    set_season(pat, easter)
    _ = published_sample()
    expect public_poster().season == easter
    dates = Map.of(entries_of(public_poster()), it => (copy it.line.name, it.line.date))
    expect dates["Antarctic stations"] == Date.of(2028, 3, 15)
    expect dates["Great Holm"] == Date.of(2028, 4, 11)
    expect dates["Town and county"] == Date.of(2028, 4, 13)
  })
}

expect next_christmas_eve(Date { year: 2027, month: 12, day: 25 }).year == 2028
