import test_tabs { css }
import server/scenarios
import ./main { play }
import ./testing/changes { set_season }
import ./testing/offices { published_sample }
import ./testing/replies { entries_of, public_poster }
import ./testing/staff { clerk, postmaster }

test "only the postmaster loads the sample, and only into an empty office"
    with scenarios, test_tabs {
  play(() => {
    expect clerk("ann").send(Server.sample.load()) fails e and e.kind is :forbidden
    tab = postmaster().open_tab("/destinations")
    tab.click("Load a sample office")
    tab.click("Publish")
    expect tab.texts(css(".poster h3")) == [
      "Wednesday November 24",
      "Monday December 13",
      "Tuesday December 14",  // for Wednesday's flight, to reach customs by Friday
      "Tuesday December 21",
      "Wednesday December 22",
      "Thursday December 23",
    ]
    expect postmaster().send(Server.sample.load()) fails e and e.kind is :invalid
  })
}

test "the sample keeps a holiday that has already been set" with scenarios {
  play(() => {
    pat = postmaster()
    easter = Season {
      office: "Quay Office",
      holiday: "Easter",
      arrive_by: Date { year: 2028, month: 4, day: 14 },
    }

    set_season(pat, easter)
    _ = published_sample()
    expect public_poster().season == easter
    dates = Map.of(entries_of(public_poster()), it => (copy it.line.name, it.line.date))
    expect dates["Antarctic stations"] == Date.of(2028, 3, 15)
    expect dates["Great Holm"] == Date.of(2028, 4, 11)
    expect dates["Town and county"] == Date.of(2028, 4, 13)
  })
}

expect next_christmas_eve(Date { year: 2027, month: 12, day: 25 }).year == 2028
