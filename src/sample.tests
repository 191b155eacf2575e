import test_tabs { css }
import server/scenarios
import ./main { play }
import ./testing/staff { clerk, postmaster }

test "only the postmaster loads the sample, and only into an empty office"
    with scenarios, test_tabs {
  play(() => {
    expect clerk("ann").send(Server.sample.load()) fails e and e.kind is :forbidden
    tab = postmaster().open_tab("/destinations")
    tab.click("Load a sample office")
    tab.click("Publish")
    expect tab.texts(css(".poster h3")) == [
      "Wednesday November 24",
      "Monday December 13",
      "Tuesday December 14",  // for Wednesday's flight, to reach customs by Friday
      "Tuesday December 21",
      "Wednesday December 22",
      "Thursday December 23",
    ]
    expect postmaster().send(Server.sample.load()) fails e and e.kind is :invalid
  })
}

expect next_christmas_eve(Date { year: 2027, month: 12, day: 25 }).year == 2028
