import test_tabs { css }
import server/scenarios { TestClient }
import ./editions { publish_draft }
import ./main { play }
import ./people { clerk, postmaster }

// Loads the sample and publishes it, for Friday, December 24. Returns the postmaster.
pub fn published_sample() -> TestClient {
  pat = postmaster()
  pat.send(Server.sample.load())
  publish_draft(pat)
  pat
}

test "only the postmaster loads the sample, and only into an empty office"
    with scenarios, test_tabs {
  play(() => {
    expect clerk("ann").send(Server.sample.load()) fails e and e.kind is :forbidden
    tab = postmaster().open_tab("/destinations")
    tab.click("Load a sample office")
    tab.click("Publish")
    expect tab.texts(css(".poster h3")) == [
      "Wednesday November 24",
      "Monday December 13",
      "Tuesday December 14",  // for Wednesday's flight, to reach customs by Friday
      "Tuesday December 21",
      "Wednesday December 22",
      "Thursday December 23",
    ]
    expect postmaster().send(Server.sample.load()) fails e and e.kind is :invalid
  })
}

expect next_christmas_eve(Date { year: 2027, month: 12, day: 25 }).year == 2028
