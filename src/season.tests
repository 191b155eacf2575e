import test_tabs
import server/scenarios
import ../share/testing/examples { christmas, december }
import ./main { play }
import ./office
import ./testing/changes { set_season }
import ./testing/staff { clerk, postmaster }

test "the postmaster sets the holiday, but not to a day that has passed" with scenarios, test_tabs {
  play(() => {
    pat = postmaster()
    tab = pat.open_tab("/publish")
    tab.type("Post office", "Harbor Street Post Office")
    tab.type("Holiday", "Christmas")
    tab.type("Mail arrives by", "2026-12-24")
    tab.click("Save the holiday")
    expect tab.is_visible("The day that mail has to arrive by has passed. Set a later one.")
    tab.type("Mail arrives by", "2027-12-24")
    tab.click("Save the holiday")
    expect pat.send(Server.office.overview()).schedules.season == christmas()
  })
}

test "a clerk can't set the holiday" with scenarios, test_tabs {
  play(() => {
    ann = clerk("ann")
    expect not ann.open_tab("/publish").is_visible("Save the holiday")
    expect set_season(ann, christmas()) fails e and e.message == "Only the postmaster can do that."
  })
}

test "a day hasn't passed while it's still that day somewhere" {
  next_midnight = december(25).start_of_day()
  check_is_ahead(christmas(), next_midnight + 11h)
  expect check_is_ahead(christmas(), next_midnight + 12h) fails _
}
