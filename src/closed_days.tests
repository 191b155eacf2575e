import test_tabs { css }
import server/scenarios
import ../share/testing/examples { december }
import ./main { play }
import ./office
import ./testing/staff { clerk, trainee }

test "a clerk closes days, which are listed in order, and reopens one" with scenarios, test_tabs {
  play(() => {
    tab = clerk("ann").open_tab("/closed-days")
    for date in ["2027-12-24", "2027-11-25", "2027-12-24"] {
      tab.type("Date", date)
      tab.type("Reason", "Holiday")
      tab.click("Close this day")
    }

    expect tab.is_visible("Fri, Dec 24, 2027 is already a closed day.")
    expect tab.texts(css(".list strong")) == ["Thu, Nov 25, 2027", "Fri, Dec 24, 2027"]
    tab.click("Reopen Thu, Nov 25, 2027")
    expect tab.texts(css(".list strong")) == ["Fri, Dec 24, 2027"]
  })
}

test "a clerk changes the usual week, but can't close all of it" with scenarios, test_tabs {
  play(() => {
    ann = clerk("ann")
    tab = ann.open_tab("/closed-days")
    for day in ["Tuesday", "Wednesday", "Thursday", "Friday", "Saturday"] { tab.click(day) }
    tab.click("Save the week")
    tab.click("Monday")
    tab.click("Save the week")
    expect tab.is_visible("Choose at least one day.")
    expect ann.send(Server.office.overview()).schedules.calendar.open_weekdays == [:monday]
  })
}

test "a trainee sees the closed days, and can't change them" with scenarios, test_tabs {
  play(() => {
    clerk("ann").send(Server.closed_days.add(december(24), "Holiday"))
    tim = trainee("tim")
    tab = tim.open_tab("/closed-days")
    expect tab.is_visible("Fri, Dec 24, 2027") and tab.count(css("main button")) == 0
    expect tim.send(Server.closed_days.add(december(23), "Party")) fails e
      and e.message == "Only a clerk or the postmaster can change the schedules."
  })
}
