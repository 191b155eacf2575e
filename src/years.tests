// A date has its year, on every screen, unless that's the due date's.
import test_tabs { BrowserTab, css }
import time { Date }
import server/scenarios { TestClient }
import ../share/calendar { Day, Weekday }
import ../share/testing/examples { christmas, december, disrupted }
import ../share/transport { Disruption }
import ./disruptions
import ./main { play }
import ./testing/changes { add_destination, publish_draft, set_season }
import ./testing/offices { TestOffice, published_office, small_office }
import ./testing/screens { visitor_tab }

test "a date has its year if that isn't the due date's" with scenarios, test_tabs {
  play(() => {
    TestOffice { pat, .. } = small_office()
    set_season(pat, christmas(Date { year: 2028, month: 1, day: 4 }))  // a Tuesday
    publish_draft(pat)
    expect visitor_tab().texts(css(".poster h3"))
      == ["Thursday December 30, 2027", "Monday January 3"]
  })
}

fn suspend_from(client: TestClient, leg_id: Str, first_day: Day) {
  client.send(Server.disruptions.add(leg_id, Disruption {
    ..disrupted(31, 31, :canceled),
    first_day,
  }))
}

test "a deadline that has moved into last year doesn't look like this year's"
    with scenarios, test_tabs {
  play(() => {
    TestOffice { ann, ferry, .. } = published_office()
    suspend_from(ann, ferry, Date { year: 2027, month: 1, day: 1 })
    expect ann.open_tab("/destinations").texts(css("td strong"))
      == ["Mon, Dec 28, 2026", "Mon, Dec 28, 2026", "Thu, Dec 23"]
  })
}

test "no screen leaves out a year that isn't the due date's" with scenarios, test_tabs {
  set_time_limit(5m)
  day = each(1, 10)  // Every deadline is in the old year, or only some are.
  days_out = each(1, 340, 365)
  play(() => {
    TestOffice { pat, ann, van, ferry, skerry } = published_office()
    set_season(pat, christmas(Date { year: 2028, month: 1, day }))
    publish_draft(pat)
    suspend_from(ann, ferry, december(31).plus_days(-days_out) else never)
    _ = add_destination(ann, "Reef", [ferry])
    tab = pat.open_tab("/transport/{van}")
    tab.type("Days it takes", "12")
    check_dates_read_as(2028, tab)
    for address in [
      "/",
      "/destinations",
      "/destinations/{skerry}",
      "/publish",
      "/history",
      "/history/editions/2",
    ] {
      tab.visit(address)
      check_dates_read_as(2028, tab)
    }
  })
}

// A date that has no year is taken to be in this one, and its weekday shows whether it is.
fn check_dates_read_as(year: Int, tab: BrowserTab) {
  text = tab.texts(css("main"))[0]
  shown = text.words().list()
  var dates = 0
  for i in 2..shown.size {
    weekday = Weekday.all.find_where(it => shown[i - 2].ends_with("{it.short},")) else continue
    month = time.month_names.find_where(name => name.first_bytes(3) == shown[i - 1]) else continue
    dates += 1

    // A period within one year only has that at its end.
    if shown.get(i + 1) is some(next)
        and (next == "through" or (next.size >= 4 and next.starts_with("202"))) {
      continue
    }

    day = shown[i].bytes.filter(c => c.is_digit()).utf8()?.to_int()
      else panic("a day follows its month")
    expect Date.of(year, month + 1, day)?.weekday() == weekday + 1
  }

  expect dates > 0
}
