import test_tabs { css }
import server/scenarios { anonymous }
import ../share/testing/examples { december }
import ./closed_days
import ./editions
import ./main { play }
import ./testing/changes { publish_draft, set_days }
import ./testing/offices { TestOffice, published_office }
import ./testing/staff { clerk, trainee }

test "the history says who changed what, and which dates it moved" with scenarios, test_tabs {
  play(() => {
    TestOffice { ann, ferry, .. } = published_office()
    set_days(ann, ferry, 4)
    set_days(ann, ferry, 4)  // This changes nothing, so it isn't listed.
    tab = trainee("tim").open_tab("/history")
    expect tab.texts(css(".changes strong"))[..2] == [
      "Changed Ferry (road, Tue/Fri, 1 day) to Ferry (road, Tue/Fri, 4 days)",
      "Added Holm (Van → Ferry)",
    ]
    expect tab.texts(css(".changes .author"))[0] == "ann"
    expect tab.texts(css(".moves .name")) == ["Holm", "Skerry"]
    expect tab.texts(css(".moves ins")) == ["Thu, Dec 16, 2027", "Thu, Dec 16, 2027"]
  })
}

test "the second page starts where the first one ends" with scenarios, test_tabs {
  play(() => {
    ann = clerk("ann")
    for day in 1..=31 { ann.send(Server.closed_days.add(december(day), "Works")) }
    tab = ann.open_tab("/history")
    expect tab.texts(css(".changes strong")).last() == "Closed Thu, Dec 2, 2027 (Works)"
    tab.click("Older changes")
    expect tab.texts(css(".changes strong")) == ["Closed Wed, Dec 1, 2027 (Works)"]
  })
}

test "staff can read an earlier edition as it was, and visitors can't" with scenarios, test_tabs {
  play(() => {
    TestOffice { pat, ann, ferry, .. } = published_office()
    set_days(ann, ferry, 4)
    publish_draft(pat)
    tab = ann.open_tab("/history")
    expect tab.texts(css(".editions a")) == ["Edition 2: Christmas", "Edition 1: Christmas"]
    tab.click("Edition 1: Christmas")
    expect tab.texts(css(".poster h3")) == ["Monday December 20", "Thursday December 23"]
    expect anonymous().send(Server.editions.archived(1)) fails e and e.kind is :signed_out
  })
}
