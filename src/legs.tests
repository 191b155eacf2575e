import test_tabs { css }
import server/scenarios
import ./main { play }
import ./testing/changes { add_leg, set_days }
import ./testing/replies { leg_of }
import ./testing/staff { clerk }

test "a clerk adds a leg, changes it and removes it" with scenarios, test_tabs {
  play(() => {
    tab = clerk("ann").open_tab("/transport")
    tab.click("Add a leg")
    tab.type("Name", "Ferry")
    tab.type("Kind", "Sea")
    tab.type("Days it takes", "1")
    tab.click("Add")
    expect tab.is_visible("Choose at least one day.")
    for day in ["Friday", "Tuesday"] { tab.click(day) }
    tab.click("Add")
    expect tab.attribute(css("td .week"), "aria-label") == "Tue, Fri"
    expect tab.is_visible("Sea") and tab.is_visible("1 day")

    tab.click("Ferry")
    tab.type("Days it takes", "0")
    tab.click("Save the schedule")
    tab.click("Transport")
    expect tab.is_visible("Same day")

    tab.click("Ferry")
    tab.click("Remove this leg")
    tab.click("Remove")
    expect tab.address() == "/transport" and not tab.is_visible("Ferry")
  })
}

test "two legs can't have the same name, however it's typed" with scenarios {
  play(() => {
    ann = clerk("ann")
    _ = add_leg(ann, "Île ferry", [:monday], 1)
    expect add_leg(ann, " île FERRY", [:monday], 1) fails e
      and e.message == "Another leg already has that name."

    van = leg_of(ann, add_leg(ann, "Van", [:monday], 1))
    renaming = Edit.of(van.service, Service { ..van.service, name: "ÎLE FERRY" })
    expect ann.send(Server.legs.update(van.id, renaming)) fails e
      and e.message == "Another leg already has that name."
  })
}

test "a clerk doesn't overwrite another's change without being asked" with scenarios, test_tabs {
  play(() => {
    (ann, bo) = (clerk("ann"), clerk("bo"))
    ferry = add_leg(ann, "Ferry", [:monday], 1)
    as_it_was = leg_of(bo, ferry)
    tab = bo.open_tab("/transport/{ferry}")
    tab.type("Days it takes", "2")
    set_days(ann, ferry, 5)
    tab.click("Save the schedule")
    expect tab.is_visible("Keep mine") and leg_of(ann, ferry).service.days == 5

    stale = Edit.of(as_it_was.service, Service { ..as_it_was.service, days: 2 })
    expect bo.send(Server.legs.update(ferry, stale)) fails e and e.code == "changed_elsewhere"
    expect bo.send(Server.legs.remove(Seen.of(as_it_was))) fails e and e.code == "changed_elsewhere"
  })
}
