import calls { Edit, Seen }
import server/access_test { Customer }
import server/scenarios { Reply, TestClient, anonymous }
import server/two_worlds
import ../share/calendar { ClosedDay, Weekday, monday_to_saturday }
import ../share/classes { Class }
import ../share/schedules { Destination, Plan, Season }
import ../share/testing/examples { christmas, december, disrupted, relief }
import ../share/transport { Disruption, Leg, Mode, Service }
import ./closed_days
import ./destinations
import ./disruptions
import ./editions
import ./history
import ./legs
import ./main { play }
import ./office
import ./people
import ./sample
import ./specials
import ./testing/changes { add_destination, add_leg, set_days, set_route, set_season }
import ./testing/offices { TestOffice, published_office, small_office }
import ./testing/replies { destination_of, leg_of, proposal, unpublished }
import ./testing/staff { invited, signed_in, trainee }

// This fails if a user can see or change what's another's, or use what's only for staff. It finds
// each export by itself, so only what's meant to be shared is listed here.
test "each route keeps users apart" with scenarios {
  set_time_limit(5m)
  access_test.run(play, set_up_users, [
    :shared("/_calls/account/join"),
    :shared("/_calls/reset/*"),
    :shared("/_calls/editions/current"),
    :shared("/_calls/editions/list"),
    :shared("/_calls/editions/archived"),
    :shared("/_calls/history/*"),
    :shared("/_calls/office/*"),
  ])
}

// The test above lets a `:shared` route send anything. This one plays a scene twice, changing only
// a secret, and fails if any route then sends an outsider something different.
test "only staff can tell what a member's email address is" with scenarios {
  set_time_limit(5m)
  two_worlds.run(play, worlds => {
    TestOffice { ferry, skerry, .. } = small_office()
    (admin, (bo, _)) = (signed_in("admin"), invited("bo"))
    _ = worlds.secretly_either(
      owner: admin,
      outsiders: [bo, anonymous()],
      () => admin.post_call(Server.people.invite("Ann", "ann@example.com", :trainee)),
      () => admin.post_call(Server.people.invite("Ann", "amy@example.com", :trainee)),
    )

    // The test can't make up these calls by itself.
    plan = destination_of(bo, skerry).plan
    renaming = Edit.of(plan, Plan { ..plan, name: "ann@example.com" })
    for outsider in [bo, anonymous()] {
      _ = outsider.post_call(Server.destinations.update(skerry, renaming))
      _ = outsider.post_call(Server.destinations.remove(Seen.of(destination_of(bo, skerry))))
      _ = outsider.post_call(Server.editions.publish(Seen.of(proposal(bo)), "ann@example.com"))
      _ = outsider.post_call(Server.legs.remove(Seen.of(leg_of(bo, ferry))))
      _ = outsider.post_call(Server.sample.load())
    }
  })
}

test "a visitor learns nothing of a disruption but that a date is too late" with scenarios {
  set_time_limit(5m)
  two_worlds.run(play, worlds => {
    TestOffice { ann, ferry, .. } = published_office()
    strike = Disruption { ..disrupted(1, 21, :delayed(20)), reason: "Strike" }
    _ = worlds.secretly_either(
      owner: ann,
      outsiders: [anonymous()],
      () => ann.post_call(Server.disruptions.add(ferry, disrupted(21, 21, :canceled))),
      () => ann.post_call(Server.disruptions.add(ferry, strike)),
    )
  })
}

test "a visitor can't tell that anything has changed, if every published date still holds"
    with scenarios {
  set_time_limit(5m)
  two_worlds.run(play, worlds => {
    TestOffice { pat, ann, van, ferry, skerry } = published_office()
    _ = worlds.secretly(owner: ann, outsiders: [anonymous()], () => {
      set_season(pat, Season { ..christmas(december(31)), holiday: "New Year" })
      set_days(ann, van, 0)
      ann.send(Server.disruptions.add(ferry, disrupted(17, 17, :delayed(20))))  // It's held back.
      ann.send(Server.specials.add(ferry, relief(22, 1)))
      set_route(ann, skerry, :express, [van])
      plan = destination_of(ann, skerry).plan
      _ = add_destination(ann, "Pole", [add_leg(ann, "Sled", [:monday], 1)])
      _ = ann.send(Server.destinations.update(skerry, Edit.of(plan, Plan { ..plan, name: "Reef" })))
      ann.post_call(Server.closed_days.add(december(1), "Funeral"))
    })
  })
}

test "a visitor can't read the back office" with scenarios {
  play(() => {
    expect anonymous().send(Server.office.overview()) fails e and e.kind is :signed_out
    expect unpublished(anonymous()) fails e and e.kind is :signed_out
    expect anonymous().send(Server.history.page(none)) fails e and e.kind is :signed_out
    expect anonymous().send(Server.history.causes()) fails e and e.kind is :signed_out
    expect anonymous().send(Server.editions.list()) fails e and e.kind is :signed_out
  })
}

test "a trainee or a stranger who calls the server directly changes nothing" with scenarios {
  play(() => {
    TestOffice { ann, ferry, skerry, .. } = published_office()
    tim = trainee("tim")
    before = ann.send(Server.office.overview())
    destination = before.schedules.destination(skerry) else never
    expect try_each_change(tim, leg_of(ann, ferry), destination).all(reply => reply.status() == 403)
    expect try_each_change(anonymous(), leg_of(ann, ferry), destination)
      .all(reply => reply.status() == 401)
    expect ann.send(Server.office.overview()) == before
  })
}

fn try_each_change(caller: TestClient, leg: Leg, destination: Destination) -> List<Reply> {
  service = Service { ..leg.service, name: "Other" }
  plan = Plan { ..destination.plan, name: "Other" }
  [
    caller.post_call(Server.closed_days.add(december(1), "Party")),
    caller.post_call(Server.closed_days.remove(Seen.of(ClosedDay {
      date: december(1),
      reason: "Party",
    }))),
    caller.post_call(
      Server.closed_days.set_open_weekdays(Edit.of(monday_to_saturday, service.departs))
    ),
    caller.post_call(Server.legs.add(service)),
    caller.post_call(Server.legs.update(leg.id, Edit.of(leg.service, service))),
    caller.post_call(Server.legs.remove(Seen.of(leg))),
    caller.post_call(Server.disruptions.add(leg.id, disrupted(1, 2, :canceled))),
    caller.post_call(Server.disruptions.remove(leg.id, disrupted(1, 2, :canceled))),
    caller.post_call(Server.specials.add(leg.id, relief(22, 1))),
    caller.post_call(Server.specials.remove(leg.id, Seen.of(relief(22, 1)))),
    caller.post_call(Server.destinations.add(plan)),
    caller.post_call(Server.destinations.update(destination.id, Edit.of(destination.plan, plan))),
    caller.post_call(Server.destinations.remove(Seen.of(destination))),
  ]
}

// What a clerk may use comes after `except`, so a route that's added later has to refuse them too.
const only_for_postmasters = """
  /_calls/people/* except /_calls/people/list /_calls/people/invite /_calls/people/withdraw
  /_calls/people/set_disabled
  """

// This is called for each of two users, on one server. If the test can't make an export work, it
// prints a line to add here, and a release waits for that.
fn set_up_users(name: Str) -> Customer {
  (user, signed_out, admin) = (trainee(name), trainee("old-{name}"), signed_in("admin"))
  expect signed_out.post("/_calls/sign_out", "").status() == 204
  ((a_clerk, _), (leaver, leaver_id)) =
    (invited("clerk-{name}", :clerk), invited("left-{name}", :clerk))
  keep_schedules(a_clerk, name)
  Customer {
    people: [user],
    staff: [copy admin, copy a_clerk],  // They may see every user's data.
    staff_only: [
      "/_calls/people/*", "/_calls/closed_days/*", "/_calls/legs/*", "/_calls/sample/*",
      "/_calls/editions/publish", "/_calls/disruptions/*", "/_calls/destinations/*",
      "/_calls/season/*", "/_calls/specials/*",
    ],
    refused: [
      (signed_out, "/_calls/account/my_role"),
      (copy a_clerk, "/_calls/season/*"),
      (copy a_clerk, "/_calls/sample/*"),
      (copy a_clerk, "/_calls/editions/publish"),
      (a_clerk, only_for_postmasters),
    ],
    leavers: [(leaver, admin.new_call(Server.people.set_disabled(leaver_id, true)))],
  }
}

// Shows the test the calls that it can't make up, since their arguments have to agree.
fn keep_schedules(a_clerk: TestClient, name: Str) {
  van = add_leg(a_clerk, "Van {name}", [:monday], 1)
  ferry = add_leg(a_clerk, "Ferry {name}", [:monday, :friday], 1)
  set_days(a_clerk, ferry, 2)
  isle = add_destination(a_clerk, "Isle {name}", [van, ferry])
  for class in Class.all { set_route(a_clerk, isle, class, [ferry]) }

  // The test removes the first leg that it's shown, so that one is on no route.
  airship = add_leg(a_clerk, "Airship {name}", [:monday], 1)
  for at, day in Weekday.all {
    service = leg_of(a_clerk, airship).service
    changed = Service { ..service, mode: Mode.all[at % Mode.all.size], departs: [day] }
    _ = a_clerk.send(Server.legs.update(airship, Edit.of(service, changed)))
  }

  sled = add_leg(a_clerk, "Sled {name}", [:monday], 1)
  a_clerk.send(Server.legs.remove(Seen.of(leg_of(a_clerk, sled))))
}
