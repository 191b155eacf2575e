import calls { Seen }
import server/access_test { Customer }
import server/scenarios { TestClient, anonymous }
import server/two_worlds
import ./account { joined, signed_in }
import ./destinations { add_destination }
import ./legs { add_leg, leg_of, set_days }
import ./main { play }
import ./people { invited }

// This fails if a user can see or change what's another's, or use what's only for staff. It finds
// each export by itself, so only what's meant to be shared is listed here.
test "each route keeps users apart" with scenarios {
  set_time_limit(5m)
  access_test.run(play, set_up_users, [
    :shared("/_calls/account/join"),
    :shared("/_calls/reset/*"),
    :shared("/_calls/editions/current"),
    :shared("/_calls/history/*"),
    :shared("/_calls/office/*"),
  ])
}

// The test above lets a `:shared` route send anything. This one plays a scene twice, changing only
// a secret, and fails if any route then sends an outsider something different. Copy it for each
// thing that your app hides, such as a private title or a bid.
test "only staff can tell what a member's email address is" with scenarios {
  set_time_limit(5m)
  two_worlds.run(play, worlds => {
    (admin, (bo, _)) = (signed_in("admin"), invited("bo"))
    _ = worlds.secretly_either(
      owner: admin,
      outsiders: [bo, anonymous()],
      () => admin.post_call(Server.people.invite("Ann", "ann@example.com", :trainee)),
      () => admin.post_call(Server.people.invite("Ann", "amy@example.com", :trainee)),
    )
  })
}

// List what a lower role may use after `except`, so that a route that's added later is refused too.
const only_for_postmasters = """
  /_calls/people/* except /_calls/people/list /_calls/people/invite /_calls/people/withdraw
  /_calls/people/set_disabled
  """

// This is called for each of two users, on one server. If the test can't make an export work, it
// prints a line to add here, and a release waits for that.
fn set_up_users(name: Str) -> Customer {
  (user, signed_out, admin) = (joined(name), joined("old-{name}"), signed_in("admin"))
  expect signed_out.post("/_calls/sign_out", "").status() == 204
  ((a_clerk, _), (leaver, leaver_id)) =
    (invited("clerk-{name}", :clerk), invited("left-{name}", :clerk))
  keep_schedules(a_clerk, name)
  Customer {
    people: [user],
    staff: [copy admin, copy a_clerk],  // They may see every user's data.
    staff_only: [
      "/_calls/people/*", "/_calls/closed_days/*", "/_calls/legs/*", "/_calls/sample/*",
      "/_calls/editions/publish", "/_calls/disruptions/*", "/_calls/destinations/*",
      "/_calls/season/*",
    ],
    refused: [
      (signed_out, "/_calls/account/my_role"),
      (copy a_clerk, "/_calls/season/*"),
      (copy a_clerk, "/_calls/sample/*"),
      (copy a_clerk, "/_calls/editions/publish"),
      (a_clerk, only_for_postmasters),
    ],
    leavers: [(leaver, admin.new_call(Server.people.set_disabled(leaver_id, true)))],
  }
}

// Shows the test the calls that it can't make up, since their arguments have to agree.
fn keep_schedules(a_clerk: TestClient, name: Str) {
  van = add_leg(a_clerk, "Van {name}", [:monday], 1)
  ferry = add_leg(a_clerk, "Ferry {name}", [:monday, :friday], 1)
  set_days(a_clerk, ferry, 2)
  _ = add_destination(a_clerk, "Isle {name}", [van, ferry])
  _ = add_leg(a_clerk, "Unused {name}", [:monday], 1)
  sled = add_leg(a_clerk, "Sled {name}", [:monday], 1)
  a_clerk.send(Server.legs.remove(Seen.of(leg_of(a_clerk, sled))))
}
