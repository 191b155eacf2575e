import tasks
import server/scenarios { TestClient }
import ../share/calendar { december }
import ../share/deadlines { disrupted, relief }
import ./closed_days
import ./disruptions
import ./editions { proposal, public_lines }
import ./legs { add_leg, leg_of, set_days }
import ./main { play }
import ./office
import ./people { clerk, trainee }
import ./sample { published_sample }

// The day in December that the schedules now give for both islands.
fn islands_deadline(staff: TestClient) -> Int {
  [holm, skerries] = proposal(staff).poster.lines.filter(it => it.id is "holm" | "skerries")
    else panic("there are two islands")
  expect holm.date == skerries.date and holm.date?.month == 12
  holm.date?.day else never
}

fn too_late() -> List<Text> { public_lines().filter(line => line.ends_with("too_late")) }

fn changes_made(staff: TestClient) -> Int {
  staff.send(Server.history.page(none)).changes[0].number
}

test "a special departure doesn't open the counter" with scenarios {
  play(() => {
    pat = published_sample()
    pat.send(Server.specials.add("ferry", relief(23, 0)))
    expect islands_deadline(pat) == 23
    pat.send(Server.closed_days.add(december(23), "Flood"))
    expect islands_deadline(pat) == 22
  })
}

test "a slow special departure takes the usual one's place, until it's removed" with scenarios {
  play(() => {
    pat = published_sample()
    before = pat.send(Server.office.overview())
    pat.send(Server.specials.add("ferry", relief(21, 3)))
    expect too_late() == ["Great Holm 21 too_late", "Outer Skerries 21 too_late"]
    expect islands_deadline(pat) == 17
    pat.send(Server.specials.remove("ferry", Seen.of(relief(21, 3))))
    expect too_late().is_empty() and pat.send(Server.office.unpublished_count()) == 0
    expect pat.send(Server.office.overview()) == before
  })
}

test "a special departure keeps its own days when the usual ones change" with scenarios {
  play(() => {
    pat = published_sample()
    pat.send(Server.specials.add("ferry", relief(22, 1)))
    set_days(pat, "ferry", 2)
    expect leg_of(pat, "ferry").specials == [relief(22, 1)] and islands_deadline(pat) == 22
    pat.send(Server.specials.remove("ferry", Seen.of(relief(22, 1))))
    expect islands_deadline(pat) == 21
  })
}

test "a disruption that was recorded first still cancels or delays it" with scenarios {
  play(() => {
    pat = published_sample()
    pat.send(Server.disruptions.add("ferry", disrupted(22, 22, each(:canceled, :delayed(1)))))
    pat.send(Server.specials.add("ferry", relief(22, 1)))
    expect islands_deadline(pat) == 21
  })
}

test "a second on one date, bad days, a blank reason and a trainee are refused" with scenarios {
  play(() => {
    (pat, tim) = (published_sample(), trainee("tim"))
    pat.send(Server.specials.add("ferry", relief(22, 1)))
    pat.send(Server.specials.add("europe", relief(22, 1)))
    before = (pat.send(Server.office.overview()), changes_made(pat))

    for second in [relief(22, 1), relief(22, 2), Special { ..relief(22, 1), reason: "Hired" }] {
      expect pat.send(Server.specials.add("ferry", second)) fails e
        and e.message == "This leg already has a special departure on Wed, Dec 22, 2027."
    }

    for days in [-1, 366] {
      expect add_as_json(pat, 23, days, "Relief boat").contains("from 0 to 365")
    }

    expect add_as_json(pat, 23, 1, " ").contains("1 to 80 characters")
    expect tim.send(Server.specials.add("ferry", relief(23, 1))) fails e and e.kind is :forbidden
    expect tim.send(Server.specials.remove("ferry", Seen.of(relief(22, 1)))) fails e
      and e.kind is :forbidden
    expect (pat.send(Server.office.overview()), changes_made(pat)) == before

    expect add_as_json(pat, 23, 0, "Jet").status() == 200
    expect add_as_json(pat, 24, 365, "Raft").status() == 200
  })
}

// A Special that's out of range can't be built.
fn add_as_json(staff: TestClient, day: Int, days: Int, reason: Str) -> scenarios.Reply {
  special: Text = "\{\"date\": \"{december(day)}\", \"days\": {days}, \"reason\": \"{reason}\"}"
  staff.with_header("idempotency-key", "special-{day}-{days}")
    .post("/_calls/specials/add", "\{\"leg_id\": \"ferry\", \"special\": {special}}")
}

test "when two people add one for the same date at once, just one is saved" with scenarios {
  play(() => {
    staff = [published_sample(), clerk("ann")]
    replies = simulate(
      only: [],
      () => tasks.map_index(
        2,
        i => staff[i].post_call(Server.specials.add("ferry", relief(22, i))),
      ),
    )
    expect replies.count(reply => reply.contains("already has a special departure")) == 1
    winner = replies.find_where(reply => reply.status() == 200) else never
    expect leg_of(staff[0], "ferry").specials == [relief(22, winner)]
    expect changes_made(staff[0]) == 2
  })
}

test "nobody removes one that has replaced the one that they saw" with scenarios {
  play(() => {
    (pat, ann) = (published_sample(), clerk("ann"))
    removing = Server.specials.remove("ferry", Seen.of(relief(22, 1)))
    pat.send(Server.specials.add("ferry", relief(22, 1)))
    pat.send(removing)
    ann.send(removing)  // It has gone already, so this isn't in the history.
    pat.send(Server.specials.add("ferry", relief(22, 0)))
    expect ann.send(removing) fails e and e.code == "changed_elsewhere"
    expect leg_of(pat, "ferry").specials == [relief(22, 0)] and changes_made(pat) == 4
  })
}

test "a leg's special departures go with it, once whoever removes it has seen them" with scenarios {
  play(() => {
    ann = clerk("ann")
    sled = leg_of(ann, add_leg(ann, "Sled", [:monday], 1))
    ann.send(Server.specials.add(sled.id, relief(22, 1)))
    expect ann.send(Server.legs.remove(Seen.of(sled))) fails e and e.code == "changed_elsewhere"
    ann.send(Server.legs.remove(Seen.of(leg_of(ann, sled.id))))
    expect ann.send(Server.specials.add(sled.id, relief(23, 1))) fails e and e.kind is :not_found
    expect leg_of(ann, add_leg(ann, "Sled", [:monday], 1)).specials.is_empty()
  })
}
