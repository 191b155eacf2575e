import ./deadlines { ready_by }
import ./testing/examples { december, disrupted, leg }
import ./testing/letter_model { DayOfMonth, DrawnLeg }

fn day(of_december: Int) -> Int { december(of_december).day_number() }

test "mail waits for a later departure if that arrives sooner" {
  [hop] = follow([leg([:tuesday], 1, [disrupted(1, 20, :delayed(30))])], day(13))
    else panic("there's one leg")
  expect (hop.ready, hop.departs, hop.arrives) == (day(13), day(21), day(22))
}

test "a journey ends in time just if working backward says that it will" (
  drawn: List<DrawnLeg>,
  posted: DayOfMonth,
) {
  route = drawn[..min(drawn.size, 3)].map(it => it.leg())
  arrival = follow(route, day(posted)).last()?.arrives else day(posted)
  in_time = ready_by(route, day(1), day(24)) is some(last) and day(posted) <= last
  expect (arrival <= day(24)) == in_time
}
