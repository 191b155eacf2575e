import ./moves { Move }
import ./schedules { Destination, Plan, Schedules }
import ./testing/examples { closed_on, december }

fn older(number: Int, summary: Str) -> Candidate {
  Candidate { number, summary, author: "ann", moved: Set(), touched: none }
}

// The numbers of the changes that are listed when Holm's Express date has moved.
fn listed(changes: [Candidate]) -> List<Int> {
  holm = Destination { id: "holm", plan: Plan { name: "Holm", express: ["van"] } }
  schedules = Schedules { season: none, calendar: closed_on([]), legs: [], destinations: [holm] }
  move = Move { id: "holm", title: "Holm Express", class: :express, from: december(22), to: none }
  causes.of(move, changes, schedules).map(change => change.number)
}

test "an older change that added a class is a cause for that class alone" {
  changes = [
    counting_added(older(1, "Added Holm Economy"), [LineId { id: "holm", class: :economy }]),
    counting_added(older(2, "Added Holm Express"), [LineId { id: "holm", class: :express }]),
  ]
  expect listed(changes) == [2]
}

test "a date with no other cause gets the older changes that name it, or else all of them" {
  unrelated = Candidate { ..older(4, "Added Holm ferry"), touched: some([]) }
  unnamed = [older(1, "Loaded the sample office"), older(2, "Added Reef")]
  expect listed(copy unnamed + [older(3, "Added Holm"), copy unrelated]) == [3]
  expect listed(unnamed + [unrelated]) == [1, 2]
}
