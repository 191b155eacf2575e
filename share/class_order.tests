import ./classes { Class }
import ./testing/examples { december }

// The days are Economy's, Standard's and Express's, and 0 is no date.
fn named(days: [Int]) -> Text {
  lines = Class.all.map(class => {
    day = days[Int(class)]
    Line { id: "a", name: "a", class, date: if day == 0 { none } else { december(day) } }
  })

  out_of_order(lines).map(line => Text(line.class.name)).join(" ")
}

test "classes are out of order if a dearer one is earlier, or alone has no date" {
  for days in [[8, 14, 22], [14, 14, 14], [0, 14, 22], [0, 0, 0]] { expect named(days) == "" }
  expect named([8, 14, 13]) == "standard express"
  expect named([8, 0, 22]) == "economy standard"
  expect named([8, 14, 7]) == "economy standard express"
  expect named([8, 0, 0]) == "economy standard express"
}
