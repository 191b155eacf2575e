// Finds where paying more would leave a visitor less time to post.
import ./schedules { Line }

// Whether `dearer` is out of order with `cheaper`.
fn is_worse(dearer: Line, cheaper: Line) -> Bool {
  if dearer.id != cheaper.id or not cheaper.class.is_cheaper_than(dearer.class) { return false }
  cheap_date = cheaper.date else return false
  dear_date = dearer.date else return true
  dear_date.day_number() < cheap_date.day_number()
}

// Gives both lines of each pair that's out of order.
pub fn out_of_order(lines: [Line]) -> List<Line> {
  claim every line in result { lines.has(line) }
  claim every line in lines {
    result.has(line) == any other in lines { clashes(line, other) or clashes(other, line) }
  }

  lines.filter(line => lines.any(other => is_worse(line, other) or is_worse(other, line)))
}

// Whether there's a day that's in time by a destination's cheaper class, and not by its dearer one.
spec fn clashes(cheaper: Line, dearer: Line) -> Bool {
  cheaper.id == dearer.id
    and cheaper.class.is_cheaper_than(dearer.class)
    and cheaper.date is some(day)
    and not (dearer.date is some(last) and day.day_number() <= last.day_number())
}
