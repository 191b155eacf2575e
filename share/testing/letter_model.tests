// A plain model of how a letter travels, and generated legs to try it on. It shares no sums with
// the code that it checks.
import time { Date }
import ../calendar { Weekday, Weekdays }
import ../transport { Leg }
import ./examples { disrupted, leg, relief }

pub type Small = Int where 0 <= it <= 6
pub type DayOfMonth = Int where 1 <= it <= 31

pub data DrawnLeg {
  departs: Weekdays,
  days: Small,
  disruptions: List<(DayOfMonth, Small, Small)>,
  specials: List<(DayOfMonth, Small)>,
}

pub fn DrawnLeg.leg(self) -> Leg {
  disruptions = @disruptions.map(((first, length, delay)) => {
    disrupted(
      first,
      min(31, Int(first) + length),
      if delay < 3 { :canceled } else { :delayed(delay - 2) },
    )
  })

  var drawn = leg(@departs, @days, disruptions)
  for (day, days) in @specials { drawn = drawn.with_special(relief(day, days)) }
  drawn
}

// Follows a letter forward by calendar dates.
pub fn model_arrives(route: [Leg], posted: Date, due: Date) -> Bool {
  var ready = posted
  for stage in route {
    ready =
      ready.through(due).filter_map(date => model_arrival(stage, date)).min() else return false
  }

  ready <= due
}

pub fn model_arrival(stage: Leg, date: Date) -> Date? {
  var days: Int = stage.service.days
  if stage.specials.last_where(it => it.date == date) is some(special) {
    days = special.days
  } else if not stage.service.departs.has(Weekday.all[date.weekday() - 1]) {
    return none
  }

  for disruption in stage.disruptions.filter(it => it.first_day <= date <= it.last_day) {
    :delayed(more) = disruption.effect else return none
    days += more
  }

  date.plus_days(days)
}
