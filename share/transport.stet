// A leg is one stage of the mail's journey. Many destinations may share it.
import ./calendar { Day, Label, Weekdays, weekday_of }

pub table Mode | title: Str {
  road         | "Road"
  rail         | "Rail"
  sea          | "Sea"
  air          | "Air"
  sorting      | "Sorting"
  delivery     | "Delivery"
}

pub type TransitDays = Int where 0 <= it <= 365, "Enter a number of days from 0 to 365."
pub type DelayDays = Int where 1 <= it <= 365, "Enter a number of days from 1 to 365."

// How a leg runs when nothing is wrong. One that takes 0 days arrives on the day that it departs.
pub data Service { name: Label, mode: Mode, departs: Weekdays, days: TransitDays }

pub type Effect = canceled | delayed(DelayDays)

// A disruption affects the departures from its first day through its last.
pub data Disruption { first_day: Day, last_day: Day, effect: Effect, reason: Label }
  where first_day <= last_day, "The last day can't be before the first."

// A departure on one date alone. It takes the place of any usual one that day.
pub data Special { key date: Day, days: TransitDays, reason: Label }

pub type Specials = List<Special>
  where are_in_date_order(it), "Special departures go earliest first, with one a day at most."

fn are_in_date_order(specials: [Special]) -> Bool {
  claim result == every i in 0..specials.size {
    every j in 0..i {
      specials[j].date.day_number() < specials[i].date.day_number()
    }
  }

  for i in 1..specials.size {
    if specials[i - 1].date.day_number() >= specials[i].date.day_number() { return false }
  }

  true
}

pub data Leg {
  key id: Text,
  service: Service,
  disruptions: List<Disruption>,
  specials: Specials = [],
}

// Whether the leg has a disruption with the same dates and effect, whatever its reason.
pub fn Leg.has_recorded(self, disruption: Disruption) -> Bool {
  Disruption { first_day, last_day, effect, .. } = disruption
  @disruptions.any(
    it => it.first_day == first_day and it.last_day == last_day and it.effect == effect
  )
}

// The leg as it would be if this were recorded. A repeat is refused, so it changes nothing.
// Disruptions go by their first days, and then in the order that they were recorded.
pub fn Leg.with_disruption(self, disruption: Disruption) -> Leg {
  claim result == Leg { ..self, disruptions: result.disruptions }
  claim if @has_recorded(disruption) {
    result == self
  } else {
    is_permutation(result.disruptions, @disruptions + [disruption])
  }

  if @has_recorded(disruption) { return self }
  var leg = copy self
  leg.disruptions.push(disruption)
  leg.disruptions.sort_by(it => it.first_day)
  leg
}

pub fn Leg.special_on(self, day: Int) -> read Special? {
  @specials.first_where(it => it.date.day_number() == day)
}

// The leg as it would be if this were added. A second on one date is refused, so it changes
// nothing.
pub fn Leg.with_special(self, special: Special) -> Leg {
  claim result == Leg { ..self, specials: result.specials }
  claim if @specials.any(it => it.date == special.date) {
    result == self
  } else {
    is_permutation(result.specials, @specials + [special])
  }

  // Removing it again gives back the same leg, and so the same deadlines.
  claim if not @specials.has(special) { result.without_special(special) == self }

  day = special.date.day_number()
  if @special_on(day) is not none { return self }
  var specials: List<Special> = @specials
  specials.insert(
    @specials.find_where(it => it.date.day_number() > day) else @specials.size,
    special,
  )
  Leg { ..self, specials }
}

pub fn Leg.without_special(self, special: Special) -> Leg {
  Leg { ..self, specials: @specials.filter(other => other != special) }
}

fn Disruption.covers(self, day: Int) -> Bool {
  @first_day.day_number() <= day <= @last_day.day_number()
}

fn Disruption.delay_on(self, day: Int) -> TransitDays {
  spec applies = @first_day.day_number() <= day <= @last_day.day_number()
  claim if applies and @effect is :delayed(days) { result == days } else { result == 0 }

  if @effect is :delayed(days) and @covers(day) { days } else { 0 }
}

pub fn Leg.is_scheduled_on(self, day: Int) -> Bool {
  @service.departs.has(weekday_of(day)) or @special_on(day) is not none
}

// The days that this day's departure takes if it isn't delayed.
pub fn Leg.days_on(self, day: Int) -> TransitDays {
  claim every it in @specials {
    if it.date.day_number() == day { result == it.days }
  }

  claim if @specials.all(it => it.date.day_number() != day) { result == @service.days }

  @special_on(day)?.days else @service.days
}

pub fn Leg.departs_on(self, day: Int) -> Bool {
  spec is_canceled = any it in @disruptions {
    it.effect is :canceled and it.first_day.day_number() <= day <= it.last_day.day_number()
  }

  spec is_special = any it in @specials { it.date.day_number() == day }
  claim result == ((@service.departs.has(weekday_of(day)) or is_special) and not is_canceled)

  @is_scheduled_on(day) and not @disruptions.any(it => it.effect is :canceled and it.covers(day))
}

// Delays that overlap add up, which errs toward an early deadline.
pub fn Leg.delay_on(self, day: Int) -> Int { @disruptions.sum(it => Int(it.delay_on(day))) }

// Claims use this in place of `arrival`, since its sum can't overflow.
pub spec fn arrival_of(leg: Leg, departure: Int) -> Int {
  claim result >= departure

  departure + leg.days_on(departure) + leg.disruptions.sum(it => Int(it.delay_on(departure)))
}

pub fn Leg.arrival(self, departure: Int) -> Int {
  claim result == arrival_of(self, departure)

  departure + @days_on(departure) + @delay_on(departure)
}

// A special departure promises nothing on another day, and spoils nothing there either. On its own
// day it runs unless it's canceled, and takes its own days plus any delay.
pub proof fn special_runs_on_its_date_alone(leg: Leg, special: Special, day: Int) {
  spec after = leg.with_special(special)
  spec is_canceled = any it in leg.disruptions { it.effect is :canceled and it.covers(day) }

  require leg.specials.all(it => it.date != special.date)

  claim if day == special.date.day_number() {
    after.departs_on(day) != is_canceled
      and arrival_of(after, day)
        == day + special.days + leg.disruptions.sum(it => Int(it.delay_on(day)))
  } else {
    after.departs_on(day) == leg.departs_on(day) and arrival_of(after, day) == arrival_of(leg, day)
  }
}
