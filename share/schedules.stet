// Everything that the clerks record.
import ./calendar { Calendar }
import ./transport { Leg }

pub data Schedules { calendar: Calendar, legs: List<Leg> }

pub fn Schedules.leg(self, id: Str) -> Leg? { @legs.first_where(leg => leg.id == id) }
