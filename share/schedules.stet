// Everything that the deadlines are worked out from.
import json { Json }
import ./calendar { Calendar, Day, Label }
import ./transport { Leg }

pub data Season { office: Label, holiday: Label, arrive_by: Day }

// All of a season is on the poster, and the postmaster sets all of it.
pub Season is Json

// There's no season until the postmaster has set one.
pub data Schedules { season: Season?, calendar: Calendar, legs: List<Leg> }

pub fn Schedules.leg(self, id: Str) -> Leg? { @legs.first_where(leg => leg.id == id) }
