// Everything that the clerks record.
import ./calendar { Calendar }

pub data Schedules { calendar: Calendar }
