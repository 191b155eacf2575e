// Today's date where the reader is.
import locale
import time { Date }

pub var date = locale.local_date(Clock.now())

pub fn is_after(day: Date?) -> Bool { day is some(then) and @date is some(now) and then < now }

// A screen in the lobby stays on overnight, and mustn't go on pointing to yesterday's date.
task follow_the_clock {
  loop {
    is_nearly_midnight = locale.local_date(Clock.now() + 1m) != @date
    await sleep(if is_nearly_midnight { 1s } else { 1m })
    @date = locale.local_date(Clock.now())
  }
}
