// Today's date where the reader is.
import locale
import time { Date }

pub var date = locale.local_date(Clock.now())

pub fn is_after(day: Date?) -> Bool { day is some(then) and @date is some(now) and then < now }

// A screen in the lobby stays on overnight.
task follow_the_clock {
  loop {
    await sleep(1m)
    @date = locale.local_date(Clock.now())
  }
}
