// The date where the person is.
import locale
import time { Date }

pub var date = read_clock()

fn read_clock() -> Date { locale.local_date(Clock.now()) else time.date(Clock.now()) }

// A diary is often left open overnight.
task follow_clock {
  loop {
    await sleep(1m)
    @date = read_clock()
  }
}
