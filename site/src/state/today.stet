// The date where the person is.
import locale
import time { Date }

pub var date = read_clock()

fn read_clock() -> Date { locale.local_date(Clock.now()) else time.date(Clock.now()) }

// `date` can be a minute behind, so call this before logging a day as today.
pub fn catch_up() { @date = read_clock() }

// A diary is often left open overnight.
task follow_clock {
  loop {
    await sleep(1m)
    catch_up()
  }
}

// Timers stand still while a device sleeps.
task follow_returns {
  loop {
    await Window.wait_for(["visibilitychange", "focus"])
    catch_up()
  }
}
