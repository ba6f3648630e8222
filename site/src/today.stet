// The reader's own date, which moves on at midnight even if the page is left open.
import locale
import time

pub var date = read_clock()

fn read_clock() -> time.Date {
  now = Clock.now()
  locale.local_date(now) else time.date(now)
}

task follow_clock {
  loop {
    await sleep(1m)
    @date = read_clock()
  }
}
