// The server doesn't know a caller's time zone, so it accepts any date that is today somewhere. The
// page holds people to their own.
import calls
import time

pub fn check_next_call(day: time.Date, now: Moment) {
  if day < time.date(now - 12h) {
    fail calls.invalid("That day has already passed.", field: "next_call")
  }

  // A mistyped year would mean that the call never came due.
  if time.days_between(time.date(now), day) > 366 {
    fail calls.invalid("Choose a day within the next year.", field: "next_call")
  }
}

// The first call is on bid day, so a mistyped year would hide that too.
pub fn check_bid_date(day: time.Date, now: Moment) {
  if time.days_between(time.date(now + 14h), day) > 730 {
    fail calls.invalid("Choose a day within the next 730 days.", field: "bid_date")
  }
}

pub fn check_order_date(day: time.Date, now: Moment) {
  if day > time.date(now + 14h) {
    fail calls.invalid("An order can't be dated in the future.", field: "date")
  }
}
