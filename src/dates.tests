fn moment(text: Str) -> Moment { time.parse(text) else panic("that's a time") }

test "a date is accepted while it's today anywhere" {
  day = time.Date { year: 2027, month: 3, day: 1 }
  check_next_call(day, moment("2027-03-02T11:59:00Z"))
  expect check_next_call(day, moment("2027-03-02T12:00:00Z")) fails _
  expect check_next_call(day, moment("2026-02-01T12:00:00Z")) fails _
  check_order_date(day, moment("2027-02-28T10:00:00Z"))
  expect check_order_date(day, moment("2027-02-28T09:59:00Z")) fails _
}

test "a bid date is accepted once it's within 730 days anywhere" {
  day = time.Date { year: 2029, month: 2, day: 28 }  // 730 days after March 1, 2027
  check_bid_date(day, moment("2027-02-28T10:00:00Z"))
  expect check_bid_date(day, moment("2027-02-28T09:59:00Z")) fails _
  check_bid_date(day, moment("2040-01-01T00:00:00Z"))
}
