import ./helpers { hours, utc }

test "quiet hours include their start, but not their end" {
  nap = hours("13:00", "14:00")
  expect not nap.covers(utc("2027-01-06T12:59:59.999999"))
  expect nap.covers(utc("2027-01-06T13:00:00"))
  expect nap.covers(utc("2027-01-06T13:59:59.999999"))
  expect not nap.covers(utc("2027-01-06T14:00:00"))
}

test "they can span midnight, and follow the person's own clock" {
  night = hours("22:00", "07:00", "Asia/Kolkata")
  expect not night.covers(utc("2027-01-06T16:29:59"))
  expect night.covers(utc("2027-01-06T16:30:00"))
  expect night.covers(utc("2027-01-07T01:29:59"))
  expect not night.covers(utc("2027-01-07T01:30:00"))
  expect night.next_boundary(utc("2027-01-06T12:00:00")) == utc("2027-01-06T16:30:00")
  expect night.next_boundary(utc("2027-01-06T16:30:00")) == utc("2027-01-07T01:30:00")
}

test "they follow daylight saving time, even far in the future" {
  night = hours("22:00", "07:00", "Europe/Berlin")
  year = each(2027, 2500)
  expect night.covers(utc("{year}-01-06T05:30:00"))
  expect not night.covers(utc("{year}-07-06T05:30:00"))
}

test "they end when the clocks jump over their end, and resume when the clocks go back" {
  night = hours("22:00", "02:30", "Europe/Berlin")
  expect night.covers(utc("2027-03-28T00:59:59"))
  expect not night.covers(utc("2027-03-28T01:00:00"))
  expect not night.covers(utc("2027-10-31T00:45:00"))
  expect night.covers(utc("2027-10-31T01:00:00"))
}

type Hour = Int where 0 <= it <= 23

test "nothing changes before the next boundary" (from: Hour, until: Hour, seconds: u16) {
  quiet = hours("{from.zero_pad(2)}:00", "{until.zero_pad(2)}:30", "Europe/Berlin")
  for evening in ["2027-03-27T18:00:00.000500", "2027-10-30T18:00:00"] {
    now = utc(evening) + Duration.from_seconds(seconds)
    boundary = quiet.next_boundary(now)
    expect now < boundary <= now + 24h
    var at = boundary - 1us
    while at > now {
      expect quiet.covers(at) == quiet.covers(now)
      at -= 15m
    }
  }
}
