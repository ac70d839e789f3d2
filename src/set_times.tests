import random
import ./helpers { set_times, utc }

fn SetTimes.next(self, after: Str) -> Text { copy "{@next_after(utc(after))}"[..19] }

test "the next time is by the zone's clocks, and one that's just come doesn't count" {
  twice = set_times(["18:00", "08:00", "18:00"], zone: "Europe/Berlin")
  expect twice.next("2027-01-06T06:59:59.999999") == "2027-01-06T07:00:00"
  expect twice.next("2027-01-06T07:00:00") == "2027-01-06T17:00:00"
  expect twice.next("2027-01-06T17:00:00") == "2027-01-07T07:00:00"
  expect twice.next("2500-07-06T17:00:00") == "2500-07-07T06:00:00"
}

test "days are by the zone's calendar" {
  // 6 January 2027 is a Wednesday.
  east = set_times(["08:00"], [:fri, :mon, :fri], "Pacific/Auckland")
  expect east.next("2027-01-06T12:00:00") == "2027-01-07T19:00:00"
  expect east.next("2027-01-07T19:00:00") == "2027-01-10T19:00:00"

  west = set_times(["20:00"], [:tue], "America/Los_Angeles")
  expect west.next("2027-01-06T03:00:00") == "2027-01-06T04:00:00"
  expect west.next("2027-01-06T04:00:00") == "2027-01-13T04:00:00"
}

test "a time that's skipped comes when the clocks jump" {
  night = set_times(["02:10", "02:30"], zone: "Europe/Berlin")
  expect night.next("2027-03-28T00:59:59") == "2027-03-28T01:00:00"
  expect night.next("2027-03-28T01:00:00") == "2027-03-29T00:10:00"

  // These clocks jump from Saturday into Sunday, and those skipped a whole Friday.
  expect set_times(["23:30"], [:sat], "America/Nuuk").next("2027-03-27T12:00:00")
    == "2027-03-28T01:00:00"
  expect set_times(["08:00"], [:fri], "Pacific/Apia").next("2011-12-28T00:00:00")
    == "2011-12-30T10:00:00"
}

test "a time that's repeated comes only the first time" {
  night = set_times(["02:30"], zone: "Europe/Berlin")
  expect night.next("2027-10-31T00:00:00") == "2027-10-31T00:30:00"
  expect night.next("2027-10-31T{each("00:30", "01:00", "01:15")}:00") == "2027-11-01T01:30:00"
}

// A slow model, which watches the clocks a quarter of an hour at a time.
fn watch_for(times: [Text], days: [Day], place: Zone, after: Moment) -> Moment {
  var at = after.round_down(15m) - 3h
  var latest = place.to_local(at)
  loop {
    at += 15m
    shown = place.to_local(at)
    while (latest.date, latest.time) < (shown.date, shown.time) {
      latest = latest.plus(15m) else panic("it's before the year 9999")
      is_set = days.has(Day.all[latest.date.weekday() - 1]) and times.has("{latest.time}"[..5])
      if is_set and at > after { return at }
    }
  }
}

test "the next time is the one that watching the clocks finds" (seed: u64) {
  var rng = random.new(seed)
  for name in ["Europe/Berlin", "America/Nuuk", "America/Santiago", "Australia/Lord_Howe"] {
    zone_name = ZoneName.of(name) else panic("not a zone")
    place = load_zone(zone_name)
    change = place.next_change(utc("2027-01-01T00:00:00") + 24h * rng.below(3000))
    after = (change else panic("it has daylight saving time")) + 5m * (rng.below(80) - 50)

    // The clocks change between 22:00 and 04:00.
    times = List.filled_by(
      1 + rng.below(4),
      _ => "{((22 + rng.below(6)) % 24).zero_pad(2)}:{(15 * rng.below(4)).zero_pad(2)}",
    )
    days = List.filled_by(1 + rng.below(12), _ => Day.all[rng.below(7)])
    expect set_times(times, days, zone_name).next_after(after)
      == watch_for(times, days, place, after)
  }
}
