// The times of the week at which a person wants to hear.
import time { Date, DayNumber, TimeOfDay }
import zone { Zone }
import ./calendar { ZoneName, find_zone, load_zone, ms_per_day }

pub type Day = mon | tue | wed | thu | fri | sat | sun

pub type Times = List<TimeOfDay> where not it.is_empty(), "can't be empty"
pub type Days = List<Day> where not it.is_empty(), "can't be empty"

// Each of `times` on each of `days`, by the clocks and the calendar of `zone`.
pub data SetTimes { times: Times, days: Days, zone: ZoneName } where times.is_sorted()

// What a zone's clocks show, written as the moment at which UTC shows the same.
type Reading = Moment

// No zone's clocks are this far from UTC.
const beyond_any_offset = 192h

const last_day: DayNumber = time.max_millis / ms_per_day

pub fn SetTimes.new(times: Times, days: Days, zone: ZoneName) -> SetTimes {
  claim every each: TimeOfDay { result.times.has(each) == times.has(each) }
  claim every day: Day { result.days.has(day) == days.has(day) }

  var distinct = times.sorted()
  distinct.dedup()
  SetTimes { times: distinct, days: Day.all.filter(day => days.has(day)), zone }
}

// Whether a set time comes later than `after`, and no later than `by`.
pub spec fn SetTimes.has_come(self, after: Moment, by: Moment) -> Bool {
  opaque

  claim if result { after < by }

  place = find_zone(@zone) else return false
  any day: DayNumber {
    @is_on(day) and any each in @times {
      has_reached(place, reading_for(day, each), by)
        and not has_reached(place, reading_for(day, each), after)
    }
  }
}

// Returns when the first set time comes that's later than `after`.
pub fn SetTimes.next_after(self, after: Moment) -> Moment {
  claim after < result
  claim every by: Moment { @has_come(after, by) == (result <= by) }
  claim every later: Moment, by: Moment {
    if after <= later and @has_come(later, by) { result <= by }
  }

  place = load_zone(@zone)
  for day in time.date(reading_at(place, after)).day_number()..=last_day {
    invariant every earlier: DayNumber {
      if earlier < day and @is_on(earlier) {
        every each in @times { has_reached(place, reading_for(earlier, each), after) }
      }
    }

    if @is_on(day) and @first_to_come(place, day, after) is some(next) {
      return first_reaching(place, reading_for(day, next))
    }
  }

  panic("the calendar ends with the year 9999")
}

// The earliest of a day's times that hasn't come yet.
fn SetTimes.first_to_come(self, place: Zone, day: DayNumber, now: Moment) -> TimeOfDay? {
  claim if result is some(next) {
    @times.has(next) and not has_reached(place, reading_for(day, next), now)
  }

  claim every each in @times {
    has_reached(place, reading_for(day, each), now)
      or (result is some(next) and reading_for(day, next) <= reading_for(day, each))
  }

  prove every late in 0..@times.size {
    every early in 0..late {
      reading_for(day, @times[early]) <= reading_for(day, @times[late])
    }
  }

  shown = reading_at(place, now)
  passed = @times.partition_point(each => reading_for(day, each) <= shown)
  prove every at in 0..passed { has_reached(place, reading_for(day, @times[at]), now) }

  // If the clocks have gone back, a time that they don't show yet may have come already.
  @times[passed..].first_where(each => now < first_reaching(place, reading_for(day, each)))
}

fn SetTimes.is_on(self, day: DayNumber) -> Bool {
  @days.has(Day.all[Date.from_day_number(day).weekday() - 1])
}

fn reading_for(day: DayNumber, shown: TimeOfDay) -> Reading {
  Moment.from_ms(day * ms_per_day + shown.ms_since_midnight())
}

fn reading_at(place: Zone, at: Moment) -> Reading { at + 1s * place.offset_at(at).seconds }

// A time comes when the clocks first show it or jump past it. So one that daylight saving skips
// comes at the jump, and one that it repeats comes only once.
spec fn has_reached(place: Zone, wanted: Reading, by: Moment) -> Bool {
  any at: Moment { at <= by and wanted <= reading_at(place, at) }
}

fn first_reaching(place: Zone, wanted: Reading) -> Moment {
  require time.min_millis <= wanted.ms() <= time.max_millis
  claim wanted <= reading_at(place, result)
  claim every by: Moment { has_reached(place, wanted, by) == (result <= by) }

  var from = wanted - beyond_any_offset
  loop {
    invariant every at: Moment {
      if at < from { reading_at(place, at) < wanted }
    }

    unless_changed = max(from, wanted - 1s * place.offset_at(from).seconds)
    change = place.next_change(from) else return unless_changed
    if unless_changed < change { return unless_changed }
    from = change
  }
}
