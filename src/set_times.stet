// The times of the week at which a person wants to hear.
import time { Date, DayNumber, TimeOfDay }
import zone { Zone }
import ./quiet { ZoneName, load_zone }

pub type Day = mon | tue | wed | thu | fri | sat | sun

pub type Times = List<TimeOfDay> where not it.is_empty(), "can't be empty"
pub type Days = List<Day> where not it.is_empty(), "can't be empty"

// Each of `times` on each of `days`, by the clocks and the calendar of `zone`.
pub data SetTimes { times: Times, days: Days, zone: ZoneName } where times.is_sorted()

// What a zone's clocks show, written as the moment at which UTC shows the same.
type Reading = Moment

// No zone's clocks are this far from UTC.
const beyond_any_offset = 192h

const last_day: DayNumber = time.max_millis / 86_400_000

pub fn SetTimes.new(times: Times, days: Days, zone: ZoneName) -> SetTimes {
  var distinct = times.sorted()
  distinct.dedup()
  SetTimes { times: distinct, days: Day.all.filter(day => days.has(day)), zone }
}

// Whether a set time comes later than `after`, and no later than `by`.
pub spec fn SetTimes.has_come(self, after: Moment, by: Moment) -> Bool {
  place = load_zone(@zone)
  any day: DayNumber {
    @is_on(day) and any each in @times {
      has_reached(place, reading_for(day, each), by)
        and not has_reached(place, reading_for(day, each), after)
    }
  }
}

// Returns when the first set time comes that's later than `after`.
pub fn SetTimes.next_after(self, after: Moment) -> Moment {
  claim after < result
  claim every by: Moment { @has_come(after, by) == (result <= by) }

  place = load_zone(@zone)
  shown = reading_at(place, after)
  for day in time.date(shown).day_number()..=last_day {
    if not @is_on(day) { continue }
    passed = @times.partition_point(each => reading_for(day, each) <= shown)
    for each in @times[passed..] {
      // If the clocks have gone back, a time that they don't show yet may have come already.
      comes = first_reaching(place, reading_for(day, each))
      if after < comes { return comes }
    }
  }

  panic("the calendar ends with the year 9999")
}

// Day 0 was a Thursday.
fn SetTimes.is_on(self, day: DayNumber) -> Bool { @days.has(Day.all[(day + 3).floor_mod(7)]) }

fn reading_for(day: DayNumber, shown: TimeOfDay) -> Reading {
  Moment.from_ms(day * 86_400_000 + shown.ms_since_midnight())
}

fn reading_at(place: Zone, at: Moment) -> Reading { at + 1s * place.offset_at(at).seconds }

// A time comes when the clocks first show it or jump past it. So one that daylight saving skips
// comes at the jump, and one that it repeats comes only once.
spec fn has_reached(place: Zone, wanted: Reading, by: Moment) -> Bool {
  any at: Moment { at <= by and wanted <= reading_at(place, at) }
}

fn first_reaching(place: Zone, wanted: Reading) -> Moment {
  claim every by: Moment { has_reached(place, wanted, by) == (result <= by) }

  var from = wanted - beyond_any_offset
  loop {
    unless_changed = max(from, wanted - 1s * place.offset_at(from).seconds)
    change = place.next_change(from) else return unless_changed
    if unless_changed < change { return unless_changed }
    from = change
  }
}
