// The part of each day in which a person wants to be left alone.
import json { Json }
import time { TimeOfDay }
import ./calendar { ZoneName, is_in_calendar, load_zone, ms_per_day }

// It's quiet whenever the clocks in `zone` show `from` or later, but don't yet show `until`.
pub data QuietHours { from: TimeOfDay, until: TimeOfDay, zone: ZoneName }
  where from != until, "quiet hours can't end when they begin"

pub QuietHours is Json

pub fn QuietHours.covers(self, now: Moment) -> Bool {
  @covers_time_of_day(load_zone(@zone).to_local(now).time)
}

fn QuietHours.covers_time_of_day(self, shown: TimeOfDay) -> Bool {
  // Going around the clock from their start, `shown` comes before their end.
  claim result == (ms_forward(@from, shown) < ms_forward(@from, @until))

  at = shown.ms_since_midnight()
  (from, until) = (@from.ms_since_midnight(), @until.ms_since_midnight())
  if from < until { from <= at < until } else { at >= from or at < until }
}

// Returns the next moment at which `covers` may give another answer than it does now. A change of
// the zone's clocks is one, since it can jump into or out of the quiet hours.
pub fn QuietHours.next_boundary(self, now: Moment) -> Moment {
  claim result <= now + 24h
  claim if is_in_calendar(now) { now < result }
  claim every later: Moment {
    if is_in_calendar(later) and now <= later < result { @covers(later) == @covers(now) }
  }

  place = load_zone(@zone)
  shown = place.to_local(now).time
  edge = if @covers_time_of_day(shown) { @until } else { @from }
  at_edge = now.round_down(1ms) + Duration.from_ms(ms_forward(shown, edge))
  if place.next_change(now) is some(change) { min(change, at_edge) } else { at_edge }
}

// How far a clock has to move on from `start` to show `end`.
fn ms_forward(start: TimeOfDay, end: TimeOfDay) -> Int {
  (end.ms_since_midnight() - start.ms_since_midnight()).floor_mod(ms_per_day)
}
