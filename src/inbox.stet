// What's held for one person. Its parts say when that's due to be sent, and what follows from that.
part inbox/timing, inbox/timing_proofs

import bytes { Bytes }
import ./activity { Activity, ActivityId, Kind, PersonId }
import ./calendar { is_in_calendar }
import ./digest { Digest, LineLimit }
import ./dismissals { Dismissals }
import ./pace { Gap, Pace, Rhythm, longest_gap }
import ./quiet { QuietHours }
import ./replay { ReplayGuard }

data Held { activity: Activity, arrived: Moment }

// A receipt or a retraction may come before its activity. So those are only noted, and they're
// applied to `held` when it's used.
pub type Inbox {
  held: Map<Text, Held> = Map(),
  // What this person has read or been sent, and what came for them after it was retracted.
  dismissed: Dismissals = Map(),
  last_arrival: Moment = Moment.epoch(),
  pub readonly quiet_hours: QuietHours? = none,
  guard: ReplayGuard = ReplayGuard(),
  pub readonly pace: Pace? = none,
  pub readonly last_delivery: Moment? = none,
}
  claim every id, item in @held { item.activity.id == id }

pub Inbox is Bytes { dismissed as "seen" }  // State folders have it under its first name.

pub fn Inbox.new() -> Inbox { Inbox {} }

pub fn Inbox.holds_any(self) -> Bool { not @held.is_empty() }

pub fn Inbox.is_unused(self, now: Moment) -> Bool {
  if @pace is not none or (@last_delivery is some(at) and now < at + longest_gap) { return false }
  @held.is_empty() and @dismissed.is_empty() and @quiet_hours is none and @guard.is_unused()
}

pub fn Inbox.holds(self, id: Str) -> Bool { @held.has(id) }

pub fn Inbox.has_dismissed(self, id: Str) -> Bool { @dismissed.has(id) }

pub fn Inbox.knows(self, id: Str) -> Bool { @held.has(id) or @dismissed.has(id) }

pub spec fn Inbox.has_dismissed_since(self, id: Text, since: Moment) -> Bool {
  @dismissed.get(id) is some(at) and since <= at
}

// Whether this person still has to be told of an activity.
pub spec fn Inbox.owes(self, id: Text, retracted: Dismissals) -> Bool {
  @held.has(id) and not @dismissed.has(id) and not retracted.has(id)
}

// All that's owed, in order of arrival.
pub spec fn Inbox.owed(self, retracted: Dismissals) -> [Activity] {
  @held.values()
    .filter(item => not @dismissed.has(item.activity.id) and not retracted.has(item.activity.id))
    .map(item => item.activity)
}

// Ignores a repeat, and an activity that's already been dismissed or retracted.
pub fn Inbox.hold(edit self, activity: Activity, retracted: Dismissals, now: Moment) {
  claim every each: Text {
    @held.has(each)
      == ((old @held).has(each)
        or (each == activity.id and not @dismissed.has(each) and not retracted.has(each)))
  }

  // The waits count from when an activity first arrives, and a repeat doesn't change them.
  claim every each, item in old @held { @held.get(each) == item }
  claim if not (old @held).has(activity.id) and @held.get(activity.id) is some(item) {
    item.activity == activity and item.arrived == now and @last_arrival == now
  } else {
    identical(self, Inbox { ..old self, dismissed: @dismissed })
  }

  claim every each: Text {
    @dismissed.get(each)
      == if each == activity.id and ((old @dismissed).has(each) or retracted.has(each)) {
        now
      } else {
        (old @dismissed).get(each)
      }
  }

  claim if @keeps_old_hours() { identical(@guard, old @guard) }

  id = activity.id
  if is_dismissed(id, @dismissed, retracted) {
    // This event may be fed again after the earlier one that dismissed it is forgotten.
    @dismissed[id] = now
    return
  }

  if @held.has(id) { return }
  @held[id] = Held { activity, arrived: now }
  @last_arrival = now
  @guard.expect_no_repeats()  // Whatever is fed again comes before anything new.
}

// Whether all that's held had arrived by this time.
pub spec fn Inbox.has_arrived_by(self, at: Moment) -> Bool {
  every _, item in @held { item.arrived <= at and @last_arrival <= at }
}

fn Inbox.latest_arrival(self) -> Moment? {
  claim every at: Moment {
    @has_arrived_by(at) == (result is none or (result is some(latest) and latest <= at))
  }

  // Once the clock has been set back, the last to arrive may not have the latest time.
  max(try @held.map((_, item) => item.arrived).max(), @last_arrival)
}

// An arrival starts the timers of the waits, and a delivery starts that of the gap.
pub spec fn Inbox.timers_started_by(self, at: Moment) -> Bool {
  @has_arrived_by(at) and (@last_delivery else at) <= at
}

pub fn Inbox.latest_timer_start(self) -> Moment? {
  claim every at: Moment { @timers_started_by(at) == ((result else at) <= at) }

  arrived = @latest_arrival() else return @last_delivery
  max(arrived, @last_delivery else arrived)
}

// Has each arrival or delivery that lies in the future count as having come now.
pub fn Inbox.pull_back_timers(edit self, now: Moment) {
  claim identical(self, Inbox {
    ..old self,
    held: @held,
    last_arrival: @last_arrival,
    last_delivery: @last_delivery,
  })

  claim @held.keys() == (old @held).keys()
  claim every id, item in old @held {
    @held.get(id) == Held { ..item, arrived: min(item.arrived, now) }
  }

  claim @last_arrival == if (old self).has_arrived_by(now) { old @last_arrival } else { now }
  claim @timers_started_by(now) and @last_delivery == (old @last_delivery).map(at => min(at, now))
  claim every retracted: Dismissals, waits: Waits, at: Moment {
    if @is_due(retracted, waits, at) {
      (old self).is_due(retracted, waits, at)
        or at >= now + min(waits.settle, waits.longest_for(:mention))
        or ((@pace is not none or waits.gap > 0s) and at > now)
    }
  }

  if @latest_arrival() is some(latest) and now < latest {
    for _, edit item in @held { item.arrived = min(item.arrived, now) }
    @last_arrival = now
  }

  if @last_delivery is some(at) and now < at { @last_delivery = now }
}

pub fn Inbox.set_quiet_hours(edit self, hours: QuietHours?, now: Moment) {
  @quiet_hours = hours
  @guard.note_setting(hours, now)
}

pub fn Inbox.set_pace(edit self, chosen: Pace?) { @pace = chosen }

pub fn Inbox.restart(edit self) {
  claim identical(self, Inbox { ..old self, guard: @guard })
  claim every at: Moment { @is_quiet(at) == (old self).is_quiet(at) }

  @guard.restart(@quiet_hours)
}

pub fn Inbox.drop_old_hours(edit self) {
  claim identical(self, Inbox { ..old self, guard: @guard }) and not @keeps_old_hours()

  @guard.expect_no_repeats()
}

pub fn Inbox.keeps_old_hours(self) -> Bool { not @guard.kept_hours.is_empty() }

// Nothing may be sent while any of these covers the time.
pub fn Inbox.hours_in_force(self) -> List<QuietHours> {
  var in_force = copy @guard.kept_hours
  if @quiet_hours is some(hours) { in_force.push_unique(hours) }
  in_force
}

pub spec fn Inbox.is_quiet(self, now: Moment) -> Bool {
  (@quiet_hours is some(hours) and hours.covers(now))
    or any kept in @guard.kept_hours { kept.covers(now) }
}

pub fn Inbox.dismiss(edit self, ids: [ActivityId], now: Moment) {
  claim every id: Text {
    @dismissed.get(id) == if ids.any(each => each == id) { now } else { (old @dismissed).get(id) }
  }

  for id in ids { @dismissed[id] = now }
}

pub fn Inbox.note_delivery(edit self, now: Moment) { @last_delivery = now }

// Frees the activities that will never be sent.
pub fn Inbox.drop_dismissed(edit self, retracted: Dismissals) {
  claim every id: Text { @held.has(id) == (old self).owes(id, retracted) }
  claim every waits: Waits, at: Moment {
    if @is_due(retracted, waits, at) { (old self).is_due(retracted, waits, at) }
  }

  @held.retain((id, _) => not is_dismissed(id, @dismissed, retracted))
}

// Whether this holds just what `was` owed, with the same times and setting, and no more old hours.
pub spec fn Inbox.is_tidied(self, was: Inbox, retracted: Dismissals) -> Bool {
  @quiet_hours == was.quiet_hours
    and (was.keeps_old_hours() or not @keeps_old_hours())
    and @last_arrival == was.last_arrival
    and @pace == was.pace
    and @last_delivery == was.last_delivery
    and (every id: Text { @held.has(id) == was.owes(id, retracted) })
    and (every id, item in @held { was.held.get(id) == item and not @dismissed.has(id) })
}

// Forgets what was dismissed before `cutoff`, without bringing it back. A dismissal that lies in
// the future counts from now.
pub fn Inbox.forget(edit self, cutoff: Moment, retracted: Dismissals, now: Moment) {
  claim @is_tidied(old self, retracted)
  claim every id, at in old @dismissed { at < cutoff or @dismissed.get(id) == min(at, now) }

  @drop_dismissed(retracted)
  dismissals.forget_before(edit @dismissed, cutoff)
  dismissals.pull_back(edit @dismissed, now)
  @guard.forget(cutoff)
}

// The digest of all that's owed, whether or not it's due.
pub fn Inbox.compose(self, to: PersonId, retracted: Dismissals, max_lines: LineLimit?) -> Digest {
  claim result.to == to and result.ids == @owed(retracted).map(activity => activity.id)
  claim digest.summarizes(result.lines, @owed(retracted), max_lines)
  claim every id: Text {
    if @owes(id, retracted) { not result.lines.is_empty() }
  }

  var owed = @held.values()
  owed.retain(item => not is_dismissed(item.activity.id, @dismissed, retracted))
  digest.compose(to, owed.map(item => item.activity), max_lines)
}

fn is_dismissed(id: Str, own: Dismissals, retracted: Dismissals) -> Bool {
  own.has(id) or retracted.has(id)
}
