// What's held for one person, and when it's due to be sent.
import bytes { Bytes }
import ./activity { Activity, ActivityId, Kind, PersonId }
import ./digest { Digest, LineLimit }
import ./pace { Gap, Pace, Rhythm, longest_gap }
import ./quiet { QuietHours }
import ./replay { ReplayGuard }

pub type Wait = Duration where it >= 0s, "can't be negative"

// A digest is due `settle` after the latest activity, `longest` after the earliest, or `mention`
// after the earliest mention, whichever comes first. `gap` is the pace of anyone who hasn't chosen
// one.
pub data Waits { settle: Wait, longest: Wait, mention: Wait, gap: Gap = 0s }

pub fn Waits.longest_for(self, kind: Kind) -> Duration {
  if kind is :mention { min(@mention, @longest) } else { @longest }
}

// The ids of activities that are not to be sent, each with the time at which that became known.
pub type Dismissals = Map<Text, Moment>

// One that lies in the future counts from now, or a clock that's set back would keep it for longer.
pub fn forget_before(cutoff: Moment, edit ids: Dismissals, now: Moment) {
  claim every id: Text {
    ids.get(id) == if (old ids).get(id) is some(at) and cutoff <= at { min(at, now) } else { none }
  }

  ids.retain((_, at) => at >= cutoff)
  for _, edit at in ids { at = min(at, now) }
}

pub type Verdict = nothing_owed | ask_again_at(Moment) | due

data Held { activity: Activity, arrived: Moment }

// All that decides when an activity is due.
data Arrival { kind: Kind, at: Moment }

// A receipt or a retraction may come before its activity. So those are only noted, and they're
// applied to `held` when it's used.
pub type Inbox {
  held: Map<Text, Held> = Map(),
  seen: Dismissals = Map(),
  last_arrival: Moment = Moment.epoch(),
  pub readonly quiet_hours: QuietHours? = none,
  guard: ReplayGuard = ReplayGuard(),
  pub readonly pace: Pace? = none,
  pub readonly last_delivery: Moment? = none,
}
  claim every id, item in @held { item.activity.id == id }

pub Inbox is Bytes

pub fn Inbox.new() -> Inbox { Inbox {} }

pub fn Inbox.holds_any(self) -> Bool { not @held.is_empty() }

pub fn Inbox.is_unused(self, now: Moment) -> Bool {
  if @pace is not none or (@last_delivery is some(at) and now < at + longest_gap) { return false }
  @held.is_empty() and @seen.is_empty() and @quiet_hours is none and @guard.is_unused()
}

pub fn Inbox.holds(self, id: Str) -> Bool { @held.has(id) }

pub fn Inbox.has_seen(self, id: Str) -> Bool { @seen.has(id) }

pub fn Inbox.knows(self, id: Str) -> Bool { @held.has(id) or @seen.has(id) }

pub spec fn Inbox.has_seen_since(self, id: Text, since: Moment) -> Bool {
  @seen.get(id) is some(at) and since <= at
}

// Whether this person still has to be told of an activity.
pub spec fn Inbox.owes(self, id: Text, retracted: Dismissals) -> Bool {
  @held.has(id) and not @seen.has(id) and not retracted.has(id)
}

// All that's owed, in order of arrival.
pub spec fn Inbox.owed(self, retracted: Dismissals) -> [Activity] {
  @held.values()
    .filter(item => not @seen.has(item.activity.id) and not retracted.has(item.activity.id))
    .map(item => item.activity)
}

// Ignores a repeat, and an activity that's already been seen or retracted.
pub fn Inbox.hold(edit self, activity: Activity, retracted: Dismissals, now: Moment) {
  claim every each: Text {
    @held.has(each)
      == ((old @held).has(each)
        or (each == activity.id and not @seen.has(each) and not retracted.has(each)))
  }

  // The waits count from when an activity first arrives, and a repeat doesn't change them.
  claim every each, item in old @held { @held.get(each) == item }
  claim if not (old @held).has(activity.id) and @held.get(activity.id) is some(item) {
    item.activity == activity and item.arrived == now and @last_arrival == now
  } else {
    identical(self, Inbox { ..old self, seen: @seen })
  }

  claim every each: Text {
    @seen.get(each)
      == if each == activity.id and ((old @seen).has(each) or retracted.has(each)) {
        now
      } else {
        (old @seen).get(each)
      }
  }

  claim if @keeps_old_hours() { identical(@guard, old @guard) }

  id = activity.id
  if is_dismissed(id, @seen, retracted) {
    // This event may be fed again after the earlier one that dismissed it is forgotten.
    @seen[id] = now
    return
  }

  if @held.has(id) { return }
  @held[id] = Held { activity, arrived: now }
  @last_arrival = now
  @guard.expect_no_repeats()  // Whatever is fed again comes before anything new.
}

// Whether every wait has begun by this time.
pub spec fn Inbox.has_arrived_by(self, at: Moment) -> Bool {
  every _, item in @held { item.arrived <= at and @last_arrival <= at }
}

pub fn Inbox.latest_arrival(self) -> Moment? {
  claim every at: Moment {
    @has_arrived_by(at) == (result is none or (result is some(latest) and latest <= at))
  }

  // Once the clock has been set back, the last to arrive may not have the latest time.
  max(try @held.map((_, item) => item.arrived).max(), @last_arrival)
}

// Has each arrival that lies in the future count as having come now.
fn Inbox.pull_back_arrivals(edit self, now: Moment) {
  claim identical(self, Inbox { ..old self, held: @held, last_arrival: @last_arrival })
  claim @held.keys() == (old @held).keys()
  claim every id, item in old @held {
    @held.get(id) == Held { ..item, arrived: min(item.arrived, now) }
  }

  claim @last_arrival == if (old self).has_arrived_by(now) { old @last_arrival } else { now }

  if @latest_arrival() is some(latest) and now < latest {
    for _, edit item in @held { item.arrived = min(item.arrived, now) }
    @last_arrival = now
  }
}

// Does the same for the last delivery too.
pub fn Inbox.pull_back(edit self, now: Moment) {
  claim identical(self, Inbox {
    ..old self,
    held: @held,
    last_arrival: @last_arrival,
    last_delivery: @last_delivery,
  })

  claim @held.keys() == (old @held).keys()
  claim @has_arrived_by(now) and @last_delivery == (old @last_delivery).map(at => min(at, now))
  claim every retracted: Dismissals, waits: Waits, at: Moment {
    if @is_due(retracted, waits, at) {
      (old self).is_due(retracted, waits, at)
        or at >= now + min(waits.settle, waits.longest_for(:mention))
        or ((@pace is not none or waits.gap > 0s) and at > now)
    }
  }

  @pull_back_arrivals(now)
  if @last_delivery is some(at) and now < at { @last_delivery = now }
}

pub fn Inbox.set_quiet_hours(edit self, hours: QuietHours?, now: Moment) {
  @quiet_hours = hours
  @guard.note_setting(hours, now)
}

pub fn Inbox.set_pace(edit self, chosen: Pace?) { @pace = chosen }

pub fn Inbox.restart(edit self) {
  claim identical(self, Inbox { ..old self, guard: @guard })
  claim every at: Moment { @is_quiet(at) == (old self).is_quiet(at) }

  @guard.restart(@quiet_hours)
}

pub fn Inbox.drop_old_hours(edit self) {
  claim identical(self, Inbox { ..old self, guard: @guard }) and not @keeps_old_hours()

  @guard.expect_no_repeats()
}

pub fn Inbox.keeps_old_hours(self) -> Bool { not @guard.kept_hours.is_empty() }

// Nothing may be sent while any of these covers the time.
pub fn Inbox.hours_in_force(self) -> List<QuietHours> {
  var in_force = copy @guard.kept_hours
  if @quiet_hours is some(hours) { in_force.push_unique(hours) }
  in_force
}

pub spec fn Inbox.is_quiet(self, now: Moment) -> Bool {
  (@quiet_hours is some(hours) and hours.covers(now))
    or any kept in @guard.kept_hours { kept.covers(now) }
}

pub fn Inbox.mark_seen(edit self, ids: [ActivityId], now: Moment) {
  claim every id: Text {
    @seen.get(id) == if ids.any(each => each == id) { now } else { (old @seen).get(id) }
  }

  for id in ids { @seen[id] = now }
}

pub fn Inbox.note_delivery(edit self, now: Moment) { @last_delivery = now }

// Whether the gap, if there's one, has begun by this time.
pub spec fn Inbox.was_delivered_by(self, at: Moment) -> Bool { (@last_delivery else at) <= at }

// Frees the activities that will never be sent.
pub fn Inbox.drop_dismissed(edit self, retracted: Dismissals) {
  claim every id: Text { @held.has(id) == (old self).owes(id, retracted) }
  claim every waits: Waits, at: Moment {
    if @is_due(retracted, waits, at) { (old self).is_due(retracted, waits, at) }
  }

  @held.retain((id, _) => not is_dismissed(id, @seen, retracted))
}

// Whether this holds just what `was` owed, with the same times and setting, and no more old hours.
pub spec fn Inbox.is_tidied(self, was: Inbox, retracted: Dismissals) -> Bool {
  @quiet_hours == was.quiet_hours
    and (was.keeps_old_hours() or not @keeps_old_hours())
    and @last_arrival == was.last_arrival
    and @pace == was.pace
    and @last_delivery == was.last_delivery
    and (every id: Text { @held.has(id) == was.owes(id, retracted) })
    and (every id, item in @held { was.held.get(id) == item and not @seen.has(id) })
}

// Forgets what was seen before `cutoff`, without bringing it back.
pub fn Inbox.forget(edit self, cutoff: Moment, retracted: Dismissals, now: Moment) {
  claim @is_tidied(old self, retracted)
  claim every id, at in old @seen { at < cutoff or @seen.get(id) == min(at, now) }

  @drop_dismissed(retracted)
  forget_before(cutoff, edit @seen, now)
  @guard.forget(cutoff)
}

// A digest is due when it isn't quiet, and something that's owed has waited enough.
pub spec fn Inbox.is_due(self, retracted: Dismissals, waits: Waits, now: Moment) -> Bool {
  not @is_quiet(now) and any id, item in @held {
    @owes(id, retracted)
      and @has_waited(item.activity.kind, item.arrived, @last_arrival, waits, now)
  }
}

// Whether an activity has waited enough, if the latest of all came at `latest`.
pub spec fn Inbox.has_waited(
  self,
  kind: Kind,
  arrived: Moment,
  latest: Moment,
  waits: Waits,
  now: Moment,
) -> Bool {
  has_waited_longest = now >= arrived + waits.longest
  is_urgent = kind is :mention and (has_waited_longest or now >= arrived + waits.mention)
  if is_urgent and not @holds_mentions() { return true }
  match @pace?.rhythm else Rhythm.gap(waits.gap) {
    :gap(gap) => @has_gap_passed(gap, now)
      and (is_urgent or has_waited_longest or now >= latest + waits.settle)
    :set_times(times) => times.has_come(arrived, now)
  }
}

fn Inbox.holds_mentions(self) -> Bool { @pace is some(chosen) and chosen.holds_mentions }

spec fn Inbox.has_gap_passed(self, gap: Gap, now: Moment) -> Bool {
  delivered = @last_delivery else return true
  gap == 0s or now >= delivered + gap
}

// When an activity will have waited enough, if the latest of all came at `latest`.
pub fn Inbox.deadline(self, kind: Kind, arrived: Moment, latest: Moment, waits: Waits) -> Moment {
  claim every at: Moment {
    @has_waited(kind, arrived, latest, waits, at) == (result <= at)
  }

  // No activity that came later is due any sooner, unless only it is a mention.
  claim every other: Kind, later: Moment, at: Moment {
    if arrived <= later
        and (kind is :mention or other is not :mention)
        and @has_waited(other, later, latest, waits, at) {
      result <= at
    }
  }

  overdue = arrived + waits.longest_for(kind)
  paced = match @pace?.rhythm else Rhythm.gap(waits.gap) {
    :gap(gap) => @after_gap(gap, min(overdue, latest + waits.settle))
    :set_times(times) => times.next_after(arrived)
  }

  if kind is :mention and not @holds_mentions() { min(paced, overdue) } else { paced }
}

// A gap of 0s holds nothing back, even if the last delivery lies in the future.
fn Inbox.after_gap(self, gap: Gap, due: Moment) -> Moment {
  if gap > 0s and @last_delivery is some(delivered) { max(due, delivered + gap) } else { due }
}

// With no arrival in the future, nothing waits longer than it would if it had just arrived.
pub proof fn waits_no_longer_than_new(
  inbox: Inbox,
  retracted: Dismissals,
  waits: Waits,
  now: Moment,
) {
  require inbox.has_arrived_by(now)
  claim every at: Moment {
    every id, item in inbox.held {
      if inbox.owes(id, retracted) and inbox.has_waited(item.activity.kind, now, now, waits, at) {
        inbox.is_quiet(at) or inbox.is_due(retracted, waits, at)
      }
    }
  }
}

// Only a mention that's let through gets ahead of a pace.
pub proof fn keeps_to_pace(inbox: Inbox, retracted: Dismissals, waits: Waits, now: Moment) {
  require inbox.is_due(retracted, waits, now)
  require every id, item in inbox.held {
    if inbox.owes(id, retracted) and item.activity.kind is :mention {
      inbox.pace?.holds_mentions == true or now < item.arrived + min(waits.mention, waits.longest)
    }
  }

  claim match inbox.pace?.rhythm else Rhythm.gap(waits.gap) {
    :gap(gap) => if gap > 0s and inbox.last_delivery is some(at) { at + gap <= now }
    :set_times(times) => any id, item in inbox.held {
      inbox.owes(id, retracted) and times.has_come(item.arrived, now)
    }
  }
}

// Outside quiet hours, a pace holds nothing back for longer than it says.
pub proof fn pace_holds_no_longer(inbox: Inbox, retracted: Dismissals, waits: Waits, now: Moment) {
  require not inbox.is_quiet(now) and not inbox.is_due(retracted, waits, now)
  claim every id, item in inbox.held {
    if inbox.owes(id, retracted) {
      match inbox.pace?.rhythm else Rhythm.gap(waits.gap) {
        :gap(gap) => (inbox.last_delivery is some(at) and now < at + gap)
          or now < min(
            item.arrived + waits.longest_for(item.activity.kind),
            inbox.last_arrival + waits.settle,
          )
        :set_times(times) => not times.has_come(item.arrived, now)
      }
    }
  }

  claim every id, item in inbox.held {
    if inbox.owes(id, retracted) and item.activity.kind is :mention {
      inbox.pace?.holds_mentions == true or now < item.arrived + min(waits.mention, waits.longest)
    }
  }
}

// With no pace and no gap, only the three waits count.
pub proof fn only_waits_count(inbox: Inbox, retracted: Dismissals, waits: Waits, now: Moment) {
  require inbox.pace is none and waits.gap == 0s and not inbox.is_quiet(now)
  claim inbox.is_due(retracted, waits, now) == any id, item in inbox.held {
    inbox.owes(id, retracted)
      and (now >= inbox.last_arrival + waits.settle
        or now >= item.arrived + waits.longest
        or (item.activity.kind is :mention and now >= item.arrived + waits.mention))
  }
}

// Says whether a digest is due, and if it isn't, when to ask again.
pub fn Inbox.decide(self, retracted: Dismissals, waits: Waits, now: Moment) -> Verdict {
  claim (result is :due) == @is_due(retracted, waits, now)

  // There's no need to ask any sooner than it says.
  claim if result is :ask_again_at(later) {
    every at: Moment {
      if quiet.is_in_calendar(at) and now <= at < later { not @is_due(retracted, waits, at) }
    }
  }

  claim if result is :ask_again_at(later) and quiet.is_in_calendar(now) { now < later }
  claim if result is :nothing_owed {
    every id, _ in @held { not @owes(id, retracted) }
  }

  if @held.is_empty() { return :nothing_owed }

  // This comes before the search, since a night's activity can be large and is asked about often.
  if @hours_in_force().first_where(each => each.covers(now)) is some(hours) {
    return :ask_again_at(hours.next_boundary(now))
  }

  owed = @held.filter_map((id, item) => if is_dismissed(id, @seen, retracted) {
    none
  } else {
    Arrival { kind: item.activity.kind, at: item.arrived }
  })

  due = @first_deadline(owed, waits) else return :nothing_owed
  if now < due { :ask_again_at(due) } else { :due }
}

// Working out a set time is slow, and nothing is due before both the oldest and the oldest mention.
fn Inbox.first_deadline(self, owed: [Arrival], waits: Waits) -> Moment? {
  claim (result is none) == owed.is_empty()
  claim if result is some(due) {
    every at: Moment {
      (due <= at) == any each in owed { @has_waited(each.kind, each.at, @last_arrival, waits, at) }
    }
  }

  oldest = try owed.min_by(each => each.at)
  due = @deadline(oldest.kind, oldest.at, @last_arrival, waits)
  mentions = owed.filter_map(each => if each.kind is :mention { each.at } else { none })
  mentioned = mentions.min() else return due
  min(due, @deadline(:mention, mentioned, @last_arrival, waits))
}

// The digest of all that's owed, whether or not it's due.
pub fn Inbox.compose(self, to: PersonId, retracted: Dismissals, max_lines: LineLimit?) -> Digest {
  claim result.to == to and result.ids == @owed(retracted).map(activity => activity.id)
  claim digest.summarizes(result.lines, @owed(retracted), max_lines)
  claim every id: Text {
    if @owes(id, retracted) { not result.lines.is_empty() }
  }

  var owed = @held.values()
  owed.retain(item => not is_dismissed(item.activity.id, @seen, retracted))
  digest.compose(to, owed.map(item => item.activity), max_lines)
}

fn is_dismissed(id: Str, seen: Dismissals, retracted: Dismissals) -> Bool {
  seen.has(id) or retracted.has(id)
}
