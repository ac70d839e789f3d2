// When what's held for a person is due to be sent.
part of inbox

pub type Wait = Duration where it >= 0s, "can't be negative"

// A digest is due `settle` after the latest activity, `longest` after the earliest, or `mention`
// after the earliest mention, whichever comes first. `gap` is the pace of anyone who hasn't chosen
// one.
pub data Waits { settle: Wait, longest: Wait, mention: Wait, gap: Gap = 0s }

pub fn Waits.longest_for(self, kind: Kind) -> Duration {
  if kind is :mention { min(@mention, @longest) } else { @longest }
}

pub type Verdict = nothing_owed | ask_again_at(Moment) | due

// All that decides when an activity is due.
data Arrival { kind: Kind, at: Moment }

// A digest is due when it isn't quiet, and something that's owed has waited enough.
pub spec fn Inbox.is_due(self, retracted: Dismissals, waits: Waits, now: Moment) -> Bool {
  not @is_quiet(now) and any id, item in @held {
    @owes(id, retracted)
      and @has_waited(item.activity.kind, item.arrived, @last_arrival, waits, now)
  }
}

// Whether an activity has waited enough, if the latest of all came at `latest`.
pub spec fn Inbox.has_waited(
  self,
  kind: Kind,
  arrived: Moment,
  latest: Moment,
  waits: Waits,
  now: Moment,
) -> Bool {
  has_waited_longest = now >= arrived + waits.longest
  is_urgent = kind is :mention and (has_waited_longest or now >= arrived + waits.mention)
  if is_urgent and not @holds_mentions() { return true }
  match @pace?.rhythm else Rhythm.gap(waits.gap) {
    :gap(gap) => @has_gap_passed(gap, now)
      and (is_urgent or has_waited_longest or now >= latest + waits.settle)
    :set_times(times) => times.has_come(arrived, now)
  }
}

fn Inbox.holds_mentions(self) -> Bool { @pace is some(chosen) and chosen.holds_mentions }

spec fn Inbox.has_gap_passed(self, gap: Gap, now: Moment) -> Bool {
  delivered = @last_delivery else return true
  gap == 0s or now >= delivered + gap
}

// When an activity will have waited enough, if the latest of all came at `latest`.
pub fn Inbox.deadline(self, kind: Kind, arrived: Moment, latest: Moment, waits: Waits) -> Moment {
  claim every at: Moment {
    @has_waited(kind, arrived, latest, waits, at) == (result <= at)
  }

  // No activity that came later is due any sooner, unless only it is a mention.
  claim every other: Kind, later: Moment, at: Moment {
    if arrived <= later
        and (kind is :mention or other is not :mention)
        and @has_waited(other, later, latest, waits, at) {
      result <= at
    }
  }

  overdue = arrived + waits.longest_for(kind)
  paced = match @pace?.rhythm else Rhythm.gap(waits.gap) {
    :gap(gap) => @after_gap(gap, min(overdue, latest + waits.settle))
    :set_times(times) => times.next_after(arrived)
  }

  if kind is :mention and not @holds_mentions() { min(paced, overdue) } else { paced }
}

// A gap of 0s holds nothing back, even if the last delivery lies in the future.
fn Inbox.after_gap(self, gap: Gap, due: Moment) -> Moment {
  if gap > 0s and @last_delivery is some(delivered) { max(due, delivered + gap) } else { due }
}

// Says whether a digest is due, and if it isn't, when to ask again.
pub fn Inbox.decide(self, retracted: Dismissals, waits: Waits, now: Moment) -> Verdict {
  claim (result is :due) == @is_due(retracted, waits, now)

  // There's no need to ask any sooner than it says.
  claim if result is :ask_again_at(later) {
    every at: Moment {
      if is_in_calendar(at) and now <= at < later { not @is_due(retracted, waits, at) }
    }
  }

  claim if result is :ask_again_at(later) and is_in_calendar(now) { now < later }
  claim if result is :nothing_owed {
    every id, _ in @held { not @owes(id, retracted) }
  }

  if @held.is_empty() { return :nothing_owed }

  // This comes before the search, since a night's activity can be large and is asked about often.
  if @hours_in_force().first_where(each => each.covers(now)) is some(hours) {
    return :ask_again_at(hours.next_boundary(now))
  }

  owed = @held.filter_map((id, item) => if is_dismissed(id, @dismissed, retracted) {
    none
  } else {
    Arrival { kind: item.activity.kind, at: item.arrived }
  })

  due = @first_deadline(owed, waits) else return :nothing_owed
  if now < due { :ask_again_at(due) } else { :due }
}

// Working out a set time is slow, and nothing is due before both the oldest and the oldest mention.
fn Inbox.first_deadline(self, owed: [Arrival], waits: Waits) -> Moment? {
  claim (result is none) == owed.is_empty()
  claim if result is some(due) {
    every at: Moment {
      (due <= at) == any each in owed { @has_waited(each.kind, each.at, @last_arrival, waits, at) }
    }
  }

  oldest = try owed.min_by(each => each.at)
  due = @deadline(oldest.kind, oldest.at, @last_arrival, waits)
  mentions = owed.filter_map(each => if each.kind is :mention { each.at } else { none })
  mentioned = mentions.min() else return due
  min(due, @deadline(:mention, mentioned, @last_arrival, waits))
}
