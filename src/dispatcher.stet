// Chooses whose digest goes next, and retries those that failed. An alarm only says when to ask the
// mailroom, so it may ring early, but must never ring late.
import backoff
import ./activity { PersonId }
import ./alarms { Alarms }
import ./calendar { is_in_calendar }
import ./digest { Digest, LineLimit, summarizes }
import ./events { Receipt }
import ./inbox { Waits }
import ./mailroom { Change, Mailroom }

const first_retry = 10s
const longest_retry = 15m

data Retry { failures: Int, delay: Duration, at: Moment }

data Agenda { alarms: Alarms, retries: Map<PersonId, Retry> = Map() }

pub type Dispatcher {
  pub readonly room: Mailroom,
  // What each digest that's with a sender covers. A person has one at most.
  pub readonly sending: Map<PersonId, Receipt> = Map(),
  // If the clock shows less than this, it's been set back, and `:clock_set_back` should be applied.
  pub readonly all_timers_started_by: Moment,
  waits: Waits,
  clock: Moment,
  agenda: Agenda,
}
  // An alarm never rings late.
  claim every person: PersonId, at: Moment {
    if @clock <= at and is_in_calendar(at) and @is_ready(person, at) {
      @agenda.alarms.time_for(person) is some(alarm) and alarm <= at
    }
  }
  // Nobody who's owed anything is forgotten.
  claim every person: PersonId, id: Text {
    if @room.owes(person, id) {
      @sending.has(person) or @agenda.alarms.time_for(person) is not none
    }
  }
  // Nor is anyone put off for long by a failure, or for longer if the clock is set back.
  claim every _, retry in @agenda.retries {
    retry.at <= @clock + retry.delay and retry.delay <= 15m
  }
  claim @room.timers_started_by(@all_timers_started_by)
  claim every method { @waits == old @waits }

// Whether a person's digest is due, and is waiting for neither a sender nor a retry.
spec fn Dispatcher.is_ready(self, person: PersonId, at: Moment) -> Bool {
  @room.is_due(person, @waits, at)
    and not @sending.has(person)
    and not (@agenda.retries.get(person) is some(retry) and at < retry.at)
}

spec fn Dispatcher.is_first_ready(self, at: Moment) -> Bool {
  @first_in_line() is some(person)
    and @room.is_due(person, @waits, at)
    and not @sending.has(person)
    and @agenda.alarms.has_rung(person, at)
}

pub fn Dispatcher.new(take room: Mailroom, waits: Waits, now: Moment) -> Dispatcher {
  claim identical(result.room, old room) and result.waits == waits
  claim result.sending.is_empty() and result.agenda.retries.is_empty()

  var agenda = Agenda { alarms: Alarms() }
  agenda.reset(room, now)
  all_timers_started_by = room.latest_timer_start() else now
  Dispatcher { room, all_timers_started_by, waits, clock: now, agenda }
}

// An alarm only allows for the times that were still to come when it was set.
pub fn Dispatcher.set_clock(edit self, now: Moment) {
  claim @clock == now and identical(@room, old @room) and identical(@sending, old @sending)
  claim every person: PersonId {
    if @room.holds_any(person) { @agenda.keeps_place(person, old @agenda) }
  }

  if now < @clock { @agenda.reset(@room, now) }
  @clock = now
}

pub fn Dispatcher.apply(edit self, change: Change, now: Moment) {
  claim Mailroom.apply.calls.size == 1 and Mailroom.apply(_, change, now) called
  claim every person: PersonId {
    @sending.get(person)
      == if change is :delivered(receipt) and receipt.person == person {
        none
      } else {
        (old @sending).get(person)
      }
  }

  claim if change is :clock_set_back { @all_timers_started_by == now }

  // The earliest alarm gets the next free job, so nobody who's waiting loses their place.
  claim every person: PersonId {
    if (old @room).holds_any(person) and @room.holds_any(person) {
      @agenda.keeps_place(person, old @agenda)
    }
  }

  @set_clock(now)
  had_old_hours = change is :received(:activity(added)) and @room.keeps_old_hours(added.to)
  @room.apply(change, now)
  @all_timers_started_by = if change is :clock_set_back {
    now
  } else {
    max(@all_timers_started_by, now)
  }

  match change {
    // Those hours may have been all that held a digest back.
    :received(:activity(activity)) if had_old_hours and not @room.keeps_old_hours(activity.to) =>
      @agenda.look_by(activity.to, now)
    :received(:activity(activity)) =>
      @agenda.look_by(activity.to, @room.deadline_for_new(activity, @waits, now))
    :received(:preference(chosen)) => @agenda.look_by(chosen.person, now)
    :received(:pace(chosen)) => @agenda.look_by(chosen.person, now)
    :received(:retraction(_)) | :received(:receipt(_)) => {}  // These can only delay a digest.
    :delivered(receipt) => {
      @sending.swap_remove(receipt.person)
      @agenda.retries.swap_remove(receipt.person)
      @agenda.look_by(receipt.person, now)
    }
    :received(:caught_up) | :forget(_) | :restarted | :clock_set_back => @agenda.reset(@room, now)
  }
}

// Whose alarm is the earliest.
pub fn Dispatcher.first_in_line(self) -> PersonId? { @agenda.alarms.first_in_line() }

// Composes the digest of whoever is first in line, if it's due. Report how it went with a
// `:delivered` change or `retry_later`. Otherwise it only moves the line on, since that can take
// long enough for a retraction to come.
pub fn Dispatcher.next_digest(edit self, now: Moment, max_lines: LineLimit? = none) -> Digest? {
  claim identical(@room, old @room)

  // Whenever anyone's digest is ready, this call or the next gives one, and never before it's due.
  claim if is_in_calendar(now) and old @clock <= now and (old self).is_first_ready(now) {
    result is not none
  }

  claim every person: PersonId {
    if is_in_calendar(now) and (old self).is_ready(person, now) {
      result is not none or (@clock == now and @is_first_ready(now))
    }
  }

  claim if result is some(sent) { (old self).first_in_line() == sent.to }

  claim if result is some(sent) { @room.is_due(sent.to, @waits, now) }
  claim if result is some(sent) {
    not @room.is_quiet(sent.to, now) and not sent.lines.is_empty()
  }

  // It tells of all that's owed, and of nothing else.
  claim if result is some(sent) {
    sent.ids == @room.owed(sent.to).map(activity => activity.id)
      and summarizes(sent.lines, @room.owed(sent.to), max_lines)
  }

  // Just that is noted as being with a sender.
  claim if result is some(sent) { not (old @sending).has(sent.to) and @sending.has(sent.to) }
  claim every person: PersonId {
    if result is some(sent) and sent.to == person {
      @sending.get(person) is some(receipt) and receipt.person == person and receipt.ids == sent.ids
    } else {
      @sending.get(person) == (old @sending).get(person)
    }
  }

  // A clock that's set back may change the order.
  was_first = if @clock <= now { copy @first_in_line() } else { none }
  @set_clock(now)
  person = try @move_line_on(now)
  if was_first != person { return none }

  digest = @room.compose(person, max_lines)
  @sending[person] = Receipt { person, ids: digest.ids }
  @agenda.alarms.cancel(person)
  digest
}

// Passes over everyone whose alarm rang early, and returns who's then first if their digest is due.
fn Dispatcher.move_line_on(edit self, now: Moment) -> PersonId? {
  proved require @clock == now
  claim identical(self, Dispatcher { ..old self, agenda: @agenda })
  claim if (old self).is_first_ready(now) { result == (old self).first_in_line() }
  claim every person: PersonId {
    if is_in_calendar(now) and (old self).is_ready(person, now) { result is not none }
  }

  claim if result is some(person) {
    @first_in_line() == person
      and @is_first_ready(now)
      and not @room.is_quiet(person, now)
      and any id: Text { @room.owes(person, id) }
  }

  while @first_in_line() is some(person) and @agenda.alarms.has_rung(person, now) {
    invariant if (old self).is_first_ready(now) { identical(@agenda, old @agenda) }
    invariant every other: PersonId {
      if (old self).is_ready(other, now) { @is_ready(other, now) }
    }

    invariant every other: PersonId, at: Moment {
      if now <= at and is_in_calendar(at) and @is_ready(other, at) {
        @agenda.alarms.time_for(other) is some(alarm) and alarm <= at
      }
    }

    invariant every other: PersonId, id: Text {
      if @room.owes(other, id) {
        @sending.has(other) or @agenda.alarms.time_for(other) is not none
      }
    }

    if @sending.has(person) {
      @agenda.alarms.cancel(person)  // The end of that delivery sets another alarm.
      continue
    }

    match @room.decide(person, @waits, now) {
      :nothing_owed => {
        @agenda.alarms.cancel(person)
        @agenda.retries.swap_remove(person)
      }
      :ask_again_at(later) => {
        @agenda.alarms.cancel(person)
        @agenda.alarms.ring_by(person, later)
      }
      :due => return person
    }
  }

  none
}

// Returns the delay. The digest is composed afresh after it, without what's been read meanwhile.
pub fn Dispatcher.retry_later(edit self, person: PersonId, now: Moment) -> Duration {
  claim identical(@room, old @room)
  claim every other: PersonId {
    @sending.get(other) == if other == person { none } else { (old @sending).get(other) }
  }

  @set_clock(now)
  failures = (@agenda.retries.get(person)?.failures else 0) + 1
  delay = backoff.delay_after(failures, first_retry, longest_retry)
  @sending.swap_remove(person)
  @agenda.retries[person] = Retry { failures, delay, at: now + delay }
  @agenda.alarms.cancel(person)
  @agenda.look_by(person, now)
  delay
}

pub fn Dispatcher.next_alarm(self) -> Moment? {
  // Sleeping until then makes no digest late.
  claim every person: PersonId, at: Moment {
    if @clock <= at and is_in_calendar(at) and @is_ready(person, at) {
      result is some(alarm) and alarm <= at
    }
  }

  // With no alarm and no sender, nothing is owed to anyone.
  claim if result is none and @sending.is_empty() {
    every person: PersonId, id: Text { not @room.owes(person, id) }
  }

  @agenda.alarms.earliest()
}

spec fn Agenda.keeps_place(self, person: PersonId, was: Agenda) -> Bool {
  earlier = was.alarms.time_for(person) else return true
  @alarms.time_for(person) is some(alarm) and alarm <= earlier
}

fn Agenda.look_by(edit self, person: PersonId, at: Moment) {
  @alarms.ring_by(person, if @retries.get(person) is some(retry) { max(at, retry.at) } else { at })
}

fn Agenda.reset(edit self, room: Mailroom, now: Moment) {
  claim every person, retry in @retries {
    (old @retries).get(person) is some(was)
      and retry == Retry { ..was, at: min(was.at, now + was.delay) }
  }

  claim every person: PersonId {
    if room.holds_any(person) {
      @alarms.time_for(person) == @time_after_reset(person, old @alarms, now)
    }
  }

  recipients = Set.of(room.recipients())
  @retries.retain((person, _) => recipients.has(person))
  for _, edit retry in @retries { retry.at = min(retry.at, now + retry.delay) }
  earlier = replace(edit @alarms, Alarms())
  for person in recipients {
    invariant every other: PersonId {
      if recipients.has(other) and not _rest.has(other) {
        @alarms.time_for(other) == @time_after_reset(other, earlier, now)
      } else {
        @alarms.time_for(other) is none
      }
    }

    @look_by(person, now)
    if earlier.time_for(person) is some(at) { @alarms.ring_by(person, at) }
  }
}

// Now or at their retry, unless they had an earlier alarm.
spec fn Agenda.time_after_reset(self, person: PersonId, earlier: Alarms, now: Moment) -> Moment {
  soonest = max(now, @retries.get(person)?.at else now)
  min(soonest, earlier.time_for(person) else soonest)
}
