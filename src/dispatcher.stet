// Chooses whose digest goes next, and retries those that failed. An alarm only says when to ask the
// mailroom, so it may ring early, but must never ring late.
import backoff
import ./activity { PersonId }
import ./alarms { Alarms }
import ./digest { Digest }
import ./events { Receipt }
import ./inbox { Waits }
import ./mailroom { Change, Mailroom }

const first_retry = 10s
const longest_retry = 15m

data Retry { failures: Int, at: Moment }

pub type Dispatcher {
  pub readonly room: Mailroom,
  // What each digest that's with a sender covers. A person has one at most.
  pub readonly sending: Map<PersonId, Receipt> = Map(),
  waits: Waits,
  clock: Moment,
  alarms: Alarms,
  retries: Map<PersonId, Retry> = Map(),
}

pub fn Dispatcher.new(take room: Mailroom, waits: Waits, now: Moment) -> Dispatcher {
  var dispatcher = Dispatcher { room, waits, clock: now, alarms: Alarms() }
  dispatcher.reset_alarms(now)
  dispatcher
}

// An alarm only allows for the times that were still to come when it was set.
pub fn Dispatcher.set_clock(edit self, now: Moment) {
  if now < @clock { @reset_alarms(now) }
  @clock = now
}

pub fn Dispatcher.apply(edit self, change: Change, now: Moment) {
  @set_clock(now)
  had_old_hours = change is :received(:activity(added)) and @room.keeps_old_hours(added.to)
  @room.apply(change, now)
  match change {
    // Those hours may have been all that held a digest back.
    :received(:activity(activity)) if had_old_hours and not @room.keeps_old_hours(activity.to) =>
      @look_by(activity.to, now)
    :received(:activity(activity)) =>
      @look_by(activity.to, now + min(@waits.settle, @waits.longest_for(activity.kind)))
    :received(:preference(chosen)) => @look_by(chosen.person, now)
    :received(:retraction(_)) | :received(:receipt(_)) => {}  // These can only delay a digest.
    :delivered(receipt) => {
      @sending.swap_remove(receipt.person)
      @retries.swap_remove(receipt.person)
      @look_by(receipt.person, now)
    }
    :forget(_) | :restarted => @reset_alarms(now)
  }
}

// Composes a digest that's due. Report how it went with a `:delivered` change or `retry_later`.
pub fn Dispatcher.next_digest(edit self, now: Moment) -> Digest? {
  claim identical(@room, old @room)
  claim if result is some(sent) {
    not @room.is_quiet(sent.to, now) and not sent.lines.is_empty()
  }

  claim if result is some(sent) {
    every id in sent.ids { @room.owes(sent.to, id) }
  }

  claim if result is some(sent) { not (old @sending).has(sent.to) and @sending.has(sent.to) }

  @set_clock(now)
  while @alarms.pop_due(now) is some(person) {
    if @sending.has(person) { continue }  // The end of that delivery sets another alarm.
    match @room.decide(person, @waits, now) {
      :nothing_owed => @retries.swap_remove(person)
      :ask_again_at(later) => @alarms.ring_by(person, later)
      :send(digest) => {
        @sending[person] = Receipt { person, ids: digest.ids }
        return digest
      }
    }
  }

  none
}

// Returns the delay. The digest is composed afresh after it, without what's been read meanwhile.
pub fn Dispatcher.retry_later(edit self, person: PersonId, now: Moment) -> Duration {
  @set_clock(now)
  failures = (@retries.get(person)?.failures else 0) + 1
  delay = backoff.delay_after(failures, first_retry, longest_retry)
  @sending.swap_remove(person)
  @retries[person] = Retry { failures, at: now + delay }
  @alarms.cancel(person)
  @look_by(person, now)
  delay
}

pub fn Dispatcher.next_alarm(self) -> Moment? { @alarms.earliest() }

fn Dispatcher.look_by(edit self, person: PersonId, at: Moment) {
  @alarms.ring_by(person, if @retries.get(person) is some(retry) { max(at, retry.at) } else { at })
}

fn Dispatcher.reset_alarms(edit self, now: Moment) {
  recipients = Set.of(@room.recipients())
  @retries.retain((person, _) => recipients.has(person))
  @alarms = Alarms()
  for person in recipients { @look_by(person, now) }
}
