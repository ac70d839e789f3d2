// Everyone's inboxes, and every way in which they can change.
import bytes { Bytes }
import ./activity { Activity, PersonId }
import ./calendar { is_in_calendar }
import ./digest { Digest, LineLimit }
import ./dismissals { Dismissals }
import ./events { Event, Receipt }
import ./inbox { Inbox, Verdict, Waits }
import ./pace { Pace }
import ./quiet { QuietHours }

pub type Change =
  | received(Event)
  | delivered(Receipt)
  | forget(cutoff: Moment)
  | restarted
  | clock_set_back

pub type Mailroom { inboxes: Map<PersonId, Inbox> = Map(), retracted: Dismissals = Map() }

pub Mailroom is Bytes

pub fn Mailroom.new() -> Mailroom { Mailroom {} }

// Whether a person still has to be told of an activity.
pub spec fn Mailroom.owes(self, person: PersonId, id: Text) -> Bool {
  @inboxes.get(person) is some(inbox) and inbox.owes(id, @retracted)
}

pub spec fn Mailroom.owed(self, person: PersonId) -> [Activity] {
  inbox = @inboxes.get(person) else return []
  inbox.owed(@retracted)
}

// A digest's claims are about `owed`, and those of each change are about `owes`. The two agree.
pub proof fn lists_just_what_it_owes(room: Mailroom, person: PersonId) {
  claim every each in room.owed(person) {
    room.owes(person, each.id) and not room.has_dismissed(person, each.id)
  }

  claim every id: Text {
    if room.owes(person, id) { room.owed(person).any(each => each.id == id) }
  }
}

// Whether an activity is known to be retracted, or to have reached this person.
pub spec fn Mailroom.has_dismissed(self, person: PersonId, id: Text) -> Bool {
  @retracted.has(id) or (@inboxes.get(person) is some(inbox) and inbox.has_dismissed(id))
}

// Whether an activity is owed, or is dismissed for as long as no cutoff passes `since`.
spec fn Mailroom.remembers(self, person: PersonId, id: Text, since: Moment) -> Bool {
  @owes(person, id)
    or (@retracted.get(id) is some(at) and since <= at)
    or (@inboxes.get(person) is some(inbox) and inbox.has_dismissed_since(id, since))
}

pub spec fn Mailroom.is_due(self, person: PersonId, waits: Waits, now: Moment) -> Bool {
  opaque
  @inboxes.get(person) is some(inbox) and inbox.is_due(@retracted, waits, now)
}

// Whether every arrival, which starts a wait, and every delivery, which starts a gap, was by then.
pub spec fn Mailroom.timers_started_by(self, at: Moment) -> Bool {
  opaque
  every _, inbox in @inboxes { inbox.timers_started_by(at) }
}

pub fn Mailroom.latest_timer_start(self) -> Moment? {
  claim every at: Moment {
    if (result else at) <= at { @timers_started_by(at) }
  }

  @inboxes.filter_map((_, inbox) => inbox.latest_timer_start()).max()
}

pub spec fn Change.brings(self, person: PersonId, id: Text) -> Bool {
  self is :received(:activity(activity)) and activity.to == person and activity.id == id
}

pub spec fn Change.dismisses(self, person: PersonId, id: Text) -> Bool {
  match self {
    :received(:retraction(retraction)) => retraction.id == id
    :received(:receipt(receipt)) | :delivered(receipt) =>
      receipt.person == person and receipt.ids.any(each => each == id)
    :received(:activity(_) | :preference(_) | :pace(_) | :caught_up)
      | :forget(_)
      | :restarted
      | :clock_set_back => false
  }
}

pub fn Mailroom.apply(edit self, change: Change, now: Moment) {
  // An activity is owed from when it arrives until it's dismissed, and never if that came first.
  claim every person: PersonId, id: Text {
    @owes(person, id)
      == (((old self).owes(person, id) or change.brings(person, id))
        and not (old self).has_dismissed(person, id)
        and not change.dismisses(person, id))
  } by {
    cases change
  }

  claim if change is not :forget(_) {
    every person: PersonId, id: Text {
      @has_dismissed(person, id)
        == ((old self).has_dismissed(person, id) or change.dismisses(person, id))
    }
  }

  // An activity that's fed again can't pass for new, until a cutoff passes the time that it came.
  claim every person: PersonId, id: Text, since: Moment {
    if since <= now and (change.brings(person, id) or (old self).remembers(person, id, since)) {
      @remembers(person, id, since) or (change is :forget(cutoff) and since < cutoff)
    }
  } by {
    cases change
  }

  // Only a person's own preference changes their quiet hours.
  claim every person: PersonId {
    @quiet_hours(person)
      == if change is :received(:preference(chosen)) and chosen.person == person {
        chosen.hours
      } else {
        (old self).quiet_hours(person)
      }
  }

  // The pace that was fed last is in force, and doesn't end any quiet hours.
  claim every person: PersonId {
    @pace(person)
      == if change is :received(:pace(chosen)) and chosen.person == person {
        chosen.pace
      } else {
        (old self).pace(person)
      }
  } by {
    cases change
  }

  claim if change is :received(:pace(_)) {
    every person: PersonId, at: Moment { @is_quiet(person, at) == (old self).is_quiet(person, at) }
  }

  // Only a delivery starts a gap, and it's remembered for as long as any gap could last.
  claim every person: PersonId {
    earlier = (old self).last_delivery(person)
    match change {
      :delivered(receipt) if receipt.person == person => @last_delivery(person) == now
      :clock_set_back => @last_delivery(person) == earlier.map(at => min(at, now))
      :forget(_) if earlier is some(at) and at + 168h <= now =>
        @last_delivery(person) == earlier or @last_delivery(person) is none
      else => @last_delivery(person) == earlier
    }
  } by {
    cases change
  }

  // From when the feeder has caught up until a restart, only the latest setting holds a digest
  // back.
  claim every person: PersonId {
    if change is :received(:caught_up)
        or (change is not :restarted and not (old self).keeps_old_hours(person)) {
      not @keeps_old_hours(person)
    }
  } by {
    cases change
  }

  // No timer starts in the future, and none is left there once the clock is seen to be set back.
  claim every at: Moment {
    if now <= at and (change is :clock_set_back or (old self).timers_started_by(at)) {
      @timers_started_by(at)
    }
  } by {
    cases change
  }

  // A digest is only brought forward by its person's activity, preference or pace, their old hours
  // ending, or a wait or a gap that begins again after the clock was set back.
  claim every person: PersonId, waits: Waits, at: Moment {
    if @is_due(person, waits, at) and not (old self).is_due(person, waits, at) {
      match change {
        :received(:activity(activity)) => activity.to == person
          and (@has_waited_since(activity, waits, now, at)
            or ((old self).keeps_old_hours(person) and not @keeps_old_hours(person)))
        :received(:preference(chosen)) => chosen.person == person
        :received(:pace(chosen)) => chosen.person == person
        :received(:caught_up) | :forget(_) => (old self).keeps_old_hours(person)
        :clock_set_back => at >= now + min(waits.settle, waits.longest_for(:mention))
          or (@is_paced(person, waits) and at > now)
        :delivered(receipt) => receipt.person == person
          and @is_paced(person, waits)
          and (old self).last_delivery(person) is some(earlier)
          and earlier > now
        else => false
      }
    }
  } by {
    cases change
  }

  match change {
    :received(:activity(activity)) =>
      @inboxes.get_or_insert(activity.to, Inbox()).hold(activity, @retracted, now)
    :received(:retraction(retraction)) => @retracted[retraction.id] = now
    :received(:receipt(receipt)) =>
      @inboxes.get_or_insert(receipt.person, Inbox()).dismiss(receipt.ids, now)
    :received(:preference(chosen)) =>
      @inboxes.get_or_insert(chosen.person, Inbox()).set_quiet_hours(chosen.hours, now)
    :received(:pace(chosen)) => @inboxes.get_or_insert(chosen.person, Inbox()).set_pace(chosen.pace)
    :received(:caught_up) => @drop_old_hours()
    :delivered(receipt) => {
      edit inbox = @inboxes.get_or_insert(receipt.person, Inbox())
      inbox.dismiss(receipt.ids, now)
      inbox.drop_dismissed(@retracted)
      inbox.note_delivery(now)
    }
    :forget(cutoff) => @forget(cutoff, now)
    :restarted => @restart()
    :clock_set_back => @pull_back_timers(now)
  }
}

fn Mailroom.restart(edit self) {
  claim every person: PersonId, id: Text { @owes(person, id) == (old self).owes(person, id) }
  claim every person: PersonId { @quiet_hours(person) == (old self).quiet_hours(person) }
  claim every person: PersonId, waits: Waits, at: Moment {
    if @is_due(person, waits, at) { (old self).is_due(person, waits, at) }
  }

  // The others have nothing to send until there's new activity.
  for _, edit inbox in @inboxes {
    if inbox.holds_any() { inbox.restart() }
  }
}

fn Mailroom.drop_old_hours(edit self) {
  claim every person: PersonId { not @keeps_old_hours(person) }
  claim every person: PersonId, id: Text { @owes(person, id) == (old self).owes(person, id) }
  claim every person: PersonId { @quiet_hours(person) == (old self).quiet_hours(person) }
  claim every person: PersonId, waits: Waits, at: Moment {
    if @is_due(person, waits, at) {
      (old self).is_due(person, waits, at) or (old self).keeps_old_hours(person)
    }
  }

  for _, edit inbox in @inboxes { inbox.drop_old_hours() }
}

fn Mailroom.pull_back_timers(edit self, now: Moment) {
  claim every at: Moment {
    if now <= at { @timers_started_by(at) }
  }

  claim every person: PersonId {
    @last_delivery(person) == (old self).last_delivery(person).map(at => min(at, now))
  }

  claim every person: PersonId, id: Text { @owes(person, id) == (old self).owes(person, id) }
  claim every person: PersonId { @quiet_hours(person) == (old self).quiet_hours(person) }
  claim every person: PersonId, waits: Waits, at: Moment {
    if @is_due(person, waits, at) {
      (old self).is_due(person, waits, at)
        or at >= now + min(waits.settle, waits.longest_for(:mention))
        or (@is_paced(person, waits) and at > now)
    }
  }

  for _, edit inbox in @inboxes { inbox.pull_back_timers(now) }
}

fn Mailroom.forget(edit self, cutoff: Moment, now: Moment) {
  claim every person: PersonId, id: Text { @owes(person, id) == (old self).owes(person, id) }
  claim every person: PersonId { @quiet_hours(person) == (old self).quiet_hours(person) }
  claim every person: PersonId, waits: Waits, at: Moment {
    if @is_due(person, waits, at) {
      (old self).is_due(person, waits, at) or (old self).keeps_old_hours(person)
    }
  }

  claim every person: PersonId { @pace(person) == (old self).pace(person) }
  claim every person: PersonId {
    earlier = (old self).last_delivery(person)
    @last_delivery(person) == earlier
      or (@last_delivery(person) is none and earlier is some(at) and at + 168h <= now)
  }

  claim every person: PersonId {
    if @keeps_old_hours(person) { (old self).keeps_old_hours(person) }
  }

  claim every at: Moment {
    if (old self).timers_started_by(at) { @timers_started_by(at) }
  }

  claim every person: PersonId, id: Text, since: Moment {
    if cutoff <= since <= now and (old self).remembers(person, id, since) {
      @remembers(person, id, since)
    }
  }

  // The inboxes go first, or forgetting a retraction would bring its activity back.
  for _, edit inbox in @inboxes { inbox.forget(cutoff, @retracted, now) }
  @inboxes.retain((_, inbox) => not inbox.is_unused(now))
  prove every person, inbox in @inboxes {
    (old @inboxes).get(person) is some(was) and inbox.is_tidied(was, @retracted)
  }

  dismissals.forget_before(edit @retracted, cutoff)
  dismissals.pull_back(edit @retracted, now)

  // Without this step, the claim about when a digest is due takes a long search.
  prove every person, inbox in @inboxes {
    (old @inboxes).get(person) is some(was) and every waits: Waits, at: Moment {
      if inbox.is_due(@retracted, waits, at) {
        was.is_due(old @retracted, waits, at) or was.keeps_old_hours()
      }
    }
  }
}

// Says whether a person's digest is due, and if it isn't, when to ask again.
pub fn Mailroom.decide(self, person: PersonId, waits: Waits, now: Moment) -> Verdict {
  claim (result is :due) == @is_due(person, waits, now)
  claim every at: Moment {
    if is_in_calendar(at) and now <= at and @is_due(person, waits, at) {
      result is :due or (result is :ask_again_at(later) and later <= at)
    }
  }

  claim if result is :ask_again_at(later) and is_in_calendar(now) { now < later }
  claim if result is :nothing_owed {
    every id: Text { not @owes(person, id) }
  }

  claim if result is :due {
    not @is_quiet(person, now) and any id: Text { @owes(person, id) }
  }

  inbox = @inboxes.get(person) else return :nothing_owed
  inbox.decide(@retracted, waits, now)
}

// The digest of all that a person is owed, whether or not it's due.
pub fn Mailroom.compose(self, person: PersonId, max_lines: LineLimit? = none) -> Digest {
  claim result.to == person and result.ids == @owed(person).map(activity => activity.id)
  claim digest.summarizes(result.lines, @owed(person), max_lines)
  claim every id: Text {
    if @owes(person, id) { not result.lines.is_empty() }
  }

  inbox = @inboxes.get(person) else return digest.compose(person, [], max_lines)
  inbox.compose(person, @retracted, max_lines)
}

// Whether an activity has waited enough, if it was the latest to arrive.
pub spec fn Mailroom.has_waited_since(
  self,
  activity: Activity,
  waits: Waits,
  arrived: Moment,
  at: Moment,
) -> Bool {
  opaque
  (@inboxes.get(activity.to) else Inbox()).has_waited(activity.kind, arrived, arrived, waits, at)
}

// When an activity that arrives now would be due, quiet hours aside, if nothing else were owed.
pub fn Mailroom.deadline_for_new(self, activity: Activity, waits: Waits, now: Moment) -> Moment {
  claim every at: Moment {
    @has_waited_since(activity, waits, now, at) == (result <= at)
  }

  inbox = @inboxes.get(activity.to) else return Inbox().deadline(activity.kind, now, now, waits)
  inbox.deadline(activity.kind, now, now, waits)
}

// Whether this activity would be ignored, as a repeat or for being dismissed.
pub fn Mailroom.knows(self, activity: Activity) -> Bool {
  claim result == (@owes(activity.to, activity.id) or @has_dismissed(activity.to, activity.id))

  @retracted.has(activity.id)
    or (@inboxes.get(activity.to) is some(inbox) and inbox.knows(activity.id))
}

// Whether this event could change what a person is told, or when.
pub fn Mailroom.bears_on(self, event: Event, person: PersonId) -> Bool {
  claim every id: Text {
    change = Change.received(event)
    if change.brings(person, id) or (change.dismisses(person, id) and @owes(person, id)) { result }
  }

  match event {
    :activity(activity) => activity.to == person
    :retraction(retraction) => @inboxes.get(person) is some(inbox) and inbox.holds(retraction.id)
    :receipt(receipt) => receipt.person == person
    :preference(chosen) => chosen.person == person
    :pace(chosen) => chosen.person == person
    :caught_up => true
  }
}

// The hours that a person chose last.
pub spec fn Mailroom.quiet_hours(self, person: PersonId) -> QuietHours? {
  (try @inboxes.get(person)).quiet_hours
}

// The pace that a person chose last.
pub spec fn Mailroom.pace(self, person: PersonId) -> Pace? { (try @inboxes.get(person)).pace }

pub spec fn Mailroom.is_paced(self, person: PersonId, waits: Waits) -> Bool {
  @pace(person) is not none or waits.gap > 0s
}

pub spec fn Mailroom.last_delivery(self, person: PersonId) -> Moment? {
  (try @inboxes.get(person)).last_delivery
}

// Whether the quiet hours that a person had at a restart are still in force.
pub fn Mailroom.keeps_old_hours(self, person: PersonId) -> Bool {
  @inboxes.get(person) is some(inbox) and inbox.keeps_old_hours()
}

pub fn Mailroom.hours_in_force(self, person: PersonId) -> List<QuietHours> {
  inbox = @inboxes.get(person) else return []
  inbox.hours_in_force()
}

pub spec fn Mailroom.is_quiet(self, person: PersonId, now: Moment) -> Bool {
  @inboxes.get(person) is some(inbox) and inbox.is_quiet(now)
}

pub spec fn Mailroom.holds_any(self, person: PersonId) -> Bool {
  @inboxes.get(person) is some(inbox) and inbox.holds_any()
}

// Returns everyone who may be owed a digest.
pub fn Mailroom.recipients(self) -> List<PersonId> {
  claim every person: PersonId {
    if @holds_any(person) { result.has(person) }
  }

  @inboxes.filter_map((person, inbox) => if inbox.holds_any() { copy person } else { none })
}
