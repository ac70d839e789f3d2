// What a person can rely on, given when `Inbox.is_due` says that their digest is due.
part of inbox

// With no arrival in the future, nothing waits longer than it would if it had just arrived.
pub proof fn waits_no_longer_than_new(
  inbox: Inbox,
  retracted: Dismissals,
  waits: Waits,
  now: Moment,
) {
  require inbox.has_arrived_by(now)
  claim every at: Moment {
    every id, item in inbox.held {
      if inbox.owes(id, retracted) and inbox.has_waited(item.activity.kind, now, now, waits, at) {
        inbox.is_quiet(at) or inbox.is_due(retracted, waits, at)
      }
    }
  }
}

// Only a mention that's let through gets ahead of a pace.
pub proof fn keeps_to_pace(inbox: Inbox, retracted: Dismissals, waits: Waits, now: Moment) {
  require inbox.is_due(retracted, waits, now)
  require every id, item in inbox.held {
    if inbox.owes(id, retracted) and item.activity.kind is :mention {
      inbox.pace?.holds_mentions == true or now < item.arrived + min(waits.mention, waits.longest)
    }
  }

  claim match inbox.pace?.rhythm else Rhythm.gap(waits.gap) {
    :gap(gap) => if gap > 0s and inbox.last_delivery is some(at) { at + gap <= now }
    :set_times(times) => any id, item in inbox.held {
      inbox.owes(id, retracted) and times.has_come(item.arrived, now)
    }
  }
}

// Outside quiet hours, a pace holds nothing back for longer than it says.
pub proof fn pace_holds_no_longer(inbox: Inbox, retracted: Dismissals, waits: Waits, now: Moment) {
  require not inbox.is_quiet(now) and not inbox.is_due(retracted, waits, now)
  claim every id, item in inbox.held {
    if inbox.owes(id, retracted) {
      match inbox.pace?.rhythm else Rhythm.gap(waits.gap) {
        :gap(gap) => (inbox.last_delivery is some(at) and now < at + gap)
          or now < min(
            item.arrived + waits.longest_for(item.activity.kind),
            inbox.last_arrival + waits.settle,
          )
        :set_times(times) => not times.has_come(item.arrived, now)
      }
    }
  }

  claim every id, item in inbox.held {
    if inbox.owes(id, retracted) and item.activity.kind is :mention {
      inbox.pace?.holds_mentions == true or now < item.arrived + min(waits.mention, waits.longest)
    }
  }
}

// With no pace and no gap, only the three waits count.
pub proof fn only_waits_count(inbox: Inbox, retracted: Dismissals, waits: Waits, now: Moment) {
  require inbox.pace is none and waits.gap == 0s and not inbox.is_quiet(now)
  claim inbox.is_due(retracted, waits, now) == any id, item in inbox.held {
    inbox.owes(id, retracted)
      and (now >= inbox.last_arrival + waits.settle
        or now >= item.arrived + waits.longest
        or (item.activity.kind is :mention and now >= item.arrived + waits.mention))
  }
}
