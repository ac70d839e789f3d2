// After a crash, recent events are fed again in order. A person's settings have no ids, so an old
// one looks like a change of mind. The quiet hours that they had at the restart are therefore kept,
// beside whatever they seem to choose next, until no more old settings are expected.
import bytes { Bytes }
import ./quiet { QuietHours }

data Setting { hours: QuietHours?, arrived: Moment }

pub type ReplayGuard {
  history: List<Setting> = [],
  // The part of the history that may still be fed again, with the newest first.
  expected: List<Setting> = [],
  // A restart that comes while old settings are still expected can add a second.
  pub readonly kept_hours: List<QuietHours> = [],
}

pub ReplayGuard is Bytes

pub fn ReplayGuard.new() -> ReplayGuard { ReplayGuard {} }

pub fn ReplayGuard.is_unused(self) -> Bool { @history.is_empty() }

pub fn ReplayGuard.restart(edit self, current: QuietHours?) {
  @expected = @history.reversed()
  if current is some(hours) { @kept_hours.push_unique(hours) }
}

// Feeding can begin anywhere, so a setting is taken for the earliest that it could be a repeat of.
// If that's the last, or there's none, no old one can follow it.
pub fn ReplayGuard.note_setting(edit self, hours: QuietHours?, now: Moment) {
  @history.push(Setting { hours, arrived: now })
  @expected.truncate(@expected.find_last_where(setting => setting.hours == hours) else 0)
  if @expected.is_empty() { @expect_no_repeats() }
}

pub fn ReplayGuard.expect_no_repeats(edit self) {
  @expected.clear()
  @kept_hours.clear()
}

pub fn ReplayGuard.forget(edit self, cutoff: Moment) {
  @history.retain(setting => setting.arrived >= cutoff)
  @expected.retain(setting => setting.arrived >= cutoff)
  if @expected.is_empty() { @expect_no_repeats() }
}
