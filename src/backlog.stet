// Unread input may retract what's due, so digests wait for it. This guesses whether more is coming,
// and keeps track of how long a flood has held them up, in time spent on the input.
import ./activity { Activity }
import ./events { Event }

// This much input at once suggests that more is coming, until the input pauses for `pause`.
pub const large_bytes = 4096
const pause = 1s

// After a restart, old events are fed again before any that were missed. So any input suggests more
// for this long after the restart, and after each old activity until a new one comes. `caught_up`
// ends that guess.
const refeeding_time = 5s

const max_delay = 5s

// A step that takes longer than this may have been paused, so the rest of its time doesn't count.
const longest_step = 100ms

// Part of the time spent waiting for input, reading it or saving it.
data Step { began: MonotonicTime, took: Duration }

pub type Backlog {
  // More may be on its way, so digests wait until then for it.
  expected_until: MonotonicTime?,
  // Until then, old events are taken to be being fed again.
  refeeding_until: MonotonicTime? = none,
  // Whether there's been a restart, and neither a new activity nor `caught_up` since.
  expects_repeats: Bool = false,
  // The latest steps, back to where they add up to `max_delay`.
  steps: Deque<Step> = Deque(),
  total: Duration = 0s,
}

// There may be one at the start.
pub fn Backlog.new(now: MonotonicTime) -> Backlog { Backlog { expected_until: now + pause } }

pub fn Backlog.note_restart(edit self, now: MonotonicTime) {
  @refeeding_until = now + refeeding_time
  @expects_repeats = true
}

// `arrived` has the events that a chunk of `size` bytes completed.
pub fn Backlog.note_chunk(
  edit self,
  size: Size,
  arrived: [Event],
  now: MonotonicTime,
  is_old: fn(Activity) -> Bool,
) {
  for event in arrived {
    if event is :caught_up { (@refeeding_until, @expects_repeats) = (none, false) }
    :activity(activity) = event else continue
    @expects_repeats = @expects_repeats and is_old(activity)
    if @expects_repeats {
      @refeeding_until = now + refeeding_time
      @count_afresh()
    }
  }

  is_refeeding = @refeeding_until is some(until) and now < until
  @expected_until = if size >= large_bytes or is_refeeding { now + pause } else { none }
}

pub fn Backlog.note_end_of_input(edit self) { @expected_until = none }

// While more is expected, returns how long to wait for it, which is short enough to count in full.
pub fn Backlog.next_wait(self, now: MonotonicTime) -> Duration? {
  left = (try @expected_until) - now
  if left > 0s { min(left, longest_step / 2) } else { none }
}

pub fn Backlog.count_step(edit self, began: MonotonicTime, now: MonotonicTime) {
  took = min(now - began, longest_step)
  @steps.push_back(Step { began, took })
  @total += took
  while @total - @steps[0].took >= max_delay {
    @total -= @steps[0].took
    @steps.pop_front()
  }
}

// Gives every digest its whole wait again.
pub fn Backlog.count_afresh(edit self) {
  @steps.clear()
  @total = 0s
}

// A digest that was due by this time has waited as long as it may.
pub fn Backlog.released_until(self) -> MonotonicTime? {
  if @total >= max_delay { @steps[0].began } else { none }
}
