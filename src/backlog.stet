// Unread input may retract what's due, so digests wait for it. This keeps track of how long a flood
// has held them up, in time spent on the input.

const pause = 1s
const max_delay = 5s

// A step that takes longer than this may have been paused, so the rest of its time doesn't count.
const longest_step = 100ms

// Part of the time spent waiting for input, reading it or saving it.
data Step { began: MonotonicTime, took: Duration }

pub type Backlog {
  // More may be on its way, so digests wait until then for it.
  expected_until: MonotonicTime?,
  // The latest steps, back to where they add up to `max_delay`.
  steps: Deque<Step> = Deque(),
  total: Duration = 0s,
}

// There may be one at the start.
pub fn Backlog.new(now: MonotonicTime) -> Backlog { Backlog { expected_until: now + pause } }

pub fn Backlog.note_chunk(edit self, suggests_more: Bool, now: MonotonicTime) {
  @expected_until = if suggests_more { now + pause } else { none }
}

// While more is expected, returns how long to wait for it, which is short enough to count in full.
pub fn Backlog.next_wait(self, now: MonotonicTime) -> Duration? {
  left = (try @expected_until) - now
  if left > 0s { min(left, longest_step / 2) } else { none }
}

pub fn Backlog.count_step(edit self, began: MonotonicTime, now: MonotonicTime) {
  took = min(now - began, longest_step)
  @steps.push_back(Step { began, took })
  @total += took
  while @total - @steps[0].took >= max_delay {
    @total -= @steps[0].took
    @steps.pop_front()
  }
}

// Gives every digest its whole wait again.
pub fn Backlog.count_afresh(edit self) {
  @steps.clear()
  @total = 0s
}

// A digest that was due by this time has waited as long as it may.
pub fn Backlog.released_until(self) -> MonotonicTime? {
  if @total >= max_delay { @steps[0].began } else { none }
}
