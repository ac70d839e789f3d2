type StepMs = Int where 0 <= it <= 400

test "a digest is released once five seconds of steps have begun since it was due" (
  lengths: List<StepMs>,
) {
  var now = Clock.monotonic(), backlog = Backlog(now), steps = List<(MonotonicTime, Int)>()
  for length in List.filled(20, lengths).flatten() {
    steps.push((now, length))
    now += Duration.from_ms(length) + 1ms  // Other work comes between them.
    backlog.count_step(steps[steps.size - 1].0, now - 1ms)
  }

  for (due, _) in steps {
    spent = steps.sum(((began, length)) => if began >= due { min(length, 100) } else { 0 })
    expect (backlog.released_until() is some(until) and due <= until) == (spent >= 5000)
  }
}
