import ./activity { ActivityId }

fn acted(id: ActivityId) -> Event {
  :activity(Activity { id, kind: :reaction, to: "ann", actor: "bob", post: "Trip" })
}

// Notes a chunk, and returns whether more is then expected. Only the activity "old" came before.
fn Backlog.expects_more_after(edit self, size: Size, arrived: [Event], now: MonotonicTime) -> Bool {
  @note_chunk(size, arrived, now, activity => activity.id == "old")
  @next_wait(now) is not none
}

test "4 KB at once suggests more, until a smaller piece, a pause or the end" {
  var now = Clock.monotonic(), backlog = Backlog(now)
  expect not backlog.expects_more_after(4095, [], now)
  expect backlog.expects_more_after(4096, [], now)
  expect backlog.next_wait(now + 999ms) == 1ms and backlog.next_wait(now + 1s) is none
  backlog.note_end_of_input()
  expect backlog.next_wait(now) is none
}

test "any input suggests more for five seconds after a restart or a repeat, until caught_up" {
  var now = Clock.monotonic(), backlog = Backlog(now)
  backlog.note_restart(now)
  expect backlog.expects_more_after(1, [], now + 4s)
  expect not backlog.expects_more_after(1, [], now + 5s)
  expect backlog.expects_more_after(1, [acted("old"), acted("new")], now + 6s)
  if each(false, true) {
    expect not backlog.expects_more_after(1, [:caught_up, acted("old")], now + 7s)
  } else {
    // A repeat no longer counts once a new activity has come.
    expect backlog.expects_more_after(1, [acted("old")], now + 10s)
    expect not backlog.expects_more_after(1, [acted("old")], now + 11s)
  }
}

type StepMs = Int where 0 <= it <= 400

test "a digest is released once five seconds of steps have begun since it was due" (
  lengths: List<StepMs>,
) {
  var now = Clock.monotonic(), backlog = Backlog(now), steps = List<(MonotonicTime, Int)>()
  for length in List.filled(20, lengths).flatten() {
    steps.push((now, length))
    now += Duration.from_ms(length) + 1ms  // Other work comes between them.
    backlog.count_step(steps[steps.size - 1].0, now - 1ms)
  }

  for (due, _) in steps {
    spent = steps.sum(((began, length)) => if began >= due { min(length, 100) } else { 0 })
    expect (backlog.released_until() is some(until) and due <= until) == (spent >= 5000)
  }
}
