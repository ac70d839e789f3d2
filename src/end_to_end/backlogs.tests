// How long a digest waits for more input: in a flood, and while old events are fed again.
import server/scenarios { start_command, wait }
import ../main { Deliveries, Post, at_noon }
import ./lines { caught_up, did, large_chunk, long_backlog, quiet_for, reads, retracts }
import ./runs { awaiting, crash, feed_slowly }

with scenarios, Post = Deliveries {}

test "a flood of input delays a digest by five seconds at most" {
  at_noon(() => {
    process = start_command("--state s --sender send --settle 1s")
    process.type_text(did("cy"))
    for _ in 0..16 {
      process.type_text(large_chunk)
      wait(500ms)
    }

    expect Post.all() == ["12:00:06 ann: cy reacted to Trip"]
  })
}

test "each digest gets its own five seconds of a flood, and a pause isn't part of them" {
  at_noon(() => {
    process = start_command("--state s --sender send --settle 1s")
    for tick in 0..40 {
      if tick is 0 | 7 {
        process.type_text(did("cy", to: if tick == 0 { "al" } else { "ann" }))
      }

      if tick is 14 | 28 {
        process.signal(if tick == 14 { :stop } else { :cont })
      }

      if not 14 <= tick < 28 { process.type_text(large_chunk) }
      wait(500ms)
    }

    // Hers was due at 12:00:04.5, and the pause was from 12:00:07 to 12:00:14.
    expect Post.all() == ["12:00:06 al: cy reacted to Trip", "12:00:16 ann: cy reacted to Trip"]
  })
}

test "a pause doesn't use up the wait for a backlog" {
  at_noon(() => {
    process = start_command("--state s --sender send --settle 1s")
    process.type_text(did("cy"))
    wait(500ms)
    process.signal(:stop)
    process.type_text(long_backlog + retracts("cy"))
    wait(7s)
    process.signal(:cont)
    wait(1m)
    expect Post.all() == []
  })
}

test "a backlog after caught_up delays a digest by five seconds, whatever it repeats" {
  flood = large_chunk + did("cy")
  at_noon(() => {
    crash(feed_slowly([did("cy")], 100ms))
    _ = feed_slowly([caught_up + flood] + List.filled(20, flood), 500ms)
    expect Post.all() == ["12:00:06 ann: cy reacted to Trip"]
  })
}

test "what's overdue at caught_up still waits five seconds for a backlog" {
  first_chunks: List<Text> = [caught_up + large_chunk, large_chunk + retracts("cy")]
  at_noon(() => {
    process = start_command(awaiting)
    process.type_text(did("cy") + did("dee"))
    wait(1m)
    for chunk in first_chunks + List.filled(20, large_chunk) {
      process.type_text(chunk)
      wait(500ms)
    }

    expect Post.all() == ["12:01:05 ann: dee reacted to Trip"]
  })
}

test "an overdue digest doesn't overtake the events that a crash left unread" {
  unread = each(retracts("cy"), reads("ann", "cy"), quiet_for("ann", "11:00", "19:00"))
  at_noon(() => {
    crash(feed_slowly([did("cy")], 100ms))
    process = feed_slowly([did("cy"), unread], 100ms)
    wait(1m)
    expect Post.all().is_empty() and process.exit_code() is none
  })
}

test "an overdue digest waits for old events that take a long time to feed again" {
  old_lines = [did("cy")] + List.filled_by(30, index => did("fan{index}", to: "bob"))
  at_noon(() => {
    crash(feed_slowly(old_lines, 10ms))
    _ = feed_slowly(old_lines + [retracts("cy")], 500ms)
    wait(2s)
    expect Post.all() == ["12:00:17 bob: fan0 and 29 others reacted to Trip"]
  })
}

type Repeats = Int where 1 <= it <= 40
type PauseMs = Int where 1 <= it <= 900
type Unread = retraction | receipt | quiet_hours

test "however much is fed again without a pause, what follows it is obeyed" (
  repeats: Repeats,
  pause: PauseMs,
  has_receipts: Bool,
  unread: Unread,
) {
  var old_lines = List<Text>()
  for index in 0..repeats {
    old_lines.push(did("fan{index}"))
    if has_receipts and index > 0 { old_lines.push(reads("ann", "fan{index}")) }
  }

  last = match unread {
    :retraction => retracts("fan0")
    :receipt => reads("ann", "fan0")
    :quiet_hours => quiet_for("ann", "11:00", "19:00")
  }

  at_noon(() => {
    crash(feed_slowly([old_lines.join("")], 100ms))
    _ = feed_slowly(old_lines + [last], Duration.from_ms(pause))
    wait(2s)
    has_others = repeats > 1 and not has_receipts and unread is not :quiet_hours
    expect Post.all().size == if has_others { 1 } else { 0 }
    expect not Post.all().any(entry => entry.contains("fan0"))
  })
}

test "steady input only delays digests just after a restart" {
  steady = List.filled(20, retracts("other"))
  at_noon(() => {
    crash(feed_slowly([did("cy")], 100ms))
    _ = feed_slowly(steady + [did("dee")] + steady, 500ms)
    expect Post.all() == ["12:00:06 ann: cy reacted to Trip", "12:00:11 ann: dee reacted to Trip"]
  })
}

test "repeats stop delaying digests once a new activity has come" {
  at_noon(() => {
    crash(feed_slowly([did("cy")], 100ms))
    _ = feed_slowly([did("cy"), did("dee")] + List.filled(20, did("cy")), 500ms)
    expect Post.all() == ["12:00:06 ann: cy and 1 other reacted to Trip"]
  })
}

test "once the feeder has caught up, digests don't wait for old events" {
  start: List<Text> = each([did("cy"), caught_up], [retracts("other"), did("cy") + caught_up])
  at_noon(() => {
    crash(feed_slowly([did("cy")], 100ms))
    _ = feed_slowly(start + List.filled(20, did("cy")), 500ms)
    expect Post.all() == ["12:00:01 ann: cy reacted to Trip"]
  })
}
