// A clock that is set while digests wait. forgetting.tests has its effect on old ids.
import server/scenarios { CommandResult, move_clock, run_command, start_command, wait }
import ../activity { Activity, Kind }
import ../helpers { noon, plain_lines }
import ../main { Deliveries, Post, at_noon }
import ./lines { caught_up, did, large_chunk, quiet_for }
import ./runs { crash }

with scenarios, Post = Deliveries {}

test "a clock that's set while a digest waits is obeyed" {
  jump = each(-3m, 3m)
  at_noon(() => {
    input = quiet_for("ann", "11:00", "12:07") + did("cy")
    process = start_command("--state s --sender send", piped_input: input.bytes)
    wait(90s)
    move_clock(jump)
    expect process.wait_for_exit(10m) == 0
    expect Post.all() == ["12:07:00 ann: cy reacted to Trip"]
  })
}

test "a clock that's set back out of quiet hours releases a digest" {
  at_noon(() => {
    input = quiet_for("ann", "13:00", "19:00") + did("cy")
    process = start_command("--state s --sender send", piped_input: input.bytes)
    wait(30s)
    move_clock(1h)
    wait(3m)
    move_clock(-1h)
    expect process.wait_for_exit(1m) == 0
    expect Post.all() == ["12:04:00 ann: cy reacted to Trip"]
  })
}

test "a clock that's set back an hour doesn't make a mention an hour late" {
  // A worker that's running notices when it next wakes, which is 30 s after the mention.
  (restarts, at) = each((false, "11:01:00"), (true, "11:00:41"))
  at_noon(() => {
    var process = start_command("--state s --sender send", piped_input: did("cy", "mention").bytes)
    wait(10s)
    move_clock(-1h)
    if restarts {
      crash(process)
      process = start_command("--state s --sender send", piped_input: "".bytes)
    }

    expect process.wait_for_exit(2h) == 0
    expect Post.all() == ["{at} ann: cy mentioned you in Trip"]
  })
}

test "a clock that's set back is noticed within a minute, even while the feeder is awaited" {
  at_noon(() => {
    process = start_command("--state s --sender send --settle 5m --await-caught-up")
    process.type_text(did("cy"))
    wait(10s)
    move_clock(-1h)
    wait(3m)
    process.type_text(caught_up)
    wait(4m)
    expect Post.all() == ["11:06:00 ann: cy reacted to Trip"]
  })
}

test "a clock that's set back doesn't lengthen the wait for a retry" {
  at_noon(() => {
    process = start_command("--state s --sender flaky --settle 0s", piped_input: did("cy").bytes)
    wait(5s)
    move_clock(-1h)
    wait(16s)
    expect process.stderr().count("the sender for ann exited with 7") == 2
  })
}

test "a clock that's set back doesn't prolong the wait for a backlog" {
  at_noon(() => {
    process = start_command("--state s --sender send")
    process.type_text(did("cy", "mention") + large_chunk)
    wait(10s)
    move_clock(-1h)
    wait(2m)
    expect Post.all() == ["11:01:00 ann: cy mentioned you in Trip"]
  })
}

test "a delivery in the future counts from when that's noticed, even with nothing waiting" {
  command = "--state s --sender send --settle 0s --gap 10m"
  restarts = each(false, true)
  at_noon(() => {
    var process = start_command(command)
    process.type_text(did("cy"))
    wait(10s)
    if restarts { scenarios.power_loss() }
    move_clock(-1h)
    if restarts { process = start_command(command) } else { process.type_text("\n") }
    wait(3m)

    // Another restart doesn't begin the gap again.
    crash(process)
    expect run_command(command, input: did("dee")) == CommandResult {}
    expect Post.all() == ["12:00:00 ann: cy reacted to Trip", "11:10:10 ann: dee reacted to Trip"]
  })
}

type Ticks = Int where 0 <= it <= 12
type Tick = arrive(Kind) | idle | set_back(Ticks) | restart(set_back: Ticks)
type Timeline = List<Tick> where it.size <= 20

// Something happens every 10 s, and every wait ends halfway between two of those times.
test "however the clock is set back, an arrival in the future counts from when that's noticed" (
  timeline: Timeline,
) {
  command = "--state s --sender send --settle 35s --longest 65s --mention 25s"
  at_noon(() => {
    var process = start_command(command), now = noon
    var waiting = List<(Moment, Activity)>(), expected = List<Text>()
    for index, tick in timeline + List.filled(4, Tick.idle) {
      match tick {
        :arrive(kind) => {
          id = "<{99 - index}>"
          process.type_text(did(id, kind.name, post: id))
          waiting.push((now, Activity { id, kind, to: "ann", actor: id, post: id }))
        }
        :idle => {}
        :set_back(ticks) | :restart(ticks) => {
          if tick is :restart(_) { scenarios.power_loss() }
          move_clock(-10s * ticks)
          if tick is :restart(_) {
            process = start_command(command)
          } else {
            process.type_text("\n")
          }

          now -= 10s * ticks
          for edit each in waiting { each.0 = min(each.0, now) }
        }
      }

      wait(10s)
      now += 10s
      has_settled = waiting.all(((at, _)) => now - at > 35s)
      is_overdue =
        waiting.any(((at, each)) => now - at > if each.kind is :mention { 25s } else { 65s })
      if not waiting.is_empty() and (has_settled or is_overdue) {
        (clock_time, lines) = ("{now - 5s}", plain_lines(waiting.map(((_, each)) => each)))
        expected.push("{clock_time[11..19]} ann: {lines.join("; ")}")
        waiting.clear()
      }

      expect Post.all() == expected
    }
  })
}
