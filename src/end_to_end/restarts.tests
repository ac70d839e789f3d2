// What survives a crash, a power cut or a failing disk, and how much a restart has to replay.
import system { FakeDisk }
import server/scenarios { CommandResult, move_clock, run_command, start_command, wait }
import ../journal { count_records }
import ../main { Deliveries, Post, at_noon }
import ./lines { caught_up, did, digest_for, no_quiet_for, quiet_for, reads, retracts }
import ./runs { awaiting, crash }
import ./story { Story }

with scenarios, Post = Deliveries {}

test "a power cut loses no activity, receipt, quiet hours or time waited" {
  at_noon(() => {
    process = start_command("--state s --sender send")
    process.type_text(
      quiet_for("ann", "11:00", "12:05") + did("cy") + reads("ann", "dee") + retracts("eve")
    )
    process.type_text(did("fay", "mention", "bob") + did("gus", to: "hal"))
    wait(1m)
    scenarios.power_loss()

    input = did("dee") + did("eve") + did("fay", "mention", "bob")
    expect run_command("--state s --sender send", input: input).exit_code == 0
    expect Post.all() == [
      "12:00:30 bob: fay mentioned you in Trip",
      "12:02:00 hal: gus reacted to Trip",
      "12:05:00 ann: cy reacted to Trip",
    ]
  })
}

test "a second worker can't use the same folder" {
  at_noon(() => {
    first = start_command("--state s --sender send", piped_input: did("cy").bytes)
    wait(1s)
    expect run_command("--state s --sender send").exit_code == 3
    expect first.wait_for_exit(5m) == 0 and Post.all().size == 1
  })
}

test "whatever fails, feeding the input again delivers what's owed" {
  command = "--state s --sender send --settle 1s"
  input = quiet_for("ann", "11:00", "12:00:05") + did("cy") + did("dee") + retracts("dee")
  at_noon(() => {
    // A clock that steps back into quiet hours while the sender runs can't be seen in time.
    first = simulate(except: [:clock_jump], () => run_command(command, input: input))
    expect run_command(command, input: input).exit_code == 0

    // It may be repeated once for each sender that seemed to fail, and once if the worker did.
    doubts = first.stderr.count("the sender for ann") + if first.exit_code == 0 { 0 } else { 1 }
    expect 1 <= Post.all().size <= 1 + doubts
    expect Post
      .all()
      .all(entry => entry > "12:00:05" and entry.ends_with(" ann: cy reacted to Trip"))
  })
}

type Step = act | retract(u8) | read(u8) | hush | lift | idle | catch_up | crash(go_back: u8)
type Steps = List<Step> where it.size <= 16

fn play_story(steps: Steps, is_flaky: Bool, awaits: Bool) {
  var command = "--state s --settle 500ms --sender {if is_flaky { "flaky" } else { "send" }}"
  if awaits { command.add(" --await-caught-up") }
  pause = 301_100us  // It's odd so that no line comes in the millisecond that a sender takes.
  at_noon(() => {
    var story = Story { people: ["ann"] }, lines = List<Text>(), fed = 0
    var process = start_command(command), is_quiet = false, is_waiting = awaits
    for step in steps {
      sent_before = Post.all().size
      match step {
        :act => lines.push(story.act("ann"))
        :retract(which) | :read(which) => {
          number = Int(which) % (story.activities + 1)  // This may be the next to come.
          lines.push(story.dismiss(number, is_read: step is :read(_)))
        }
        :hush | :lift => {
          is_quiet = step is :hush
          lines.push(
            if is_quiet { quiet_for("ann", "11:00", "12:30") } else { no_quiet_for("ann") }
          )
        }
        :idle => wait(1m)
        :catch_up => {
          process.type_text(caught_up)
          wait(pause)
          is_waiting = false
        }
        :crash(go_back) => {
          if is_waiting and go_back % 2 == 1 {
            process.close_input()
            expect process.wait_for_exit(1s) == 3
          }

          scenarios.power_loss()
          wait(2s)
          process = start_command(command)
          fed -= min(Int(go_back), fed)
          is_waiting = awaits
        }
      }

      for line in lines[fed..] {
        process.type_text(line)
        wait(pause)
      }

      fed = lines.size
      if is_quiet or is_waiting { expect Post.all().size == sent_before }
    }

    if is_waiting { process.type_text(caught_up) }
    process.close_input()
    expect process.wait_for_exit(31m) == 0
    story.expect_all_told()
  })
}

test "the rules hold through power cuts, failed senders and events that are fed again" (
  steps: Steps,
  is_flaky: Bool,
) {
  play_story(steps, is_flaky, awaits: false)
}

test "with --await-caught-up, each run waits for its feeder, and that loses nothing" (
  steps: Steps,
  is_flaky: Bool,
) {
  play_story(steps, is_flaky, awaits: true)
}

// How many records a restart would replay. Any of them may visit every inbox.
fn records_to_replay() -> Int {
  var disk = FakeDisk.new()
  for name in ["s/journal.0", "s/journal.1"] {
    disk.files[name] = scenarios.read_file_bytes(name) else panic("there's a journal")
  }

  with Fs, Disk, FileInfo, FileControl = take disk { count_records("s") }
}

test "a restart has little to replay after idle days, or after many short runs" {
  (stays_up, people) = (each(true, false), each(1, 1000))
  nights = List.filled_by(people, index => quiet_for("p{index}", "22:00", "07:00"))
  at_noon(() => {
    process = start_command("--state s --sender send")
    process.type_text(nights.join(""))
    if stays_up { wait(72h, jumps: 150) }
    process.close_input()
    expect process.wait_for_exit(1s) == 0
    for _ in 0..if stays_up { 0 } else { 30 } {
      expect run_command("--state s --sender send", input: caught_up) == CommandResult {}
      expect records_to_replay() <= 12
    }

    expect records_to_replay() <= 12
  })
}

type Hours = Int where 0 <= it <= 9
type Stint = run(Hours) | catch_up | set_back | end_input | stop | power_cut
type Stints = List<Stint> where it.size <= 10

test "however it's run, time alone adds nothing to a restart, and loses nothing" (stints: Stints) {
  command = "--state s --sender send --settle 999h --longest 999h"
  at_noon(() => {
    var process = start_command(command), can_feed = true
    process.type_text(did("cy") + did("dee") + retracts("dee"))
    for stint in [Stint.run(0)] + stints + stints + stints {
      match stint {
        :run(hours) => wait(1h * hours + 1s, jumps: 2 * hours + 1)
        :catch_up => if can_feed { process.type_text(caught_up) }
        :set_back => move_clock(-10h)
        :end_input => if replace(edit can_feed, false) { process.close_input() }
        :stop | :power_cut => {
          if stint is :stop { process.signal(:term) } else { scenarios.power_loss() }
          wait(1s)
          (process, can_feed) = (start_command(command), true)
        }
      }

      wait(1s)
      expect records_to_replay() <= 12
    }

    crash(process)
    expect run_command("--state s --sender cat --settle 0s").exit_code == 0
    expect Post.all() == [digest_for("ann", ["cy reacted to Trip"], ["cy"])]
  })
}

test "whatever fails during a snapshot that passes have made due, nothing is lost or brought back" {
  set_time_limit(120s)
  at_noon(() => {
    // Each of these runs makes one pass, for the restart, except the first.
    for _ in 0..16 {
      expect run_command(awaiting, input: did("cy") + did("dee") + retracts("dee")).exit_code == 3
    }

    _ = simulate(() => run_command(awaiting))
    expect run_command(awaiting, input: did("dee") + caught_up).exit_code == 0
    expect Post.all().map(entry => copy entry[9..]) == ["ann: cy reacted to Trip"]
    expect records_to_replay() <= 12
  })
}
