// A worker that a slow disk or a pause holds up still obeys dismissals and quiet hours.
import sim
import server/scenarios { HostProcess, set_disk_fault, start_command, wait }
import ../main { Deliveries, Post, at_noon }
import ./lines { did, long_backlog, quiet_for, reads, retracts }
import ./runs { new_journal }
import ./story { Story }

with scenarios, Post = Deliveries {}

test "what's dismissed while the worker records a delivery stays out of the next digest" {
  dismissal = each(retracts("cy"), reads("ann", "cy"))
  sim.set_max_delay(0ms)  // Like a real read, a fake one then needs no wait for what's there.
  at_noon(() => {
    process = start_command("--state s --sender slow --jobs 1 --settle 0s")
    process.type_text(did("dee", to: "al") + did("cy"))
    wait(19s)
    set_disk_fault(:slow(2s))
    wait(2s)
    process.type_text(dismissal)
    wait(1m)
    expect Post.all() == ["12:00:20 al: dee reacted to Trip"]
  })
}

test "a trickle for others that outruns the disk holds no digest up" {
  sim.set_max_delay(0ms)
  at_noon(() => {
    process = start_command("--state s --sender send --settle 1h --mention 1s")
    process.type_text(did("cy", "mention"))
    wait(100ms)
    set_disk_fault(:slow(50ms))
    for index in 0..100 {
      process.type_text(did("fan{index}", to: "al") + retracts("other"))
      wait(20ms)
    }

    expect Post.all() == ["12:00:01 ann: cy mentioned you in Trip"]
  })
}

type Tenths = Int where 0 <= it <= 80

type Jolt =
  | act(to_ann: Bool)
  | retract(u8)
  | read(u8)
  | idle(Tenths)
  | pause
  | resume
  | disk(Tenths)

type Jolts = List<Jolt> where it.size <= 16

// One backlog comes before the dismissals from `backlog_at` on. It's too short to be a flood.
test "however the worker is held up, nothing that's been dismissed is sent, and all else is" (
  jolts: Jolts,
  backlog_at: Tenths,
  settles: Bool,
) {
  sim.set_max_delay(0ms)  // A sender then has its digest in the instant that it's composed.
  at_noon(() => {
    settle = if settles { 2s } else { 0s }
    process = start_command("--state s --sender cat --jobs 1 --settle {settle}")
    var story = Story { people: ["ann", "al"] }, has_backlog = true
    wait(2s)
    for index, jolt in [Jolt.act(false), Jolt.act(true)] + jolts {
      match jolt {
        :act(to_ann) => process.type_text(story.act(if to_ann { "ann" } else { "al" }))
        :retract(which) | :read(which) => {
          dismissal = story.dismiss(Int(which) % story.activities, is_read: jolt is :read(_))
          if has_backlog and index >= backlog_at {
            process.type_text(long_backlog)
            has_backlog = false
          }

          process.type_text(dismissal)
        }
        :idle(tenths) => wait(100ms * tenths)
        :pause => process.signal(:stop)
        :resume => process.signal(:cont)
        :disk(tenths) => set_disk_fault(:slow(100ms * tenths), optional: true)
      }

      wait(103ms)  // It's odd so that no line comes in that instant.
    }

    process.signal(:cont)
    process.close_input()
    expect process.wait_for_exit(10m) == 0
    story.expect_all_told()
  })
}

// The sender starts at 12:00:00 and needs 20 s. The worker is saving from 12:00:10 to 12:00:40.
fn busy_while_sending(options: Str, quiet_from: Str) -> HostProcess {
  process = start_command("--state s --sender slow --mention 0s {options}".trim())
  process.type_text(quiet_for("ann", quiet_from, "12:05") + did("cy", "mention"))
  wait(10s)
  set_disk_fault(:slow(30s))
  process.type_text(retracts("other"))
  wait(1s)
  set_disk_fault(:ok)
  process.close_input()
  expect process.wait_for_exit(10m) == 0
  process
}

test "a busy worker still stops a sender when quiet hours begin" {
  at_noon(() => {
    _ = busy_while_sending("", quiet_from: "12:00:15")
    expect Post.all() == ["12:05:20 ann: cy mentioned you in Trip"]
  })
}

test "a sender that succeeds in time isn't run again by a worker that was busy" {
  (options, quiet_from) = each(("", "12:00:25"), ("--timeout 25s", "12:04"))
  at_noon(() => {
    expect busy_while_sending(options, quiet_from).stderr() == new_journal
    expect Post.all() == ["12:00:20 ann: cy mentioned you in Trip"]
  })
}

test "a sender that succeeds while the worker is paused isn't run again" {
  (options, quiet_from) = each(("", "12:00:25"), ("--timeout 25s", "12:04"))
  at_noon(() => {
    process = start_command("--state s --sender slow --mention 0s {options}".trim())
    process.type_text(quiet_for("ann", quiet_from, "12:05") + did("cy", "mention"))
    wait(10s)
    process.signal(:stop)
    wait(30s)
    process.signal(:cont)
    process.close_input()
    expect process.wait_for_exit(10m) == 0 and process.stderr() == new_journal
    expect Post.all() == ["12:00:20 ann: cy mentioned you in Trip"]
  })
}

type Seconds = Int where 0 <= it <= 59
data Spell { idle: Seconds, busy: Seconds }
type Spells = List<Spell> where it.size <= 4

// Three people share two jobs. Their senders need 20 s, and have 21.
test "whenever the worker is busy, each person gets one digest, outside their quiet hours" (
  spells: Spells,
  quiet_from: [Seconds; 3],
) {
  people = ["ann", "bob", "eve"]
  starts = quiet_from.map(second => "12:00:{second.zero_pad(2)}")
  at_noon(() => {
    process = start_command("--state s --sender slow --mention 0s --jobs 2 --timeout 21s")
    var input = ""
    for who, to in people {
      input.add(quiet_for(to, starts[who], "12:05") + did("cy", "mention", to))
    }

    wait(500ms)  // So no sender ends just as quiet hours begin.
    process.type_text(input)
    for spell in spells {
      wait(1s * (spell.idle + 1))
      set_disk_fault(:slow(1s * spell.busy), optional: true)
      process.type_text(retracts("other"))
      wait(1s)
      set_disk_fault(:ok)
    }

    process.close_input()
    expect process.wait_for_exit(10m) == 0
    for who, to in people {
      times = Post.all().filter(entry => entry[9..12] == to).map(entry => copy entry[..8])
      expect times is [at] and not starts[who] <= at < "12:05:00"
    }
  })
}
