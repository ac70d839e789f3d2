// How long ids are remembered, by --remember.
import server/scenarios { CommandResult, move_clock, run_command, start_command, wait }
import ../main { Deliveries, Post, at_noon }
import ./lines { did, digest_for, pace_for, reads, retracts }
import ./runs { crash }

with scenarios, Post = Deliveries {}

test "a repeat is ignored for as long as its id is remembered" {
  at_noon(() => {
    process = start_command("--state s --sender send --mention 0s --remember 90m")
    for (pause, expected) in [(61m, 1), (61m, 1), (122m, 1), (1m, 2)] {
      process.type_text(did("cy", "mention"))
      wait(pause, jumps: 4)
      expect Post.all().size == expected
    }
  })
}

test "activity that's fed again within --remember is ignored, however early it was dismissed" {
  dismissal = each(retracts("cy"), reads("ann", "cy"))
  command = "--state s --sender send --remember 90m"
  at_noon(() => {
    process = start_command(command)
    for line in [dismissal, did("cy")] {
      process.type_text(line)
      wait(61m, jumps: 4)
    }

    crash(process)
    expect run_command(command, input: did("cy")) == CommandResult {}
    expect Post.all() == []
  })
}

test "what's read or retracted stays out of a digest that waits for longer than --remember" {
  at_noon(() => {
    process = start_command("--state s --sender send --remember 10m")
    process.type_text(pace_for("ann", `"at":["08:00"],"zone":"UTC","days":["fri"]`))
    process.type_text(did("cy") + did("dee") + did("eve") + retracts("cy") + reads("ann", "dee"))
    wait(43h, jumps: 50)
    expect Post.all() == []
    process.close_input()
    expect process.wait_for_exit(2h) == 0
    expect Post.all() == ["08:00:00 ann: eve reacted to Trip"]
  })
}

test "with --remember 0s, the end of the input forgets a retraction but not a later delivery" {
  bob = did("u1", "comment", post: "p1", id: "1", name: "Bob", title: "Plans")
  cy = did("u2", "comment", post: "p1", id: "2", name: "Cy", title: "Plans")
  command = "--state s --sender cat --settle 500ms --jobs 1"
  at_noon(() => {
    expect run_command("{command} --remember 0s", input: bob + retracts("1") + cy).exit_code == 0
    expect run_command(command, input: bob + cy).exit_code == 0
    expect Post.all() == [
      digest_for("ann", ["Cy commented on Plans"], ["2"]),
      digest_for("ann", ["Bob commented on Plans"], ["1"]),
    ]
  })
}

test "old ids are forgotten after the clock is set back" {
  at_noon(() => {
    process = start_command("--state s --sender send --remember 1h")
    wait(1s)
    move_clock(-24h)
    wait(2m)
    process.type_text(retracts("cy"))
    wait(5h, jumps: 20)
    process.type_text(did("cy"))
    wait(3m)
    expect Post.all().map(entry => copy entry[9..]) == ["ann: cy reacted to Trip"]
  })
}

type Shift = Int where -48 <= it <= 48
type Dismissal = retraction | receipt | delivery

test "however the clock is set, an id is forgotten within hours of running, and not within minutes" (
  before: Shift,
  after: Shift,
  dismissal: Dismissal,
  is_late: Bool,
) {
  at_noon(() => {
    process = start_command("--state s --sender send --mention 0s --remember 1h")
    wait(1s)
    move_clock(1h * before)
    wait(9m)
    process.type_text(match dismissal {
      :retraction => retracts("cy")
      :receipt => reads("ann", "cy")
      :delivery => did("cy", "mention")
    })

    wait(1s)
    move_clock(1h * after)
    wait(if is_late { 4h } else { 55m }, jumps: 20)
    sent_before = Post.all().size
    process.type_text(did("cy", "mention"))
    wait(1s)

    // A clock that jumps ahead is believed.
    expect Post.all().size - sent_before == if is_late or after > 0 { 1 } else { 0 }
  })
}
