// When a digest is due, with no pace: the three waits.
import server/scenarios { CommandResult, run_command, start_command, wait }
import ../helpers { noon }
import ../main { Deliveries, Post, at_noon }
import ./lines { did, quiet_for, reads, retracts }
import ./runs { new_journal }

with scenarios, Post = Deliveries {}

test "a burst becomes one digest for each person" {
  at_noon(() => {
    fans = List.filled_by(42, index => did("fan{index}")).join("")
    input = fans + retracts("fan0") + reads("ann", "fan1") + did("cy", "mention", "bob").trim()
    expect run_command("--state s --sender send", input: input)
      == CommandResult { stderr: new_journal }
    expect Post.all() == [
      "12:00:30 bob: cy mentioned you in Trip",
      "12:02:00 ann: fan2 and 39 others reacted to Trip",
    ]
  })
}

test "activity that never settles goes at the longest wait" {
  at_noon(() => {
    process = start_command("--state s --sender send")
    for index in 0..10 {
      process.type_text(did("fan{index}"))
      wait(110s)
    }

    process.close_input()
    expect process.wait_for_exit(1m) == 0
    expect Post.all()
      == ["12:15:00 ann: fan0 and 8 others reacted to Trip", "12:18:30 ann: fan9 reacted to Trip"]
  })
}

test "--longest and --timeout are obeyed" {
  at_noon(() => {
    command = "--state s --sender stuck --settle 1h --longest 175s --timeout 7s"
    expect run_command(command, input: did("cy")).exit_code == 0
    expect Post.all() == ["12:03:12 ann: cy reacted to Trip"]
  })
}

test "with nothing left to tell, it ends at once" {
  at_noon(() => {
    input = quiet_for("ann", "11:00", "19:00")
      + did("cy")
      + did("dee")
      + retracts("cy")
      + reads("ann", "dee")
    expect run_command("--state s --sender send", input: input)
      == CommandResult { stderr: new_journal }
    expect Post.all().is_empty() and Clock.now() < noon + 2s
  })
}
