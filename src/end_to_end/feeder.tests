// The caught_up event, and awaiting it with --await-caught-up.
import server/scenarios { CommandResult, run_command, start_command, wait }
import ../helpers { noon }
import ../main { Deliveries, Post, at_noon }
import ./lines { caught_up, did, digest_for, no_quiet_for, on_photos, quiet_for, reads, retracts }
import ./runs { awaiting, crash, feed_slowly, new_journal, with_cat }

with scenarios, Post = Deliveries {}

test "caught_up may come any number of times, without the option" {
  input = caught_up + on_photos("reaction", 1, "Bob") + caught_up + on_photos("reaction", 2, "Cy")
  at_noon(() => {
    expect run_command(with_cat, input: input) == CommandResult { stderr: new_journal }
    expect Post.all() == [digest_for("ann", ["Bob and 1 other reacted to Trip photos"], ["1", "2"])]
  })
}

test "with --await-caught-up, a feeder that starts late isn't overtaken" {
  unread = each(retracts("cy"), quiet_for("ann", "11:00", "19:00"))
  at_noon(() => {
    crash(feed_slowly([caught_up + did("cy")], 100ms))
    process = start_command(awaiting)
    wait(3s)
    process.type_text(did("cy") + unread + caught_up)
    wait(1m)
    expect Post.all() == [] and process.exit_code() is none
  })
}

test "waits go on counting until caught_up, however late it comes" {
  at_noon(() => {
    process = start_command(awaiting)
    process.type_text(did("cy"))
    wait(3h)
    process.type_text(did("dee", to: "bob") + caught_up)
    wait(2s)
    expect Post.all() == ["15:00:00 ann: cy reacted to Trip", "15:00:01 bob: dee reacted to Trip"]
  })
}

const feeder_died =
  "digests: the input ended before caught_up, so everything is kept for the next run\n"

test "a feeder that dies before caught_up ends the worker with 3, whatever it fed" {
  input: Text = each("", "not json\n", did("cy"), `{"type":"caught_up"`)
  at_noon(() => {
    expect run_command(awaiting, input: caught_up).exit_code == 0
    ended = run_command(awaiting, input: input)
    expect ended.exit_code == 3 and ended.stderr.ends_with(feeder_died)
    expect Post.all() == [] and Clock.now() < noon + 1s
  })
}

fn expect_feeder_to_die(input: Str) {
  sent_before = Post.all().size
  ended = run_command("{with_cat} --await-caught-up", input: input)
  expect ended.exit_code == 3 and ended.stderr.ends_with(feeder_died)
  expect Post.all().size == sent_before
}

test "what a dead feeder gave is sent by the next run, with or without the option" {
  (bob, cy) = (on_photos("reaction", 1, "Bob"), on_photos("reaction", 2, "Cy"))
  at_noon(() => {
    expect_feeder_to_die(bob + cy)
    expect run_command("{with_cat} --await-caught-up", input: cy + retracts("1") + caught_up)
      == CommandResult {}
    expect Post.all() == [digest_for("ann", ["Cy reacted to Trip photos"], ["2"])]

    expect_feeder_to_die(on_photos("comment", 3, "Dee"))
    expect run_command(with_cat) == CommandResult {}
    expect Post.all()[1..] == [digest_for("ann", ["Dee commented on Trip photos"], ["3"])]
  })
}

test "quiet hours that a dead feeder gave can be lifted after the next caught_up" {
  all_day = quiet_for("ann", "00:00", "23:59:59")
  at_noon(() => {
    expect_feeder_to_die(no_quiet_for("ann") + all_day + on_photos("mention", 1, "Bob"))
    expect run_command("{with_cat} --await-caught-up", input: caught_up + no_quiet_for("ann"))
      == CommandResult {}
    expect Post.all() == [digest_for("ann", ["Bob mentioned you in Trip photos"], ["1"])]
    expect Clock.now() < noon + 1s
  })
}

test "no id is forgotten while the feeder is awaited, or when it dies" {
  command = "{awaiting} --remember 10m"
  at_noon(() => {
    process = start_command(command)
    process.type_text(retracts("cy") + reads("ann", "dee") + did("eve"))
    wait(61m, jumps: 4)
    process.close_input()
    expect process.wait_for_exit(1s) == 3
    expect run_command(command, input: did("cy") + did("dee") + caught_up) == CommandResult {}
    expect Post.all() == ["13:01:00 ann: eve reacted to Trip"]
  })
}

test "a signal stops a worker that awaits its feeder, even if the feeder stops with it" {
  at_noon(() => {
    process = start_command(awaiting)
    process.type_text(did("cy"))
    wait(1m)
    process.signal(:term)
    if each(false, true) { process.close_input() }
    expect process.wait_for_exit(1s) == 0 and Post.all() == []
    expect process.stderr() == "{new_journal}stopping after line 1\n"
    expect run_command(awaiting, input: caught_up) == CommandResult {}
    expect Post.all() == ["12:01:00 ann: cy reacted to Trip"]
  })
}
