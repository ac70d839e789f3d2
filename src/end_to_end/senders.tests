// Running senders: jobs, retries and stopping at a signal.
import server/scenarios { CommandResult, run_command, start_command, wait }
import ../main { Deliveries, Post, at_noon }
import ./lines { did, digest_for, on_photos, retracts }
import ./runs { expect_digests, new_journal }

with scenarios, Post = Deliveries {}

test "senders run side by side, while input is still read" {
  at_noon(() => {
    process = start_command("--state s --sender slow --jobs 2 --settle 10s")
    process.type_text(["ann", "bob", "cy", "dee"].map(to => did("fan of {to}", to: to)).join(""))
    wait(15s)
    process.type_text(retracts("fan of cy") + did("eve"))
    process.close_input()
    expect process.wait_for_exit(5m) == 0
    expect Post.all().sorted() == [
      "12:00:30 ann: fan of ann reacted to Trip",
      "12:00:30 bob: fan of bob reacted to Trip",
      "12:00:50 ann: eve reacted to Trip",
      "12:00:50 dee: fan of dee reacted to Trip",
    ]
  })
}

test "those who wait for a free job keep their places when old ids are forgotten" {
  at_noon(() => {
    process = start_command("--state s --sender stuck --jobs 1 --timeout 2h")
    for to in ["bob", "zoe", "ann"] {
      process.type_text(did("cy", to: to))
      wait(21m)
    }

    expect Post.all().map(entry => copy entry[9..12]) == ["bob", "zoe", "ann"]
  })
}

test "a sender that fails or hangs is tried again" {
  (sender, reason, at) =
    each(("flaky", "exited with 7", "12:03:10"), ("stuck", "took too long", "12:03:30"))
  at_noon(() => {
    ended = run_command("--state s --sender {sender}", input: did("cy"))
    expect ended.exit_code == 0
    expect ended.stderr.starts_with(
      "{new_journal}the sender for ann {reason}, so the digest waits at least 10s\n"
    )
    expect Post.all() == ["{at} ann: cy reacted to Trip"]
  })
}

test "a sender that's missing ends the worker, and the next run sends its digest" {
  at_noon(() => {
    Exec.only_scripts = true
    command = "--state s --sender ./missing --settle 100ms --jobs 1"
    ended = run_command(command, input: on_photos("comment", 1, "Bob"))
    expect ended.exit_code == 3 and ended.stderr.ends_with("can't run the sender ./missing\n")
    expect Post.all() == []

    Exec.only_scripts = false
    expect_digests("", [], [digest_for("ann", ["Bob commented on Trip photos"], ["1"])])
  })
}

test "a signal lets running senders finish, and leaves the rest for the next run" {
  at_noon(() => {
    process = start_command("--state s --sender slow --jobs 1")
    process.type_text(did("cy") + did("dee", to: "bob"))
    wait(125s)
    process.signal(:term)
    expect process.wait_for_exit(1m) == 0
    expect process.stderr() == "{new_journal}stopping after line 2\n"
    expect Post.all() == ["12:02:20 ann: cy reacted to Trip"]

    expect run_command("--state s --sender slow") == CommandResult {}
    expect Post.all()[1..] == ["12:02:40 bob: dee reacted to Trip"]
  })
}
