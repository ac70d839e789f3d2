// Quiet hours, and settings that are fed again after a restart. busy.tests has them for a worker
// that is held up.
import server/scenarios { CommandResult, run_command, start_command, wait }
import ../helpers { noon }
import ../main { Deliveries, Post, at_noon }
import ./lines { caught_up, did, digest_for, no_quiet_for, on_photos, quiet_for, reads }
import ./runs { crash, expect_digests, feed_slowly, new_journal, with_cat }

with scenarios, Post = Deliveries {}

test "quiet hours postpone only their owner's digest" {
  at_noon(() => {
    process = start_command("--state s --sender send")
    process.type_text(
      quiet_for("ann", "22:00", "12:20") + did("cy") + did("dee") + did("cy", to: "bob")
    )
    wait(19m)
    process.type_text(reads("ann", "cy"))
    process.close_input()
    expect process.wait_for_exit(5m) == 0
    expect Post.all() == ["12:02:00 bob: cy reacted to Trip", "12:20:00 ann: dee reacted to Trip"]
  })
}

test "the worker doesn't stay up for quiet hours once what they held has been read" {
  input: List<Text> = [
    quiet_for("ann", "00:00", "23:59:59"),
    on_photos("mention", 1, "Bob"),
    did("u2", "comment", "eve", post: "p2", id: "2", name: "Cy", title: "Plans"),
    reads("ann", "1"),
  ]
  at_noon(() => {
    expect_digests("", input, [digest_for("eve", ["Cy commented on Plans"], ["2"])])
    expect Clock.now() < noon + 1s
  })
}

test "quiet hours in an unknown zone are skipped, unlike a blank line or an unknown member" {
  on_mars = quiet_for("ann", "00:00", "23:59:59", "Mars/Olympus")
  with_emoji = on_photos("reaction", 1, "Bob").trim_suffix("}\n") + `,"emoji":"+1"}` + "\n"
  at_noon(() => {
    expect run_command(with_cat, input: "\n" + on_mars + with_emoji) == CommandResult {
      exit_code: 1,
      stderr: "skipped line 2: \"zone\": isn't a known time zone\n{new_journal}",
    }

    expect Post.all() == [digest_for("ann", ["Bob reacted to Trip photos"], ["1"])]
  })
}

test "lifting quiet hours releases a digest that's due" {
  at_noon(() => {
    process = start_command("--state s --sender send")
    process.type_text(quiet_for("ann", "11:00", "19:00") + did("cy"))
    wait(3m)
    process.type_text(no_quiet_for("ann"))
    wait(1s)
    expect Post.all() == ["12:03:00 ann: cy reacted to Trip"]
  })
}

test "a slow sender is stopped when quiet hours begin" {
  from = each("11:00", "12:02:10", "12:02:19.900")
  at_noon(() => {
    process = start_command("--state s --sender slow")
    process.type_text(did("cy"))
    wait(125s)
    process.type_text(quiet_for("ann", from, "12:05"))
    process.close_input()
    expect process.wait_for_exit(5m) == 0
    expect process.stderr()
      == "{new_journal}the sender for ann was stopped, so the digest waits at least 10s\n"
    expect Post.all() == ["12:05:20 ann: cy reacted to Trip"]
  })
}

test "an old setting that's fed again doesn't lift quiet hours" {
  earlier = each(no_quiet_for("ann"), quiet_for("ann", "22:00", "07:00"))
  pause = each(100ms, 20s)
  lines: List<Text> = [earlier, quiet_for("ann", "11:00", "12:05"), did("cy")]
  at_noon(() => {
    crash(feed_slowly(lines, pause))
    if each(false, true) { crash(feed_slowly(lines[..1], pause)) }
    process = feed_slowly(lines, pause)
    process.close_input()
    expect process.wait_for_exit(6m) == 0
    expect Post.all() == ["12:05:00 ann: cy reacted to Trip"]
  })
}

test "after a restart, a setting that can't be an old one counts at once" {
  lines: List<Text> = [no_quiet_for("ann"), quiet_for("ann", "11:00", "19:00"), did("cy")]
  feeds: List<List<Text>> = [
    [quiet_for("ann", "22:00", "07:00")],  // She has never chosen this before.
    lines + [no_quiet_for("ann")],         // The old ones have all come again.
    [no_quiet_for("ann"), did("dee")],     // New activity shows that nothing old is left to come.
  ]
  feed = feeds[each(0..feeds.size)]
  at_noon(() => {
    crash(feed_slowly(lines, 2s))
    _ = feed_slowly(feed, 2s)
    expect Post.all().size == 1
  })
}

test "once the feeder has caught up, lifting quiet hours releases a digest from before a restart" {
  (first, second) = each((caught_up, no_quiet_for("ann")), (no_quiet_for("ann"), caught_up))
  at_noon(() => {
    crash(feed_slowly([no_quiet_for("ann"), quiet_for("ann", "11:00", "19:00"), did("cy")], 100ms))
    _ = feed_slowly([first, second], 8s)
    expect Post.all() == ["12:00:09 ann: cy reacted to Trip"]
  })
}

type Choice = never_quiet | quiet_now | quiet_at_night
type Choices = List<Choice> where it.size <= 5

fn Choice.line(self) -> Text {
  match self {
    :never_quiet => no_quiet_for("ann")
    :quiet_now => quiet_for("ann", "11:00", "19:00")
    :quiet_at_night => quiet_for("ann", "22:00", "07:00")
  }
}

test "once the feeder has caught up, the latest setting alone decides" (
  earlier: Choices,
  fed_again: Choices,
  later: Choices,
  crashes_again: Bool,
) {
  first_run = earlier + [Choice.quiet_now]
  old_lines = first_run.map(choice => choice.line()) + [did("cy")]
  latest = fed_again.last() else if crashes_again { first_run[0] } else { Choice.quiet_now }
  at_noon(() => {
    crash(feed_slowly(old_lines, 100ms))
    if crashes_again { crash(feed_slowly(old_lines[..1], 100ms)) }
    process = feed_slowly(fed_again.map(choice => choice.line()), 100ms)
    process.type_text(caught_up)
    wait(2s)
    var is_released = latest is not :quiet_now
    expect Post.all().size == if is_released { 1 } else { 0 }

    for choice in later {
      process.type_text(choice.line())
      wait(2s)
      if choice is not :quiet_now { is_released = true }
      expect Post.all().size == if is_released { 1 } else { 0 }
    }
  })
}
