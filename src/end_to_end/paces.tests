// Gaps and set times, from --gap or a pace.
import json
import server/scenarios { CommandResult, run_command, start_command, wait }
import ../helpers { noon }
import ../main { Deliveries, Post, at_noon }
import ./lines { caught_up, did, digest_for, no_pace_for, on_photos, pace_for, quiet_for, retracts }
import ./runs { expect_digests, with_cat }

with scenarios, Post = Deliveries {}

test "--gap folds a trickle" {
  at_noon(() => {
    process = start_command("--state s --sender send --gap 1h")
    for index in 0..40 {
      process.type_text(did("fan{index}"))
      wait(6m)
    }

    process.close_input()
    expect process.wait_for_exit(1h) == 0
    expect Post.all() == [
      "12:02:00 ann: fan0 reacted to Trip",
      "13:02:00 ann: fan1 and 9 others reacted to Trip",
      "14:02:00 ann: fan11 and 9 others reacted to Trip",
      "15:02:00 ann: fan21 and 9 others reacted to Trip",
      "16:02:00 ann: fan31 and 8 others reacted to Trip",
    ]
  })
}

test "a gap counts from a delivery in an earlier run, and a mention starts it afresh" {
  command = "--state s --sender send --remember 0s"
  at_noon(() => {
    expect run_command(command, input: did("cy")).exit_code == 0
    for input in [did("dee"), did("eve") + did("fay", "mention"), did("gus")] {
      scenarios.power_loss()
      expect run_command("{command} --gap 20m", input: input) == CommandResult {}
    }

    expect Post.all() == [
      "12:02:00 ann: cy reacted to Trip",
      "12:22:00 ann: dee reacted to Trip",
      "12:22:30 ann: fay mentioned you in Trip; eve reacted to Trip",
      "12:42:30 ann: gus reacted to Trip",
    ]
  })
}

test "a gap lasts from run to run, and replaces --gap" {
  at_noon(() => {
    expect_digests(
      "",
      [pace_for("ann", `"gap":"1h"`), on_photos("reaction", 1, "Bob")],
      [digest_for("ann", ["Bob reacted to Trip photos"], ["1"])],
    )

    expect_digests(
      "--mention 2s",
      [
        on_photos("reaction", 2, "Cy"),
        on_photos("mention", 3, "Dee"),
        on_photos("comment", 4, "Bob", "eve"),
      ],
      [
        digest_for("eve", ["Bob commented on Trip photos"], ["4"]),
        digest_for(
          "ann",
          ["Dee mentioned you in Trip photos", "Cy reacted to Trip photos"],
          ["2", "3"],
        ),
      ],
    )

    expect_digests(
      "--mention 50ms --remember 0s",
      [
        pace_for("ann", `"gap":"5s","hold_mentions":true`),
        on_photos("mention", 5, "Bob"),
        on_photos("comment", 6, "Cy", "fay"),
      ],
      [
        digest_for("fay", ["Cy commented on Trip photos"], ["6"]),
        digest_for("ann", ["Bob mentioned you in Trip photos"], ["5"]),
      ],
    )

    expect_digests(
      "--gap 9s",
      [
        pace_for("ann", `"gap":"0s"`),
        on_photos("reaction", 7, "Bob", "fay"),
        on_photos("reaction", 8, "Dee"),
      ],
      [
        digest_for("ann", ["Dee reacted to Trip photos"], ["8"]),
        digest_for("fay", ["Bob reacted to Trip photos"], ["7"]),
      ],
    )
  })
}

test "a sender that fails starts no gap" {
  at_noon(() => {
    expect run_command("--state s --sender flaky --gap 1h", input: did("cy")).exit_code == 0
    expect Post.all() == ["12:03:10 ann: cy reacted to Trip"]
  })
}

test "a pace applies at once to what's waiting, and wholly replaces the earlier one" {
  (later, at) = each(
    ("", "13:00:30"),
    (pace_for("ann", `"gap":"20m","hold_mentions":true`), "12:20:30"),
    (pace_for("ann", `"gap":"5m","hold_mentions":true`), "12:11:00"),
    (pace_for("ann", `"gap":"1h"`), "12:11:00"),
    (no_pace_for("ann"), "12:11:00"),
    (no_pace_for("bob"), "13:00:30"),
  )
  at_noon(() => {
    process = start_command("--state s --sender send")
    process.type_text(did("cy", "mention"))
    wait(1m)
    process.type_text(pace_for("ann", `"gap":"1h","hold_mentions":true`) + did("dee", "mention"))
    wait(10m)
    process.type_text(later)
    process.close_input()
    expect process.wait_for_exit(1h) == 0
    expect Post.all()[1..] == ["{at} ann: dee mentioned you in Trip"]
  })
}

test "an old pace that's fed again releases a digest, unless the feeder is awaited" {
  (option, at) = each(("", "12:10:10"), (" --await-caught-up", "13:02:00"))
  hourly = pace_for("ann", `"gap":"1h"`)
  at_noon(() => {
    first = start_command("--state s --sender send")
    first.type_text(no_pace_for("ann") + hourly + did("cy"))
    wait(3m)
    first.type_text(did("dee"))
    wait(7m)
    scenarios.power_loss()

    process = start_command("--state s --sender send{option}")
    wait(10s)
    process.type_text(no_pace_for("ann"))
    wait(5s)
    process.type_text(hourly + caught_up)
    process.close_input()
    expect process.wait_for_exit(1h) == 0
    expect Post.all()[1..] == ["{at} ann: dee reacted to Trip"]
  })
}

test "a bad pace is skipped, and changes nothing" {
  bad: List<Text> = [
    pace_for("ann", `"gap":"1h","at":["08:00"],"zone":"Europe/Berlin"`),
    `{"type":"pace","person":"ann"}` + "\n",
    pace_for("ann", `"at":["08:00"]`),
    pace_for("ann", `"at":[],"zone":"Europe/Berlin"`),
    pace_for("ann", `"at":["08:00"],"zone":"Europe/Berlin","days":[]`),
    pace_for("ann", `"at":["08:00"],"zone":"Europe/Berlin","days":["someday"]`),
    pace_for("ann", `"gap":"1h","days":["mon"]`),
    pace_for("ann", `"gap":"169h"`),
  ]
  at_noon(() => {
    ended = run_command(with_cat, input: bad.join("") + on_photos("reaction", 1, "Bob"))
    expect ended.exit_code == 1 and Clock.now() < noon + 1s
    for number in 1..=8 { expect ended.stderr.contains("skipped line {number}:") }
    expect Post.all() == [digest_for("ann", ["Bob reacted to Trip photos"], ["1"])]
  })
}

const thrice_from_noon = `"at":["13:05","13:10","13:15"],"zone":"Europe/Berlin"`

test "a set time with nothing owed isn't saved up, and one that's near doesn't wait for settling" {
  at_noon(() => {
    process = start_command("--state s --sender send")
    process.type_text(pace_for("ann", thrice_from_noon))
    wait(590s)
    process.type_text(did("cy"))
    wait(11s)
    process.type_text(did("dee"))
    process.close_input()
    expect process.wait_for_exit(10m) == 0
    expect Post.all() == ["12:10:00 ann: cy reacted to Trip", "12:15:00 ann: dee reacted to Trip"]
  })
}

test "set times that are missed in quiet hours or downtime give one digest" {
  is_down = each(false, true)
  at_noon(() => {
    var process = start_command("--state s --sender send")
    process.type_text(pace_for("ann", thrice_from_noon) + did("cy") + did("dee"))
    wait(1m)
    if is_down {
      scenarios.power_loss()
    } else {
      process.type_text(quiet_for("ann", "12:00", "12:12"))
    }

    wait(10m)
    wait(1m)
    if is_down { process = start_command("--state s --sender send") }
    process.close_input()
    expect process.wait_for_exit(1m) == 0
    expect Post.all() == ["12:12:00 ann: cy and 1 other reacted to Trip"]
  })
}

test "set times that a failing sender misses give one digest" {
  at_noon(() => {
    input = pace_for("ann", `"at":["12:01","12:02"],"zone":"UTC"`) + did("cy")
    expect run_command("--state s --sender flaky", input: input).exit_code == 0
    expect Post.all() == ["12:03:30 ann: cy reacted to Trip"]
  })
}

test "a mention takes all that's owed ahead of a set time" {
  lines: List<Text> = ["Dee mentioned you in Trip photos", "Bob and 1 other reacted to Trip photos"]
  at_noon(() => {
    expect_digests(
      "--mention 2s",
      [
        pace_for("ann", `"at":["18:00","08:00"],"zone":"Europe/Berlin","days":["mon","fri"]`),
        on_photos("reaction", 1, "Bob"),
        on_photos("reaction", 2, "Cy"),
        on_photos("mention", 3, "Dee"),
        on_photos("comment", 4, "Bob", "eve"),
      ],
      [
        digest_for("eve", ["Bob commented on Trip photos"], ["4"]),
        digest_for("ann", lines, ["1", "2", "3"]),
      ],
    )
  })
}

test "the worker doesn't stay up for a set time once nothing waits for it" {
  at_eight = `"at":["08:00"],"zone":"Europe/Berlin"`
  at_noon(() => {
    expect_digests(
      "",
      [
        pace_for("ann", at_eight),
        pace_for("eve", at_eight + `,"hold_mentions":true`),
        on_photos("mention", 1, "Bob"),
        on_photos("reaction", 2, "Cy", "eve"),
        retracts("1"),
        no_pace_for("eve"),
      ],
      [digest_for("eve", ["Cy reacted to Trip photos"], ["2"])],
    )

    expect Clock.now() < noon + 1s
  })
}

type Beat = act | mention | undo_latest | idle | crash
type Beats = List<Beat> where it.size <= 24

// Something happens every 10 s, and the set times and each wait end halfway between two of those.
test "only a mention that's let through gets ahead of a pace, and nothing is lost" (
  beats: Beats,
  has_gap: Bool,
  holds_mentions: Bool,
) {
  command = "--state s --sender send --settle 5s --mention 15s --remember 0s"
  times = List.filled_by(6, minute => "12:0{minute}:45")
  rhythm = if has_gap { `"gap":"60s"` } else { `"zone":"UTC","at":` + json.encode(times) }
  at_noon(() => {
    var process = start_command(command), owed = List<Text>(), told = List<Text>(), last_sent = -99
    process.type_text(pace_for("ann", "{rhythm},\"hold_mentions\":{holds_mentions}"))

    // The first beat lets the worker read the pace.
    for index, beat in [Beat.idle] + beats + List.filled(7, Beat.idle) {
      id = "<{index}>"
      match beat {
        :act | :mention => {
          process.type_text(did(id, if beat is :act { "reaction" } else { "mention" }, post: id))
          owed.push(id)
        }
        :undo_latest => if owed.pop() is some(undone) { process.type_text(retracts(undone)) }
        :idle => {}
        :crash => {
          scenarios.power_loss()
          process = start_command(command)
        }
      }

      sent_before = Post.all().size
      wait(10s)
      if Post.all().size == sent_before { continue }
      entry = Post.all()[sent_before]
      is_on_pace = if has_gap { index - last_sent >= 6 } else { index % 6 == 4 }
      expect is_on_pace or (not holds_mentions and entry.contains("mentioned"))
      told.append(replace(edit owed, []))
      last_sent = index
    }

    expect owed == []
    for index in 1..=beats.size {
      expect Post.all().count(entry => entry.contains("<{index}>"))
        == if told.has("<{index}>") { 1 } else { 0 }
    }
  })
}
