// These tests run the real main on a simulated machine, with `fake_sender` as its sender.
import json
import tasks
import server/scenarios { CommandResult, move_clock, run_command, start_command, wait }
import ./digest { Digest }
import ./helpers { noon }
import ./end_to_end/lines {
  caught_up, did, digest_for, no_pace_for, on_photos, pace_for, quiet_for, reads, retracts,
}
import ./end_to_end/runs { crash, expect_digests, new_journal, with_cat }

pub shared port Post = Deliveries { add, all }

pub data Deliveries { entries: List<Text> = [] }

pub fn Deliveries.add(edit self, entry: Str) { @entries.push(entry) }
pub fn Deliveries.all(self) -> List<Text> { @entries }

// "slow" takes 20 s. Until 12:03, "flaky" fails and "stuck" hangs. "cat" notes just what it's
// given.
fn fake_sender(name: Str) -> u8 {
  if name == "cat" {
    Post.add((io.read_stdin() catch _ { return 9 }).utf8_lossy())
    return 0
  }

  digest = json.decode<Digest>(io.read_stdin()) catch _ { return 9 }
  is_early = Clock.now() < noon + 3m
  if name == "flaky" and is_early { return 7 }
  delay = if name == "slow" { 20s } else if name == "stuck" and is_early { 1h } else { 1ms }
  if tasks.sleep(delay) is not :woke { return 8 }
  clock_time = "{Clock.now()}"
  Post.add("{clock_time[11..19]} {digest.to}: {digest.lines.join("; ")}")
  0
}

pub fn at_noon(scene: fn()) {
  scenarios.run(main, autostart: false, other_programs: fake_sender, () => {
    move_clock(noon - Clock.now())
    scene()
  })
}

test "a blank name or title gives way to the id" with scenarios, Post = Deliveries {} {
  at_noon(() => {
    input = `{"type":"mention","id":"1","to":"ann","actor":"u7","name":" ","post":"p1","title":""}`
    expect run_command("--state s --sender send", input: input)
      == CommandResult { stderr: new_journal }
    expect Post.all() == ["12:00:30 ann: u7 mentioned you in p1"]
  })
}

test "each kind of mistake has its exit code" with scenarios, Post = Deliveries {} {
  at_noon(() => {
    expect run_command("--state s --sender send", input: "\n" + retracts("") + did("cy"))
      == CommandResult {
        exit_code: 1,
        stderr: "skipped line 2: \"id\": can't be blank\n{new_journal}",
      }

    expect Post.all().size == 1
    expect run_command("--state s --sender send --jobs 0").exit_code == 2

    Exec.only_scripts = true
    expect run_command("--state s --sender missing", input: did("dee"))
      == CommandResult { exit_code: 3, stderr: "digests: can't run the sender missing\n" }
  })
}

test "--gap folds a trickle" with scenarios, Post = Deliveries {} {
  at_noon(() => {
    process = start_command("--state s --sender send --gap 1h")
    for index in 0..40 {
      process.type_text(did("fan{index}"))
      wait(6m)
    }

    process.close_input()
    expect process.wait_for_exit(1h) == 0
    expect Post.all() == [
      "12:02:00 ann: fan0 reacted to Trip",
      "13:02:00 ann: fan1 and 9 others reacted to Trip",
      "14:02:00 ann: fan11 and 9 others reacted to Trip",
      "15:02:00 ann: fan21 and 9 others reacted to Trip",
      "16:02:00 ann: fan31 and 8 others reacted to Trip",
    ]
  })
}

test "a gap counts from a delivery in an earlier run, and a mention starts it afresh"
    with scenarios, Post = Deliveries {} {
  command = "--state s --sender send --remember 0s"
  at_noon(() => {
    expect run_command(command, input: did("cy")).exit_code == 0
    for input in [did("dee"), did("eve") + did("fay", "mention"), did("gus")] {
      scenarios.power_loss()
      expect run_command("{command} --gap 20m", input: input) == CommandResult {}
    }

    expect Post.all() == [
      "12:02:00 ann: cy reacted to Trip",
      "12:22:00 ann: dee reacted to Trip",
      "12:22:30 ann: fay mentioned you in Trip; eve reacted to Trip",
      "12:42:30 ann: gus reacted to Trip",
    ]
  })
}

test "a sender that fails starts no gap" with scenarios, Post = Deliveries {} {
  at_noon(() => {
    expect run_command("--state s --sender flaky --gap 1h", input: did("cy")).exit_code == 0
    expect Post.all() == ["12:03:10 ann: cy reacted to Trip"]
  })
}

test "--gap is from 0s to 168h" with scenarios, Post = Deliveries {} {
  at_noon(() => {
    for gap in ["0s", "168h"] { expect run_command("{with_cat} --gap {gap}").exit_code == 0 }
    for gap in ["169h", "168h1ms", "-1s", "soon"] {
      ended = run_command("{with_cat} --gap {gap}")
      expect ended.exit_code == 2 and ended.stderr.contains("--gap")
    }
  })
}

test "a pace applies at once to what's waiting, and wholly replaces the earlier one"
    with scenarios, Post = Deliveries {} {
  (later, at) = each(
    ("", "13:00:30"),
    (pace_for("ann", `"gap":"20m","hold_mentions":true`), "12:20:30"),
    (pace_for("ann", `"gap":"5m","hold_mentions":true`), "12:11:00"),
    (pace_for("ann", `"gap":"1h"`), "12:11:00"),
    (no_pace_for("ann"), "12:11:00"),
    (no_pace_for("bob"), "13:00:30"),
  )
  at_noon(() => {
    process = start_command("--state s --sender send")
    process.type_text(did("cy", "mention"))
    wait(1m)
    process.type_text(pace_for("ann", `"gap":"1h","hold_mentions":true`) + did("dee", "mention"))
    wait(10m)
    process.type_text(later)
    process.close_input()
    expect process.wait_for_exit(1h) == 0
    expect Post.all()[1..] == ["{at} ann: dee mentioned you in Trip"]
  })
}

test "an old pace that's fed again releases a digest, unless the feeder is awaited"
    with scenarios, Post = Deliveries {} {
  (option, at) = each(("", "12:10:10"), (" --await-caught-up", "13:02:00"))
  hourly = pace_for("ann", `"gap":"1h"`)
  at_noon(() => {
    first = start_command("--state s --sender send")
    first.type_text(no_pace_for("ann") + hourly + did("cy"))
    wait(3m)
    first.type_text(did("dee"))
    wait(7m)
    scenarios.power_loss()

    process = start_command("--state s --sender send{option}")
    wait(10s)
    process.type_text(no_pace_for("ann"))
    wait(5s)
    process.type_text(hourly + caught_up)
    process.close_input()
    expect process.wait_for_exit(1h) == 0
    expect Post.all()[1..] == ["{at} ann: dee reacted to Trip"]
  })
}

const thrice_from_noon = `"at":["13:05","13:10","13:15"],"zone":"Europe/Berlin"`

test "a set time with nothing owed isn't saved up, and one that's near doesn't wait for settling"
    with scenarios, Post = Deliveries {} {
  at_noon(() => {
    process = start_command("--state s --sender send")
    process.type_text(pace_for("ann", thrice_from_noon))
    wait(590s)
    process.type_text(did("cy"))
    wait(11s)
    process.type_text(did("dee"))
    process.close_input()
    expect process.wait_for_exit(10m) == 0
    expect Post.all() == ["12:10:00 ann: cy reacted to Trip", "12:15:00 ann: dee reacted to Trip"]
  })
}

test "set times that are missed in quiet hours or downtime give one digest"
    with scenarios, Post = Deliveries {} {
  is_down = each(false, true)
  at_noon(() => {
    var process = start_command("--state s --sender send")
    process.type_text(pace_for("ann", thrice_from_noon) + did("cy") + did("dee"))
    wait(1m)
    if is_down {
      scenarios.power_loss()
    } else {
      process.type_text(quiet_for("ann", "12:00", "12:12"))
    }

    wait(10m)
    wait(1m)
    if is_down { process = start_command("--state s --sender send") }
    process.close_input()
    expect process.wait_for_exit(1m) == 0
    expect Post.all() == ["12:12:00 ann: cy and 1 other reacted to Trip"]
  })
}

test "set times that a failing sender misses give one digest" with scenarios, Post = Deliveries {} {
  at_noon(() => {
    input = pace_for("ann", `"at":["12:01","12:02"],"zone":"UTC"`) + did("cy")
    expect run_command("--state s --sender flaky", input: input).exit_code == 0
    expect Post.all() == ["12:03:30 ann: cy reacted to Trip"]
  })
}

type Beat = act | mention | undo_latest | idle | crash
type Beats = List<Beat> where it.size <= 24

// Something happens every 10 s, and the set times and each wait end halfway between two of those.
test "only a mention that's let through gets ahead of a pace, and nothing is lost" (
  beats: Beats,
  has_gap: Bool,
  holds_mentions: Bool,
) with scenarios, Post = Deliveries {} {
  command = "--state s --sender send --settle 5s --mention 15s --remember 0s"
  times = List.filled_by(6, minute => "12:0{minute}:45")
  rhythm = if has_gap { `"gap":"60s"` } else { `"zone":"UTC","at":` + json.encode(times) }
  at_noon(() => {
    var process = start_command(command), owed = List<Text>(), told = List<Text>(), last_sent = -99
    process.type_text(pace_for("ann", "{rhythm},\"hold_mentions\":{holds_mentions}"))

    // The first beat lets the worker read the pace.
    for index, beat in [Beat.idle] + beats + List.filled(7, Beat.idle) {
      id = "<{index}>"
      match beat {
        :act | :mention => {
          process.type_text(did(id, if beat is :act { "reaction" } else { "mention" }, post: id))
          owed.push(id)
        }
        :undo_latest => if owed.pop() is some(undone) { process.type_text(retracts(undone)) }
        :idle => {}
        :crash => {
          scenarios.power_loss()
          process = start_command(command)
        }
      }

      sent_before = Post.all().size
      wait(10s)
      if Post.all().size == sent_before { continue }
      entry = Post.all()[sent_before]
      is_on_pace = if has_gap { index - last_sent >= 6 } else { index % 6 == 4 }
      expect is_on_pace or (not holds_mentions and entry.contains("mentioned"))
      told.append(replace(edit owed, []))
      last_sent = index
    }

    expect owed == []
    for index in 1..=beats.size {
      expect Post.all().count(entry => entry.contains("<{index}>"))
        == if told.has("<{index}>") { 1 } else { 0 }
    }
  })
}

test "a gap lasts from run to run, and replaces --gap" with scenarios, Post = Deliveries {} {
  at_noon(() => {
    expect_digests(
      "",
      [pace_for("ann", `"gap":"1h"`), on_photos("reaction", 1, "Bob")],
      [digest_for("ann", ["Bob reacted to Trip photos"], ["1"])],
    )

    expect_digests(
      "--mention 2s",
      [
        on_photos("reaction", 2, "Cy"),
        on_photos("mention", 3, "Dee"),
        on_photos("comment", 4, "Bob", "eve"),
      ],
      [
        digest_for("eve", ["Bob commented on Trip photos"], ["4"]),
        digest_for(
          "ann",
          ["Dee mentioned you in Trip photos", "Cy reacted to Trip photos"],
          ["2", "3"],
        ),
      ],
    )

    expect_digests(
      "--mention 50ms --remember 0s",
      [
        pace_for("ann", `"gap":"5s","hold_mentions":true`),
        on_photos("mention", 5, "Bob"),
        on_photos("comment", 6, "Cy", "fay"),
      ],
      [
        digest_for("fay", ["Cy commented on Trip photos"], ["6"]),
        digest_for("ann", ["Bob mentioned you in Trip photos"], ["5"]),
      ],
    )

    expect_digests(
      "--gap 9s",
      [
        pace_for("ann", `"gap":"0s"`),
        on_photos("reaction", 7, "Bob", "fay"),
        on_photos("reaction", 8, "Dee"),
      ],
      [
        digest_for("ann", ["Dee reacted to Trip photos"], ["8"]),
        digest_for("fay", ["Bob reacted to Trip photos"], ["7"]),
      ],
    )
  })
}

test "a mention takes all that's owed ahead of a set time" with scenarios, Post = Deliveries {} {
  lines: List<Text> = ["Dee mentioned you in Trip photos", "Bob and 1 other reacted to Trip photos"]
  at_noon(() => {
    expect_digests(
      "--mention 2s",
      [
        pace_for("ann", `"at":["18:00","08:00"],"zone":"Europe/Berlin","days":["mon","fri"]`),
        on_photos("reaction", 1, "Bob"),
        on_photos("reaction", 2, "Cy"),
        on_photos("mention", 3, "Dee"),
        on_photos("comment", 4, "Bob", "eve"),
      ],
      [
        digest_for("eve", ["Bob commented on Trip photos"], ["4"]),
        digest_for("ann", lines, ["1", "2", "3"]),
      ],
    )
  })
}

test "the worker doesn't stay up for a set time once nothing waits for it"
    with scenarios, Post = Deliveries {} {
  at_eight = `"at":["08:00"],"zone":"Europe/Berlin"`
  at_noon(() => {
    expect_digests(
      "",
      [
        pace_for("ann", at_eight),
        pace_for("eve", at_eight + `,"hold_mentions":true`),
        on_photos("mention", 1, "Bob"),
        on_photos("reaction", 2, "Cy", "eve"),
        retracts("1"),
        no_pace_for("eve"),
      ],
      [digest_for("eve", ["Cy reacted to Trip photos"], ["2"])],
    )

    expect Clock.now() < noon + 1s
  })
}

test "a bad pace is skipped, and changes nothing" with scenarios, Post = Deliveries {} {
  bad: List<Text> = [
    pace_for("ann", `"gap":"1h","at":["08:00"],"zone":"Europe/Berlin"`),
    `{"type":"pace","person":"ann"}` + "\n",
    pace_for("ann", `"at":["08:00"]`),
    pace_for("ann", `"at":[],"zone":"Europe/Berlin"`),
    pace_for("ann", `"at":["08:00"],"zone":"Europe/Berlin","days":[]`),
    pace_for("ann", `"at":["08:00"],"zone":"Europe/Berlin","days":["someday"]`),
    pace_for("ann", `"gap":"1h","days":["mon"]`),
    pace_for("ann", `"gap":"169h"`),
  ]
  at_noon(() => {
    ended = run_command(with_cat, input: bad.join("") + on_photos("reaction", 1, "Bob"))
    expect ended.exit_code == 1 and Clock.now() < noon + 1s
    for number in 1..=8 { expect ended.stderr.contains("skipped line {number}:") }
    expect Post.all() == [digest_for("ann", ["Bob reacted to Trip photos"], ["1"])]
  })
}

test "--max-lines is a whole number from 2 to 1000" with scenarios, Post = Deliveries {} {
  at_noon(() => {
    for limit in ["2", "1000"] {
      expect run_command("{with_cat} --max-lines {limit}").exit_code == 0
    }

    for limit in ["1", "0", "-2", "1001", "2.5", "1e2", "many", "99999999999999999999"] {
      ended = run_command("{with_cat} --max-lines {limit}")
      expect ended.exit_code == 2 and ended.stderr.contains("--max-lines")
    }
  })
}

test "the closing line leaves out what's read or retracted, even between tries"
    with scenarios, Post = Deliveries {} {
  at_noon(() => {
    process = start_command("--state s --sender flaky --max-lines 2")
    for name in ["bob", "cy", "dee", "eve", "fay"] { process.type_text(did(name, post: name)) }
    wait(150s)
    process.type_text(retracts("bob") + reads("ann", "fay"))
    process.close_input()
    expect process.wait_for_exit(5m) == 0
    expect Post.all() == ["12:03:10 ann: cy reacted to cy; And more from 2 people on 2 posts"]
  })
}

test "an earlier run's limit doesn't outlast it" with scenarios, Post = Deliveries {} {
  at_noon(() => {
    process = start_command("--state s --sender flaky --max-lines 2")
    for name in ["bob", "cy", "dee"] { process.type_text(did(name, post: name)) }
    wait(125s)
    expect process.stderr().contains("exited with 7")
    crash(process)

    lines: List<Text> = ["bob reacted to bob", "cy reacted to cy", "dee reacted to dee"]
    expect_digests("", [], [digest_for("ann", lines, ["bob", "cy", "dee"])])
  })
}

// The first activity is by Bob on the first post, the second by Cy on the second, and so on.
fn one_on_each_post(kind: Str, posts: Size) -> List<Text> {
  (names, titles) = (["Bob", "Cy", "Dee", "Eve"], ["Trip photos", "Plans", "Recipe", "Garden"])
  List.filled_by(posts, index => {
    id = "{index + 1}"
    did("u{id}", kind, post: "p{id}", id: id, name: names[index], title: titles[index])
  })
}

test "a digest of just --max-lines lines stays as it is" with scenarios, Post = Deliveries {} {
  lines: List<Text> = ["Bob reacted to Trip photos", "Cy reacted to Plans", "Dee reacted to Recipe"]
  at_noon(() => {
    expect_digests("--max-lines 3", one_on_each_post("reaction", 3), [
      digest_for("ann", lines, ["1", "2", "3"]),
    ])
  })
}

test "with one line too many, the closing line stands for two"
    with scenarios, Post = Deliveries {} {
  lines: List<Text> = [
    "Bob reacted to Trip photos",
    "Cy reacted to Plans",
    "And more from 2 people on 2 posts",
  ]
  at_noon(() => {
    expect_digests("--max-lines 3", one_on_each_post("reaction", 4), [
      digest_for("ann", lines, ["1", "2", "3", "4"]),
    ])
  })
}

test "a mention that came last keeps its line" with scenarios, Post = Deliveries {} {
  input: List<Text> = [
    did("u4", "reaction", post: "p3", id: "1", name: "Eve", title: "Recipe"),
    did("u5", "reaction", post: "p3", id: "2", name: "Fay", title: "Recipe"),
    did("u6", "reaction", post: "p4", id: "3", name: "Gus", title: "Garden"),
    did("u7", "reaction", post: "p5", id: "4", name: "Hal", title: "Quiz"),
    did("u2", "comment", post: "p1", id: "5", name: "Cy", title: "Trip photos"),
    did("u1", "comment", post: "p1", id: "6", name: "Bob", title: "Trip photos"),
    did("u3", "mention", post: "p2", id: "7", name: "Dee", title: "Plans"),
  ]
  lines: List<Text> = [
    "Dee mentioned you in Plans",
    "Cy and 1 other commented on Trip photos",
    "And more from 4 people on 3 posts",
  ]
  ids: List<Text> = ["1", "2", "3", "4", "5", "6", "7"]
  at_noon(() => expect_digests("--max-lines 3", input, [digest_for("ann", lines, ids)]))
}

test "a post with two lines left out is counted once" with scenarios, Post = Deliveries {} {
  input: List<Text> = [
    on_photos("reaction", 1, "Bob"),
    on_photos("reaction", 2, "Cy"),
    on_photos("comment", 3, "Dee"),
    on_photos("mention", 4, "Eve"),
  ]
  lines: List<Text> = ["Eve mentioned you in Trip photos", "And more from 3 people on 1 post"]
  at_noon(() => {
    expect_digests("--max-lines 2", input, [digest_for("ann", lines, ["1", "2", "3", "4"])])
  })
}

test "the limit is that of the run which composes, and what it left out isn't sent again"
    with scenarios, Post = Deliveries {} {
  mentions = one_on_each_post("mention", 3)
  comment = did("u4", "comment", post: "p4", id: "4", name: "Eve", title: "Garden")
  lines: List<Text> = ["Bob mentioned you in Trip photos", "And more from 2 people on 2 posts"]
  at_noon(() => {
    command = "{with_cat} --await-caught-up --max-lines 1000"
    expect run_command(command, input: mentions.join("")).exit_code == 3 and Post.all().is_empty()
    expect_digests("--max-lines 2", [], [digest_for("ann", lines, ["1", "2", "3"])])
    expect_digests("--max-lines 2", mentions + [comment], [
      digest_for("ann", ["Eve commented on Garden"], ["4"]),
    ])
  })
}

fn expect_lines(input: [Text], take lines: List<Text>) {
  ids = List.filled_by(input.size, index => "{index + 1}")
  at_noon(() => expect_digests("", input, [digest_for("ann", lines, ids)]))
}

test "a name that begins with a direction mark isn't spoiled" with scenarios, Post = Deliveries {} {
  (name, title) = ("\u{200f}\u{5d3}\u{5e0}\u{5d4}", "\u{2068}Trip photos\u{2069}")
  input: List<Text> = [
    did("u1", "reaction", post: "p1", id: "1", name: name, title: title),
    did("u2", "reaction", post: "p1", id: "2", name: "Cy", title: "Trip photos"),
  ]
  expect_lines(input, ["דנה and 1 other reacted to Trip photos"])
}

test "every direction mark is left out, and joiners stay" with scenarios, Post = Deliveries {} {
  title = "\u{202a}a\u{202b}b\u{202c}c\u{202d}d\u{202e}e\u{2066}f\u{2067}g\u{2068}h\u{2069} x\u{200c}y\u{200d}z"
  expect_lines(
    [did("u1", "comment", post: "p1", id: "1", name: "A\u{61c}l\u{200e}i\u{200f}", title: title)],
    ["Ali commented on abcdefgh x\u{200c}y\u{200d}z"],
  )
}

test "a run of tabs and line breaks is one space, or nothing at either end"
    with scenarios, Post = Deliveries {} {
  forged = "Plans\n\u{200e}\nEve mentioned you in Secrets\n\u{200f}"
  input: List<Text> = [
    did(
      "u1",
      "comment",
      post: "p1",
      id: "1",
      name: "Bob\r\n",
      title: "\tTrip\t\tphotos\r\nday  two\n",
    ),
    did("u2", "mention", post: "p2", id: "2", name: "Cy", title: forged),
  ]
  expect_lines(input, [
    "Cy mentioned you in Plans Eve mentioned you in Secrets",
    "Bob commented on Trip photos day  two",
  ])
}

test "if what's left of a name or a title is blank, the id is shown"
    with scenarios, Post = Deliveries {} {
  input = did(
    "u1",
    "comment",
    post: "p1",
    id: "1",
    name: "\u{200f} \u{200e}",
    title: "\u{2068}\n\u{2069}",
  )
  expect_lines([input], ["u1 commented on p1"])
}

test "other control characters are replaced, as all are in an id"
    with scenarios, Post = Deliveries {} {
  input: List<Text> = [
    did(
      "u1",
      "comment",
      post: "p1",
      id: "1",
      name: "B\u{1b}ob",
      title: "one\u{2028}two\u{b}three\tfour",
    ),
    `{"type":"comment","id":"2","to":"ann","actor":"u\t2","post":"p\u200f2"}` + "\n",
  ]
  expect_lines(input, ["B�ob commented on one�two�three four", "u�2 commented on p�2"])
}
