// These tests run the real main on a simulated machine, with `fake_sender` as its sender.
import json
import tasks
import server/scenarios { CommandResult, move_clock, run_command, start_command, wait }
import ./digest { Digest }
import ./helpers { noon }
import ./end_to_end/lines { did, digest_for, on_photos, reads, retracts }
import ./end_to_end/runs { crash, expect_digests, new_journal, with_cat }

pub shared port Post = Deliveries { add, all }

pub data Deliveries { entries: List<Text> = [] }

pub fn Deliveries.add(edit self, entry: Str) { @entries.push(entry) }
pub fn Deliveries.all(self) -> List<Text> { @entries }

// "slow" takes 20 s. Until 12:03, "flaky" fails and "stuck" hangs. "cat" notes just what it's
// given.
fn fake_sender(name: Str) -> u8 {
  if name == "cat" {
    Post.add((io.read_stdin() catch _ { return 9 }).utf8_lossy())
    return 0
  }

  digest = json.decode<Digest>(io.read_stdin()) catch _ { return 9 }
  is_early = Clock.now() < noon + 3m
  if name == "flaky" and is_early { return 7 }
  delay = if name == "slow" { 20s } else if name == "stuck" and is_early { 1h } else { 1ms }
  if tasks.sleep(delay) is not :woke { return 8 }
  clock_time = "{Clock.now()}"
  Post.add("{clock_time[11..19]} {digest.to}: {digest.lines.join("; ")}")
  0
}

pub fn at_noon(scene: fn()) {
  scenarios.run(main, autostart: false, other_programs: fake_sender, () => {
    move_clock(noon - Clock.now())
    scene()
  })
}

test "a blank name or title gives way to the id" with scenarios, Post = Deliveries {} {
  at_noon(() => {
    input = `{"type":"mention","id":"1","to":"ann","actor":"u7","name":" ","post":"p1","title":""}`
    expect run_command("--state s --sender send", input: input)
      == CommandResult { stderr: new_journal }
    expect Post.all() == ["12:00:30 ann: u7 mentioned you in p1"]
  })
}

test "each kind of mistake has its exit code" with scenarios, Post = Deliveries {} {
  at_noon(() => {
    expect run_command("--state s --sender send", input: "\n" + retracts("") + did("cy"))
      == CommandResult {
        exit_code: 1,
        stderr: "skipped line 2: \"id\": can't be blank\n{new_journal}",
      }

    expect Post.all().size == 1
    expect run_command("--state s --sender send --jobs 0").exit_code == 2

    Exec.only_scripts = true
    expect run_command("--state s --sender missing", input: did("dee"))
      == CommandResult { exit_code: 3, stderr: "digests: can't run the sender missing\n" }
  })
}

test "--gap is from 0s to 168h" with scenarios, Post = Deliveries {} {
  at_noon(() => {
    for gap in ["0s", "168h"] { expect run_command("{with_cat} --gap {gap}").exit_code == 0 }
    for gap in ["169h", "168h1ms", "-1s", "soon"] {
      ended = run_command("{with_cat} --gap {gap}")
      expect ended.exit_code == 2 and ended.stderr.contains("--gap")
    }
  })
}

test "--max-lines is a whole number from 2 to 1000" with scenarios, Post = Deliveries {} {
  at_noon(() => {
    for limit in ["2", "1000"] {
      expect run_command("{with_cat} --max-lines {limit}").exit_code == 0
    }

    for limit in ["1", "0", "-2", "1001", "2.5", "1e2", "many", "99999999999999999999"] {
      ended = run_command("{with_cat} --max-lines {limit}")
      expect ended.exit_code == 2 and ended.stderr.contains("--max-lines")
    }
  })
}

test "the closing line leaves out what's read or retracted, even between tries"
    with scenarios, Post = Deliveries {} {
  at_noon(() => {
    process = start_command("--state s --sender flaky --max-lines 2")
    for name in ["bob", "cy", "dee", "eve", "fay"] { process.type_text(did(name, post: name)) }
    wait(150s)
    process.type_text(retracts("bob") + reads("ann", "fay"))
    process.close_input()
    expect process.wait_for_exit(5m) == 0
    expect Post.all() == ["12:03:10 ann: cy reacted to cy; And more from 2 people on 2 posts"]
  })
}

test "an earlier run's limit doesn't outlast it" with scenarios, Post = Deliveries {} {
  at_noon(() => {
    process = start_command("--state s --sender flaky --max-lines 2")
    for name in ["bob", "cy", "dee"] { process.type_text(did(name, post: name)) }
    wait(125s)
    expect process.stderr().contains("exited with 7")
    crash(process)

    lines: List<Text> = ["bob reacted to bob", "cy reacted to cy", "dee reacted to dee"]
    expect_digests("", [], [digest_for("ann", lines, ["bob", "cy", "dee"])])
  })
}

// The first activity is by Bob on the first post, the second by Cy on the second, and so on.
fn one_on_each_post(kind: Str, posts: Size) -> List<Text> {
  (names, titles) = (["Bob", "Cy", "Dee", "Eve"], ["Trip photos", "Plans", "Recipe", "Garden"])
  List.filled_by(posts, index => {
    id = "{index + 1}"
    did("u{id}", kind, post: "p{id}", id: id, name: names[index], title: titles[index])
  })
}

test "a digest of just --max-lines lines stays as it is" with scenarios, Post = Deliveries {} {
  lines: List<Text> = ["Bob reacted to Trip photos", "Cy reacted to Plans", "Dee reacted to Recipe"]
  at_noon(() => {
    expect_digests("--max-lines 3", one_on_each_post("reaction", 3), [
      digest_for("ann", lines, ["1", "2", "3"]),
    ])
  })
}

test "with one line too many, the closing line stands for two"
    with scenarios, Post = Deliveries {} {
  lines: List<Text> = [
    "Bob reacted to Trip photos",
    "Cy reacted to Plans",
    "And more from 2 people on 2 posts",
  ]
  at_noon(() => {
    expect_digests("--max-lines 3", one_on_each_post("reaction", 4), [
      digest_for("ann", lines, ["1", "2", "3", "4"]),
    ])
  })
}

test "a mention that came last keeps its line" with scenarios, Post = Deliveries {} {
  input: List<Text> = [
    did("u4", "reaction", post: "p3", id: "1", name: "Eve", title: "Recipe"),
    did("u5", "reaction", post: "p3", id: "2", name: "Fay", title: "Recipe"),
    did("u6", "reaction", post: "p4", id: "3", name: "Gus", title: "Garden"),
    did("u7", "reaction", post: "p5", id: "4", name: "Hal", title: "Quiz"),
    did("u2", "comment", post: "p1", id: "5", name: "Cy", title: "Trip photos"),
    did("u1", "comment", post: "p1", id: "6", name: "Bob", title: "Trip photos"),
    did("u3", "mention", post: "p2", id: "7", name: "Dee", title: "Plans"),
  ]
  lines: List<Text> = [
    "Dee mentioned you in Plans",
    "Cy and 1 other commented on Trip photos",
    "And more from 4 people on 3 posts",
  ]
  ids: List<Text> = ["1", "2", "3", "4", "5", "6", "7"]
  at_noon(() => expect_digests("--max-lines 3", input, [digest_for("ann", lines, ids)]))
}

test "a post with two lines left out is counted once" with scenarios, Post = Deliveries {} {
  input: List<Text> = [
    on_photos("reaction", 1, "Bob"),
    on_photos("reaction", 2, "Cy"),
    on_photos("comment", 3, "Dee"),
    on_photos("mention", 4, "Eve"),
  ]
  lines: List<Text> = ["Eve mentioned you in Trip photos", "And more from 3 people on 1 post"]
  at_noon(() => {
    expect_digests("--max-lines 2", input, [digest_for("ann", lines, ["1", "2", "3", "4"])])
  })
}

test "the limit is that of the run which composes, and what it left out isn't sent again"
    with scenarios, Post = Deliveries {} {
  mentions = one_on_each_post("mention", 3)
  comment = did("u4", "comment", post: "p4", id: "4", name: "Eve", title: "Garden")
  lines: List<Text> = ["Bob mentioned you in Trip photos", "And more from 2 people on 2 posts"]
  at_noon(() => {
    command = "{with_cat} --await-caught-up --max-lines 1000"
    expect run_command(command, input: mentions.join("")).exit_code == 3 and Post.all().is_empty()
    expect_digests("--max-lines 2", [], [digest_for("ann", lines, ["1", "2", "3"])])
    expect_digests("--max-lines 2", mentions + [comment], [
      digest_for("ann", ["Eve commented on Garden"], ["4"]),
    ])
  })
}

fn expect_lines(input: [Text], take lines: List<Text>) {
  ids = List.filled_by(input.size, index => "{index + 1}")
  at_noon(() => expect_digests("", input, [digest_for("ann", lines, ids)]))
}

test "a name that begins with a direction mark isn't spoiled" with scenarios, Post = Deliveries {} {
  (name, title) = ("\u{200f}\u{5d3}\u{5e0}\u{5d4}", "\u{2068}Trip photos\u{2069}")
  input: List<Text> = [
    did("u1", "reaction", post: "p1", id: "1", name: name, title: title),
    did("u2", "reaction", post: "p1", id: "2", name: "Cy", title: "Trip photos"),
  ]
  expect_lines(input, ["דנה and 1 other reacted to Trip photos"])
}

test "every direction mark is left out, and joiners stay" with scenarios, Post = Deliveries {} {
  title = "\u{202a}a\u{202b}b\u{202c}c\u{202d}d\u{202e}e\u{2066}f\u{2067}g\u{2068}h\u{2069} x\u{200c}y\u{200d}z"
  expect_lines(
    [did("u1", "comment", post: "p1", id: "1", name: "A\u{61c}l\u{200e}i\u{200f}", title: title)],
    ["Ali commented on abcdefgh x\u{200c}y\u{200d}z"],
  )
}

test "a run of tabs and line breaks is one space, or nothing at either end"
    with scenarios, Post = Deliveries {} {
  forged = "Plans\n\u{200e}\nEve mentioned you in Secrets\n\u{200f}"
  input: List<Text> = [
    did(
      "u1",
      "comment",
      post: "p1",
      id: "1",
      name: "Bob\r\n",
      title: "\tTrip\t\tphotos\r\nday  two\n",
    ),
    did("u2", "mention", post: "p2", id: "2", name: "Cy", title: forged),
  ]
  expect_lines(input, [
    "Cy mentioned you in Plans Eve mentioned you in Secrets",
    "Bob commented on Trip photos day  two",
  ])
}

test "if what's left of a name or a title is blank, the id is shown"
    with scenarios, Post = Deliveries {} {
  input = did(
    "u1",
    "comment",
    post: "p1",
    id: "1",
    name: "\u{200f} \u{200e}",
    title: "\u{2068}\n\u{2069}",
  )
  expect_lines([input], ["u1 commented on p1"])
}

test "other control characters are replaced, as all are in an id"
    with scenarios, Post = Deliveries {} {
  input: List<Text> = [
    did(
      "u1",
      "comment",
      post: "p1",
      id: "1",
      name: "B\u{1b}ob",
      title: "one\u{2028}two\u{b}three\tfour",
    ),
    `{"type":"comment","id":"2","to":"ann","actor":"u\t2","post":"p\u200f2"}` + "\n",
  ]
  expect_lines(input, ["B�ob commented on one�two�three four", "u�2 commented on p�2"])
}
