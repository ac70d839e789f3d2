// How names and titles are shown.
import server/scenarios { CommandResult, run_command }
import ../main { Deliveries, Post, at_noon }
import ./lines { did, digest_for }
import ./runs { expect_digests, new_journal }

with scenarios, Post = Deliveries {}

test "a blank name or title gives way to the id" {
  at_noon(() => {
    input = `{"type":"mention","id":"1","to":"ann","actor":"u7","name":" ","post":"p1","title":""}`
    expect run_command("--state s --sender send", input: input)
      == CommandResult { stderr: new_journal }
    expect Post.all() == ["12:00:30 ann: u7 mentioned you in p1"]
  })
}

fn expect_lines(input: [Text], take lines: List<Text>) {
  ids = List.filled_by(input.size, index => "{index + 1}")
  at_noon(() => expect_digests("", input, [digest_for("ann", lines, ids)]))
}

test "a name that begins with a direction mark isn't spoiled" {
  (name, title) = ("\u{200f}\u{5d3}\u{5e0}\u{5d4}", "\u{2068}Trip photos\u{2069}")
  input: List<Text> = [
    did("u1", "reaction", post: "p1", id: "1", name: name, title: title),
    did("u2", "reaction", post: "p1", id: "2", name: "Cy", title: "Trip photos"),
  ]
  expect_lines(input, ["דנה and 1 other reacted to Trip photos"])
}

test "every direction mark is left out, and joiners stay" {
  title = "\u{202a}a\u{202b}b\u{202c}c\u{202d}d\u{202e}e\u{2066}f\u{2067}g\u{2068}h\u{2069} x\u{200c}y\u{200d}z"
  expect_lines(
    [did("u1", "comment", post: "p1", id: "1", name: "A\u{61c}l\u{200e}i\u{200f}", title: title)],
    ["Ali commented on abcdefgh x\u{200c}y\u{200d}z"],
  )
}

test "a run of tabs and line breaks is one space, or nothing at either end" {
  forged = "Plans\n\u{200e}\nEve mentioned you in Secrets\n\u{200f}"
  input: List<Text> = [
    did(
      "u1",
      "comment",
      post: "p1",
      id: "1",
      name: "Bob\r\n",
      title: "\tTrip\t\tphotos\r\nday  two\n",
    ),
    did("u2", "mention", post: "p2", id: "2", name: "Cy", title: forged),
  ]
  expect_lines(input, [
    "Cy mentioned you in Plans Eve mentioned you in Secrets",
    "Bob commented on Trip photos day  two",
  ])
}

test "if what's left of a name or a title is blank, the id is shown" {
  input = did(
    "u1",
    "comment",
    post: "p1",
    id: "1",
    name: "\u{200f} \u{200e}",
    title: "\u{2068}\n\u{2069}",
  )
  expect_lines([input], ["u1 commented on p1"])
}

test "other control characters are replaced, as all are in an id" {
  input: List<Text> = [
    did(
      "u1",
      "comment",
      post: "p1",
      id: "1",
      name: "B\u{1b}ob",
      title: "one\u{2028}two\u{b}three\tfour",
    ),
    `{"type":"comment","id":"2","to":"ann","actor":"u\t2","post":"p\u200f2"}` + "\n",
  ]
  expect_lines(input, ["B�ob commented on one�two�three four", "u�2 commented on p�2"])
}
