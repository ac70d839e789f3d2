// Digests that are cut short by --max-lines.
import server/scenarios { run_command, start_command, wait }
import ../main { Deliveries, Post, at_noon }
import ./lines { did, digest_for, on_photos, reads, retracts }
import ./runs { crash, expect_digests, with_cat }

with scenarios, Post = Deliveries {}

// The first activity is by Bob on the first post, the second by Cy on the second, and so on.
fn one_on_each_post(kind: Str, posts: Size) -> List<Text> {
  (names, titles) = (["Bob", "Cy", "Dee", "Eve"], ["Trip photos", "Plans", "Recipe", "Garden"])
  List.filled_by(posts, index => {
    id = "{index + 1}"
    did("u{id}", kind, post: "p{id}", id: id, name: names[index], title: titles[index])
  })
}

test "a digest of just --max-lines lines stays as it is" {
  lines: List<Text> = ["Bob reacted to Trip photos", "Cy reacted to Plans", "Dee reacted to Recipe"]
  at_noon(() => {
    expect_digests("--max-lines 3", one_on_each_post("reaction", 3), [
      digest_for("ann", lines, ["1", "2", "3"]),
    ])
  })
}

test "with one line too many, the closing line stands for two" {
  lines: List<Text> = [
    "Bob reacted to Trip photos",
    "Cy reacted to Plans",
    "And more from 2 people on 2 posts",
  ]
  at_noon(() => {
    expect_digests("--max-lines 3", one_on_each_post("reaction", 4), [
      digest_for("ann", lines, ["1", "2", "3", "4"]),
    ])
  })
}

test "a mention that came last keeps its line" {
  input: List<Text> = [
    did("u4", "reaction", post: "p3", id: "1", name: "Eve", title: "Recipe"),
    did("u5", "reaction", post: "p3", id: "2", name: "Fay", title: "Recipe"),
    did("u6", "reaction", post: "p4", id: "3", name: "Gus", title: "Garden"),
    did("u7", "reaction", post: "p5", id: "4", name: "Hal", title: "Quiz"),
    did("u2", "comment", post: "p1", id: "5", name: "Cy", title: "Trip photos"),
    did("u1", "comment", post: "p1", id: "6", name: "Bob", title: "Trip photos"),
    did("u3", "mention", post: "p2", id: "7", name: "Dee", title: "Plans"),
  ]
  lines: List<Text> = [
    "Dee mentioned you in Plans",
    "Cy and 1 other commented on Trip photos",
    "And more from 4 people on 3 posts",
  ]
  ids: List<Text> = ["1", "2", "3", "4", "5", "6", "7"]
  at_noon(() => expect_digests("--max-lines 3", input, [digest_for("ann", lines, ids)]))
}

test "a post with two lines left out is counted once" {
  input: List<Text> = [
    on_photos("reaction", 1, "Bob"),
    on_photos("reaction", 2, "Cy"),
    on_photos("comment", 3, "Dee"),
    on_photos("mention", 4, "Eve"),
  ]
  lines: List<Text> = ["Eve mentioned you in Trip photos", "And more from 3 people on 1 post"]
  at_noon(() => {
    expect_digests("--max-lines 2", input, [digest_for("ann", lines, ["1", "2", "3", "4"])])
  })
}

test "a person with three lines left out is counted once" {
  input: List<Text> = [
    did("u1", "reaction", post: "p2", id: "1", name: "Bob", title: "Plans"),
    did("u1", "comment", post: "p2", id: "2", name: "Bob", title: "Plans"),
    did("u1", "reaction", post: "p3", id: "3", name: "Bob", title: "Recipe"),
    did("u1", "mention", post: "p1", id: "4", name: "Bob", title: "Trip photos"),
  ]
  lines: List<Text> = ["Bob mentioned you in Trip photos", "And more from 1 person on 2 posts"]
  at_noon(() => {
    expect_digests("--max-lines 2", input, [digest_for("ann", lines, ["1", "2", "3", "4"])])
  })
}

test "the closing line leaves out what's read or retracted, even between tries" {
  at_noon(() => {
    process = start_command("--state s --sender flaky --max-lines 2")
    for name in ["bob", "cy", "dee", "eve", "fay"] { process.type_text(did(name, post: name)) }
    wait(150s)
    process.type_text(retracts("bob") + reads("ann", "fay"))
    process.close_input()
    expect process.wait_for_exit(5m) == 0
    expect Post.all() == ["12:03:10 ann: cy reacted to cy; And more from 2 people on 2 posts"]
  })
}

test "an earlier run's limit doesn't outlast it" {
  at_noon(() => {
    process = start_command("--state s --sender flaky --max-lines 2")
    for name in ["bob", "cy", "dee"] { process.type_text(did(name, post: name)) }
    wait(125s)
    expect process.stderr().contains("exited with 7")
    crash(process)

    lines: List<Text> = ["bob reacted to bob", "cy reacted to cy", "dee reacted to dee"]
    expect_digests("", [], [digest_for("ann", lines, ["bob", "cy", "dee"])])
  })
}

test "the limit is that of the run which composes, and what it left out isn't sent again" {
  mentions = one_on_each_post("mention", 3)
  comment = did("u4", "comment", post: "p4", id: "4", name: "Eve", title: "Garden")
  lines: List<Text> = ["Bob mentioned you in Trip photos", "And more from 2 people on 2 posts"]
  at_noon(() => {
    command = "{with_cat} --await-caught-up --max-lines 1000"
    expect run_command(command, input: mentions.join("")).exit_code == 3 and Post.all().is_empty()
    expect_digests("--max-lines 2", [], [digest_for("ann", lines, ["1", "2", "3"])])
    expect_digests("--max-lines 2", mentions + [comment], [
      digest_for("ann", ["Eve commented on Garden"], ["4"]),
    ])
  })
}
