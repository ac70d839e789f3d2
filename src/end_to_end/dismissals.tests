// Receipts, retractions and repeats. busy.tests has them for a worker that is held up, and
// forgetting.tests has how long they last.
import server/scenarios { run_command }
import ../main { Deliveries, Post, at_noon }
import ./lines { did, digest_for, on_photos, reads, retracts }
import ./runs { expect_digests }

with scenarios, Post = Deliveries {}

test "a receipt may come first, is for its reader alone, and ends a mention's shorter wait" {
  input: List<Text> = [
    reads("ann", "2"),
    on_photos("mention", 1, "Bob"),
    on_photos("mention", 1, "Bob", "eve"),
    on_photos("comment", 2, "Cy"),
    on_photos("comment", 3, "Dee"),
    reads("ann", "1"),
  ]
  at_noon(() => {
    command = "--state s --sender cat --settle 2s --jobs 1 --mention 100ms"
    expect run_command(command, input: input.join("")).exit_code == 0
    expect Post.all() == [
      digest_for("eve", ["Bob mentioned you in Trip photos"], ["1"]),
      digest_for("ann", ["Dee commented on Trip photos"], ["3"]),
    ]
  })
}

test "a retraction may come first, is for everyone, and takes its name and title with it" {
  input: List<Text> = [
    retracts("1"),
    did("u1", post: "p1", id: "1", name: "Bob", title: "Draft"),
    did("u2", post: "p1", id: "2", name: "Cy", title: "Draft"),
    did("u2", to: "eve", post: "p1", id: "2", name: "Cy", title: "Draft"),
    did("u3", post: "p1", id: "3", name: "Dee", title: "Trip photos"),
    did("u4", post: "p1", id: "4", name: "Fay", title: "Best trip ever"),
    retracts("2"),
  ]
  digest = digest_for("ann", ["Dee and 1 other reacted to Trip photos"], ["3", "4"])
  at_noon(() => expect_digests("", input, [digest]))
}

test "someone who acts again is counted once, and an id that comes again is ignored" {
  input: List<Text> = [
    did("u1", "comment", post: "p1", id: "1", name: "Sam", title: "Plans"),
    did("u1", "comment", post: "p1", id: "2", name: "Samuel", title: "Plans"),
    did("u2", "comment", post: "p1", id: "3", name: "Sam", title: "Plans"),
    did("u1", "comment", post: "p1", id: "4", name: "Sam", title: "Plans"),
    did("u1", "mention", post: "p1", id: "1", name: "Sam", title: "Plans"),
  ]
  digest = digest_for("ann", ["Sam and 1 other commented on Plans"], ["1", "2", "3", "4"])
  at_noon(() => expect_digests("", input, [digest]))
}
