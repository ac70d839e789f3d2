import ./activity { Label }
import ./helpers { direction_marks, plain_lines }

fn did(actor: PersonId, kind: Kind, post: PostId = "Trip") -> Activity {
  Activity { id: "{actor}-{kind}-{post}", kind, to: "ann", actor, post }
}

fn lines(activities: [Activity], max_lines: LineLimit? = none) -> List<Text> {
  compose("ann", activities, max_lines).lines
}

test "a line names the first person, and counts the others" {
  crowd = List.filled_by(40, index => did("fan{index}", :reaction))
  expect lines(crowd[..1]) == ["fan0 reacted to Trip"]
  expect lines(crowd[..2]) == ["fan0 and 1 other reacted to Trip"]
  expect lines(crowd) == ["fan0 and 39 others reacted to Trip"]
}

test "someone who acts again is counted once" {
  (bob, cy) = (did("bob", :comment), did("cy", :comment))
  expect lines([bob, bob, bob]) == ["bob commented on Trip"]
  expect lines([bob, cy, bob, cy]) == ["bob and 1 other commented on Trip"]
}

test "people and posts are told apart by their ids, and shown by their names" {
  sam = Activity { ..did("u1", :reaction, "p1"), name: "Sam", title: "Lunch" }
  expect lines([sam, Activity { ..sam, actor: "u2" }]) == ["Sam and 1 other reacted to Lunch"]
  expect lines([sam, Activity { ..sam, name: "Samuel" }]) == ["Sam reacted to Lunch"]
  expect lines([sam, Activity { ..sam, post: "p2" }]).size == 2
}

test "mentions come first, then comments, then reactions, each in order of arrival" {
  activities = [
    did("bob", :reaction),
    did("cy", :reaction, "Lunch"),
    did("bob", :comment),
    did("dee", :mention),
  ]
  expect lines(activities) == [
    "dee mentioned you in Trip",
    "bob commented on Trip",
    "bob reacted to Trip",
    "cy reacted to Lunch",
  ]
}

test "a name or a title can't forge a line" {
  expect lines([did("a\nb", :comment, "c\rd")]) == ["a�b commented on c�d"]
}

test "a digest that fits is left alone, and a longer one leaves out its mentions last" {
  activities = [did("bob", :reaction), did("cy", :comment, "Lunch"), did("dee", :mention)]
  expect lines(activities, each(3, 4, 1000)) == lines(activities)
  expect lines(activities, 2) == ["dee mentioned you in Trip", "And more from 2 people on 2 posts"]
}

test "the closing line counts each person and post once, even if a kept line has them too" {
  bobs = [did("bob", :mention), did("bob", :comment), did("bob", :reaction), did("bob", :reaction)]
  expect lines(bobs, 2) == ["bob mentioned you in Trip", "And more from 1 person on 1 post"]
}

test "the closing line goes by ids, and doesn't count what only a kept line has" {
  sam = Activity { ..did("u1", :comment, "p1"), name: "Sam", title: "Lunch" }
  activities = [
    sam,
    Activity { ..sam, actor: "u2", post: "p2" },
    Activity { ..sam, actor: "u3", post: "p3" },
    Activity { ..sam, actor: "u4" },
  ]
  expect lines(activities, 2)
    == ["Sam and 1 other commented on Lunch", "And more from 2 people on 2 posts"]
}

test "the closing line writes large numbers with commas" {
  activities = List.filled_by(4400, index => did("fan{index}", :reaction, "p{index / 2}"))
  short = lines(activities, 1000)
  expect short == lines(activities)[..999] + ["And more from 2,402 people on 1,201 posts"]
}

// With only three of each, drawn activities often share an actor, a post or a name.
type OneOfThree = a | b | c
data Act { kind: Kind, actor: OneOfThree, post: OneOfThree, name: OneOfThree?, title: OneOfThree? }

fn Act.activity(self) -> Activity {
  Activity {
    ..did("u-{@actor}", @kind, "p-{@post}"),
    name: @name.map(name => "Name {name}"),
    title: @title.map(title => "Title {title}"),
  }
}

test "the lines are those of a plain model" (acts: List<Act>) {
  activities = acts.map(act => act.activity())
  expect lines(activities) == plain_lines(activities)
}

test "so are those under a limit, which leaves the ids alone" (acts: List<Act>) {
  activities = acts.map(act => act.activity())
  for limit in 2..=10 {
    expect compose("ann", activities, limit)
      == Digest { ..compose("ann", activities), lines: plain_lines(activities, limit) }
  }
}

// Drawn text seldom has these side by side. The last few are next to the marks, and aren't marks.
fn spell(picks: [u8]) -> Text {
  pool = "{direction_marks}\t\t\r\r\n\n   aד\u{b}\u{1b}\u{85}\u{a0}\u{61b}\u{200d}\u{2010}\u{2029}\u{202f}\u{2065}\u{206a}".char_list()
  picks.map(pick => "{pool[Int(pick) % pool.size]}").join("")
}

test "any name or title is shown as the plain model has it, and can't forge a line" (
  name: List<u8>,
  title: List<u8>,
  id: PostId,
) {
  activity = Activity {
    ..did(id, :comment, id),
    name: Label.of(spell(name)),
    title: Label.of(spell(title)),
  }

  expect lines([activity]) == plain_lines([activity])
  expect not lines([activity])[0].char_list().any(each => each.is_unsafe_to_print())
}
