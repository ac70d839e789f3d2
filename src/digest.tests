import ./helpers { plain_lines }

fn did(actor: PersonId, kind: Kind, post: PostId = "Trip") -> Activity {
  Activity { id: "{actor}-{kind}-{post}", kind, to: "ann", actor, post }
}

fn lines(activities: [Activity]) -> List<Text> { compose("ann", activities).lines }

test "a line names the first person, and counts the others" {
  crowd = List.filled_by(40, index => did("fan{index}", :reaction))
  expect lines(crowd[..1]) == ["fan0 reacted to Trip"]
  expect lines(crowd[..2]) == ["fan0 and 1 other reacted to Trip"]
  expect lines(crowd) == ["fan0 and 39 others reacted to Trip"]
}

test "someone who acts again is counted once" {
  (bob, cy) = (did("bob", :comment), did("cy", :comment))
  expect lines([bob, bob, bob]) == ["bob commented on Trip"]
  expect lines([bob, cy, bob, cy]) == ["bob and 1 other commented on Trip"]
}

test "people and posts are told apart by their ids, and shown by their names" {
  sam = Activity { ..did("u1", :reaction, "p1"), name: "Sam", title: "Lunch" }
  expect lines([sam, Activity { ..sam, actor: "u2" }]) == ["Sam and 1 other reacted to Lunch"]
  expect lines([sam, Activity { ..sam, name: "Samuel" }]) == ["Sam reacted to Lunch"]
  expect lines([sam, Activity { ..sam, post: "p2" }]).size == 2
}

test "mentions come first, then comments, then reactions, each in order of arrival" {
  activities = [
    did("bob", :reaction),
    did("cy", :reaction, "Lunch"),
    did("bob", :comment),
    did("dee", :mention),
  ]
  expect lines(activities) == [
    "dee mentioned you in Trip",
    "bob commented on Trip",
    "bob reacted to Trip",
    "cy reacted to Lunch",
  ]
}

test "a name or a title can't forge a line" {
  expect lines([did("a\nb", :comment, "c\rd")]) == ["a�b commented on c�d"]
}

// With only three of each, drawn activities often share an actor, a post or a name.
type OneOfThree = a | b | c
data Act { kind: Kind, actor: OneOfThree, post: OneOfThree, name: OneOfThree?, title: OneOfThree? }

test "the lines are those of a plain model" (acts: List<Act>) {
  activities = acts.map(act => Activity {
    ..did("u-{act.actor}", act.kind, "p-{act.post}"),
    name: act.name.map(name => "Name {name}"),
    title: act.title.map(title => "Title {title}"),
  })

  expect lines(activities) == plain_lines(activities)
}
