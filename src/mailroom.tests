import random
import ./pace { Pace }
import ./helpers { choose_pace, hours, noon, reaction, receipt, retraction, setting }

fn after(changes: [Change]) -> Mailroom {
  var room = Mailroom()
  for change in changes { room.apply(change, noon) }
  room
}

fn Mailroom.ids_for(self, person: PersonId) -> Text {
  waits = Waits { settle: 0s, longest: 0s, mention: 0s }
  if @decide(person, waits, noon) is :due { @compose(person).ids.join(" ") } else { "" }
}

test "a retraction reaches every recipient, whenever it comes" {
  var changes: List<Change> = [reaction("a", "ann"), reaction("a", "bob"), reaction("b", "bob")]
  changes.insert(each(0..=3), retraction("a"))
  room = after(changes)
  expect room.ids_for("ann") == "" and room.ids_for("bob") == "b"
}

test "a receipt affects only its reader, whenever it comes" {
  var changes: List<Change> = [reaction("a", "ann"), reaction("a", "bob")]
  changes.insert(each(0..=2), receipt("a", "ann"))
  room = after(changes)
  expect room.ids_for("ann") == "" and room.ids_for("bob") == "a"
}

test "a delivery keeps what arrived meanwhile, and stops a repeat" {
  delivery: Change = :delivered(Receipt { person: "ann", ids: ["a"] })
  room = after([reaction("a", "ann"), reaction("b", "ann"), delivery, reaction("a", "ann")])
  expect room.ids_for("ann") == "b"
}

test "receipts and retractions are kept until the cutoff passes them, and then nothing is left" {
  var room = after([reaction("a", "ann"), retraction("a"), receipt("b", "bob"), :forget(noon)])
  expect room.recipients().is_empty()
  expect room.retracted.has("a") and room.inboxes.keys() == ["bob"]

  room.apply(:forget(noon + 1s), noon + 1h)
  expect room.retracted.is_empty() and room.inboxes.is_empty()
}

test "a setting is remembered until the cutoff passes it" {
  var room = after([setting("ann", none), :forget(noon)])
  expect room.inboxes.has("ann")
  room.apply(:forget(noon + 1s), noon + 1h)
  expect room.inboxes.is_empty()
}

test "old and new quiet hours that fill the whole day don't hold a digest for ever" {
  (day, night) = (setting("ann", hours("07:00", "22:00")), setting("ann", hours("22:00", "07:00")))
  var room = after([night, day, reaction("a", "ann"), :restarted, night, :forget(noon)])
  expect room.ids_for("ann") == ""
  room.apply(:forget(noon + 1s), noon + 1h)
  expect room.ids_for("ann") == "a"
}

test "however events are fed again, the newest setting that has been read is obeyed" (seed: u64) {
  // The first two cover noon.
  choices: List<QuietHours?> = [
    hours("11:00", "13:00"),
    hours("09:00", "17:00"),
    hours("22:00", "07:00"),
    none,
  ]
  var rng = random.new(seed), stream: List<Change> = [reaction("first", "ann")]
  var room = after(stream)
  var next = 1, is_quiet = false, may_doubt = false
  for step in 0..60 {
    if rng.below(5) == 0 {
      room.apply(:restarted, noon)
      next = rng.below(next + 1)
      may_doubt = true
    } else {
      if next == stream.size and rng.below(6) == 0 {
        stream.push(reaction("{step}", "ann"))
        may_doubt = false
      } else if next == stream.size {
        choice = rng.below(choices.size)
        stream.push(setting("ann", choices[choice]))
        is_quiet = choice < 2
      }

      room.apply(stream[next], noon)
      next += 1
    }

    if is_quiet or not may_doubt { expect room.ids_for("ann").is_empty() == is_quiet }
  }
}

test "a delivery is remembered for the longest gap, whatever the cutoff, and then nothing is left" {
  var room = after([reaction("a", "ann"), :delivered(Receipt { person: "ann", ids: ["a"] })])
  room.apply(:forget(noon + 1h), noon + 168h - 1us)
  expect room.inboxes["ann"].last_delivery == noon
  room.apply(:forget(noon + 1h), noon + 168h)
  expect room.inboxes.is_empty()
}

test "a pace is kept until it's removed" {
  var room = after([choose_pace("ann", Pace { rhythm: :gap(1h) })])
  room.apply(:forget(noon + 9000h), noon + 9000h)
  expect room.inboxes["ann"].pace == Pace { rhythm: :gap(1h) }
  for change in [choose_pace("ann", none), :forget(noon)] { room.apply(change, noon + 9000h) }
  expect room.inboxes.is_empty()
}

test "choosing or removing a pace doesn't end the quiet hours that are kept from a restart" {
  (lift, hush) = (setting("ann", none), setting("ann", hours("11:00", "19:00")))
  chosen = choose_pace("ann", each(none, Pace { rhythm: :gap(0s) }))
  expect after([lift, hush, reaction("a", "ann"), :restarted, lift, chosen]).ids_for("ann") == ""
}
