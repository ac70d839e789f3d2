import ./helpers { hours, noon, set_times }

const waits = Waits { settle: 2m, longest: 15m, mention: 30s }

// Times in these tests count from noon.
fn Inbox.add(edit self, id: ActivityId, kind: Kind, at: Duration) {
  @hold(Activity { id, kind, to: "ann", actor: id, post: "Trip" }, Map(), noon + at)
}

fn Inbox.ask(self, at: Duration, retracted: [Text] = []) -> Verdict {
  @decide(Map.of(retracted, id => (id, noon)), waits, noon + at)
}

fn Inbox.digest(self) -> Digest { @compose("ann", Map(), none) }

test "activity is held until it settles, and a repeat doesn't prolong that" {
  var inbox = Inbox()
  inbox.add("a", :reaction, 0s)
  inbox.add("b", :reaction, 1m)
  inbox.add("a", :reaction, 90s)
  expect inbox.ask(2m) == :ask_again_at(noon + 3m)
  expect inbox.ask(3m) == :due
  expect inbox.digest()
    == Digest { to: "ann", lines: ["a and 1 other reacted to Trip"], ids: ["a", "b"] }
}

test "activity that never settles is sent when the longest wait runs out" {
  var inbox = Inbox()
  for minute in 0..15 { inbox.add("r{minute}", :reaction, 1m * minute) }
  expect inbox.ask(14m) == :ask_again_at(noon + 15m)
  expect inbox.ask(15m) == :due and inbox.digest().ids.size == 15
}

test "a mention shortens the wait for the whole digest, unless it's retracted" {
  var inbox = Inbox()
  inbox.add("a", :reaction, 0s)
  inbox.add("m", :mention, 10s)
  expect inbox.ask(10s) == :ask_again_at(noon + 40s)
  expect inbox.ask(40s) == :due and inbox.digest().ids == ["a", "m"]
  expect inbox.ask(40s, retracted: ["m"]) == :ask_again_at(noon + 130s)
}

test "quiet hours outlast both a mention and the longest wait" {
  var inbox = Inbox { quiet_hours: hours("12:00", "14:00") }
  inbox.add("m", :mention, 0s)
  expect inbox.ask(1h) == :ask_again_at(noon + 2h)
  expect inbox.ask(2h) == :due
}

test "an arrival in the future counts as the latest, even if another came after it" {
  var inbox = Inbox()
  inbox.add("a", :reaction, 1h)
  inbox.add("b", :reaction, 0s)
  inbox.pull_back_timers(noon + 1m)
  expect inbox.ask(2m) == :ask_again_at(noon + 3m)
  expect inbox.ask(3m) == :due and inbox.digest().ids == ["a", "b"]
}

test "nothing is sent once everything is read or retracted, even after that's forgotten" {
  var inbox = Inbox()
  inbox.dismiss(["early"], noon)
  for id in ["early", "read", "undone"] { inbox.add(id, :comment, 0s) }
  inbox.dismiss(["read"], noon)
  expect inbox.ask(1h, retracted: ["undone"]) == :nothing_owed

  inbox.forget(noon + 1h, Map.of_pairs([("undone", noon)]), noon + 2h)
  expect inbox.ask(1h) == :nothing_owed and inbox.is_unused(noon + 1h)
}

const hourly = Waits { ..waits, gap: 1h }

test "a gap outranks the longest wait, but not a mention that's still owed" {
  var inbox = Inbox { last_delivery: noon }
  inbox.add("a", :reaction, 1m)
  expect inbox.decide(Map(), hourly, noon + 20m) == :ask_again_at(noon + 1h)

  inbox.add("m", :mention, 20m)
  (mention, longest, at) = each((30s, 15m, 30s), (15m, 5m, 5m), (10m, 15m, 10m))
  chosen = Waits { ..hourly, mention, longest }
  expect inbox.decide(Map(), chosen, noon + 20m) == :ask_again_at(noon + 20m + at)
  expect inbox.decide(Map(), chosen, noon + 20m + at) == :due and inbox.digest().ids == ["a", "m"]

  inbox.dismiss(["m"], noon + 20m)
  expect inbox.decide(Map(), chosen, noon + 40m) == :ask_again_at(noon + 1h)
}

test "once the gap has passed, or with no earlier delivery, the waits still count" {
  var inbox = Inbox { last_delivery: each(none, noon - 59m) }
  inbox.add("a", :reaction, 0s)
  expect inbox.decide(Map(), hourly, noon) == :ask_again_at(noon + 2m)
}

test "without a gap, not even a delivery in the future holds anything back" {
  var inbox = Inbox { last_delivery: noon + 1h }
  inbox.add("a", :reaction, 0s)
  expect inbox.ask(2m) == :due
}

fn on_the_hour(holds_mentions: Bool = false) -> Inbox {
  Inbox {
    pace: Pace { rhythm: :set_times(set_times(["12:00", "13:00", "14:00"])), holds_mentions },
  }
}

test "set times take the place of the waits and the gap" {
  var inbox = on_the_hour()
  inbox.note_delivery(noon + 30m)
  inbox.add("a", :reaction, 0s)
  expect inbox.decide(Map(), hourly, noon + 40m) == :ask_again_at(noon + 1h)
  inbox.add("b", :reaction, 1h)
  expect inbox.decide(Map(), hourly, noon + 1h) == :due and inbox.digest().ids == ["a", "b"]
}

test "a set time only counts for what's still owed" {
  var inbox = on_the_hour()
  inbox.add("a", :reaction, 1m)
  inbox.add("b", :reaction, 61m)
  expect inbox.ask(62m) == :due
  expect inbox.ask(62m, retracted: ["a"]) == :ask_again_at(noon + 2h)
}

test "a mention gets ahead of a set time, unless it's held or retracted" {
  holds_mentions = each(false, true)
  var inbox = on_the_hour(holds_mentions)
  inbox.add("a", :reaction, 0s)
  inbox.add("m", :mention, 5m)
  expect inbox.ask(5m) == :ask_again_at(noon + if holds_mentions { 1h } else { 330s })
  expect inbox.ask(6m, retracted: ["m"]) == :ask_again_at(noon + 1h)
}
