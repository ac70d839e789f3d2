import random
import time
import ./activity { Activity, Kind }
import ./events { Preference }
import ./helpers { hours, reaction, receipt, retraction, utc }

const noon = utc("2027-01-06T12:00:00")
const waits = Waits { settle: 3m, longest: 5m, mention: 1m }

test "retries back off, aren't hurried by new activity, and leave out what's been read" {
  var dispatcher = Dispatcher(Mailroom(), Waits { ..waits, settle: 0s }, noon), now = noon
  dispatcher.apply(reaction("a", "ann"), now)
  for delay in [10s, 20s, 40s, 80s, 160s, 320s, 640s, 15m, 15m] {
    expect dispatcher.next_digest(now) is not none
    dispatcher.apply(reaction("b", "ann"), now)
    expect dispatcher.retry_later("ann", now) == delay
    dispatcher.apply(reaction("c", "ann"), now)
    now += delay
    expect dispatcher.next_digest(now - 1us) is none
  }

  dispatcher.apply(receipt("a", "ann"), now)
  expect dispatcher.next_digest(now) is some(sent) and sent.ids == ["b", "c"]
}

// The model has no alarms. It keeps the whole history, and works everything out again each minute.
data Model {
  arrivals: List<(Int, Activity)> = [],
  dismissed: List<(Text, Text)> = [],
  quiet: Map<Text, (Int, Int)> = Map(),
  sending: Map<Text, List<Text>> = Map(),
}

const people: List<PersonId> = ["ann", "bob"]

fn Model.add(edit self, minute: Int, added: Activity) {
  is_repeat = @arrivals.any(((_, known)) => known.to == added.to and known.id == added.id)
  if not is_repeat and not @dismissed.has((added.to, added.id)) { @arrivals.push((minute, added)) }
}

fn Model.due(self, person: PersonId, minute: Int) -> List<Text>? {
  if @sending.has(person) { return none }
  if @quiet.get(person) is some((from, until)) and from <= minute < until { return none }
  theirs = @arrivals.filter(((_, each)) => each.to == person)
  owed = theirs.filter(((_, each)) => not @dismissed.has((person, each.id)))
  has_settled = theirs.all(((at, _)) => minute - at >= 3)
  is_overdue = owed.any(((at, each)) => minute - at >= if each.kind is :mention { 1 } else { 5 })
  if owed.is_empty() or not (has_settled or is_overdue) { return none }
  owed.map(((_, each)) => "{each.id}")
}

// Makes the same random change to both.
fn change_both(edit rng: random.Rng, edit dispatcher: Dispatcher, edit model: Model, minute: Int) {
  person = people[rng.below(2)]
  id = "{minute / 2 + rng.below(6)}"  // The same ids recur for a while.
  change: Change = match rng.below(12) {
    0 => {
      for each in people { model.dismissed.push((each, id)) }
      retraction(id)
    }
    1 => {
      model.dismissed.push((person, id))
      receipt(id, person)
    }
    2 => {
      from = minute + rng.below(8) - 4
      model.quiet[person] = (from, from + 7)
      chosen =
        hours("{time.time_of_day(noon + 1m * from)}", "{time.time_of_day(noon + 1m * (from + 7))}")
      :received(:preference(Preference { person, hours: chosen }))
    }
    3 => :forget(noon)
    4..=6 => {
      for sent in model.sending.swap_remove(person) else return {
        model.dismissed.push((person, sent))
      }

      :delivered(dispatcher.sending[person])
    }
    else => {
      added = Activity { id, kind: Kind.all[rng.below(3)], to: person, actor: "cy", post: "Trip" }
      model.add(minute, added)
      :received(:activity(added))
    }
  }

  dispatcher.apply(change, noon + 1m * minute)
}

test "sends the same activity in the same minute as a plain model" (seed: u64) {
  var rng = random.new(seed), dispatcher = Dispatcher(Mailroom(), waits, noon), model = Model {}
  for minute in 0..90 {
    for _ in 0..rng.below(4) { change_both(edit rng, edit dispatcher, edit model, minute) }

    var sent = Map<Text, List<Text>>()
    while dispatcher.next_digest(noon + 1m * minute) is some(digest) {
      sent[digest.to] = digest.ids.map(id => "{id}")
    }

    for person in people {
      expected = model.due(person, minute)
      expect sent.get(person) == expected
      if expected is some(ids) { model.sending[person] = ids }
    }
  }
}
