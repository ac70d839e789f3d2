import random
import time
import ./activity { Activity, ActivityId, Kind }
import ./helpers {
  choose_pace, hours, noon, plain_lines, reaction, receipt, retraction, set_times, setting,
}
import ./pace { Pace, Rhythm }
import ./quiet { QuietHours }

const waits = Waits { settle: 3m, longest: 5m, mention: 1m }

test "retries back off, aren't hurried by new activity, and leave out what's been read" {
  var dispatcher = Dispatcher(Mailroom(), Waits { ..waits, settle: 0s }, noon), now = noon
  dispatcher.apply(reaction("a", "ann"), now)
  for delay in [10s, 20s, 40s, 80s, 160s, 320s, 640s, 15m, 15m] {
    expect dispatcher.next_digest(now) is not none
    dispatcher.apply(reaction("b", "ann"), now)
    expect dispatcher.retry_later("ann", now) == delay
    dispatcher.apply(reaction("c", "ann"), now)
    now += delay
    expect dispatcher.next_digest(now - 1us) is none
  }

  dispatcher.apply(receipt("a", "ann"), now)
  expect dispatcher.next_digest(now) is some(sent) and sent.ids == ["b", "c"]
}

test "a clock that's set back doesn't put a retry off beyond the longest delay" {
  var dispatcher = Dispatcher(Mailroom(), waits, noon)
  dispatcher.apply(reaction("a", "ann"), noon)
  expect dispatcher.next_digest(noon + 24h) is not none
  expect dispatcher.retry_later("ann", noon + 24h) == 10s
  expect dispatcher.next_digest(noon + 1h) is none
  expect dispatcher.next_digest(noon + 75m) is not none
}

test "new activity releases a digest that only the hours from before a restart held back" {
  var dispatcher = Dispatcher(Mailroom(), waits, noon)
  (lift, hush) = (setting("ann", none), setting("ann", hours("11:00", "19:00")))
  for change in [lift, hush, reaction("a", "ann"), :restarted, lift] {
    dispatcher.apply(change, noon)
  }

  expect dispatcher.next_digest(noon + 1h) is none

  dispatcher.apply(reaction("b", "ann"), noon + 1h)
  expect dispatcher.next_digest(noon + 1h) is some(sent) and sent.ids == ["a", "b"]
}

// Quiet hours, in minutes from noon.
data Span { from: Int, until: Int }

// A pace in minutes. Set times come whenever the minutes from noon are a multiple of `step`.
type Habit = gap(Int) | set_times(step: Int)

// What the model knows of one person. It has no alarms, and works everything out again each minute.
data History {
  arrivals: List<(Int, Activity)> = [],
  dismissed: List<Text> = [],
  settings: List<Span?> = [],
  // How many of the settings came before each restart that may still be being fed old events.
  restarts: List<Int> = [],
  sending: List<ActivityId>? = none,
  failures: Int = 0,
  retry_delay: Duration = 0s,
  retry_at: Moment = noon,
  habit: Habit? = none,
  holds_mentions: Bool = false,
  last_delivery: Int? = none,
}

const people: List<PersonId> = ["ann", "bob"]

fn History.owed(self) -> List<(Int, Activity)> {
  @arrivals.filter(((_, each)) => not @dismissed.has(each.id))
}

fn History.add(edit self, minute: Int, added: Activity) {
  if @dismissed.has(added.id) or @arrivals.any(((_, known)) => known.id == added.id) { return }
  @arrivals.push((minute, added))
  @restarts.clear()
}

fn History.choose(edit self, span: Span?) {
  @settings.push(span)
  restart = copy @restarts.last() else return

  // They may be old if they all came before, in this order, and something else followed them.
  var unmatched = copy @settings[restart..]
  for earlier in @settings[..restart - 1] {
    if not unmatched.is_empty() and unmatched[0] == earlier { unmatched.remove(0) }
  }

  if not unmatched.is_empty() { @restarts.clear() }
}

fn History.restart(edit self) {
  if not @settings.is_empty() { @restarts.push(@settings.size) }
  @end_delivery()
}

fn History.set_back(edit self, minute: Int) {
  for edit each in @arrivals { each.0 = min(each.0, minute) }
  @last_delivery = @last_delivery.map(at => min(at, minute))
  @retry_at = min(@retry_at, noon + 1m * minute + @retry_delay)
}

fn History.end_delivery(edit self) { (@sending, @failures, @retry_at) = (none, 0, noon) }

fn History.due(self, person: PersonId, minute: Int, usual_gap: Int, max_lines: Int?) -> Digest? {
  if @sending is not none or noon + 1m * minute < @retry_at { return none }
  for at, chosen in @settings {
    is_in_force = at + 1 == @settings.size or @restarts.has(at + 1)
    if is_in_force and chosen is some(span) and span.from <= minute < span.until { return none }
  }

  has_settled = @arrivals.all(((at, _)) => minute - at >= 3)
  is_overdue = @owed().any(((at, each)) => minute - at >= if each.kind is :mention { 1 } else { 5 })
  is_time = match @habit else Habit.gap(usual_gap) {
    :gap(gap) => (has_settled or is_overdue) and minute - (@last_delivery else -999) >= gap
    :set_times(step) => @owed().any(((at, _)) => at < minute / step * step)
  }

  has_mention = @owed().any(((at, each)) => each.kind is :mention and minute - at >= 1)
  owed = @owed().map(((_, each)) => each)
  if owed.is_empty() or not (is_time or (has_mention and not @holds_mentions)) { return none }
  Digest { to: person, lines: plain_lines(owed, max_lines), ids: owed.map(each => each.id) }
}

fn Span.hours(self) -> QuietHours {
  hours("{time.time_of_day(noon + 1m * @from)}", "{time.time_of_day(noon + 1m * @until)}")
}

fn Habit.rhythm(self) -> Rhythm {
  match self {
    :gap(gap) => :gap(1m * gap)
    :set_times(step) => {
      times = List.filled_by(120 / step, index => "{time.time_of_day(noon + 1m * step * index)}")
      :set_times(set_times(times))
    }
  }
}

// Gives the model a random pace or none, and returns the change that does the same.
fn History.choose_any_pace(edit self, edit rng: random.Rng, person: PersonId) -> Change {
  @habit = match rng.below(5) {
    0 => none
    1 | 2 => Habit.gap(rng.below(15))
    else => Habit.set_times(2 + rng.below(12))
  }

  @holds_mentions = @habit is not none and rng.below(2) == 0
  choose_pace(person, @habit.map(habit => Pace {
    rhythm: habit.rhythm(),
    holds_mentions: @holds_mentions,
  }))
}

// Makes the same random change to both.
fn change_both(
  edit rng: random.Rng,
  edit dispatcher: Dispatcher,
  edit model: [History],
  minute: Int,
) {
  who = rng.below(people.size)
  (person, now) = (people[who], noon + 1m * minute)
  id = "{minute / 2 + rng.below(6)}"  // The same ids recur for a while.
  change: Change = match rng.below(25) {
    0 | 1 => {
      for edit each in model { each.dismissed.push(id) }
      retraction(id)
    }
    2 | 3 => {
      model[who].dismissed.push(id)
      receipt(id, person)
    }
    4..=7 => {
      from = (minute / 15 * 3 + rng.below(3)) * 5  // So do the same settings.
      span: Span? = if rng.below(3) == 0 { none } else { Span { from, until: from + 12 } }
      model[who].choose(span)
      setting(person, span.map(each => each.hours()))
    }
    8 => {
      for edit each in model {
        if each.owed().is_empty() { each.retry_at = noon }
      }

      :forget(noon)
    }
    9 | 10 => {
      for edit each in model { each.restart() }
      dispatcher = Dispatcher(dispatcher.room, dispatcher.waits, now)
      :restarted
    }
    11..=13 => {
      if model[who].sending.take() is none { return }
      delay = dispatcher.retry_later(person, now)
      expect 10s <= delay <= 10s * 2.pow(model[who].failures)
      model[who].failures += 1
      model[who].retry_delay = delay
      model[who].retry_at = now + delay
      return
    }
    14..=17 => {
      for sent in model[who].sending.take() else return { model[who].dismissed.push(sent) }
      model[who].end_delivery()
      model[who].last_delivery = minute
      :delivered(dispatcher.sending[person])
    }
    18 => {
      for edit each in model { each.restarts.clear() }
      :received(:caught_up)
    }
    else => {
      (actor, post) = ("u{rng.below(3)}", "p{rng.below(2)}")
      added = Activity { id, kind: Kind.all[rng.below(3)], to: person, actor, post }
      model[who].add(minute, added)
      :received(:activity(added))
    }
  }

  dispatcher.apply(change, now)
}

fn compare_with_model(seed: u64, usual_gap: Int, has_paces: Bool, max_lines: LineLimit? = none) {
  var rng = random.new(seed)
  var dispatcher = Dispatcher(Mailroom(), Waits { ..waits, gap: 1m * usual_gap }, noon)
  var model = people.map(_ => History {}), minute = -1
  for _ in 0..90 {
    minute += 1
    if rng.below(15) == 0 {
      minute -= rng.below(min(minute, 8) + 1)
      for edit each in model { each.set_back(minute) }
      dispatcher.apply(:clock_set_back, noon + 1m * minute)
    }

    now = noon + 1m * minute
    for _ in 0..rng.below(5) { change_both(edit rng, edit dispatcher, edit model, minute) }
    if has_paces and rng.below(6) == 0 {
      who = rng.below(people.size)
      dispatcher.apply(model[who].choose_any_pace(edit rng, people[who]), now)
    }

    // Like the worker, this only asks when an alarm rings.
    var sent = List<Digest>()
    while dispatcher.next_alarm() is some(alarm) and alarm <= now {
      if dispatcher.next_digest(now, max_lines) is some(digest) { sent.push(digest) }
    }

    var expected = List<Digest>()
    for who, person in people {
      digest = model[who].due(person, minute, usual_gap, max_lines) else continue
      model[who].sending = digest.ids
      expected.push(digest)
    }

    expect sent.sorted_by(digest => digest.to[..]) == expected
  }
}

test "sends the same digests in the same minute as a plain model, through failures and restarts" (
  seed: u64,
) {
  compare_with_model(seed, usual_gap: 0, has_paces: false)
}

type Minutes = Int where 0 <= it <= 12

test "does the same with --gap, and paces that change" (seed: u64, usual_gap: Minutes) {
  compare_with_model(seed, usual_gap, has_paces: true)
}

test "does the same with a limit on the lines" (seed: u64, usual_gap: Minutes) {
  compare_with_model(seed, usual_gap, has_paces: true, max_lines: each(2, 3))
}
