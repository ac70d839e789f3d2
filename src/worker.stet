// The event loop. It owns all the state, and waits for input, alarms and senders at the same time.
import error
import sockets { SignalQueue }
import tasks
import unix { SignalKind }
import ./activity { PersonId }
import ./backlog { Backlog }
import ./digest { LineLimit }
import ./dispatcher { Dispatcher }
import ./events { Event }
import ./inbox { Waits }
import ./input { Input }
import ./journal { Journal }
import ./mailroom { Change }
import ./sender_queues { Job, RecipientsByHours }
import ./senders { Senders }
import ./supervisor

pub data Options {
  state: Path,
  waits: Waits,
  remember: Duration,
  awaits_caught_up: Bool,
  max_lines: LineLimit?,
  senders: supervisor.Options,
}

const forgetting_interval = 1h
const longest_sleep = 1m  // The clock may be set, in either direction, during a sleep.

type Worker {
  journal: Journal,
  dispatcher: Dispatcher,
  senders: Senders,
  input: Input,
  // Events that have been read, but not yet saved or acted on. A save takes time, in which a
  // retraction could come. So `start_due_digest` puts it off, unless these bear on what it's doing.
  unsaved: List<Event> = [],
  remember: Duration,
  awaits_caught_up: Bool,
  max_lines: LineLimit?,
  next_forgetting: MonotonicTime,
  backlog: Backlog,
  is_stopping: Bool = false,
}

// Runs until the input has ended and nothing is owed, or until a signal has come and the running
// senders have finished. Returns false if it skipped a line. Fails if a feeder that it awaits dies.
pub fn run(options: Options, signals: SignalQueue) -> Bool {
  // Starting a sender takes time, so there's a look at the input for each digest that's composed.
  claim before Dispatcher.next_digest(_, _, _) {
    Dispatcher.next_digest.calls.size < Worker.take_input.calls.size
  }

  // No sender is given more lines than this run's limit, and no other limit is ever used.
  claim before Job.new(sent) {
    if options.max_lines is some(limit) { sent.lines.size <= limit }
  }

  claim before Dispatcher.next_digest(_, _, max_lines) { max_lines == options.max_lines }

  // If it's to await the feeder, it composes nothing until this run's input has said `caught_up`.
  claim before Dispatcher.next_digest(_, _, _) {
    not options.awaits_caught_up or events.parse returned :caught_up
  }

  // Nor does it take a feeder that has died for one that has finished.
  claim if succeeds and options.awaits_caught_up {
    events.parse returned :caught_up or SignalQueue.next returned some(_)
  }

  // No change is acted on until it's been saved.
  claim before Dispatcher.apply(_, change, at) {
    last Journal.append(_, saved, saved_at) returned _ and saved.has(change) and saved_at == at
  }

  // It only returns once it's done, and only takes itself to be stopping if a signal has come.
  claim if succeeds { last Worker.is_done returned true }
  claim before Worker.is_done(asked) { not asked.is_stopping or SignalQueue.next returned some(_) }

  (opened, room) = journal.open(options.state)
  has_waiting_digests = not room.recipients().is_empty()
  var worker = Worker {
    journal: opened,
    dispatcher: Dispatcher(room, options.waits, Clock.now()),
    senders: Senders(options.senders),
    input: Input(),
    remember: options.remember,
    awaits_caught_up: options.awaits_caught_up,
    max_lines: options.max_lines,
    next_forgetting: Clock.monotonic() + forgetting_interval,
    backlog: Backlog(Clock.monotonic()),
  }

  if has_waiting_digests {
    worker.commit([:restarted], Clock.now())
    worker.backlog.note_restart(Clock.monotonic())
  }

  while not worker.is_done() {
    invariant not worker.input.has_caught_up or events.parse returned :caught_up
    invariant Dispatcher.next_digest.calls.size <= Worker.take_input.calls.size
    invariant not worker.is_stopping or SignalQueue.next returned some(_)

    nap = worker.plan_nap()
    (reading, signal) = worker.wait(nap, signals)
    worker.receive(reading)
    worker.finish_deliveries()
    worker.forget_if_due()
    worker.journal.compact_if_due(worker.dispatcher.room)
    worker.stop_if_asked(signal, signals)
    worker.start_due_digest()
  }

  not worker.input.had_bad_line
}

fn Worker.is_done(self) -> Bool {
  // Only a signal ends the work while anything is owed.
  claim if result and not @is_stopping {
    every person: PersonId, id: Text { not @dispatcher.room.owes(person, id) }
  }

  is_drained = @input.has_ended and @dispatcher.next_alarm() is none
  @dispatcher.sending.is_empty() and (@is_stopping or is_drained)
}

fn Worker.is_awaiting_feeder(self) -> Bool { @awaits_caught_up and not @input.has_caught_up }

// Returns when a sender may next be started, backlogs aside, or none if that has to wait for
// something else.
fn Worker.next_start(self) -> Moment? {
  if @is_stopping or @dispatcher.sending.size >= @senders.options.max_running { return none }
  if @is_awaiting_feeder() or @senders.is_starting { return none }
  @dispatcher.next_alarm()
}

// Whether a flood has held up whoever is first in line for as long as it may.
fn Worker.has_outwaited_flood(self) -> Bool {
  released_until = @backlog.released_until() else return false
  @dispatcher.next_alarm() is some(alarm) and alarm <= on_wall_clock(released_until)
}

fn on_wall_clock(at: MonotonicTime) -> Moment { Clock.now() + (at - Clock.monotonic()) }

// Notices if the clock has been set back, and returns how long the worker may sleep.
fn Worker.plan_nap(edit self) -> Duration {
  // It never plans a sleep while an arrival or a delivery lies in the future.
  claim before Worker.next_wake(asked, now) { asked.dispatcher.room.timers_started_by(now) }

  now = Clock.now()
  @dispatcher.set_clock(now)
  if now < @dispatcher.all_timers_started_by { @commit([:clock_set_back], now) }
  (@next_wake(now) - Clock.now()).clamp(0s, longest_sleep)
}

fn Worker.next_wake(self, now: Moment) -> Moment {
  var times: List<Moment> = [on_wall_clock(@next_forgetting)]
  backlog_wait = if @is_awaiting_feeder() { none } else { @backlog.next_wait(Clock.monotonic()) }
  if backlog_wait is some(wait) { times.push(now + wait) }
  is_held_up = backlog_wait is not none and not @has_outwaited_flood()
  if not is_held_up and @next_start() is some(start) { times.push(start) }
  times.min() else panic("there's always a next forgetting")
}

// Returns when a sender starts or ends, the nap is over, or input or a signal comes.
fn Worker.wait(edit self, nap: Duration, signals: SignalQueue) -> (Stdin.read, SignalKind?) {
  wants_input = not @input.has_ended and not @is_stopping
  began = Clock.monotonic()
  (_, _, reading, signal) = tasks.race(
    () => @senders.wait(),
    () => tasks.sleep(nap),
    () => input.read_if(wants_input),
    () => signals.next(),
  )

  @backlog.count_step(began, Clock.monotonic())
  (reading, signal)
}

// Takes a reading in, and acts on it at once.
fn Worker.receive(edit self, take reading: Stdin.read) {
  (began, is_end) = (Clock.monotonic(), reading is :closed)
  @take_input(reading)
  @save_input()
  @backlog.count_step(began, Clock.monotonic())

  // Otherwise the worker could stay up all night for activity that will never be sent.
  if is_end { @forget() }
}

// Adds a reading's events to `unsaved`, and shows them to the backlog.
fn Worker.take_input(edit self, take reading: Stdin.read) {
  claim if @input.has_caught_up { old @input.has_caught_up or events.parse returned :caught_up }

  chunk: List<u8>? = match take reading {
    :ok(bytes) => bytes
    :closed => none
    :timed_out | :canceled => return
    :failed(cause) => fail error.other("can't read the input: {cause}")
    :malformed => fail error.other("can't read the input")
  }

  // What was held back until now, however overdue it is, still gets its wait for a backlog.
  if @is_awaiting_feeder() { @backlog.count_afresh() }

  size = chunk?.size else 0
  arrived = @input.accept(chunk)
  @backlog.note_chunk(size, arrived, Clock.monotonic(), each => @dispatcher.room.knows(each))
  if @input.has_ended { @backlog.note_end_of_input() }
  @unsaved.append(arrived)
}

fn Worker.save_input(edit self) {
  arrived = replace(edit @unsaved, [])
  @commit(arrived.map(event => Change.received(event)), Clock.now())
}

// Any other work takes time, in which a retraction could come. So none is done between the look at
// the input and the digest, not even saving the events that don't bear on it.
fn Worker.start_due_digest(edit self) {
  // The clock is read afresh, since handling events takes time.
  claim before Dispatcher.next_digest(_, now, _) { last Clock.now returned now }

  // But for a flood, the input has been emptied, and nothing has been saved since, unless it ended.
  claim before Dispatcher.next_digest(_, _, _) {
    last Worker.has_outwaited_flood returned true
      or (Worker.read_ahead returned true
        and Worker.has_news_for_first_in_line returned false
        and (Input.accept(_, none) called or not Journal.append called))
  }

  if @is_stopping or @is_awaiting_feeder() { return }
  is_clear = @look_at_input()
  is_time = @next_start() is some(start) and start <= Clock.now()
  if is_time and (is_clear or @has_outwaited_flood()) {
    if take @dispatcher.next_digest(Clock.now(), @max_lines) is some(digest) {
      @start_sender(Job(digest))
    }
  }

  // What was put off mustn't stay unsaved while the worker sleeps.
  @save_input()
}

// Returns whether the input is empty, and what was in it can wait until after the next digest.
fn Worker.look_at_input(edit self) -> Bool {
  began = Clock.monotonic()
  if @read_ahead() and not @has_news_for_first_in_line() and not @has_new_hours_for_a_recipient() {
    @backlog.count_afresh()
    return true
  }

  // These can't wait. Even a digest that has outwaited a flood allows for all that's been read.
  @save_input()
  @backlog.count_step(began, Clock.monotonic())
  false
}

// Takes in what's waiting in the input. Returns false if there's a backlog.
fn Worker.read_ahead(edit self) -> Bool {
  claim if succeeds and result {
    @input.has_ended or last input.read_without_waiting returned :canceled
  }

  claim if @input.has_caught_up { old @input.has_caught_up or events.parse returned :caught_up }

  var size = 0
  while not @input.has_ended {
    invariant Input.accept(_, none) called or not Journal.append called
    invariant if @input.has_caught_up {
      old @input.has_caught_up or events.parse returned :caught_up
    }

    if size >= backlog.large_bytes { return false }
    reading = input.read_without_waiting()
    if reading is :canceled { return @backlog.next_wait(Clock.monotonic()) is none }
    if reading is :ok(bytes) { size += bytes.size }

    // After the end, no retraction can come during a save, so there's no reason to put one off.
    if reading is :closed { @receive(reading) } else { @take_input(reading) }
  }

  true
}

fn Worker.has_news_for_first_in_line(self) -> Bool {
  person = @dispatcher.first_in_line() else return false
  @unsaved.any(event => @dispatcher.room.bears_on(event, person))
}

fn Worker.has_new_hours_for_a_recipient(self) -> Bool {
  @unsaved.any(event => event is :preference(chosen) and @dispatcher.sending.has(chosen.person))
}

fn Worker.start_sender(edit self, take job: Job) {
  // Its recipient may have chosen quiet hours while it was being composed, and those only count
  // once they're saved.
  _ = @read_ahead()
  if @has_new_hours_for_a_recipient() { @save_input() }
  @senders.start(job, @recipients_by_hours())
}

fn Worker.recipients_by_hours(self) -> RecipientsByHours {
  var groups: RecipientsByHours = Map()
  for person, _ in @dispatcher.sending {
    for hours in @dispatcher.room.hours_in_force(person) {
      groups.get_or_insert(hours, []).push(person)
    }
  }

  groups
}

fn Worker.finish_deliveries(edit self) {
  while @senders.next_outcome() is some((person, outcome)) {
    match outcome {
      :delivered => @commit([:delivered(@dispatcher.sending[person])], Clock.now())
      :failed(reason) => {
        delay = @dispatcher.retry_later(person, Clock.now())
        Log.line("the sender for {person} {reason}, so the digest waits at least {delay}")
      }
    }
  }
}

fn Worker.forget_if_due(edit self) {
  if Clock.monotonic() >= @next_forgetting { @forget() }
}

fn Worker.forget(edit self) {
  now = Clock.now()

  // A feeder that hasn't caught up may yet repeat what would be forgotten.
  if not @is_awaiting_feeder() { @commit([:forget(now - @remember)], now) }
  @next_forgetting = Clock.monotonic() + forgetting_interval
}

// Fails if the feeder that the worker awaits has died.
fn Worker.stop_if_asked(edit self, signal: SignalKind?, signals: SignalQueue) {
  // Ctrl-C ends the feeder too, and the end of the input may be seen before the signal.
  has_feeder_died = @input.has_ended and @is_awaiting_feeder()
  if signal is not none or (has_feeder_died and signals.next(wait: 0s) is not none) {
    @is_stopping = true
    Log.line("stopping after line {@input.line_number()}")
  } else if has_feeder_died {
    fail error.other("the input ended before caught_up, so everything is kept for the next run")
  }
}

fn Worker.commit(edit self, changes: [Change], now: Moment) {
  // A change is saved before it's acted on. All that are saved are acted on, so that the next
  // snapshot leaves none out.
  claim before Dispatcher.apply(_, _, at) { Journal.append(_, changes, at) returned _ }
  claim if succeeds { Dispatcher.apply.calls.size == changes.size }
  claim Journal.compact_if_due never called
  claim if succeeds and changes == [:clock_set_back] { @dispatcher.all_timers_started_by == now }

  if changes.is_empty() { return }
  @journal.append(changes, now)
  for change in changes { @dispatcher.apply(change, now) }
  @senders.obey(@recipients_by_hours())
}
