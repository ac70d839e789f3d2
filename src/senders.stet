// Runs the operator's sender once for each digest, which it's given as a line of JSON. A supervisor
// on another thread looks after the senders, so that it can keep time however busy the worker is.
import children { Children }
import cli
import cores
import error
import exec
import json
import queue { Queue }
import system
import tasks
import ./activity { PersonId }
import ./digest { Digest }
import ./quiet { QuietHours }

pub data Options { program: cli.Setting, max_running: Int, time_limit: Duration }

pub type Outcome = delivered | failed(reason: LogLine)

// Those who have a sender. Working out local time is slow, and many share their hours.
pub type RecipientsByHours = Map<QuietHours, List<PersonId>>

// A digest that's ready for its sender.
pub type Job { to: PersonId, line: Text }

pub fn Job.new(take digest: Digest) -> Job {
  Job { to: digest.to, line: json.encode(digest) + "\n" }
}

pub type Order = start(Job) | obey(RecipientsByHours)
pub type Report = started | ended(PersonId, exec.ExitStatus)

pub locked port Orders = Queue<Order> { handle }
pub locked port Reports = Queue<Report> { handle }

fn orders(take request: queue.Request<Order>) -> queue.Response<Order> { Orders.handle(request) }

fn reports(take request: queue.Request<Report>) -> queue.Response<Report> {
  Reports.handle(request)
}

// Runs `work`, which may use `Senders`, beside the supervisor. If it fails, the senders are killed.
pub fn with_supervisor<E>(options: Options, work: concurrent fn() -> Bool fails E) -> Bool fails E {
  (_, result) = tasks.all(
    () => cores.each(2, core => if core == 1 { supervise(options) }),
    () => {
      done = work()
      queue.close(orders)
      done
    },
  )

  result
}

// The worker's side, which never waits for the supervisor.
pub type Senders {
  pub readonly options: Options,
  // A digest that was composed meanwhile would grow stale in the queue.
  pub readonly is_starting: Bool = false,
  hours: RecipientsByHours = Map(),
}

pub fn Senders.new(options: Options) -> Senders { Senders { options } }

// From now on, these people's senders are stopped in these hours.
pub fn Senders.obey(edit self, take hours: RecipientsByHours) {
  if hours == @hours { return }
  _ = queue.put(orders, :obey(hours))
  @hours = hours
}

pub fn Senders.start(edit self, take job: Job, take hours: RecipientsByHours) {
  @obey(hours)
  _ = queue.put(orders, :start(job))
  @is_starting = true
}

// Returns once a sender has started or ended. Canceling it loses nothing.
pub fn Senders.wait(self) { _ = queue.wait_for_item(reports) }

// Fails if the sender isn't a program, since no retry would mend that.
pub fn Senders.next_outcome(edit self) -> (PersonId, Outcome)? {
  while queue.try_pop(reports) is :ok(report) {
    :ended(person, status) = report else {
      @is_starting = false
      continue
    }

    outcome: Outcome = match status {
      :exited(0) => :delivered
      :exited(code) => :failed("exited with {code}")
      :killed(signal) => :failed("was killed by signal {signal}")
      :timed_out => :failed("took too long")
      :canceled | :needs_terminal | :too_large => :failed("was stopped")
      :not_runnable | :failed(:missing | :denied | :not_folder | :invalid | :unsupported) =>
        fail error.other("can't run the sender {@options.program.text()}")
      :failed(cause) => :failed("didn't start ({cause})")
    }

    return (person, outcome)
  }

  none
}

const longest_sleep = 1s  // The clock may be set into someone's quiet hours.

type Supervisor { options: Options, running: Children<PersonId>, hours: RecipientsByHours = Map() }

fn supervise(options: Options) {
  // A log that nobody reads would block it.
  claim never uses Log

  var supervisor = Supervisor { options, running: Children<PersonId>.new(system.no_limit) }
  while not tasks.is_canceled() {
    nap = supervisor.stop_those_in_quiet_hours()
    (_, _, next) =
      tasks.race(() => supervisor.running.wait(), () => tasks.sleep(nap), () => queue.pop(orders))
    match take next {
      :ok(:start(job)) => supervisor.start(job)
      :ok(:obey(hours)) => supervisor.hours = hours
      :not_yet => {}
      :done => return
    }

    supervisor.report_endings()
  }
}

// Returns how long it may be until it's called again.
fn Supervisor.stop_those_in_quiet_hours(edit self) -> Duration {
  // These share one reading of the clock, so that quiet hours can't begin unseen between them.
  now = Clock.now()
  for hours, people in @hours {
    if not hours.covers(now) { continue }
    for person in people { @running.stop(person) }
  }

  boundary = @hours.map((hours, _) => hours.next_boundary(now)).min() else return forever
  (boundary - Clock.now()).clamp(0s, longest_sleep)
}

fn Supervisor.start(edit self, job: Job) {
  // They may have begun while the digest was being composed.
  if @hours.any((hours, people) => people.has(job.to) and hours.covers(Clock.now())) {
    _ = queue.put(reports, :ended(job.to, :canceled))
  } else {
    @run_sender(job)
  }

  _ = queue.put(reports, :started)
}

fn Supervisor.run_sender(edit self, job: Job) {
  program = @options.program.setting()
  start = exec.Start {
    input: :pipe,
    input_permit: exec.any_input(),
    output: :inherit,
    error: :inherit,
    group: :tree_until_exit,  // Stopping a script also stops whatever it started.
  }

  stop = exec.StopOptions { signal: :kill }
  if not @running.add(job.to, exec.start("{program}", start), @options.time_limit, stop) {
    panic("a person has one sender at a time")
  }

  // This is only refused if the sender didn't start, which `report_endings` reports.
  _ = @running.send(job.to, job.line)
  @running.close(job.to)
}

fn Supervisor.report_endings(edit self) {
  while @running.next() is some(event) {
    :exited(person, ended) = event else continue

    // A sender is stopped with SIGKILL, so one that exited with 0 had finished by then.
    status: exec.ExitStatus = if ended.stop_result is some(:exited(0)) {
      :exited(0)
    } else {
      ended.status
    }

    _ = queue.put(reports, :ended(person, status))
  }
}
