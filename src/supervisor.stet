// Runs the operator's sender once for each digest, which it's given as a line of JSON. This has a
// thread of its own, so that it can keep time however busy the worker is.
import children { Children }
import cli
import exec
import queue
import system
import tasks
import ./activity { PersonId }
import ./sender_queues { Job, RecipientsByHours, orders, reports }

pub data Options { program: cli.Setting, max_running: Int, time_limit: Duration }

const longest_sleep = 1s  // The clock may be set into someone's quiet hours.

type Supervisor { options: Options, running: Children<PersonId>, hours: RecipientsByHours = Map() }

// Runs until the orders are closed. If it's canceled, the senders are killed.
pub fn run(options: Options) {
  // A log that nobody reads would block it.
  claim never uses Log

  var supervisor = Supervisor { options, running: Children<PersonId>.new(system.no_limit) }
  while not tasks.is_canceled() {
    nap = supervisor.stop_those_in_quiet_hours()
    (_, _, next) =
      tasks.race(() => supervisor.running.wait(), () => tasks.sleep(nap), () => queue.pop(orders))
    match take next {
      :ok(:start(job)) => supervisor.start(job)
      :ok(:obey(hours)) => supervisor.hours = hours
      :not_yet => {}
      :done => return
    }

    supervisor.report_endings()
  }
}

// Returns how long it may be until it's called again.
fn Supervisor.stop_those_in_quiet_hours(edit self) -> Duration {
  // These share one reading of the clock, so that quiet hours can't begin unseen between them.
  now = Clock.now()
  for hours, people in @hours {
    if not hours.covers(now) { continue }
    for person in people { @running.stop(person) }
  }

  boundary = @hours.map((hours, _) => hours.next_boundary(now)).min() else return forever
  (boundary - Clock.now()).clamp(0s, longest_sleep)
}

fn Supervisor.start(edit self, job: Job) {
  // They may have begun while the digest was being composed.
  if @hours.any((hours, people) => people.has(job.to) and hours.covers(Clock.now())) {
    _ = queue.put(reports, :ended(job.to, :canceled))
  } else {
    @run_sender(job)
  }

  _ = queue.put(reports, :started)
}

fn Supervisor.run_sender(edit self, job: Job) {
  program = @options.program.setting()
  start = exec.Start {
    input: :pipe,
    input_permit: exec.any_input(),
    output: :inherit,
    error: :inherit,
    group: :tree_until_exit,  // Stopping a script also stops whatever it started.
  }

  stop = exec.StopOptions { signal: :kill }
  if not @running.add(job.to, exec.start("{program}", start), @options.time_limit, stop) {
    panic("a person has one sender at a time")
  }

  // This is only refused if the sender didn't start, which `report_endings` reports.
  _ = @running.send(job.to, job.line)
  @running.close(job.to)
}

fn Supervisor.report_endings(edit self) {
  while @running.next() is some(event) {
    :exited(person, ended) = event else continue

    // A sender is stopped with SIGKILL, so one that exited with 0 had finished by then.
    status: exec.ExitStatus = if ended.stop_result is some(:exited(0)) {
      :exited(0)
    } else {
      ended.status
    }

    _ = queue.put(reports, :ended(person, status))
  }
}
