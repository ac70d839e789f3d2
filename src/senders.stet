// The worker's side of the senders. It gives the supervisor orders, and never waits for it.
import error
import queue
import ./activity { PersonId }
import ./sender_queues { Job, RecipientsByHours, orders, reports }
import ./supervisor { Options }

pub type Outcome = delivered | failed(reason: LogLine)

pub type Senders {
  pub readonly options: Options,
  // A digest that was composed meanwhile would grow stale in the queue.
  pub readonly is_starting: Bool = false,
  hours: RecipientsByHours = Map(),
}

pub fn Senders.new(options: Options) -> Senders { Senders { options } }

// From now on, these people's senders are stopped in these hours.
pub fn Senders.obey(edit self, take hours: RecipientsByHours) {
  if hours == @hours { return }
  _ = queue.put(orders, :obey(hours))
  @hours = hours
}

pub fn Senders.start(edit self, take job: Job, take hours: RecipientsByHours) {
  @obey(hours)
  _ = queue.put(orders, :start(job))
  @is_starting = true
}

// Returns once a sender has started or ended. Canceling it loses nothing.
pub fn Senders.wait(self) { _ = queue.wait_for_item(reports) }

// Fails if the sender isn't a program, since no retry would mend that.
pub fn Senders.next_outcome(edit self) -> (PersonId, Outcome)? {
  while queue.try_pop(reports) is :ok(report) {
    :ended(person, status) = report else {
      @is_starting = false
      continue
    }

    outcome: Outcome = match status {
      :exited(0) => :delivered
      :exited(code) => :failed("exited with {code}")
      :killed(signal) => :failed("was killed by signal {signal}")
      :timed_out => :failed("took too long")
      :canceled | :needs_terminal | :too_large => :failed("was stopped")
      :not_runnable | :failed(:missing | :denied | :not_folder | :invalid | :unsupported) =>
        fail error.other("can't run the sender {@options.program.text()}")
      :failed(cause) => :failed("didn't start ({cause})")
    }

    return (person, outcome)
  }

  none
}
