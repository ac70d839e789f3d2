// Runs the operator's sender once for each digest, which it's given as a line of JSON.
import children { Children }
import cli
import error
import exec
import json
import system
import ./activity { PersonId }
import ./digest { Digest }

pub data Options { program: cli.Setting, max_running: Int, time_limit: Duration }

pub type Outcome = delivered | failed(reason: LogLine)

pub type Senders { pub readonly options: Options, running: Children<PersonId> }

pub fn Senders.new(options: Options) -> Senders {
  Senders { options, running: Children<PersonId>.new(system.no_limit) }
}

pub fn Senders.start(edit self, digest: Digest) {
  program = @options.program.setting()
  start = exec.Start {
    input: :pipe,
    input_permit: exec.any_input(),
    output: :inherit,
    error: :inherit,
    group: :tree_until_exit,  // Stopping a script also stops whatever it started.
  }

  if not @running.add(digest.to, exec.start("{program}", start), @options.time_limit) {
    panic("a person has one sender at a time")
  }

  // This is only refused if the sender didn't start, which `next_outcome` reports.
  _ = @running.send(digest.to, json.encode(digest) + "\n")
  @running.close(digest.to)
}

pub fn Senders.stop(edit self, person: PersonId) { @running.stop(person) }

// Feeds the senders until one ends. Canceling it loses nothing.
pub fn Senders.wait(edit self) { @running.wait() }

// Fails if the sender isn't a program, since no retry would mend that.
pub fn Senders.next_outcome(edit self) -> (PersonId, Outcome)? {
  while @running.next() is some(event) {
    :exited(person, ended) = event else continue
    outcome: Outcome = match ended.status {
      :exited(0) => :delivered
      :exited(code) => :failed("exited with {code}")
      :killed(signal) => :failed("was killed by signal {signal}")
      :timed_out => :failed("took too long")
      :canceled | :needs_terminal | :too_large => :failed("was stopped")
      :not_runnable | :failed(:missing | :denied | :not_folder | :invalid | :unsupported) =>
        fail error.other("can't run the sender {@options.program.text()}")
      :failed(cause) => :failed("didn't start ({cause})")
    }

    return (person, outcome)
  }

  none
}
