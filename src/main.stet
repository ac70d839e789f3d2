import cli
import io
import sockets
import ./digest { LineLimit }
import ./dispatcher
import ./inbox { Wait, Waits }
import ./pace { Gap }
import ./sender_queues { Job }
import ./supervisor
import ./threads
import ./worker

// Reads events as lines of JSON, and hands each person's digest to a sender.
data Arguments {
  state: cli.File,         // the folder that keeps what's waiting to be sent
  sender: cli.Setting,     // the program that's given each digest on its standard input
  settle: Wait = 2m,       // send once there's been no activity for this long
  longest: Wait = 15m,     // the longest that any activity waits
  mention: Wait = 30s,     // the longest that a mention waits
  gap: Gap = 0s,           // the least time from a delivery to that person's next digest
  max_lines: LineLimit?,   // the most lines in a digest, with the last standing for the rest
  remember: Wait = 168h,   // how long to remember what was read, retracted or sent
  jobs: Jobs = 4,          // how many senders may run at once
  timeout: Timeout = 30s,  // the time limit for each sender
  await_caught_up: Bool,   // send nothing until this run has read a caught_up event
}

Arguments is cli.Cli { state as "--state FOLDER", sender as "--sender PROGRAM" }

type Jobs = Int where it >= 1
type Timeout = Duration where it > 0s, "must be more than 0s"

// The dispatcher's claims cover all that's sent, since no sender is started with anything else.
claim before Job.new(digest) {
  last dispatcher.Dispatcher.next_digest returned chosen and chosen == some(digest)
}

fn main() -> u8 {
  given = cli.read<Arguments>("digests") catch e { return cli.report(e) }
  options = worker.Options {
    state: given.state.path(),
    waits: Waits {
      settle: given.settle,
      longest: given.longest,
      mention: given.mention,
      gap: given.gap,
    },
    remember: given.remember,
    awaits_caught_up: given.await_caught_up,
    max_lines: given.max_lines,
    senders: supervisor.Options {
      program: given.sender,
      max_running: given.jobs,
      time_limit: given.timeout,
    },
  }

  accepted_every_line = sockets.receive_signals(
    [:term, :int],
    signals => threads.run(options, signals),
  ) catch e {
    return io.report(3, "digests: {e}")
  }

  if accepted_every_line { 0 } else { 1 }
}
