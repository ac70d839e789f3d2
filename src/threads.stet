// Gives the worker and the supervisor a thread each, with the queues between them.
import cores
import queue { Queue }
import sockets { SignalQueue }
import system
import tasks
import ./sender_queues { Order, Orders, Report, Reports, orders }
import ./supervisor
import ./worker

// Returns what the worker does. If that fails, the senders are killed.
pub fn run(options: worker.Options, signals: SignalQueue) -> Bool {
  // The queues have no limit, so that neither side ever waits for the other to make room.
  with Orders = Queue<Order>.new(system.no_limit), Reports = Queue<Report>.new(system.no_limit) {
    (_, accepted_every_line) = tasks.all(
      () => supervise_on_another_thread(options.senders),
      () => {
        accepted = worker.run(options, signals)
        queue.close(orders)
        accepted
      },
    )

    accepted_every_line
  }
}

// Tasks share a thread, so as a task the supervisor would stand still whenever the worker computes
// or saves. `cores.each` gives each of its calls a thread, but call 0 gets the one that the worker
// is on, so it's given nothing to do. Only main's own task may call it, so this has to be the first
// side of `tasks.all`.
fn supervise_on_another_thread(options: supervisor.Options) {
  cores.each(2, core => if core == 1 { supervisor.run(options) })
}
