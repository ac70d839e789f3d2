// What the worker and the supervisor tell each other, and the queues between their threads.
import exec
import json
import queue { Queue }
import ./activity { PersonId }
import ./digest { Digest }
import ./quiet { QuietHours }

// Those who have a sender. Working out local time is slow, and many share their hours.
pub type RecipientsByHours = Map<QuietHours, List<PersonId>>

// A digest that's ready for its sender.
pub type Job { pub readonly to: PersonId, pub readonly line: Text }

pub fn Job.new(take digest: Digest) -> Job {
  Job { to: digest.to, line: json.encode(digest) + "\n" }
}

pub type Order = start(Job) | obey(RecipientsByHours)
pub type Report = started | ended(PersonId, exec.ExitStatus)

pub locked port Orders = Queue<Order> { handle }
pub locked port Reports = Queue<Report> { handle }

pub fn orders(take request: queue.Request<Order>) -> queue.Response<Order> {
  Orders.handle(request)
}

pub fn reports(take request: queue.Request<Report>) -> queue.Response<Report> {
  Reports.handle(request)
}
