import system { FakeDisk, FakeLog }
import ./events { Preference }
import ./helpers { hours, reaction, receipt, retraction, utc }

with Fs, Disk, FileInfo, FileControl = FakeDisk.new(), Log = FakeLog.new()

test "a snapshot and the changes after it rebuild the same mailroom" {
  night = Preference { person: "ann", hours: hours("22:00", "07:00", "Europe/Berlin") }
  var (journal, room) = open("state")
  journal.log.set_checkpoint_size(1)
  for minute in 0..20 {
    now = utc("2027-01-06T12:00:00.000001") + 1m * minute
    changes: List<Change> = [
      reaction("{minute}", "ann"),
      receipt("{minute * 2}", "ann"),
      retraction("{minute * 3}"),
      :received(:preference(night)),
      :received(:caught_up),
      :forget(now - 5m),
      :restarted,
      :clock_set_back,
    ]
    journal.append(changes, now)
    for change in changes { room.apply(change, now) }
    journal.compact_if_due(room)
  }

  var rebuilt = Mailroom(), records = 0
  wal.read("state", "journal", record => {
    records += 1
    replay(edit rebuilt, record)
  })

  expect rebuilt == room and records < 20
}

fn append_unreadable_record() {
  var (journal, _) = open("state")
  journal.log.append("not a record")
}

test "a record that can't be read stops the worker, since it may hold a retraction" {
  append_unreadable_record()
  expect open("state") fails _
}
