import codec
import system { FakeDisk, FakeLog }
import ./activity { Activity }
import ./events { Preference, Receipt }
import ./inbox { Waits }
import ./pace { Pace }
import ./helpers { choose_pace, hours, noon, reaction, receipt, retraction, set_times }

with Fs, Disk, FileInfo, FileControl = FakeDisk.new(), Log = FakeLog.new()

test "a snapshot and the changes after it rebuild the same mailroom" {
  night = Preference { person: "ann", hours: hours("22:00", "07:00", "Europe/Berlin") }
  mornings = set_times(["08:00"], [:mon, :fri], "Europe/Berlin")
  var (journal, room) = open("state")
  for minute in 0..20 {
    journal.log.set_checkpoint_size(1)
    now = noon + 1us + 1m * minute
    changes: List<Change> = [
      reaction("{minute}", "ann"),
      receipt("{minute * 2}", "ann"),
      retraction("{minute * 3}"),
      :received(:preference(night)),
      choose_pace("ann", Pace { rhythm: :gap(1m * minute), holds_mentions: true }),
      choose_pace("to {minute}", Pace { rhythm: :set_times(mornings) }),
      :delivered(Receipt { person: "to {minute}", ids: ["sent"] }),
      :received(:caught_up),
      :forget(now - 5m),
      :restarted,
      :clock_set_back,
    ]
    journal.append(changes, now)
    for change in changes { room.apply(change, now) }
    journal.compact_if_due(room)
  }

  var rebuilt = Mailroom(), tally = Tally {}, records = 0
  wal.read("state", "journal", record => {
    records += 1
    replay(edit rebuilt, edit tally, record)
  })

  expect rebuilt == room and records < 20
}

fn append_unreadable_record() {
  var (journal, _) = open("state")
  journal.log.append("not a record")
}

test "a record that can't be read stops the worker, since it may hold a retraction" {
  append_unreadable_record()
  expect open("state") fails _
}

// The build before paces wrote these at noon. Ann has been sent a, is owed b, and is quiet until
// 13:00. Then c comes.
const old_snapshot =
  "wS6hgi+yyOZgYkNhbm6FGiH+Sb9KL5YPoB4AsFR2ZWQGg7gV+pvX3xuAP1wCG4AcygJDVVRDg3AI8qmu"
    + "y2BgoQLLBSD9g7gV+pvX3xuAP1wCG4AcygJDVVRDHgCwVHZlZAZiQWEeALBUdmVkBmJBYoLFcCD9h2EK"
    + "bC3fMFA72F2gczbZQ2FubuDgwA+QQWJEVHJpcEFiHgCwVHZlZAY="

const old_changes =
  "wmPsY8EeNsHFcIdhCmwt3zBQO9hdoHM22UNhbm7g4MAPkEFjRFRyaXBBY8EeNsCZZ8Dkjh4AsFR2ZWQG"

test "records from before there were paces can still be read" {
  var room = Mailroom(), tally = Tally {}
  for saved in [old_snapshot, old_changes] {
    expect replay(edit room, edit tally, codec.from_base64(saved) else panic("not base64"))
  }

  waits = Waits { settle: 2m, longest: 15m, mention: 30s }
  one = noon + 1h
  expect room.decide("ann", waits, one - 1m) == :ask_again_at(one)
  expect room.decide("ann", waits, one) == :due and room.compose("ann").ids == ["b", "c"]
  expect room.knows(Activity { id: "a", kind: :reaction, to: "ann", actor: "a", post: "Trip" })
}

// How many records a restart would replay.
pub fn count_records(folder: Path) -> Int {
  var records = 0
  wal.read(folder, "journal", _ => {
    records += 1
    true
  })

  records
}

test "passes lead to a snapshot, however large the last was, and whichever run made them" {
  people = each(0, 3000)
  var (journal, room) = open("state")
  changes = List.filled_by(people, index => reaction("a", "to {index}"))
  journal.append(changes, Clock.now())
  for change in changes { room.apply(change, Clock.now()) }
  for _ in 0..3 {
    for _ in 0..each(8, 100) { journal.append([:restarted], Clock.now()) }
    wal.ended(journal.log)
    (journal, room) = open("state")
    journal.compact_if_due(room)
    expect count_records("state") == 1 and room.recipients().size == people
  }
}
