// Keeps the mailroom on disk, as a snapshot and the changes since, so that a restart loses nothing.
import bytes { Bytes }
import server/wal
import ./mailroom { Change, Mailroom }

type Record = snapshot(Mailroom) | changes(List<Change>, Moment)

Record is Bytes { is_saved = true }

pub type Journal { log: wal.BlockingLog }

// Fails if the journal is damaged, or another worker has it open.
pub fn open(folder: Path) -> (Journal, Mailroom) {
  var room = Mailroom()
  log = wal.open_blocking(folder, "journal", record => replay(edit room, record))
  (Journal { log }, room)
}

fn replay(edit room: Mailroom, saved: [u8]) -> Bool {
  record = bytes.try_decode<Record>(saved) else return false
  match take record {
    :snapshot(whole) => room = whole
    :changes(changes, at) => for change in changes { room.apply(change, at) }
  }

  true
}

// Returns once the changes would survive a power cut.
pub fn Journal.append(edit self, changes: [Change], now: Moment) {
  @log.append(bytes.encode(Record.changes(changes, now)))
}

// `room` has to include every change that's been appended.
pub fn Journal.compact_if_due(edit self, room: Mailroom) {
  @log.checkpoint_if_due(put => put(bytes.encode(Record.snapshot(room))))
}
