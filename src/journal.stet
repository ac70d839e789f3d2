// Keeps the mailroom on disk, as a snapshot and the changes since, so that a restart loses nothing.
import bytes { Bytes }
import server/wal
import ./mailroom { Change, Mailroom }

type Record = snapshot(Mailroom) | changes(List<Change>, Moment) | padding(List<u8>)

Record is Bytes { is_saved = true }

// The log takes a snapshot once it has grown by this much, and by the size of the last one.
const least_growth = 4 << 20

// A pass over every inbox is slow to replay but takes almost no room, so those are counted too.
const max_passes = 8

// What a restart would replay: the latest snapshot, and all that has come after it.
data Tally { size: Size = 0, passes: Int = 0 }

pub type Journal { log: wal.BlockingLog, tally: Tally }

// Fails if the journal is damaged, or another worker has it open.
pub fn open(folder: Path) -> (Journal, Mailroom) {
  var room = Mailroom(), tally = Tally {}
  log = wal.open_blocking(folder, "journal", record => replay(edit room, edit tally, record))
  (Journal { log, tally }, room)
}

fn replay(edit room: Mailroom, edit tally: Tally, saved: [u8]) -> Bool {
  record = bytes.try_decode<Record>(saved) else return false
  match take record {
    :snapshot(whole) => (room, tally) = (whole, Tally {})
    :changes(changes, at) => {
      for change in changes { room.apply(change, at) }
      tally.passes += changes.count(visits_every_inbox)
    }
    :padding(_) => {}
  }

  tally.size += saved.size
  true
}

fn visits_every_inbox(change: Change) -> Bool {
  match change {
    :received(:caught_up) | :forget(_) | :restarted | :clock_set_back => true
    :received(:activity(_) | :retraction(_) | :receipt(_) | :preference(_) | :pace(_))
      | :delivered(_) => false
  }
}

// Returns once the changes would survive a power cut.
pub fn Journal.append(edit self, changes: [Change], now: Moment) {
  record = bytes.encode(Record.changes(changes, now))
  @log.append(record)
  @tally.size += record.size
  @tally.passes += changes.count(visits_every_inbox)
}

// `room` has to include every change that's been appended.
pub fn Journal.compact_if_due(edit self, room: Mailroom) {
  if @tally.passes >= max_passes { @force_snapshot(room) } else { _ = @snapshot_if_grown(room) }
}

// Returns whether it began one.
fn Journal.snapshot_if_grown(edit self, room: Mailroom) -> Bool {
  var has_begun = false
  @log.checkpoint_if_due(put => {
    snapshot = bytes.encode(Record.snapshot(room))
    @tally = Tally { size: snapshot.size }
    has_begun = true
    put(snapshot)
  })

  has_begun
}

// Padding adds at most this many times the log's size, which triples it. If no snapshot has begun
// by then, the disk is failing, and the next try comes after `max_passes` more passes.
const most_padding_factor = 2

// It's added in this many pieces, so that little more is written than is needed.
const padding_pieces = 8

// Each piece has this much more, so that even a tiny log grows.
const least_piece_bytes = 1024

// The log only takes a snapshot once it has grown by the size of the last one. So this pads it
// until it has, and the snapshot then frees the padding.
fn Journal.force_snapshot(edit self, room: Mailroom) {
  @tally.passes = 0
  @log.set_checkpoint_size(1)
  piece_bytes = @tally.size * most_padding_factor / padding_pieces + least_piece_bytes
  padding = bytes.encode(Record.padding(List.filled(piece_bytes, 0)))
  for _ in 0..padding_pieces {
    if @snapshot_if_grown(room) { break }
    @log.append(padding) catch e {
      Log.line("can't take a snapshot: {e}")
      break
    }
  }

  @log.set_checkpoint_size(least_growth)
}
