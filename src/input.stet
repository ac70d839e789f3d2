// Reads standard input, and turns its chunks into events. A bad line is logged and skipped, so that
// one faulty event doesn't stop everyone's digests.
import streams { LineReader }
import system
import tasks
import ./events { Event }

const chunk_bytes = 65_536

// This is for a side of a race. If no input is wanted, it waits until another side wins.
pub fn read_if(wants_input: Bool) -> Stdin.read {
  if wants_input { return Stdin.read(chunk_bytes) }
  _ = tasks.sleep(forever)
  :canceled
}

// Returns `:canceled` if nothing is waiting. A race's last side starts first, and runs until it has
// to wait, when the empty side cancels it. So this relies on a read of input that's already there
// never having to wait. If it did, the input would seem empty, and a digest could miss a
// retraction. That holds for pipes and files on Linux, and test/busy_input.sh tries it with a pipe.
pub fn read_without_waiting() -> Stdin.read {
  tasks.race(() => {}, () => Stdin.read(chunk_bytes)).1
}

pub type Input {
  lines: LineReader,
  pub readonly has_ended: Bool = false,
  pub readonly has_caught_up: Bool = false,
  pub readonly had_bad_line: Bool = false,
}

pub fn Input.new() -> Input { Input { lines: LineReader.new(system.no_limit) } }

pub fn Input.line_number(self) -> Int { @lines.number }

// Returns the events that this chunk completes. None stands for the end of the input.
pub fn Input.accept(edit self, take chunk: List<u8>?) -> List<Event> {
  @has_ended = chunk is none
  var unread: List<u8> = take chunk else [], found = List<Event>()
  while @lines.next_from_buffer(edit unread, @has_ended) {
    if @lines.line().trim().is_empty() { continue }
    event = events.parse(@lines.line()) catch e {
      Log.line("skipped line {@lines.number}: {e}")
      @had_bad_line = true
      continue
    }

    if event is :caught_up {
      // Another says nothing new, and acting on one means visiting every inbox.
      if @has_caught_up { continue }
      @has_caught_up = true
    }

    found.push(event)
  }

  found
}
