// Turns the chunks of standard input into events. A bad line is logged and skipped, so that one
// faulty event doesn't stop everyone's digests.
import streams { LineReader }
import system
import ./events { Event }

pub type Input {
  lines: LineReader,
  pub readonly has_ended: Bool = false,
  pub readonly has_caught_up: Bool = false,
  pub readonly had_bad_line: Bool = false,
}

pub fn Input.new() -> Input { Input { lines: LineReader.new(system.no_limit) } }

pub fn Input.line_number(self) -> Int { @lines.number }

// Returns the events that this chunk completes. None stands for the end of the input.
pub fn Input.accept(edit self, take chunk: List<u8>?) -> List<Event> {
  @has_ended = chunk is none
  var unread: List<u8> = take chunk else [], found = List<Event>()
  while @lines.next_from_buffer(edit unread, @has_ended) {
    if @lines.line().trim().is_empty() { continue }
    event = events.parse(@lines.line()) catch e {
      Log.line("skipped line {@lines.number}: {e}")
      @had_bad_line = true
      continue
    }

    if event is :caught_up {
      // Another says nothing new, and acting on one means visiting every inbox.
      if @has_caught_up { continue }
      @has_caught_up = true
    }

    found.push(event)
  }

  found
}
