import system { FakeLog }
import ./events { Retraction }

with Log = FakeLog.new()

const last_line = `{"type":"retraction","id":"é"}`

test "a line may be split anywhere, and the last needs no line ending" {
  text = "{last_line}\r\n\n{last_line}"
  at = each(0..=text.size)
  var input = Input()
  var found = input.accept(copy text.bytes[..at])
  found += input.accept(copy text.bytes[at..])
  found += input.accept(none)
  expect found == List.filled(2, Event.retraction(Retraction { id: "é" }))
  expect not input.had_bad_line
}

test "only the first caught_up is passed on" {
  (line, undone) = (`{"type":"caught_up"}`, Event.retraction(Retraction { id: "é" }))
  var input = Input()
  expect input.accept(concat([last_line, "\n"])) == [undone] and not input.has_caught_up
  expect input.accept(concat([line, "\n", line, "\n", last_line, "\n"])) == [:caught_up, undone]
  expect input.accept(concat([line, "\n"])) == [] and input.has_caught_up
}

test "a damaged line doesn't affect the next" (position: u8, byte: u8) {
  line = `{"type":"quiet_hours","person":"ann","from":"22:00","until":"07:00","zone":"Asia/Tokyo"}`
  var chunk = concat([line, "\n", last_line, "\n"]), input = Input()
  chunk[Int(position) % line.size] = byte
  expect input.accept(chunk).last() == Event.retraction(Retraction { id: "é" })
}
