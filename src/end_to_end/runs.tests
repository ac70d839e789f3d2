// Ways to run the worker that several subjects share.
import server/scenarios { HostProcess, run_command, start_command, wait }
import ../main { Post }

pub const with_cat = "--state s --sender cat --settle 100ms --jobs 1"
pub const awaiting = "--state s --sender send --settle 1s --await-caught-up"
pub const new_journal = "journal: journal wasn't in s, so a new empty one was created there\n"

// Starts a worker, and pauses after giving it each line.
pub fn feed_slowly(lines: [Text], pause: Duration) -> HostProcess {
  process = start_command("--state s --sender send --settle 500ms")
  for line in lines {
    process.type_text(line)
    wait(pause)
  }

  process
}

pub fn crash(process: HostProcess) {
  process.signal(:kill)
  wait(1s)
}

pub fn expect_digests(options: Str, lines: [Text], digests: [Text]) {
  sent_before = Post.all().size
  expect run_command("{with_cat} {options}".trim(), input: lines.join("")).exit_code == 0
  expect Post.all()[sent_before..] == digests
}
