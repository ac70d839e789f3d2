// Runs the real main on a simulated machine, with `fake_sender` as its sender. The tests that do so
// are in end_to_end/, which has a file for each subject.
import json
import tasks
import server/scenarios { move_clock }
import ./digest { Digest }
import ./helpers { noon }

// What the senders have delivered, in order.
pub shared port Post = Deliveries { add, all }

pub data Deliveries { entries: List<Text> = [] }

pub fn Deliveries.add(edit self, entry: Str) { @entries.push(entry) }
pub fn Deliveries.all(self) -> List<Text> { @entries }

// "slow" takes 20 s. Until 12:03, "flaky" fails and "stuck" hangs. "cat" notes just what it's
// given.
fn fake_sender(name: Str) -> u8 {
  if name == "cat" {
    Post.add((io.read_stdin() catch _ { return 9 }).utf8_lossy())
    return 0
  }

  digest = json.decode<Digest>(io.read_stdin()) catch _ { return 9 }
  is_early = Clock.now() < noon + 3m
  if name == "flaky" and is_early { return 7 }
  delay = if name == "slow" { 20s } else if name == "stuck" and is_early { 1h } else { 1ms }
  if tasks.sleep(delay) is not :woke { return 8 }
  clock_time = "{Clock.now()}"
  Post.add("{clock_time[11..19]} {digest.to}: {digest.lines.join("; ")}")
  0
}

pub fn at_noon(scene: fn()) {
  scenarios.run(main, autostart: false, other_programs: fake_sender, () => {
    move_clock(noon - Clock.now())
    scene()
  })
}
