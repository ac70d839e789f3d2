# Notification digests

Nobody wants forty messages because a post got forty reactions. This worker holds each person's comments, mentions and reactions until they settle, and then sends that person one short summary, which is called a *digest*. It respects their quiet hours, and leaves out whatever was undone or already seen.

You supply two programs of your own. A *feeder* writes events to the worker's standard input. A *sender* is run once for each digest, and delivers it by mail, as a push message or however you like.

## Try it
Build the worker, and run it with `cat` as the sender:

```sh
stet build
tmp/main --state tmp/demo --sender cat --settle 2s <<'END'
{"type":"reaction","id":"1","to":"ann","actor":"u1","name":"Bob","post":"p1","title":"Trip photos"}
{"type":"reaction","id":"2","to":"ann","actor":"u2","name":"Cy","post":"p1","title":"Trip photos"}
{"type":"reaction","id":"3","to":"ann","actor":"u2","name":"Cy","post":"p1","title":"Trip photos"}
{"type":"comment","id":"4","to":"ann","actor":"u3","name":"Dee","post":"p1","title":"Trip photos"}
{"type":"retraction","id":"4"}
END
```

It notes on standard error that it has begun a new journal in tmp/demo. Two seconds later it prints this digest, and exits:

```json
{"to":"ann","lines":["Bob and 1 other reacted to Trip photos"],"ids":["1","2","3"]}
```

Cy reacted twice but is counted once, and Dee's comment was retracted. A second run prints nothing, since Ann has been told. To start again, remove tmp/demo.

## Events
The feeder writes one JSON object on each line. A comment, a mention or a reaction is called an *activity*.

| `type` | Other members | Meaning |
|-|-|-|
| `comment`, `mention`, `reaction` | `id`, `to`, `actor`, `post`, and optionally `name` and `title` | The person `to` should hear that `actor` did this on `post`. |
| `retraction` | `id` | That activity was undone, for all its recipients. |
| `read` | `person`, `ids` | That person has seen those activities. There's no such receipt for a whole post. |
| `quiet_hours` | `person`, `from`, `until`, `zone` | That person has daily quiet hours, such as from `22:00` until `07:00` in `Europe/Berlin`. |
| `no_quiet_hours` | `person` | That person no longer has quiet hours. |
| `pace` | `person`, either `gap` or `at` with `zone` and optionally `days`, and optionally `hold_mentions` | That person wants to hear this often, in place of any earlier pace. |
| `no_pace` | `person` | That person no longer has a pace. |
| `caught_up` | | Every event up to the present has been fed. |

A digest shows the actor's `name` and the post's `title`, without direction marks and with tabs and line breaks as a space. If one of them is missing or blank, it shows the id instead.

## Options
| Option | Default | Meaning |
|-|-|-|
| `--state FOLDER` | required | Events are saved here, so that a restart carries on. |
| `--sender PROGRAM` | required | This is run with a digest on its standard input. It should exit with 0 once that's delivered. |
| `--settle` | 2m | A digest is due when its recipient has had no activity for this long. |
| `--longest` | 15m | It's also due when its oldest activity has waited this long. |
| `--mention` | 30s | It's also due when a mention in it has waited this long. |
| `--gap` | 0s | Anyone who has no pace gets this gap between digests, which may be up to 168h. |
| `--max-lines` | no limit | A digest has at most this many lines, from 2 to 1000. |
| `--remember` | 168h | The ids that were read, retracted or sent are remembered for this long. |
| `--jobs` | 4 | This many senders may run at once. |
| `--timeout` | 30s | A sender that takes longer than this is stopped, and counts as failed. |
| `--await-caught-up` | off | With this flag, no digest is composed until this run has read `caught_up`. |

`--settle`, `--longest` and `--mention` are called the *three waits*.

A sender that fails is tried again. When the input ends, the worker runs on until everything is sent. At SIGTERM or Ctrl-C it lets running senders finish, and leaves the rest for the next run. It exits with 1 if it skipped a bad line, 2 for a bad option, and 3 if it can't use its input, its folder or its sender.

## Paces
A person can choose to hear less often, with either a gap or set times:

```json
{"type":"pace","person":"ann","gap":"1h"}
{"type":"pace","person":"ann","at":["08:00","18:00"],"zone":"Europe/Berlin","days":["mon","fri"],"hold_mentions":true}
```

A pace applies at once to what's waiting, and outranks `--longest`. Quiet hours still outrank it.
- **With a gap,** from `0s` to `168h`, a digest goes once one of the three waits has run out and the gap has passed since that person's last delivery. That delivery counts after a restart, whatever `--remember` is.
- **With set times,** a digest goes once one of them has come after the arrival of something that's still waiting. They replace `--settle`, `--longest` and `--gap`. `days` defaults to all of `mon` to `sun`. Times that are missed give one digest. A time that daylight saving skips comes when the clocks jump, and one that it repeats comes only the first time.
- **A mention** gets through after `--mention`, or `--longest` if that's shorter, and takes all that's waiting with it. With `"hold_mentions":true` it waits like the rest.

## Long digests
With `--max-lines N`, a digest of more than N lines keeps its first N − 1, so mentions are the last to be left out. One closing line stands for the rest. With `--max-lines 3`, a digest might read:

```
Dee mentioned you in Plans
Cy and 1 other commented on Trip photos
And more from 7 people on 3 posts
```

The closing line counts the people and posts of the left-out activity by their ids, each once, even if a kept line has them too. `ids` still lists every activity, and all of it counts as delivered. The limit is that of the run which composes the digest.

## Restarting
After a crash, feed the worker the recent events again, in order. Begin no later than where the last feeding stopped, and go back no further than `--remember`. It ignores the activity that it already has.

Quiet hours and paces have no ids, so an old setting that's fed again looks like a change of mind. To be careful, the worker also obeys the quiet hours that a person had at the restart, for as long as it expects their old settings. That usually keeps an old setting from lifting quiet hours, but [Limits](#limits) has the cases where it doesn't.

**Run it with `--await-caught-up`, and have the feeder write `{"type":"caught_up"}`** once it has fed every event up to the present. From then on, only each person's latest setting is in force. The feeder writes that event afresh in each run, as often as it likes, and never feeds an old one again.

Until it comes, events are saved and obeyed, and waits go on counting, so whatever is overdue goes once it comes. If the input ends first, the feeder has died. The worker then sends nothing, keeps everything for the next run, and exits with 3, even if nothing is waiting or it skipped a line.

## Limits
- **Without `--await-caught-up` and `caught_up`, a restart has to guess when the feeder has caught up.** An overdue digest can overtake a retraction, a receipt or quiet hours if the feeding starts over a second late, pauses for a second, or has over 5 seconds of missed events. An old pace that's fed again can also release a digest early.
- **A real change of quiet hours can be taken for an old setting** after a restart, if that person has made it before. Their digest then waits out the hours that they had at the restart. `caught_up` ends that, with or without the option.
- **An old setting can lift quiet hours.** If a feeding is cut off among old settings, the last of those counts as the latest, even after `caught_up`.
- **Forgetting can end the quiet hours that were kept from a restart.** That happens once the settings that were still expected are older than `--remember`. An old setting that was fed again is then in force alone.
- **A flood can outrun a retraction or a receipt.** The worker reads what's waiting in its input just before it composes a digest. But input that keeps coming 4 KB or more at a time holds a digest up for only 5 seconds of reading, and the digest can then miss what's still unread.
- **An event can come too late.** A retraction or a receipt misses a digest once composing has begun. New quiet hours count from when the worker has read and saved them, which waits for a backlog or for other work, and doesn't happen after SIGTERM or Ctrl-C.
- **A worker that's paused,** as by Ctrl-Z, can't stop a sender when quiet hours begin. One that's only busy does stop it.
- **A mention still waits for a free job, and for a retry.** So it can take far longer than `--mention`, since a retry may be 15 minutes away.
- **A digest can come twice.** That happens if its sender has delivered it, but then fails, or hasn't yet exited when quiet hours begin, its time runs out or the worker goes down. A sender can tell by the `ids`.
- **A sender that's missing for a moment,** as in a deploy, ends the worker with 3. That cuts off the other senders, so their digests are sent again by the next run.
- **`--max-lines` doesn't limit a digest's size in bytes.** Names and titles aren't shortened, and `ids` lists every activity.
- **A clock that jumps is believed.** One that's wrong for a moment can release a paced digest early, or have ids forgotten.
- **Old ids are only forgotten after each hour of running, and at the end of the input.** So they never are if each run is stopped sooner. A restart can still spend time on what the last 8 forgettings dropped.

## What's proved and what's only tested
Stet's compiler proves the rules below for every input. The proofs are about the events that the worker has acted on and still remembers, and the years 1970 to 9998.

| Subject | What's proved | What's only tested |
|-|-|-|
| Quiet hours | No digest is composed during the quiet hours that its recipient chose last. From `caught_up` until a restart, no earlier hours hold one back. | A sender is stopped when quiet hours begin. Earlier hours are kept while old settings are fed again. |
| Undone or seen | A digest covers nothing that's recorded as read, retracted or delivered, whichever event came first. The worker finds its input empty before it composes, unless it takes there to be a flood. | A flood is timed rightly, and each event that's read is acted on. |
| Lines | A digest is never empty. If it fits, it has one line for each kind of activity on each post, with mentions first. Each line names one person and counts the distinct others, in the right words. | The three verbs are right, names and titles are tidied, and comments come before reactions. |
| Long digests | No sender is given more lines than the limit, and the closing line counts just what was left out. The limit changes no other line, no `ids` and no digest's time. | An earlier run's limit doesn't outlast it. |
| Timing | A digest is due just when the three waits, the pace and quiet hours say, and is never composed sooner. The worker's next alarm is never too late, and nobody who's waiting for a job loses their place. | The worker does wake at its alarm. Events that aren't new activity never push the waits back. |
| Paces | Only a mention that's let through gets ahead of a pace. Only a person's own event changes their pace, and only a delivery starts a gap, which is remembered for 168 hours. | A pace and a gap outlast a restart. |
| Losing nothing | A digest covers all that's waiting for its recipient. Each change goes to the journal before it's acted on. A retry is never more than 15 minutes away, and only a signal or an error ends the worker while anything is waiting. | Each activity is told of only once, and the delay between retries doubles. |
| Forgetting | It never brings back or loses an activity that's held. Unless the clock is set back, a repeat isn't taken for new until its id is forgotten. | It comes each hour, and goes by `--remember`. |
| `--await-caught-up` | No digest is composed until this run has read `caught_up`. Without that event or a signal, the worker never ends as if all were well. | Digests do go once it has come. Meanwhile events are saved and no id is forgotten. |
| A clock that's set back | Before the worker sleeps, any arrival or delivery in the future is moved to the present. So, outside quiet hours, nothing waits longer than if it had just arrived, and no retry longer than its own delay. | The worker notices within a minute, and the wait for a backlog doesn't grow. |
| Restarts | Nothing is proved of these. | What was saved comes back after a crash, a power cut or a failing disk. How much a restart replays depends on what the worker holds, and not on how long it has run. |

The proofs also rely on three jobs that are only tested:
- **Keeping activity in order of arrival** decides whose name a line shows, the order of lines and `ids`, and so which lines a limit leaves out.
- **Working out the local time and the day of the week** takes the zones' rules on trust.
- **Talking to the outside** covers parsing, options, signals, exit codes, the JSON that a sender gets, and running senders.

That a person has one sender at a time is checked whenever one starts.

## Working on it
[SPEC.md](SPEC.md) is the owner's brief, and [NOTES.md](NOTES.md) has the rules that must always hold and the finer ones. Before a change lands, run `stet prove --thorough` and `stet test --thorough --scripts`.

Start reading at src/worker.stet, which is the event loop. It saves each change in the `journal`, and applies it to the `mailroom`, which has an `inbox` for each person. The `dispatcher` chooses whose `digest` goes next, and the `supervisor` runs the senders on a thread of its own.

A module's tests are beside it, and several compare it with a slow, plain model. Those in src/end_to_end run the whole worker on a simulated machine, with a file for each subject. The scripts in test/ run the built program, with real senders and large inputs.
