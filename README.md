# Notification digests

A worker that folds bursts of activity into one readable summary per person. It respects quiet hours, and leaves out whatever was undone or already seen.

Build it with `stet build`, which writes tmp/main. Then try it with `cat` as the sender:

```sh
tmp/main --state tmp/demo --sender cat --settle 2s <<'END'
{"type":"reaction","id":"1","to":"ann","actor":"u1","name":"Bob","post":"p1","title":"Trip photos"}
{"type":"reaction","id":"2","to":"ann","actor":"u2","name":"Cy","post":"p1","title":"Trip photos"}
{"type":"reaction","id":"3","to":"ann","actor":"u2","name":"Cy","post":"p1","title":"Trip photos"}
{"type":"comment","id":"4","to":"ann","actor":"u3","name":"Dee","post":"p1","title":"Trip photos"}
{"type":"retraction","id":"4"}
END
```

Two seconds later it prints this. A second run prints nothing, since Ann has been told.

```json
{"to":"ann","lines":["Bob and 1 other reacted to Trip photos"],"ids":["1","2","3"]}
```

## Events
Standard input has one JSON object on each line.

| `type` | Other members | Meaning |
|-|-|-|
| `comment`, `mention`, `reaction` | `id`, `to`, `actor`, `post`, and optionally `name` and `title` | Something to tell `to` about. A line shows the name and the title, without direction marks and with tabs and line breaks as a space, or the id in place of one that's missing or blank |
| `retraction` | `id` | That activity was undone, for all its recipients |
| `read` | `person`, `ids` | That person has seen those activities |
| `quiet_hours` | `person`, `from`, `until`, `zone` | Sets daily quiet hours, such as `22:00`, `07:00` and `Europe/Berlin` |
| `no_quiet_hours` | `person` | Removes them |
| `pace` | `person`, either `gap` or `at` with `zone` and optionally `days`, and optionally `hold_mentions` | Sets how often that person hears, in place of any earlier pace |
| `no_pace` | `person` | Removes it |
| `caught_up` | | Every event up to the present has been fed. From then on, only each person's latest setting is in force |

## Paces
```json
{"type":"pace","person":"ann","gap":"1h"}
{"type":"pace","person":"ann","at":["08:00","18:00"],"zone":"Europe/Berlin","days":["mon","fri"],"hold_mentions":true}
```

A pace applies at once to what's waiting, and outranks `--longest`. Quiet hours still outrank it.
- **With a gap,** from `0s` to `168h`, a digest goes once one of the three waits has run out and the gap has passed since that person's last delivery. That delivery counts after a restart, whatever `--remember` is.
- **With set times,** a digest goes once one has come after the arrival of something that's still owed. They replace `--settle`, `--longest` and `--gap`. `days` defaults to all of `mon` to `sun`. Times that are missed give one digest. A time that daylight saving skips comes when the clocks jump, and one that it repeats comes only the first time.
- **A mention** gets through after `--mention`, or `--longest` if that's shorter, and takes all that's owed with it. With `"hold_mentions":true` it waits like the rest.

## Long digests
With `--max-lines N`, a digest of more than N lines keeps its first N − 1, so mentions are the last to be left out. One closing line stands for the rest. With `--max-lines 3`:

```
Dee mentioned you in Plans
Cy and 1 other commented on Trip photos
And more from 7 people on 3 posts
```

Those are the distinct people and posts of the left-out activity alone. `ids` still lists every activity, and all of it counts as delivered. The limit is that of the run which composes the digest.

## Options
| Option | Default | Meaning |
|-|-|-|
| `--state FOLDER` | required | Where events are saved, so that a restart carries on |
| `--sender PROGRAM` | required | Run for each digest, which is on its standard input. It exits with 0 once that's delivered |
| `--settle` | 2m | A digest goes when a person has had no activity for this long, |
| `--longest` | 15m | or when its oldest activity has waited this long, |
| `--mention` | 30s | or when a mention in it has waited this long |
| `--gap` | 0s | The gap of anyone who has no pace, up to 168h |
| `--max-lines` | no limit | The most lines in a digest, from 2 to 1000 |
| `--remember` | 168h | How long to remember the ids that were read, retracted or sent |
| `--jobs` | 4 | How many senders may run at once |
| `--timeout` | 30s | The time limit for each sender |
| `--await-caught-up` | off | Takes no value. No digest is composed until this run has read `caught_up` |

A sender that fails is tried again. So after a failure or a crash, it may be given `ids` that it has already delivered.

When the input ends, the worker runs on until everything is sent. At SIGTERM or Ctrl-C it lets running senders finish, and leaves the rest for the next run. It exits with 1 if it skipped a bad line, 2 for a bad option, and 3 if it can't use its input, its folder or its sender.

## Restarting
After a crash, feed it the recent events again, in order. Begin no later than where the last feeding stopped, and go back no further than `--remember`. It ignores the activity that it already has, and an old setting doesn't lift the quiet hours that replaced it.

**Run it with `--await-caught-up`, and have the feeder write `{"type":"caught_up"}`** once it has fed every event up to the present. The feeder writes that afresh in each run, as often as it likes, and never feeds an old one again. Until then events are saved and obeyed, and waits go on counting, so whatever is overdue goes once it comes. If the input ends first, the feeder has died: the worker sends nothing, keeps everything for the next run, and exits with 3, even if nothing is owed or it skipped a line.

Without them the worker has to guess when it has caught up, and the guess has limits:
- An overdue digest can overtake a retraction, a receipt or quiet hours if the feeding starts over a second late, pauses for a second, or has over 5 seconds of missed events. Only the option and the event together prevent that.
- A real change of quiet hours can be taken for an old setting, if that person has made it before. Their digest then waits out the hours that they had at the restart. The event alone ends that.
- The pace that was fed last is in force, even if it's an old one that's fed again. So without `--await-caught-up`, an old pace can release a digest early.

## Limits
However busy the worker is, it reads what's waiting in its input just before it composes a digest, and stops a sender when quiet hours begin. These limits remain, beside those above:
- **A flood,** or input that keeps coming 4 KB or more at a time, holds a digest up for 5 seconds of reading at most. The digest can then miss what's still unread. Other work doesn't count, and a pause or a slow save counts for 0.1 s.
- **Late events.** A retraction or a receipt that comes once composing has begun is too late. New quiet hours stop a sender only once they've been read, which waits for a backlog or for other work, and doesn't happen after SIGTERM or Ctrl-C.
- **A worker that's paused,** as by Ctrl-Z, can't stop a sender.
- **A digest comes twice** if its sender has delivered it but not yet exited when quiet hours begin, its time runs out or the worker goes down.
- **Settings have no ids.** If a feeding is cut off among old ones, the last of those counts as the latest, even after `caught_up`.
- **A clock that jumps is believed.** One that's wrong for a moment can release a paced digest early, or have ids forgotten.
- **Forgetting** comes after each hour of running and at the end of the input, so it never comes if each run is stopped sooner. A restart can still spend time on what the last 8 forgettings dropped.

## What's proved
The numbers are those of the rules in NOTES.md. Several rules depend on these five jobs, which are only tested:
- **Taking events in.** The proofs are about the events that the worker has acted on and still remembers. They do show that it finds its input empty before it composes a digest, unless it takes there to be a flood. They don't show that it times a flood rightly, or acts on each event that it reads.
- **Keeping activity in order of arrival.** That decides whose name a line shows, the order of `ids` and of the lines of each kind, and so which lines a limit leaves out.
- **Working out the local time and day of the week.** The zones' rules are taken on trust.
- **Getting back what was saved,** after a restart, a crash or a failing disk, and how long that takes.
- **Talking to the outside:** parsing, options, signals, exit codes, the JSON that a sender gets, running it on another thread, and recording how a sender ended.

Given those:

1. No digest is composed during the quiet hours that its recipient chose last. From `caught_up` until a restart, no earlier hours are in force. Keeping earlier hours while events are fed again is only tested, and so is stopping a sender when quiet hours begin.
2. A digest covers no activity that's recorded as read, retracted or delivered, whichever event came first. Forgetting old ids never brings back or loses an activity that's held. Unless the clock is set back, an activity that comes again isn't taken for new until its id is forgotten. That this takes `--remember`, and comes each hour, is only tested.
3. A digest has at least one line.
4. A digest that fits has one line for each kind of activity on each post, which names one person and counts the distinct others. A longer one ends with a line that counts the distinct people and posts of just the left-out activity. Mentions come first, and are left out last. The wording is proved too. The three verbs, how a name or a title is tidied, and that comments come before reactions, are only tested.
5. No digest is composed until it's due, by the three waits or as in 10. When the worker looks for a digest, and anyone's is due who isn't waiting for a sender or a retry, it composes one or puts one first in line. A look composes the first in line if that's due. The time that it sets for its next look is never too late, and no event, delivery or forgetting puts off a waiting person's turn. That it does wake and look is only tested, and so is that other events never push the waits back. This covers the years 1970 to 9998.
6. A digest covers all that its recipient is owed. Anyone who's owed anything has a running sender or a turn to come, and a retry is never more than 15 minutes away. Only a signal or an error ends the worker while anything is owed. An event or a delivery is handed to the journal before it's acted on. "Only once" and the doubling of retries are only tested.
7. With `--await-caught-up`, no digest is composed until this run has read `caught_up`. That digests go once it has is only tested.
8. With that option, the worker only ends without an error if it has read `caught_up` or a signal has come. That events are saved while it waits, that no id is forgotten meanwhile, and that the next run sends what was kept, are only tested.
9. Before the worker sleeps, any arrival or delivery that lies in the future is moved to the present. So, outside quiet hours, whatever is owed is due no later than if it had just arrived. Other arrivals keep their times, and a retry is never further away than its own delay. That the worker looks at the clock within a minute, and that the wait for a backlog doesn't grow, are only tested.
10. No digest is composed before the gap has passed since the last recorded delivery, or before a set time has come for something that's owed. The one exception is for a mention that's let through and has had its wait. Only a person's own `pace` or `no_pace` changes their pace, and neither ends any quiet hours. Only a delivery starts a gap, and it's remembered for 168 hours.
11. Outside quiet hours, a digest is due as soon as a set time has come for it, or both the gap and one of the three waits have run out, or a mention that's let through has had its wait. It's then sent as in 5 and 6. A set time comes when local time first shows it or jumps past it.
12. With no pace and no gap, a digest is due just when one of the three waits has run out, outside quiet hours.
13. No sender is given more lines than the worker's limit.
14. Whatever the limit, a digest is due as in 5 and 10 to 12, and its `ids` are just those that are owed.
15. Given the same activity in the same order, a digest that fits has the same lines as with no limit, and a longer one has the same first N − 1.

That a person has one sender process at a time is checked at run time, whenever one starts.

The tests compare the lines with a plain model's, and do the same for whole digests and their times, with and without a limit, through changes of pace, failed senders, restarts and a clock that's set back. They also run the whole worker through power cuts, events that are fed again, feeders that are late or die, slow disks and pauses.
