# Notification digests

A worker that folds bursts of activity into one readable summary per person. It respects quiet hours, and leaves out whatever was undone or already seen.

Build it with `stet build`, which writes tmp/main. Then try it with `cat` as the sender:

```sh
tmp/main --state tmp/demo --sender cat --settle 2s <<'END'
{"type":"reaction","id":"1","to":"ann","actor":"u1","name":"Bob","post":"p1","title":"Trip photos"}
{"type":"reaction","id":"2","to":"ann","actor":"u2","name":"Cy","post":"p1","title":"Trip photos"}
{"type":"reaction","id":"3","to":"ann","actor":"u2","name":"Cy","post":"p1","title":"Trip photos"}
{"type":"comment","id":"4","to":"ann","actor":"u3","name":"Dee","post":"p1","title":"Trip photos"}
{"type":"retraction","id":"4"}
END
```

Two seconds later it prints this. A second run prints nothing, since Ann has been told.

```json
{"to":"ann","lines":["Bob and 1 other reacted to Trip photos"],"ids":["1","2","3"]}
```

## Events
Standard input has one JSON object on each line.

| `type` | Other members | Meaning |
|-|-|-|
| `comment`, `mention`, `reaction` | `id`, `to`, `actor`, `post`, and optionally `name` and `title` | Something to tell `to` about. A line shows the name and the title, or else the ids |
| `retraction` | `id` | That activity was undone, for all its recipients |
| `read` | `person`, `ids` | That person has seen those activities |
| `quiet_hours` | `person`, `from`, `until`, `zone` | Sets daily quiet hours, such as `22:00`, `07:00` and `Europe/Berlin` |
| `no_quiet_hours` | `person` | Removes them |

## Options
| Option | Default | Meaning |
|-|-|-|
| `--state FOLDER` | required | Where events are saved, so that a restart carries on |
| `--sender PROGRAM` | required | Run for each digest, which is on its standard input. It exits with 0 once that's delivered |
| `--settle` | 2m | A digest goes when a person has had no activity for this long, |
| `--longest` | 15m | or when its oldest activity has waited this long, |
| `--mention` | 30s | or when a mention in it has waited this long |
| `--remember` | 168h | How long to remember the ids that were read, retracted or sent |
| `--jobs` | 4 | How many senders may run at once |
| `--timeout` | 30s | The time limit for each sender |

A sender that fails is tried again. So after a failure or a crash, it may be given `ids` that it has already delivered.

When the input ends, the worker runs on until everything is sent. At SIGTERM or Ctrl-C it lets running senders finish, and leaves the rest for the next run. It exits with 1 if it skipped a bad line, 2 for a bad option, and 3 if it can't use its input, its folder or its sender.

After a crash, feed it the recent events again, in order. Begin no later than where the last feeding stopped, and go back no further than `--remember`. It ignores the activity that it already has, and an old setting doesn't lift the quiet hours that replaced it.

## What's proved
- Every digest that's handed to a sender was composed outside its recipient's quiet hours, and has at least one line. Reading the clock and converting it to local time are only tested.
- A digest covers no activity that's recorded as read, retracted or delivered, whichever event came first. Forgetting old ids never brings back or loses an activity that's held.
- The set of people that a line counts is exactly those who did that thing to that post. Putting the count into words is only tested.
- When a person's inbox is checked outside quiet hours, it gives a digest exactly if one of the three waits has run out, and that digest covers all that they're owed. Checking it on time is only tested, against a plain model.

Also only tested: parsing, retries, stopping a sender when quiet hours begin, signals, and recovery from crashes and failing disks.
