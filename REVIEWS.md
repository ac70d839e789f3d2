# Reviews

## 2027-01-07, at 4c79cc0

### Bug: a digest can tell of what was retracted or read a second before it was composed
It happens when the worker holds a lot, even with `--await-caught-up`, after `caught_up` and with no backlog.

**Input.** Run this in an empty folder, with `$PROGRAM` as the built worker. Bob's digest waits for the only job, and his mention is retracted just after Ann's digest has gone.

```sh
printf '#!/bin/sh\ndate +%%T.%%3N; cut -c1-70; touch sent\n' > send; chmod +x send
{ seq 2000000 | sed 's/.*/{"type":"reaction","id":"&","to":"ann","actor":"u&","post":"p"}/'
  echo '{"type":"mention","id":"m","to":"bob","actor":"cy","post":"q"}'
  echo '{"type":"caught_up"}'
  until [ -e sent ]; do sleep 0.01; done; sleep 0.1
  echo '{"type":"retraction","id":"m"}'; date +'retracted at %T.%3N' >&2; sleep 5
} | "$PROGRAM" --state s --sender ./send --await-caught-up --jobs 1 --settle 0s
```

**Right answer.** Bob gets nothing. The retraction was in the worker's input before his digest was composed, and SPEC.md and rule 2 of NOTES.md say that a digest leaves that out.

**What it did.** It sent Bob `cy mentioned you in q` 0.4 s after the retraction, gave no warning, and exited with 0. It did so each time, and also with a `read` receipt in place of the retraction, or with 1,000,000 reactions. With 200,000, Bob's digest had gone before the retraction was written.

**It needs no large digest, and no wait for a job.** I ran it with `--await-caught-up --settle 1h --longest 1h --mention 1s`, and 2.9 million reactions waiting for 100,000 people. A trickle of more reactions went on, with a mention every 40 ms that was retracted 0.5 s later, so no digest should ever go. One of 1,441 mentions was sent, as the journal changed files. That was 1.0 s after its retraction was written, which was 0.5 s before it was due. The same happened with 1.3 million waiting and `--mention 500ms`, 0.4 s after the retraction.

### For the owner to decide
README.md or NOTES.md allows each of these. I saw each one, and each could hurt a user.
1. **Without `--await-caught-up`, a restart can break the spec's rules.** With a feeder that starts 1.5 s late, an overdue digest told of a retracted activity, and another went during new quiet hours. An old pace that was fed again released a digest two hours early. Should the option be the default?
2. **Even with it, an old setting can lift quiet hours.** Feed `no_quiet_hours`, `quiet_hours` and an activity. In the next run feed just the first again, and in a third just `caught_up`. The digest goes during the quiet hours. Should settings have ids?
3. **A real `no_quiet_hours` after a restart does nothing until `caught_up`,** if that person has chosen it before. With a feeder that never says it, their digest waits out hours that they've removed.
4. **A digest that's over 5 s overdue doesn't wait for a backlog.** I paused the worker for 7 s, as a suspended machine would, with 3,001 retractions coming. When it woke, it at once sent the activity that the last of them undid.
5. **A mention can wait far longer than `--mention`.** With `--mention 0s`, one waited 7 s behind six other people's reactions, and another 9 s for its recipient's retry, whose delay can grow to 15 minutes.
6. **A mention is dropped if a comment with its id came first.** It gets neither its line nor its shorter wait, and nothing is logged.
7. **A retraction that comes more than `--remember` before its activity is forgotten,** and the activity is sent.
8. **A digest comes twice** if its sender has delivered but not yet exited when quiet hours begin, its time runs out or the worker is killed.
9. **`--max-lines` doesn't bound a digest's size.** With 3,000 activities, titles of 5,000 bytes and a limit of 2, the sender got 25 KB, with a line of 5 KB. The ticket wanted it to fit in a push message.
10. **Direction marks count as control characters.** A Hebrew name that begins with U+200F is shown with `�` before it. A tab in a title becomes `�` too.

### What else I tried, and found no bug in
- **Lines and ids:** 2,099 digests matched a model of my own, with drawn repeats, receipts, retractions, dead feeders and restarts, and a limit that changed from run to run. Some names and titles looked like the closing line.
- **Options and input:** the edges and odd spellings of `--max-lines`, huge and tiny waits, bad paces, emoji, lone surrogates, a byte-order mark, CR LF, deep or repeated members, and the worker's output as its input.
- **Times:** a gap across a restart with `--remember 0s`, and a set time inside quiet hours. Quiet hours and set times agreed with Python's in 585 of 598 zones. The other 13 are in Canada, Cuba, Morocco and Western Sahara. The built-in rules are newer than those that I compared with, and I couldn't tell which are right.
- **Senders:** ones that are slow, fail among good ones, ignore SIGTERM, leave a child, don't read or are missing, and SIGTERM or SIGKILL of the worker while one runs.
- **The folder:** a second worker, a link to it, and moving it while in use. A journal that's removed, emptied or has a flipped bit is refused. One that's cut in half loses the later events, with a warning and exit code 0.
- **Size:** a 100 MB title, a 1.2 GB folder, a receipt of 500,000 ids, 1,440 set times and 300,000 settings each took under 30 s. So did digests for 20,000 people.

I didn't try setting the clock, a real change of daylight saving time, a power cut or the hourly forgetting.

## 2027-01-07, a second review, at 13b0054

I looked where the first review didn't, mostly by tracing the built worker and answering its clock calls with a made-up time. The machine's own clock was never set. The bugs are worst first.

### Bug 1: a restart takes minutes once the worker has been up for some weeks
**Input.** Give 1,000,000 people `quiet_hours`. Leave the worker up with its default options, and feed it 40 comments for 5 of them each hour. Then restart it with `--mention 0s --await-caught-up`, and feed it a mention and `caught_up`.

**Right answer.** The mention goes after about as long as it takes to load that much. A folder that got the same settings and as many comments and digests within minutes opened in 16 s.

**What it did.** Nobody got anything for over three minutes, and nothing was logged. The next restart was just as slow.

| Days up, by the made-up clock | 0 | 30 | 60 | 90 |
|-|-|-|-|-|
| Real seconds until the mention went | 13 | 66 | 138 | 199 |

With 300,000 people and no activity at all, 90 days took a restart from 4 s to 63 s. Short runs show it too, on a small scale and with the real clock. This bash script takes five minutes. Its last run took 0.88 s and its first 0.16 s, though nothing was added between them.

```sh
seq 20000 | sed 's/.*/{"type":"quiet_hours","person":"p&","from":"22:00","until":"07:00","zone":"UTC"}/' |
  "$PROGRAM" --state s --sender cat
run() { echo '{"type":"caught_up"}' | "$PROGRAM" --state s --sender cat; }
time run; for _ in $(seq 600); do run; done; time run
```

### Bug 2: a busy worker lets a digest into quiet hours, and repeats one that was delivered before them
**Input.** Run this in an empty folder. It takes a minute, by the real clock. Bob's sender needs 1 s, and starts 0.5 s before his quiet hours. Ann's large digest is due just after it has started.

```sh
printf '#!/bin/sh\nto=$(cut -c8-10); sleep 1; date -u +"sent to $to at %%T.%%3N"\n' > send; chmod +x send
t=$(($(date +%s) + 40)); at() { date -u -d "@$((t + $1)).$2" +%T.%3N; }
quiet=$(at 1 0); echo "quiet from $quiet"
{ echo '{"type":"pace","person":"bob","zone":"UTC","at":["'$(at 0 5)'"]}'
  echo '{"type":"pace","person":"ann","zone":"UTC","at":["'$(at 0 8)'"]}'
  echo '{"type":"quiet_hours","person":"bob","zone":"UTC","from":"'$quiet'","until":"'$(at 9 0)'"}'
  echo '{"type":"comment","id":"c","to":"bob","actor":"cy","post":"q"}'
  seq 3000000 | sed 's/.*/{"type":"reaction","id":"&","to":"ann","actor":"u&","post":"p"}/'
} | "$PROGRAM" --state s --sender ./send
```

**Right answer.** Bob's sender is killed when his quiet hours begin, and he gets one digest after them (SPEC.md, and rule 1 of NOTES.md). With `quiet=$(at 2 0)`, it exits with 0 half a second before they begin, so he gets just that digest (rule 6).

**What it did.** It delivered to Bob 0.5 s into his quiet hours, and again after them. With `quiet=$(at 2 0)`, it logged `the sender for bob was stopped` of a sender that had already succeeded, and he got the digest twice. Each happened both times that I ran it, and the first also with 2,000,000 reactions. The first was right with 1,000,000, and both were with 1,000.

### Bug 3: the hourly forgetting stops after the clock is set back
**Input.** Start with `--remember 1h`, and set the clock back a day. Two minutes later feed `{"type":"retraction","id":"1"}`, and five hours after that a comment with that id.

**Right answer.** The comment is sent, as it is when the clock is left alone. NOTES.md says that old ids are forgotten "after each hour of running", and that an activity then counts as new.

**What it did.** It dropped the comment, and logged nothing. It did the same with the default `--remember`, a step back of 30 days and a comment 9 days later. The harm is small, unless ids are used again or memory is short.

### For the owner to decide
README.md or NOTES.md allows each of these, or doesn't cover it. I saw each one.

11. **A clock that's wrong for a moment ends every pace's wait.** I restarted the worker with `--await-caught-up` and the clock in 2020, and put the clock right 10 s later, before `caught_up`. A digest with a gap of 168h went 19 minutes after the last one, and a Monday digest went on a Thursday. Should a large step back be treated as a fault?
12. **A clock that jumps 8 days ahead and back wipes the remembered ids.** An activity that was delivered 12 minutes earlier was sent again when it was fed again.
13. **Forgetting can end the quiet hours that were kept from a restart.** With `--remember 3h`, feed `no_quiet_hours` at 20:00, hours of 22:00 to 07:00 at 20:01, and a comment at 22:01. Restart at 22:15 without `--await-caught-up`, with a feeder that dies after repeating the first event. The digest went at 23:15. README.md says that an old setting doesn't lift quiet hours, but NOTES.md allows this.
14. **A sender isn't stopped for quiet hours while the worker is paused,** as by Ctrl-Z. Nor is it stopped for hours that are fed after SIGTERM. It delivered during them in both cases.
15. **A sender that's missing for a moment, as in a deploy, ends the worker with 3.** That cuts off the other senders, so one that had delivered but not yet exited was repeated in the next run.
16. **A worker that's stopped by a signal more often than hourly never forgets.** After seven runs of 50 minutes with `--remember 1h`, it still dropped an activity that was retracted in the first.

### What else I tried, and found no bug in
- **Daylight saving:** 2,380 digests matched a model of my own in their ids, and to 0.1 s in their times. The 150 drawn runs had quiet hours, gaps and set times close to a change of the clocks, with kills, restarts and snapshots. They drew from 18 dates in 12 zones, with changes of 30 minutes, of 2 hours, at midnight and in 2041, a leap day and January 2038.
- **Setting the clock:** back during a wait or a retry, back into and out of quiet hours, and forward into them while a sender runs.
- **Forgetting:** just before and after 168h, and while a pace holds activity for longer than `--remember`.
- **The disk:** 516 runs with a kill, a full disk or an I/O error at a chosen write, sync or truncation, including those of a snapshot. Each folder opened again, and feeding the events again lost nothing and sent nothing that was retracted.
- **Older folders:** those of five earlier builds, with and without a snapshot, gave the right digest at the right time.
- **Running it:** 2,000 jobs, more jobs than open files, SIGTERM in a flood of input, a pause that outlasts `--timeout`, a closed input or output, and the sender's environment. Also Unicode line separators in names, and odd times and zones.

I didn't try a real power cut, or settle the 13 zones that the first review left open.
