# Reviews

## 2027-01-07, at 4c79cc0

### Bug: a digest can tell of what was retracted or read a second before it was composed
It happens when the worker holds a lot, even with `--await-caught-up`, after `caught_up` and with no backlog.

**Input.** Run this in an empty folder, with `$PROGRAM` as the built worker. Bob's digest waits for the only job, and his mention is retracted just after Ann's digest has gone.

```sh
printf '#!/bin/sh\ndate +%%T.%%3N; cut -c1-70; touch sent\n' > send; chmod +x send
{ seq 2000000 | sed 's/.*/{"type":"reaction","id":"&","to":"ann","actor":"u&","post":"p"}/'
  echo '{"type":"mention","id":"m","to":"bob","actor":"cy","post":"q"}'
  echo '{"type":"caught_up"}'
  until [ -e sent ]; do sleep 0.01; done; sleep 0.1
  echo '{"type":"retraction","id":"m"}'; date +'retracted at %T.%3N' >&2; sleep 5
} | "$PROGRAM" --state s --sender ./send --await-caught-up --jobs 1 --settle 0s
```

**Right answer.** Bob gets nothing. The retraction was in the worker's input before his digest was composed, and SPEC.md and rule 2 of NOTES.md say that a digest leaves that out.

**What it did.** It sent Bob `cy mentioned you in q` 0.4 s after the retraction, gave no warning, and exited with 0. It did so each time, and also with a `read` receipt in place of the retraction, or with 1,000,000 reactions. With 200,000, Bob's digest had gone before the retraction was written.

**It needs no large digest, and no wait for a job.** I ran it with `--await-caught-up --settle 1h --longest 1h --mention 1s`, and 2.9 million reactions waiting for 100,000 people. A trickle of more reactions went on, with a mention every 40 ms that was retracted 0.5 s later, so no digest should ever go. One of 1,441 mentions was sent, as the journal changed files. That was 1.0 s after its retraction was written, which was 0.5 s before it was due. The same happened with 1.3 million waiting and `--mention 500ms`, 0.4 s after the retraction.

### For the owner to decide
README.md or NOTES.md allows each of these. I saw each one, and each could hurt a user.
1. **Without `--await-caught-up`, a restart can break the spec's rules.** With a feeder that starts 1.5 s late, an overdue digest told of a retracted activity, and another went during new quiet hours. An old pace that was fed again released a digest two hours early. Should the option be the default?
2. **Even with it, an old setting can lift quiet hours.** Feed `no_quiet_hours`, `quiet_hours` and an activity. In the next run feed just the first again, and in a third just `caught_up`. The digest goes during the quiet hours. Should settings have ids?
3. **A real `no_quiet_hours` after a restart does nothing until `caught_up`,** if that person has chosen it before. With a feeder that never says it, their digest waits out hours that they've removed.
4. **A digest that's over 5 s overdue doesn't wait for a backlog.** I paused the worker for 7 s, as a suspended machine would, with 3,001 retractions coming. When it woke, it at once sent the activity that the last of them undid.
5. **A mention can wait far longer than `--mention`.** With `--mention 0s`, one waited 7 s behind six other people's reactions, and another 9 s for its recipient's retry, whose delay can grow to 15 minutes.
6. **A mention is dropped if a comment with its id came first.** It gets neither its line nor its shorter wait, and nothing is logged.
7. **A retraction that comes more than `--remember` before its activity is forgotten,** and the activity is sent.
8. **A digest comes twice** if its sender has delivered but not yet exited when quiet hours begin, its time runs out or the worker is killed.
9. **`--max-lines` doesn't bound a digest's size.** With 3,000 activities, titles of 5,000 bytes and a limit of 2, the sender got 25 KB, with a line of 5 KB. The ticket wanted it to fit in a push message.
10. **Direction marks count as control characters.** A Hebrew name that begins with U+200F is shown with `�` before it. A tab in a title becomes `�` too.

### What else I tried, and found no bug in
- **Lines and ids:** 2,099 digests matched a model of my own, with drawn repeats, receipts, retractions, dead feeders and restarts, and a limit that changed from run to run. Some names and titles looked like the closing line.
- **Options and input:** the edges and odd spellings of `--max-lines`, huge and tiny waits, bad paces, emoji, lone surrogates, a byte-order mark, CR LF, deep or repeated members, and the worker's output as its input.
- **Times:** a gap across a restart with `--remember 0s`, and a set time inside quiet hours. Quiet hours and set times agreed with Python's in 585 of 598 zones. The other 13 are in Canada, Cuba, Morocco and Western Sahara. The built-in rules are newer than those that I compared with, and I couldn't tell which are right.
- **Senders:** ones that are slow, fail among good ones, ignore SIGTERM, leave a child, don't read or are missing, and SIGTERM or SIGKILL of the worker while one runs.
- **The folder:** a second worker, a link to it, and moving it while in use. A journal that's removed, emptied or has a flipped bit is refused. One that's cut in half loses the later events, with a warning and exit code 0.
- **Size:** a 100 MB title, a 1.2 GB folder, a receipt of 500,000 ids, 1,440 set times and 300,000 settings each took under 30 s. So did digests for 20,000 people.

I didn't try setting the clock, a real change of daylight saving time, a power cut or the hourly forgetting.
