# Notes

## Rules that must always hold
1. Nothing is sent to me during my quiet hours, not even a mention, however busy the worker is. New quiet hours count from when the worker has read and saved them.
2. A digest never tells me of something that I had read, or that was retracted, before it was composed, however busy the worker is. Once it has caught up, a flood is the only exception.
3. I never get an empty digest.
4. A count is of distinct people, however many times each one acted.
5. My digest is held while activity goes on, but no longer than the longest wait, or the shorter one if I was mentioned. My pace or `--gap` comes before that, even across restarts, and holds it for just as long as it says. Only a mention that I let through gets ahead of it. Rules 1 and 7 come before this one.
6. I hear of everything else, in its own line or the closing one, and only once, unless a sender failed or was cut off, or the worker went down before it had recorded a delivery. A repeated digest is better than a lost one, but a sender that's seen to succeed isn't run again, however late that's seen.
7. With `--await-caught-up`, nothing is sent until the feeder has said, in this run, that it has caught up. Waiting for that loses nothing, even if the feeder or the worker dies.
8. Once the worker has noticed that the clock went back, nothing waits longer than it would if it had just arrived.
9. No digest has more lines than `--max-lines`, which changes nothing but its lines.
10. How long a restart takes depends on what the worker holds, and not on how long it has run.

## Other rules
These are the ones that neither SPEC.md nor README.md gives.

### Events
- Blank lines and unknown members are ignored. A bad line is logged with its number.
- An activity with the same id and recipient as an earlier one is a repeat, and is ignored even if the rest differs. So a comment that mentions its recipient should come as a mention.
- Whoever writes the events chooses the recipients. The worker doesn't filter out a person's own activity.
- Quiet hours include `from` but not `until`, and the two must differ. They follow the zone's clocks through daylight saving time. The zones' rules are built in, so a change in the law needs a build with a newer Stet.
- In a pace, a member that's null counts as left out. A `zone` beside a `gap` has to be a known one, and has no effect.

### Lines
- The lines of each kind are in order of arrival. A line takes its name and title from its earliest activity.
- In a name or a title, direction marks go first. Then a whole run of tabs, carriage returns and line feeds is one space, or nothing at either end, and only then is it judged blank. Any other control character is replaced by `�`, as all of those are in an id, so that nothing can forge a line. This also goes for activity that an earlier build saved.

### Timing
- Waits count from an activity's arrival, by the wall clock, and go on while the worker is down. Activity that's been read or retracted no longer counts toward the longest wait or a mention's, but its arrival still counts toward settling.
- The worker notices within a minute if the clock is set, either way. An arrival or a delivery that it has moved back from the future keeps its new time through a restart. Other arrivals keep their times, and the order of lines and ids stays.
- A gap counts from when the worker recorded my last delivery. A sender whose success was lost in a crash starts none, so that digest is repeated at once.
- A set time counts even if I chose it after the activity arrived, and belongs to the day that it was set for.
- Settling doesn't let a mention through my pace any sooner.
- A digest that's due waits while there's a backlog, until that has lasted for 5 seconds of reading and is a flood. It then goes, after one more read.
  - There's a backlog after 4 KB has come at once, until a smaller piece comes or the input pauses for a second. There's also one while events that bear on the next digest come faster than they can be saved.
  - For 5 seconds after a restart with digests waiting, any input is a backlog until it pauses for a second. Each old activity that's fed again starts those 5 seconds afresh, until a new one comes. `caught_up` ends this.
  - A digest's 5 seconds count from when the worker was to look at that person's inbox, or from `caught_up` if it was overdue while that was awaited. They include saving the events and waiting for more, but no other work. No one step counts for more than 0.1 s, so nor does a pause.

### Senders
- A sender that's stopped for quiet hours is killed, and counts as failed. So does one that isn't started because they began while its digest was being composed.
- What arrives while my sender runs goes in my next digest.
- A failed digest is composed afresh after 10 seconds, which doubles with each failure, and the worker never gives up. A restart tries at once, and begins the queue for a free job afresh.

### Forgetting and restarts
- An id is remembered for `--remember` after it last came in an event or was sent, and an activity that arrives once it's forgotten counts as new. Hours of running are counted however the clock is set. An id whose time lies in the future counts from the next forgetting.
- Past settings of quiet hours are remembered for `--remember` too, and keep their times. An older one that's fed again counts as a change of mind. A pace is never forgotten.
- The quiet hours that are kept from a restart also end once my earlier settings have come again up to the last, or I get a setting that can't be one of them, or new activity. Those that were fed again after an earlier restart count as earlier settings too. Neither `pace` nor `no_pace` ends them.
- The worker takes a snapshot after every 8 passes over all the inboxes. A forgetting is one, and so are a restart with digests waiting, a run's first `caught_up` and a clock that's set back.
- Only one worker can use a state folder at a time.
