# Notes

## Rules that must always hold
1. Nothing is sent to me during my quiet hours, not even a mention, however busy the worker is. New quiet hours count from when the worker has read and saved them.
2. A digest never tells me of something that I had read, or that was retracted, before it was composed, however busy the worker is. Once it has caught up, a flood is the only exception.
3. I never get an empty digest.
4. A count is of distinct people, however many times each one acted.
5. My digest is held while activity goes on, but no longer than the longest wait, or the shorter one if I was mentioned. A pace or `--gap` comes before this.
6. I hear of everything else, in its own line or the closing one, and only once, unless a sender failed or was cut off, or the worker went down before it had recorded a delivery. A repeated digest is better than a lost one, but a sender that's seen to succeed isn't run again, however late that's seen.
7. With `--await-caught-up`, nothing is sent until the feeder has said, in this run, that it has caught up. That comes before rule 5.
8. Waiting for the feeder loses nothing, even if the feeder or the worker dies.
9. Once the worker has noticed that the clock went back, nothing waits longer than it would if it had just arrived.
10. Only a mention that I let through gets ahead of my pace. No other digest is composed before my gap has passed or a set time has come for it, even across restarts.
11. A pace loses nothing, and holds nothing back for longer than it says. Rules 1 and 7 come before this.
12. With no pace and no `--gap`, only the three waits decide when my digest is due.
13. No digest has more lines than `--max-lines`.
14. The limit changes only a digest's lines. I get my digests at the same times, and with the same `ids`, as I would without it.
15. With no limit, or a digest that fits, I get every line in full.
16. How long a restart takes depends on what the worker holds, and not on how long it has run.

## Other rules
- A digest has a line for each kind of activity on each post: mentions, then comments, then reactions, each in order of arrival. A line takes its name and title from its earliest activity.
- A digest that's over the limit keeps its first lines, and one closing line stands for the rest. That counts the people and posts of the left-out activity by their ids, each once, even if a kept line has them too.
- The limit isn't saved. A digest has that of the run which composes it, even if an earlier run tried to send it.
- A name or a title loses its direction marks. Then each run of tabs, carriage returns and line feeds is one space, or nothing at either end. If that leaves it blank, the id is shown. Any other control character is replaced by `�`, as all of those are in an id, so that nothing can forge a line. This also goes for activity that an earlier build saved.
- An activity with the same id and recipient as an earlier one is a repeat, and is ignored even if the rest differs. So a comment that mentions its recipient should come as a mention.
- Whoever writes the events chooses the recipients. The worker doesn't filter out a person's own activity.
- A receipt names activities by their ids. There's none for a whole post.
- A receipt or a retraction may come before its activity. An id is remembered for `--remember` after it last came in an event or was sent. Older ones are forgotten after each hour of running, however the clock is set, and at the end of the input. An activity that arrives after that counts as new. With `--await-caught-up`, nothing is forgotten before `caught_up`.
- An id whose time lies in the future counts from the next forgetting. A past setting keeps its time.
- Settings have no ids, so after a restart one that I've made before may be a repeat. Rule 1 then comes before rule 5: a digest from before the restart also waits out the quiet hours that I had then. That ends at `caught_up`, or once my earlier settings have come again up to the last or are forgotten, or I get a setting that can't be one of them, or new activity. Those that were fed again after an earlier restart count as earlier settings too.
- At `caught_up`, my latest setting is the one that was fed last, in any run. So a feeding that was cut off among old events has to be taken up from there, or earlier, before the feeder says it.
- Past settings are remembered for `--remember` too. An older one that's fed again counts as a change of mind.
- Waits count from an activity's arrival, by the wall clock, and go on while the worker is down. If the clock is set, the worker notices within a minute.
- An arrival that lies in the future counts as having come when the worker notices that, whether it's running or starting, and keeps that time through a restart. Other arrivals keep their times, and the order of lines and ids stays. A retry is then at most its own delay away.
- Activity that's been read or retracted no longer counts toward the longest wait or a mention's, but its arrival still counts toward settling.
- A pace is a gap or set times. The one that was fed last is in force, for what's already waiting too, and is never forgotten. Anyone without one has `--gap`. Neither `pace` nor `no_pace` ends the quiet hours that are kept from a restart.
- A gap counts from when the worker recorded my last delivery. A sender that failed starts none, and nor does one whose success was lost in a crash, so that digest is repeated at once.
- My last delivery is remembered for at least 168 hours by the wall clock, which is the longest gap, whatever `--remember` is. One that lies in the future counts from when the worker notices that, like an arrival.
- With set times, a digest is due once one has come after the arrival of something that's still owed, even if I chose them later than that. A time comes when the zone's clocks first show it or jump past it, and belongs to the day that it was set for.
- Unless I hold mentions, one that's still owed gets through my pace after `--mention`, or `--longest` if that's shorter. Settling doesn't let it through sooner.
- In a pace, a member that's null counts as left out. A `zone` beside a `gap` has to be a known one, and has no effect.
- Quiet hours include `from` but not `until`, and the two must differ. They follow the zone's clocks through daylight saving time. The zones' rules are built in, so a change in the law needs a build with a newer Stet.
- A sender that's still running when its recipient's quiet hours begin is killed, and counts as failed. So does one that isn't started because they began while its digest was being composed.
- When every job is busy, people wait their turn, and a mention doesn't jump the queue. A restart begins that queue afresh.
- A person has one sender at a time. What arrives meanwhile goes in their next digest.
- A failed digest is composed afresh after 10 seconds. That doubles with each failure, up to 15 minutes, and the worker never gives up. A restart tries at once.
- A digest allows for every event that was waiting in the input before it was composed, so one that's due waits while a backlog is read. A flood is a backlog that lasts for 5 seconds of reading, counted from when the worker was to look at that person's inbox. The digest then goes, after one more read.
- Those seconds include saving the events, and waiting for more of a backlog. Other work doesn't count. No one step counts for more than 0.1 s, so nor does a pause.
- After 4 KB has come at once, there's a backlog until a smaller piece comes or the input pauses for a second. There's also one while events that bear on the next digest come faster than they can be saved. For 5 seconds after a restart with digests waiting, any input counts as a backlog until it pauses for a second. Each old activity that's fed again starts those 5 seconds afresh, until a new one comes. After `caught_up`, only a real backlog counts. With `--await-caught-up`, what's overdue by then gets its 5 seconds from then.
- Blank lines and unknown members are ignored. A bad line is logged with its number.
- The worker takes a snapshot after every 8 passes over all the inboxes. A forgetting is one, and so are a restart with digests waiting, a run's first `caught_up` and a clock that's set back.
- Only one worker can use a state folder at a time.
