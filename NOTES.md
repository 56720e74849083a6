# Notes

## Open questions
None.

## Rules that must always hold
1. The numbers of matches only go up, even from one lock to the next and whatever I tell it to expect, withdraw or give as a reading or a time, and the number of the next beat with no lead never falls. That takes me to give no time that's earlier than a question I've asked. With a lead it may fall, and asking never changes the tracker.
2. A beat that I missed still uses up its number.
3. No beat gets two events.
4. While there's a lock, an event outside the window never moves a prediction.
5. Too many misses in a row always end the lock, even if no event ever comes again, and however many strays come meanwhile.
6. The period is always in the range that I gave. While I expect a period, it's also in the band: that period plus or minus my tolerance, ends included.
7. A real rhythm is found and followed, however often it bounces, if each burst is over within a third of my range's shortest period. With the default settings noise isn't taken for one, except noise whose gaps are spread evenly, or are otherwise more regular than chance. A pulse that has a steady echo from the start may be taken for a faster rhythm, if my range allows one. While I expect a period, noise passes for a rhythm more often, and a wrong expectation may lock on to some of the beats.
8. A tempo that sways gently keeps its lock and its count with the default settings, whether it sways from the start or after a long steady stretch. Gently includes 3% either way over 32 beats, with jitter whose standard deviation is up to 2% of a period.
9. On a steady rhythm, nudges get gentler, and predictions are nearer the true beats than the events are.
10. Skipping beats never costs me the lock or the count, unless I miss too many in a row. While the events fit the lock, the gaps are missed beats, however long that lasts and whatever other period in my range would fit. An odd stray among them doesn't change that. One in a window may take that beat, but exact events keep the lock and the count after 12 or more beats in a row, if the window is at least four ticks. Rounding to ticks costs an exact rhythm no match when it skips up to six beats at a time after 12 in a row. Both take up to 30 if the lock has had events that weren't exact. The rule stops at the first very long gap, at a gap straight after a lock on three events, and at heavy jitter, since the window doesn't widen while coasting.
11. A lock still gives way when repeated strays show a new pace, or when its rhythm turns to noise. A pace that's nearly doubled, or faster, may pass for offbeats for good. A new pace or phase that never lands in a window ends a lock only by its misses, since rule 4 comes first.
12. Offbeats that are outside every window never cost me a lock or its count while two beats in three still get their event on time. They're strays, however many and however regular they are. With more rests than that, the lock may give way.
13. Telling it a period ends the latest lock at once if that lock's period is outside the band. Otherwise it changes no prediction, status or measurement, and withdrawing never does. Neither forgets an event. A period outside my range is refused, and changes nothing.
14. A reading of my counter changes only numbers and counts of missed beats. It never changes whether an event fails, acquires or is matched, or any error, predicted time, window, status or measurement. Wherever it isn't used, the event is answered just as if it had none.

## Other rules
- The first lock numbers its beats from 0, at the oldest event that fits it, unless it takes a reading.
- Between locks, the silence is counted at the old pace and the new lock's own events at the new pace. If the oldest of those was matched by the old lock, they're counted from that match's number. The count never goes back on a number that was matched, or predicted while coasting.
- A lock that's restarted, or ended by a band, has coasted until the next event, or until the time that the call gave if that's earlier. A time before the latest event counts as that event's. The time changes nothing else, and nothing at all if the lock had already been ended.
- Any event may come with a reading, from 0 to 10^18. An event that acquires a lock, in any way, takes its reading as its number, and later matches, predictions and locks count on from that. The beats missed are the numbers skipped since the previous match, or none for a first lock. Any other event's reading is ignored, and isn't remembered.
- A reading is also ignored if it's too low. It has to be above the previous match's number, and above each beat that the old lock missed while coasting, of which there are at most `max_misses`. It may be below the tracker's own count.
- A second event in a beat's window is a stray, even if it's nearer than the first.
- Two events may have the same time.
- An event is taken to be in the middle of its tick.
- Matches are exact if one period in the range puts each within a tick of where the first of them says. After six such in a row, no nudge takes the period further from those that do, and each beat is moved into its event's tick. Each time that such a run ends, the lock's next needs twice as many, up to 30.
- Once such a run has skipped a beat, it outlasts one match that doesn't fit, but not two running. That match moves its beat by at most half the window.
- A question about a time before the latest match is answered from the present lock.
- While coasting, the period and the window stay as they were at the latest match.
- A match ends its lock if errors have lately averaged over 45% of the window, as random events would.
- A match also ends its lock if 16 matches have followed a miss since the lock last ran smoothly, its credit has run out, there's been a stray since the match before, and repeated strays show a new pace. That takes another period in the range that fits the recent events, gains or loses more than a window on the lock over them, explains half as many again as the lock matched, and is a rhythm in the strays alone.
- A lock runs smoothly when its credit is full, or when it matches two beats running, or six if most of the events since it last did so are strays.
- A lock's credit is from 0 to 18, and starts full. A beat whose event is on time earns 3, and any other beat costs 4. It has run out if a match leaves 3 or less.
- A new lock can't start within half the old period of the old lock's last match.
- The search looks at the latest 32 events, including a lost lock's strays. It needs two of them to be at most 8 beats apart, no more than `max_misses` misses in a row, and jitter of at most half the window.
- The search ignores an event that follows another by less than half the shortest period's window, so a bouncing switch counts once. That goes by my range, whatever I expect. Such a bounce never starts a lock, even by waking.
- A burst starts at an event that's more than a third of my range's shortest period after the one before. If there's an extra event for every two bursts, the latest 32 bursts are also searched as if each were one event, both for a lock and for a new pace. A burst is a stray if none of it was matched.
- A rhythm that only the bursts show needs twice the evidence to start a lock. If they show one better than the events do, the ordinary search only locks on a burst's first event.
- An expectation stands until I replace or withdraw it, and meanwhile its band stands in for my range in searching, following and giving way.
- While I expect a period, three unmatched events in a row start a lock, if each gap is a whole number of those periods, give or take half a window, and skips at most `max_misses` beats. A restart or any match breaks the row, even a match of a bounce. The ordinary search wins a tie.
- A lock on three events starts on the line that fits them best, with its period kept in the band.
- While I expect a period, a lock that ended only by its misses is woken by the first event since its last match, bounces aside, if that's in one of its windows. A restart, or a band that leaves out its period, rules that out for good. Waking wins a tie with the ordinary search.
- A woken lock keeps the measured period and jitter. Its confidence starts low, since its phase rests on one event, and nothing that counted against the old lock counts against it.
