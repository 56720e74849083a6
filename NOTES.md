# Notes

README.md explains the words that these rules use. "I" am the caller.

## Open questions
None.

## Rules that must always hold
1. The numbers of matches only go up, so no beat gets two events. That holds from one lock to the next, whatever I tell it to expect, withdraw, or give as a reading or a time.
2. A beat that I missed still uses up its number.
3. With no lead, the number of the next beat never falls, so long as I give no time that's earlier than a question I've asked. With a lead it may fall. Asking never changes the tracker.
4. While there's a lock, an event outside the window never moves a prediction.
5. Too many misses in a row always end the lock, even if no event ever comes again, and however many strays come meanwhile.
6. The period is always in the range that I gave. While I expect a period, it's also in the band.
7. A real rhythm is found and followed, however often it bounces, if each burst is over within a third of my range's shortest period. With the default settings noise isn't taken for one, unless its intervals are spread evenly, or are otherwise more regular than chance. A pulse that has a steady echo from the start may be taken for a faster rhythm, if my range allows one. While I expect a period, noise passes for a rhythm more often, and a wrong expectation may lock on to some of the beats.
8. A tempo that sways gently keeps its lock and its count with the default settings, whether it sways from the start or after a long steady stretch. Gently includes 3% either way over 32 beats, with jitter whose standard deviation is up to 2% of a period.
9. On a steady rhythm, nudges get gentler, and predictions are nearer the true beats than the events are.
10. Skipping beats never costs me the lock or the count, unless I miss too many in a row. While the events fit the lock, the gaps are missed beats, however long that lasts and whatever other period in my range would fit. An odd stray among them doesn't change that.
    - After 12 or more exact events in a row, rounding to ticks costs no match when up to six beats are skipped at a time.
    - A stray in a window may then take that beat, but the lock and the count are kept, if the window is at least four ticks.
    - Both take up to 30 exact events if the lock has had some that weren't exact.
    - The rule stops at the first very long gap, at a gap straight after a lock on three events, and at heavy jitter, since the window doesn't widen while coasting.
11. A lock gives way when repeated strays show a new pace, or when its rhythm turns to noise. A pace that's nearly doubled, or faster, may pass for offbeats for good. A new pace or phase that never lands in a window ends a lock only by its misses, since rule 4 comes first.
12. Offbeats that are outside every window never cost me a lock or its count while two beats in three still get their event on time. They're strays, however many and however regular they are. With more misses than that, the lock may give way.
13. Telling it a period ends the latest lock at once if that lock's period is outside the band. Otherwise it changes no prediction, status or measurement, and withdrawing never does. Neither forgets an event. A period outside my range is refused, and changes nothing.
14. A reading of my counter changes only numbers and counts of missed beats. It never changes whether an event fails, acquires or is matched, or any error, predicted time, window, status or measurement. Wherever it isn't used, the event is answered just as if it had none.

## Other rules
These are the ones that neither SPEC.md nor README.md gives.

**Times and numbers**
- Two events may have the same time, and each is taken to be in the middle of its tick.
- A question about a time before the latest match is answered from the present lock.
- The first lock numbers its beats from 0, at the oldest event that fits it, unless it takes a reading.
- Between locks, the silence is counted at the old pace and the new lock's own events at the new pace. If the oldest of those was matched by the old lock, they're counted from that match's number.
- A restart or a telling makes no use of its time if it ends no lock, or if a match or an earlier call had already ended the lock.

**Searching**
- The search looks at the latest 32 events, including a lost lock's strays. It needs two of them to be at most 8 beats apart, no more than `max_misses` misses in a row, and jitter of at most half the window.
- The search ignores a bounce, so a bounce never starts a lock. What counts as one goes by my range, whatever I expect.
- A burst starts at an event that's more than a third of my range's shortest period after the one before. If there's an extra event for every two bursts, the latest 32 bursts are also searched as if each were one event, both for a lock and for a new pace. A burst is a stray if none of it was matched.
- A rhythm that only the bursts show needs twice the evidence to start a lock. If they show one better than the events do, the ordinary search only locks on a burst's first event.

**Three events and waking**
- Any match breaks a row of three events, even a match of a bounce. A lock on three events starts on the line that fits them best, with its period kept in the band.
- Waking wins a tie with the ordinary search. A woken lock keeps the measured jitter, its confidence starts low, and nothing that counted against the old lock counts against it.

**Exact events**
- Matches are exact if one period in the range puts each within a tick of where the first of them says. After six such in a row, no nudge takes the period further from those that do, and each beat is moved into its event's tick. Each time that such a run ends, the lock's next needs twice as many, up to 30.
- Once such a run has skipped a beat, it outlasts one match that doesn't fit, but not two running. That match moves its beat by at most half the window.

**Giving way**
- A match ends its lock if errors have lately averaged over 45% of the window, as random events would.
- A match also ends its lock if 16 matches have followed a miss since the lock last ran smoothly, its credit has run out, there's been a stray since the match before, and repeated strays show a new pace. That takes another period in the range that fits the recent events, gains or loses more than a window on the lock over them, explains half as many again as the lock matched, and is a rhythm in the strays alone.
- A lock runs smoothly when its credit is full, or when it matches two beats running, or six if most of the events since it last did so are strays.
- A lock's credit is from 0 to 18, and starts full. A beat whose event is on time earns 3, and any other beat costs 4. It has run out if a match leaves 3 or less.
