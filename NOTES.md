# Notes

## Open questions
None.

## Rules that must always hold
1. The numbers of matches only go up, even from one lock to the next, and the number of the next beat with no lead never falls. With a lead it may, and asking never changes the tracker.
2. A beat that I missed still uses up its number.
3. No beat gets two events.
4. While there's a lock, an event outside the window never moves a prediction.
5. Too many misses in a row always end the lock, even if no event ever comes again, and however many strays come meanwhile.
6. The period is always in the range that I gave.
7. A real rhythm is found and followed, and with the default settings noise isn't taken for one. A pulse that has a steady echo from the start may be taken for a faster rhythm, if my range allows one.
8. A tempo that sways gently keeps its lock and its count with the default settings, whether it sways from the start or after a long steady stretch. Gently includes 3% either way over 32 beats, with each tap within about 4% of a period of its beat.
9. On a steady rhythm, nudges get gentler, and predictions are nearer the true beats than the events are.
10. Skipping beats never costs me the lock or the count, unless I miss too many in a row. While the events fit the lock, the gaps are missed beats, however long that lasts and whatever other period in my range would fit. An odd stray among them doesn't change that. This stops at the first very long gap, and at heavy jitter, since the window doesn't widen while coasting.
11. A lock still gives way when repeated strays show a new pace, or when its rhythm turns to noise. A pace that's nearly doubled, or faster, may pass for offbeats for good. A new pace or phase that never lands in a window ends a lock only by its misses, since rule 4 comes first.
12. Offbeats never cost me a lock or its count while two beats in three still get their event on time. They're strays, however many and however regular they are. With more rests than that, the lock may give way.

## Other rules
- The first lock numbers its beats from 0, at the oldest event that fits it.
- Between locks, the silence is counted at the old pace and the new lock's own events at the new pace. The count never goes back on a number that was matched, or predicted while coasting. A lock that's restarted is taken to have coasted until the next event.
- A second event in a beat's window is a stray, even if it's nearer than the first.
- Two events may have the same time.
- An event is taken to be in the middle of its tick.
- A question about a time before the latest match is answered from the present lock.
- While coasting, the period and the window stay as they were at the latest match.
- A match ends its lock if errors have lately averaged over 45% of the window, as random events would.
- A match also ends its lock if 16 matches have followed a miss since the lock last ran smoothly, its credit has run out, there's been a stray since the match before, and repeated strays show a new pace. That takes another period in the range that fits the recent events, gains or loses more than a window on the lock over them, explains half as many again as the lock matched, and is a rhythm in the strays alone.
- A lock runs smoothly when its credit is full, or when it matches two beats running, or six if most of the events since it last did so are strays.
- A lock's credit is from 0 to 18, and starts full. A beat whose event is on time earns 3, and any other beat costs 4. It has run out if a match leaves 3 or less.
- A new lock can't start within half the old period of the old lock's last match.
- The search looks at the latest 32 events, including a lost lock's strays. It needs two of them to be at most 8 beats apart, no more than `max_misses` misses in a row, and jitter of at most half the window.
- The search ignores an event that follows another by less than half the shortest period's window, so a bouncing switch counts once.
