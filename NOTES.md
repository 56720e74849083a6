# Notes

## Open questions
- Should rule 11 cover a pace that's nearly doubled? After a period of 500, a pace of 270 pulls the lock to 540, where every beat is matched and every other event is a stray for good. I've left that, since it can't be told from a rhythm with offbeats, and README.md says so. The same goes for three or more times the pace, if the range allows it.
- Should rule 11 cover a new pace or phase that never lands in a window? Such a lock only ends by its misses, so with `max_misses` at 5,000 every event is a stray for 5,000 beats. Ending it sooner would let strays change a prediction, against rule 4.
- Should rule 1 cover `next_beat` with a lead? Its number can fall by a nudge or a new lock, so a caller may be told of a beat twice. To prevent that, `next_beat` would have to change the tracker, and remember what it had said.
- How far should rule 10 go? The first gap of hundreds of beats can lose a jittery lock, as README.md shows, and at 5% jitter an event on every fourth beat usually loses it within 150 events. A window that widens while coasting would help with the first, and let in more strays.
- Should rule 7 hold for any `max_misses`? With 100 allowed, there's a false lock for up to 4% of the time on noise, or 25% with a window of 1%. With 6 it's under 0.3%. The search could ask for more evidence as the limit grows, and take longer to lock.
- Should a pulse with a steady echo be taken for a faster rhythm? With a range of 100 to 1,500, pulses 500 apart that echo 200 later lock at 100, with three beats in five missed. That fits every event, so I've left it, and a narrower range avoids it.

## Rules that must always hold
1. Beat numbers only go up, even from one lock to the next.
2. A beat that I missed still uses up its number.
3. No beat gets two events.
4. While there's a lock, an event outside the window never moves a prediction.
5. Too many misses in a row always end the lock, even if no event ever comes again, and however many strays come meanwhile.
6. The period is always in the range that I gave.
7. A real rhythm is found and followed, and noise isn't taken for one.
8. A tempo that sways gently keeps its lock and its count with the default settings, whether it sways from the start or after a long steady stretch. Gently includes 3% either way over 32 beats, with each tap within about 4% of a period of its beat.
9. On a steady rhythm, nudges get gentler, and predictions are nearer the true beats than the events are.
10. Skipping beats never costs me the lock or the count, unless I miss too many in a row. While the events fit the lock, the gaps are missed beats, however long that lasts and whatever other period in my range would fit. An odd stray among them doesn't change that.
11. A lock still gives way when repeated strays show a new pace, or when its rhythm turns to noise.
12. Offbeats never cost me a lock or its count while two beats in three still get their event on time. They're strays, however many and however regular they are. With more rests than that, the lock may give way.

## Other rules
- The first lock numbers its beats from 0, at the oldest event that fits it.
- Between locks, the silence is counted at the old pace and the new lock's own events at the new pace. The count never goes back on a number that was matched, or predicted while coasting. A lock that's restarted is taken to have coasted until the next event.
- A second event in a beat's window is a stray, even if it's nearer than the first.
- Two events may have the same time.
- An event is taken to be in the middle of its tick.
- A question about a time before the latest match is answered from the present lock.
- While coasting, the period and the window stay as they were at the latest match.
- A match ends its lock if errors have lately averaged over 45% of the window, as random events would.
- A match also ends its lock if 16 matches have followed a miss since the lock last ran smoothly, its credit has run out, there's been a stray since the match before, and repeated strays show a new pace. That takes another period in the range that fits the recent events, gains or loses more than a window on the lock over them, explains half as many again as the lock matched, and is a rhythm in the strays alone.
- A lock runs smoothly when its credit is full, or when it matches two beats running, or six if most of the events since it last did so are strays.
- A lock's credit is from 0 to 18, and starts full. A beat whose event is on time earns 3, and any other beat costs 4. It has run out if a match leaves 3 or less.
- A new lock can't start within half the old period of the old lock's last match.
- The search looks at the latest 32 events, including a lost lock's strays. It needs two of them to be at most 8 beats apart, no more than `max_misses` misses in a row, and jitter of at most half the window.
- The search ignores an event that follows another by less than half the shortest period's window, so a bouncing switch counts once.
