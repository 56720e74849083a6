# Reviews

## 2027-01-07, at 1c06dcb
I tried the package from a program that imported it. These showed no bug:
- 53 million drawn events, with settings, gaps and readings of every size, and with tellings and restarts. Nothing panicked, no number went back, and the jitter and confidence stayed in range.
- 100 million refreshes in Unix nanoseconds, exact and with jitter, which kept their lock and count.
- Finding exact and jittery rhythms across ranges, windows and limits on misses, and following a pace that changes a hundredfold at up to 1% a beat.
- Moving a run to either end of the clock, repeating the expectation on every event and adding random readings, which changed only numbers.
- A display that draws in bursts and idles for up to ten minutes. Every match had its reading as its number.

Changes of mode and bouncing pulses showed the two bugs below. Every run has the default window and misses.

### Bugs
**1. After a change to a much slower mode, a correct reading is ignored, and the frames get wrong numbers.**
- Input: the range is 4,000 to 42,000 µs, and it expects 4,167 with a tolerance of 100. For k from 0 to 40, there's an event at 4,167k with the reading 1,000 + k. Straight after the last, tell it 16,667 with a tolerance of 100. Then come 183,347 [1,041], 200,014 [1,042], 216,681 [1,043] and so on.
- Right answer: 216,681 acquires number 1,043 with none missed, since the ticket has an event that acquires take its reading. The counter never went back, and every refresh had an event. The telling ended the old lock at once, so it never coasted, and the last number that it predicted was 1,041.
- What it did: it acquired number 1,046 with 5 missed, and was still 3 ahead of the counter 10,000 frames later. `restart()` didn't put that right, though a second's idling did.
- Of the 110 changes among 24, 30, 48, 50, 60, 75, 90, 120, 144, 165 and 240 Hz, the 15 to a period about 3.2 times as long or more went wrong, by 2 to 9. They include 120 to 24 and 120 to 30.
- README.md and NOTES.md do say that such a lock "is taken to have coasted until the next event", and a test keeps that for a restart. But the ticket doesn't allow it, and the open question in NOTES.md only tells the owner of a counter that was reset. Rule 1 still has to hold for a caller who asks for the next beat late in the gap, and only then tells it.

**2. A steady pulse with three or more echoes from the start may never get a lock.**
- Input: a shaft whose range is 10,000 to 2,000,000 µs turns every 500,000, and its switch bounces three times, 1 ms apart. So there are events at 500,000k plus 0, 1,000, 2,000 and 3,000, for k from 0 to 999.
- Right answer: a lock at 500,000, with the extra pulses as strays. SPEC.md has it lock through stray pulses, and rule 7 has a real rhythm found. README.md only warns that an echo may pass for a faster rhythm, and offers a narrow range or an expectation as the cure.
- What it did: all 4,000 events gave `:searching`, even when it expected 500,000 with a tolerance of 10,000. With two bounces it locks on the eighth turn. With 2 ms of jitter and bounces 0.8 to 2 ms apart at random, 50 runs of 50 locked within 200 turns with two bounces, and none did with three or four.
- A narrow range doesn't help: with 360 to 700, events at 500k plus 0, 30, 60 and 90 got no lock in 1,000 beats. Nor did events 125 apart, with a range of 250 to 1,500 and 500 expected. Yet with four random strays a beat, 20 runs of 20 got a lock.

### For the owner to decide
- **A counter that's reset or pauses leaves the tracker ahead of it,** which is the open question in NOTES.md. With a range of 250 to 1,500 and 500 expected, give 500k [k] for k from 0 to 40, and restart. Of 30,000 [41], 30,500 [42] and 31,000 [43], the third acquires number 62.
- **Readings don't help with a change of mode that it isn't told of.** With the range of bug 1 and no period expected, 300 frames after a change from 60 to 50 Hz it's 16 ahead of the counter. From 120 to 60 Hz it's 300 ahead, and from 60 to 120 Hz it's 150 behind.
- **Without readings, a change to a much faster mode loses count,** though README.md does call that count an estimate. After beat 40 at 41,667, tell it 4,167. The fifth event at that pace acquires number 42, and not 45.
- **A wide range can lock on every other beat again and again.** With 4,000 to 42,000, let frames come two refreshes of 16,667 apart eight times and then one apart, over and over. 400 exact frames gave 44 locks and 305 strays, and ended at 33,334. With 14,000 to 20,000 it keeps count.
- **Sparse events from the start can get the wrong period for good, even in a narrow range.** With 14,000 to 20,000, exact frames that are by turns 6 and 7 refreshes of 16,667 apart lock at 19,702. Every later frame is matched, and refresh 12,993 is numbered 10,994.

### What's called proved
One sentence said too much. The claim on when a reading is taken goes by the tracker's own record of when the old lock stopped coasting. In a copy that didn't keep that record, all 95 claims were still proved, though a reading that README.md allows was ignored. A test caught it. README.md now says which part is only tested.

## 2027-01-07, at da1d72a
I looked where the review above didn't, mostly at skipped beats that meet another rule, and at jitter, strays and noise that aren't shaped as the tests draw them. The code hasn't changed, so that review's bugs still stand. From a program that added the package, these showed no bug:
- README.md's three examples, and its times for an event.
- A step of phase of every size inside the window, and larger jumps with 0 to 20 misses allowed.
- 100,000 refreshes at the edge of a band, just outside one, and with a tolerance of 0.
- Random restarts, tellings and withdrawals during jittery taps, which kept the count. Confidence never rose while coasting.
- One steady echo at 25 offsets, with a narrow range or an expectation, and gaps straight after waking.

### Bugs
Unless a run says otherwise, times are in milliseconds, the range is 250 to 1,500 with the default window and misses, and no period is expected.

**1. On a millisecond clock, an exact display that skips refreshes loses its lock and its count.**
- Input: the range is 7 to 42. Refresh k of a 119.88 Hz display is at 1,001k / 120, rounded down. There's an event for each k from 0 to 299, and then for every sixth, from 305 to 2,099.
- Right answer: one lock, with the last event numbered 2,099. Five misses in a row are allowed, so rule 10 keeps the lock and the count. README.md says that rounding to ticks costs an exact rhythm no match, even if the window is one tick.
- What it did: refresh 761 had an error of one tick, and the period went from 8.33 to 8.59. Refresh 767, at 6,398, was a stray. Refresh 773 acquired number 768 with a period of 25, and the last event was numbered 1,210. All of 100 starting phases lost the lock, as they did at 99.9 Hz on every sixth or seventh refresh.
- A range of 7 to 10 ended at number 1,876 with a period of 10, and allowing 20 misses ended at 1,220. It kept count when timed to the microsecond, or with a window of 25%, and kept the lock at 59.94 Hz.
- **Expecting 8 with a tolerance of 1 shows a wrong count between locks too.** Refresh 773 acquired number 778, though it's 100 ms after match 761, which is 12 beats at the old pace or the new. It gained 5 at each of six new locks.

**2. One stray among skipped beats can cost a young lock its period and its count for good.**
- Input: events at 500k for each k from 0 to 11, and then for every sixth, from 17 to 611. There's one stray, at 11,430.
- Right answer: the stray may take beat 23, but the lock holds and the last event is numbered 611, as it is without the stray. Rule 10 says that an odd stray doesn't change that. None of its exceptions applies, since the gaps are short, the ordinary search found the lock and there's no jitter.
- What it did: the period fell to 494, and the exact beat at 14,500 was a stray. It locked again at 38,500 with a period of 1,500, and numbered the last event 219. With a range of 360 to 700 it ended at number 513, with a period of 600.
- The stray has to be near the early edge of a window. After 16 beats in a row and then every seventh, one at 10,935 does the same. After 20 or more in a row, no stray that I tried cost exact events their lock.

**3. A gentle sway loses its lock again and again, though each tap is within 4% of its beat.**
- Input: beat 0 is at 0, and beat k + 1 is 500 × (1 + 0.03 sin(2πk / 32)) after beat k. For k from 0 to 399, the tap is at its beat, rounded, plus 20 if k is even and minus 20 if it's odd. So the taps begin 20, 480, 1,023, 1,489.
- Right answer: one lock, since this is the sway and the bound on taps that rule 8 names.
- What it did: after tap 33 it gave the period as 478. Tap 34, at 17,023, was a stray, and so were the next five. There were 13 locks and 72 strays in all, and predictions were up to 271 from their beats. The count survived.
- With 20 early or late at random, 386 runs in 1,000 lost the lock. With errors spread evenly from -21 to 21, only 2 did. README.md goes by standard deviation, and does admit losses at 4%, so the owner may prefer to narrow rule 8.

**4. Noise whose gaps are spread evenly passes for a rhythm a fifth of the time.**
- Input: 100,000 events, with each gap drawn on its own, evenly from 250 to 1,500.
- Right answer: almost no time with a lock. Rule 7 says that with the default settings noise isn't taken for a rhythm, and README.md gives 1% as the worst share tried.
- What it did: it locked 271 times, and had a lock for 22% of the time. Gaps from 0 to 1,000 gave 14%. Exponential gaps with a mean of 875 gave 0.2%, and README.md doesn't say that its figure depends on the kind of noise.

### For the owner to decide
- **A shaft that speeds up from outside the range is counted double for good.** Start with a period of 1,650, and shorten it by 0.3% a turn down to 600. Turn 1,499 is numbered 2,998, and the period is given as 300. Rule 10 keeps it there, though every other beat has always been missed.
- **A few strays can double the count for good in the same way.** With events at 500k and just two strays, at 250 and 750, beat 999 is numbered 1,998. After 100 beats at 1% jitter, 20 seconds with 40 to 400 random strays left 19 runs in 200 at a period of 250, 860 beats later. A range of 360 to 700, or expecting 500, left none.
- **A second steady source can carry a lock off while every beat is still exact.** Give 500k for k from 0 to 999, and strays every 493 from 50,250 to 498,880. The lock never ends, but it follows the strays, calls 739 true beats strays and reaches number 1,010. It does so even when expecting 500 with a tolerance of 2. README.md only says that an offbeat in a window can take that beat, and rule 12 makes no exception.
- **One stray stops lone frames from ever waking a lock again.** With 4,000 to 42,000 µs, expect 16,667 with a tolerance of 100. Give 16,667k for k from 0 to 59, and then 1,000 frames on every tenth refresh. Each of those wakes the lock, but after a stray at 1,008,000 they all give `:searching`. Allowing 9 misses avoids that.
