# Reviews

## 2027-01-07, at 1c06dcb
I tried the package from a program that imported it. These showed no bug:
- 53 million drawn events, with settings, gaps and readings of every size, and with tellings and restarts. Nothing panicked, no number went back, and the jitter and confidence stayed in range.
- 100 million refreshes in Unix nanoseconds, exact and with jitter, which kept their lock and count.
- Finding exact and jittery rhythms across ranges, windows and limits on misses, and following a pace that changes a hundredfold at up to 1% a beat.
- Moving a run to either end of the clock, repeating the expectation on every event and adding random readings, which changed only numbers.
- A display that draws in bursts and idles for up to ten minutes. Every match had its reading as its number.

Changes of mode and bouncing pulses showed the two bugs below. Every run has the default window and misses.

### Bugs
**1. After a change to a much slower mode, a correct reading is ignored, and the frames get wrong numbers.**
- Input: the range is 4,000 to 42,000 µs, and it expects 4,167 with a tolerance of 100. For k from 0 to 40, there's an event at 4,167k with the reading 1,000 + k. Straight after the last, tell it 16,667 with a tolerance of 100. Then come 183,347 [1,041], 200,014 [1,042], 216,681 [1,043] and so on.
- Right answer: 216,681 acquires number 1,043 with none missed, since the ticket has an event that acquires take its reading. The counter never went back, and every refresh had an event. The telling ended the old lock at once, so it never coasted, and the last number that it predicted was 1,041.
- What it did: it acquired number 1,046 with 5 missed, and was still 3 ahead of the counter 10,000 frames later. `restart()` didn't put that right, though a second's idling did.
- Of the 110 changes among 24, 30, 48, 50, 60, 75, 90, 120, 144, 165 and 240 Hz, the 15 to a period about 3.2 times as long or more went wrong, by 2 to 9. They include 120 to 24 and 120 to 30.
- README.md and NOTES.md do say that such a lock "is taken to have coasted until the next event", and a test keeps that for a restart. But the ticket doesn't allow it, and the open question in NOTES.md only tells the owner of a counter that was reset. Rule 1 still has to hold for a caller who asks for the next beat late in the gap, and only then tells it.

**2. A steady pulse with three or more echoes from the start may never get a lock.**
- Input: a shaft whose range is 10,000 to 2,000,000 µs turns every 500,000, and its switch bounces three times, 1 ms apart. So there are events at 500,000k plus 0, 1,000, 2,000 and 3,000, for k from 0 to 999.
- Right answer: a lock at 500,000, with the extra pulses as strays. SPEC.md has it lock through stray pulses, and rule 7 has a real rhythm found. README.md only warns that an echo may pass for a faster rhythm, and offers a narrow range or an expectation as the cure.
- What it did: all 4,000 events gave `:searching`, even when it expected 500,000 with a tolerance of 10,000. With two bounces it locks on the eighth turn. With 2 ms of jitter and bounces 0.8 to 2 ms apart at random, 50 runs of 50 locked within 200 turns with two bounces, and none did with three or four.
- A narrow range doesn't help: with 360 to 700, events at 500k plus 0, 30, 60 and 90 got no lock in 1,000 beats. Nor did events 125 apart, with a range of 250 to 1,500 and 500 expected. Yet with four random strays a beat, 20 runs of 20 got a lock.

### For the owner to decide
- **A counter that's reset or pauses leaves the tracker ahead of it,** which is the open question in NOTES.md. With a range of 250 to 1,500 and 500 expected, give 500k [k] for k from 0 to 40, and restart. Of 30,000 [41], 30,500 [42] and 31,000 [43], the third acquires number 62.
- **Readings don't help with a change of mode that it isn't told of.** With the range of bug 1 and no period expected, 300 frames after a change from 60 to 50 Hz it's 16 ahead of the counter. From 120 to 60 Hz it's 300 ahead, and from 60 to 120 Hz it's 150 behind.
- **Without readings, a change to a much faster mode loses count,** though README.md does call that count an estimate. After beat 40 at 41,667, tell it 4,167. The fifth event at that pace acquires number 42, and not 45.
- **A wide range can lock on every other beat again and again.** With 4,000 to 42,000, let frames come two refreshes of 16,667 apart eight times and then one apart, over and over. 400 exact frames gave 44 locks and 305 strays, and ended at 33,334. With 14,000 to 20,000 it keeps count.
- **Sparse events from the start can get the wrong period for good, even in a narrow range.** With 14,000 to 20,000, exact frames that are by turns 6 and 7 refreshes of 16,667 apart lock at 19,702. Every later frame is matched, and refresh 12,993 is numbered 10,994.

### What's called proved
One sentence said too much. The claim on when a reading is taken goes by the tracker's own record of when the old lock stopped coasting. In a copy that didn't keep that record, all 95 claims were still proved, though a reading that README.md allows was ignored. A test caught it. README.md now says which part is only tested.
