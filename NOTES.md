# Notes

## Open questions
- **What unit is time in?** The spec doesn't say. Times are whole ticks of any clock that the caller likes, so nanoseconds, audio samples and timer counts all work.
- **How many misses are too many, and how wide is the window?** Both are options. By default a lock survives 6 misses in a row, and the window is 15% of the period on each side of a beat.
- **Should a pace that suddenly doubles take over the lock?** It doesn't. The extra events are outside the window, and the spec says that those never shift the prediction, so the lock stays on every other event.

## Rules that must always hold
1. Beat numbers only go up, even from one lock to the next.
2. A beat that I missed still uses up its number.
3. No beat gets two events.
4. While there's a lock, an event outside the window never moves a prediction.
5. Too many misses in a row always end the lock, even if no event ever comes again.
6. The period is always in the range that I gave.
7. A real rhythm is found and followed, and noise isn't taken for one.
