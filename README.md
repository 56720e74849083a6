# phaselock

Locks on to the period and phase of a jittery repeating event, such as a display's refresh, a shaft's index pulse or a tapped beat. It predicts the next one through missed beats, stray pulses and gradual changes of pace.

Add it to a Stet program with `stet add PATH/TO/phaselock me/phaselock`.

```stet
import me/phaselock { Tracker }

fn main() {
  // A display that refreshes every 14 to 20 ms, timed in microseconds. One refresh is missing, and
  // the event at 108,000 is a stray.
  var tracker = Tracker.new(14_000, 20_000)
  for time in [0, 16_690, 33_310, 50_020, 66_650, 83_340, 100_010, 108_000, 133_320] {
    if tracker.observe(time) is :acquired(found) | :matched(found) {
      Console.print("refresh {found.number}")  // 5, 6 and 8
    }
  }

  // Drawing takes 2 ms, so ask for the first refresh that's more than that away.
  now = 135_000
  if tracker.next_beat(now, lead: 2000) is some(next) {
    Console.print("start drawing refresh {next.number} in {next.time - 2000 - now} us")
  }
}
```

Times are whole ticks of any clock that doesn't go backward, such as `(Clock.monotonic() - start).micros()`. They may be up to 4 × 10^18 either side of 0, which covers Unix time in nanoseconds, and a period may be up to 10^18. For a number from outside, `Time.of(n)` and `Ticks.of(n)` check that. The package reads no clock and needs no timer. demo/main.stet is a longer example.

| Call | What it does |
|-|-|
| `Tracker.new(shortest, longest)` | Starts a search for a period in that range. It fails if the range is empty, or if the window would be under one tick. |
| `observe(time, reading: none)` | Takes an event, with any reading of your own counter as described below, and returns `:searching`, `:acquired(match)`, `:matched(match)` or `:stray`. A match has the beat's `number`, the timing `error`, and how many beats were `missed` before it. It fails, and changes nothing, if the event is earlier than the one before. |
| `next_beat(now, lead: 0)` | Returns the `number`, `time` and `window` of the first beat that has no event yet and is more than `lead` away, or none while searching. |
| `status(now)` | Returns `:searching`, `:locked`, or `:coasting` if a beat has been missed since the latest match. |
| `rhythm(now)` | Returns the measured `period` and `jitter`, which includes the rounding to ticks, and a `confidence` from 0 to 1, or none while searching. |
| `restart(now: none)` | Ends the lock and searches again. The numbering carries on. If you give readings, give the time too, as described below. |
| `expect_period(period, tolerance, now: none)` | Says what period to expect, as described below. The time is as for `restart`. It fails, and changes nothing, if the period is outside the range. |
| `withdraw_expectation()` | Goes back to the whole range, with no period expected. |

`Tracker.new` has two options.

| Option | Default | Meaning |
|-|-|-|
| `window_percent` | 15 | How early or late an event may be, from 1 to 25% of the period. Make it at least three times the jitter. The first event in a window takes the beat, so narrow it if strays are common. |
| `max_misses` | 6 | How many beats in a row may be missed without ending the lock. A large number also slows the recovery from a jump of phase, and lets a false lock on noise last longer. |

A lock takes about six clean events, and more if they're noisy, or three if you say what period to expect. Give the narrowest range that you can, so that it can't lock on to every other beat. That takes a longest period of at most about 1.9 times the shortest, since a pace that's just out of range is followed too.

A switch may bounce any number of times, **so long as each burst is over within a third of your range's shortest period.** A steady pulse then locks within 20 beats. The first event of each burst takes the beat, and the rest are strays. Longer bursts may never get a lock, so start the range as high as you can.

**A pulse that has a steady echo from the start may be taken for a faster rhythm,** if the range allows one. With a range of 100 to 1,500, pulses 500 apart that each echo 200 later lock at 100, with three beats in five missed. A narrow range avoids that: with 360 to 700, they lock at 500. So does expecting 500.

A lock on a fraction of the true period is kept for good, since its gaps pass for missed beats. These can lead to one, or to another wrong period.
- **A few strays while searching.** Events 500 apart, with strays at 250 and 750, are counted double. A narrow range or an expectation avoids that.
- **A pace that speeds up from outside the range.** A shaft that starts at 1,650, with a range of 250 to 1,500, is counted double. Include its slowest pace, or call `restart()` once it's in range.
- **Sparse events from the start,** even in a narrow range. Frames that are by turns 6 and 7 refreshes of 16,667 apart lock at 19,702. Expect the period.
- **Frames that are mostly on every other refresh.** A wide range locks at twice the period, and loses that lock at each frame that comes sooner. Narrow the range.

Noise is seldom taken for a rhythm with the default settings and no period expected, **if an event is as likely at any moment as at any other,** so that the gaps are exponential. Both tables of false locks are for that kind of noise. **Allowing many misses lets false locks last.** This is the share of the time that there was one over 100,000 random events, at the worst of the ranges and rates tried. It varies widely, and other runs with 100 misses allowed have reached 4%, or 25% with a window of 1%.

| `max_misses` | 6 | 20 | 100 |
|-|-|-|-|
| With the default window | 1% | 3% | 3% |
| With a window of 1% | 0.05% | 0.5% | 7% |

**Noise whose gaps are spread evenly passes for a rhythm far more often,** since timing can't always tell it from one. With gaps drawn evenly from 250 to 1,500, and that range, there's a lock about 22% of the time. A narrower window, fewer misses or a range that leaves out the average gap all help.

| Settings | Default | Window of 10% | Window of 5% | `max_misses` of 2 | Window of 10% and 2 misses | Range of 360 to 700 |
|-|-|-|-|-|-|-|
| Time with a lock | 22% | 6% | 1% | 4% | 1% | 1% |

Memory is constant. An event takes about 0.2 µs while locked, and about 20 µs while searching, or for a match that follows a stray while beats keep being missed.

## Expecting a period
If you know the period roughly, from a display's mode or a song's tempo, you can say so at any time.

```stet
import me/phaselock { Tracker }

fn draw(edit tracker: Tracker, times: [Int]) {
  for time in times {
    if tracker.observe(time) is :acquired(found) | :matched(found) {
      Console.print("refresh {found.number}")
    }
  }
}

fn main() {
  // A display with modes from 24 to 240 Hz, timed in microseconds. It starts at 60 Hz.
  var tracker = Tracker.new(4000, 42_000)
  tracker.expect_period(16_667, 100)
  draw(edit tracker, [0, 16_690, 33_360, 50_050])  // 2 and 3

  // It idles until a second has passed. The lock ends, and the first frame wakes it.
  draw(edit tracker, [1_001_000, 1_017_680])  // 60 and 61

  // It changes to 120 Hz. That ends the lock, and the third frame starts another.
  tracker.expect_period(8333, 100)
  draw(edit tracker, [1_026_030, 1_034_370, 1_042_710, 1_051_050])  // 64 and 65
}
```

The *band* is the period plus or minus the tolerance, ends included, cut off at your range. It stands in for the range, through lost locks and restarts, until you replace or withdraw it. If the latest lock's measured period is outside the band, that lock ends at once, and the numbering carries on as after a restart. Otherwise telling it changes no answer, and withdrawing never does. Neither forgets an event, so you can repeat yourself on every frame.

There are then two quicker ways to lock. Both pass over a *bounce*, which here is an event that follows another by less than half the window of your range's shortest period. A switch whose bounces are further apart is left to the ordinary search.
- **Three events in a row,** if none was matched and you haven't restarted since the first. Strays count, and so do events from before you told it. Each gap has to be a whole number of expected periods, give or take half that period's window, and may skip up to `max_misses` beats. As with any lock, the third has to be at least half the old period after the old lock's last match. The ordinary search still runs, and wins if both would lock on the same event.
- **One event after a silence,** if it's the first since the lock's last match, and is in the window of one of that lock's beats. The lock has to have ended only by its misses, with no restart since, and no band that left out its period. The event gets that beat's number, or its reading, the beat moves to the event, and the period carries over. During the silence the status is `:searching`, and there are no predictions.

**Noise passes for a rhythm far more often while a period is expected.** This is the share of the time that there was a lock over 100,000 random events with exponential gaps, at the worst of the rates tried, with a tolerance of 2% or 20%. With the default misses, the worst rate is about two events a period, and a window of 5% brings the share down to about 1%.

| `max_misses` | 6 | 20 | 100 |
|-|-|-|-|
| With the default window | 32% | 67% | 79% |
| With a window of 1% | 0.1% | 0.5% | 7% |

**A wrong expectation may lock on to some of the beats.** Expecting 500 with a tolerance of 10, events 250 apart lock with every other one a stray, and events 1,000 apart with every other beat missed. Events 530 apart are all matched, though the period is given as 510. Of the 1,230 whole paces from 250 to 1,500 that are outside that band, 178 get a lock within 1,000 exact events, and the rest get none.

**The count over a long silence is an estimate,** and is only as good as the measured period. An event can land in the wrong beat's window, and then wakes the lock with the wrong number, unless it has a reading. This is how many runs in 1,000 came back with a wrong count, for a 60 Hz display with 50 µs of jitter. In brackets is how many weren't woken by their first event.

| Refreshes of silence | 30 | 120 | 600 | 3,600 | 36,000 |
|-|-|-|-|-|-|
| After 3 frames | 0 (29) | 56 (554) | 695 (696) | 962 (715) | 997 (702) |
| After 60 | 0 (0) | 0 (0) | 0 (5) | 103 (619) | 867 (704) |
| After 600 | 0 (0) | 0 (0) | 0 (0) | 1 (273) | 711 (692) |

Waking teaches it nothing about the period, so lone events between silences never improve it. One stray rules waking out, and lone events then get no lock at all, so set `max_misses` to cover their gaps. A woken lock takes the pace to have held: at 1% jitter it follows one that comes back 4% slower, but at 8% events fall outside its windows.

**The count across a change of mode is an estimate too.** After a change to a much faster one it falls behind, by 3 from 24 to 240 Hz. Readings put that right.

**A lock on three events knows its period only roughly,** so a gap straight after them is risky. This is how many runs in 1,000 then had an event go unmatched, with a tolerance of 5%.

| Beats skipped after the third event | 0 | 1 | 3 | 6 |
|-|-|-|-|-|
| At 1% jitter | 0 | 0 | 0 | 8 |
| At 2% jitter | 0 | 2 | 37 | 179 |
| At 3% jitter | 10 | 25 | 119 | 294 |

## Numbering by your own counter
If your source counts its beats, as a display counts refreshes, any event may come with a *reading* of that counter, from 0 to 10^18. For a number from outside, `Reading.of(n)` checks that.

```stet
import me/phaselock { Reading, Tracker }

fn draw(edit tracker: Tracker, frames: [(Int, Reading)]) {
  for (time, counter) in frames {
    if tracker.observe(time, reading: counter) is :acquired(found) | :matched(found) {
      Console.print("refresh {found.number}")
    }
  }
}

fn main() {
  // A 60 Hz display, timed in microseconds. The third frame starts a lock.
  var tracker = Tracker.new(4000, 42_000)
  tracker.expect_period(16_667, 100)
  draw(edit tracker, [(0, 7000), (16_690, 7001), (33_360, 7002)])  // 7002

  // It idles for a minute, and the tracker's own count would be 10,601.
  draw(edit tracker, [(60_064_680, 10_600), (60_081_360, 10_601)])  // 10600 and 10601
}
```

**A reading is used only by an event that acquires a lock,** whether by the ordinary search, three events or waking. Its beat takes the reading as its number, and later matches, predictions and locks count on from there. `missed` is still how many numbers were skipped since the previous match, or 0 for a first lock. On an event that's matched, is a stray or leaves the tracker searching, a reading is ignored and isn't remembered. A reading changes nothing but numbers and `missed`.

**A reading that would go back on a number is ignored too,** since numbers only go up. It may be below the tracker's own count, but it has to be above the previous match's number, and above each beat that the old lock missed while coasting. So a reading that's more than `max_misses` above the previous match is always high enough: by default, 47 is after beat 40.

**If you give readings, also give `restart` and `expect_period` the time of the call,** as in `expect_period(16_667, 100, now: time)`. A lock that the call ends has then coasted only until that time, or until the next event if that's earlier. With no time it's taken to have coasted until the next event, so after a change from 240 to 60 Hz a correct reading is too low, and the numbers stay 3 ahead. A time before the latest event counts as that event's, and otherwise the time changes nothing. Don't give one that's earlier than a question that you've already asked, or the next beat's number may fall.

An event whose reading is ignored is answered just as if it had none, so compare the match's `number` with your reading. Readings don't help with a change of mode that you don't tell it of, since the old lock may carry on. If the tracker is behind, `restart()` lets the next lock take a reading. If it's far ahead, because your counter was reset, wrapped around or stopped during a silence, or an earlier reading was too high, start a new `Tracker`.

## Offbeats and rests
Once there's a lock, and **while at least two beats in three still get an event that's on time, events between the beats are strays,** however many and however regular they are. The lock keeps its period and its count. With more rests than that, it may give way. Too many misses in a row always end it, however many strays come meanwhile.

An event is on time if it's in its window, and is less than a tenth of a period from its beat. It's between the beats if it's outside every window: an offbeat that falls inside one can take that beat, so narrow the window if you divide a beat into more than six. The rests needn't be evenly spread, but a stretch that's more than five events short of two in three may count as too many rests.

**A second steady source that drifts through the windows can carry the lock off,** even while every beat is exact and its period is expected. Events every 493 do that to a beat of 500. Narrow the window, or keep that source's events out.

## Skipped beats and sudden changes of pace
While the events fit the lock, with no more than `max_misses` misses in a row, the gaps are missed beats. That's so however long it lasts, and whatever other period in your range would also fit. An odd stray among them doesn't change that.

Timing alone can't tell skipped beats from a pace that falls to a half or a third. So **a pace that suddenly halves is taken for misses, just as one that doubles is taken for strays.** If you know better, call `restart()` or `expect_period`. A lock does give way when repeated strays show a new pace, such as 3/4 or 3/2 of its period, or when its rhythm turns to noise. A pace that's near a half or a multiple can pass for one too: after a period of 500, some paces up to 283 are taken for doubled, or up to 300 with jitter, 972 to 1,029 for halved, and 1,467 to 1,500 for a third. If your range goes lower, most paces under half the old one are taken for strays too. Such a pace may pass for offbeats for good.

Since a stray never changes a prediction, **a new pace or phase that never lands in a window ends a lock only by its misses.** With `max_misses` at 5,000, every event is then a stray for 5,000 beats.

**Giving way can take a few hundred events,** and until then the predictions are at the old pace and many events are strays. It's quick if the new pace misses too many beats in a row, and slow if its events keep falling in the old windows. This is how many exact events it takes, with a range of 250 to 1,500, after events 500 apart from 0 to 30,000.

| New pace | 460 | 400 | 450 | Half of all paces | Every pace | Any window and phase |
|-|-|-|-|-|-|-|
| Events until it's followed | 9 | 81 | 160 | Up to 10 | Up to 170 | Up to 350 |

Skipping leaves less room for error. An event that falls outside its window is a stray, so its beat is missed too: with an event on every fourth beat, one such event makes seven misses in a row, which ends the lock by default. So **at 5% jitter, an event on every fourth beat usually loses the lock:** within 150 events, 717 runs in 1,000 did, against 4 at 3% jitter. Raise `max_misses` to allow for that. Long gaps also make predictions less exact: from about 20 beats on they're as far from the true beats as the events are, and further if the tempo sways.

Rounding to ticks costs an exact rhythm no match when it skips up to six beats at a time, after 12 or more in a row. That covers a display that's timed in whole milliseconds. If the same lock has had jitter or a change of pace before, this and the next rule take up to 30 exact events.

A stray that falls in a window may take that beat, but **exact events then keep their lock and count after 12 or more beats in a row,** with up to six skipped at a time and a window of at least four ticks. On a fine clock six in a row are enough. A younger lock, such as one on three events, may be lost to such a stray, and the next may have the wrong period. So may a young lock with jitter: at 1%, such a stray cost the lock or a match in 25 runs of 1,000 after 12 beats, and in under 1 after 30. Expecting the period keeps the next lock in your band.

**The first long gap is the risky one,** since the period may not be known well enough to cross it, the window doesn't widen while coasting, and a stray in one of its windows can pass for a change of pace. This is how many steady runs in 1,000 went wrong over 100 equal gaps.

| Beats in a gap | 20 | 50 | 100 | 200 | 600 |
|-|-|-|-|-|-|
| After 300 beats in a row, at 1% jitter | 0 | 0 | 3 | 9 | 77 |
| After 300, at 2% jitter | 0 | 3 | 13 | 46 | 364 |
| After 30, at 1% jitter | 0 | 0 | 91 | 390 | 766 |

**Among long gaps, even a slight, slow sway can cost the lock.** This is how many runs in 1,000 went wrong over 100 uneven gaps, after 300 beats in a row, at 1% jitter and with a sway that comes back every 2,000 beats.

| How far the period goes either way | Steady | 0.05% | 0.1% | 0.5% | 1% |
|-|-|-|-|-|-|
| Gaps of up to 16 beats | 0 | 0 | 0 | 0 | 0 |
| Up to 40 | 0 | 0 | 0 | 4 | 112 |
| Up to 100 | 1 | 39 | 325 | 998 | all |

## A tempo that sways
With the default settings, a sway is followed if the period changes by up to **0.6% a beat at 2% jitter**, or **1% a beat at 1% jitter**. It may be there from the start, or begin after a steady stretch. Jitter here is a standard deviation, as a share of the period, so 2% is 10 ms at 120 a minute. The window has to be at least two ticks wide, or a sway can't be told from rounding in time.

The quicker a sway is, the shallower it has to be. This is how far the period may go either way.

| Beats for a sway to come back | 8 | 16 | 32 | 64 | 128 |
|-|-|-|-|-|-|
| At 2% jitter | 0.75% | 1.5% | 3% | 6% | 12% |
| At 1% jitter | 1.25% | 2.5% | 5% | 10% | 20% |

Predictions are then typically 1 to 4% of a period from the true beats, which may be further than the events are. Nudges get gentle again once the pace settles.

Past that, timing alone can't always tell a sway from jitter or strays. Good events fall outside the window, the lock ends, and the next lock may be off in its count. This is how many runs of 400 beats lost their lock or count, out of 1,000 simulated sine waves, at the worst cycle of those tried from 8 to 128 beats.

| Steepest change in a beat | No jitter | 1% jitter | 2% jitter | 3% jitter | 4% jitter |
|-|-|-|-|-|-|
| 0.3% | 0 | 0 | 0 | 20 | 377 |
| 0.6% | 0 | 0 | 3 | 128 | 701 |
| 1% | 0 | 2 | 58 | 591 | 979 |
| 1.5% | 10 | 110 | 587 | 992 | all |
| 2% | all | all | all | all | all |

Misses and strays cost more in a sway than in a steady rhythm. At 3% over 32 beats and 1% jitter, about 3 runs in 100 are lost with 5% of each, and about a third with 15% of each.

## What's proved
These hold for any events, readings, settings and expectation, so long as no call panics. The claims are in proved.stet and phaselock.stet.

**Numbers and predictions**
- Each match has a higher number than the one before, even across locks, so no beat is matched twice. Its `missed` is how many numbers were skipped since the previous match, or 0 if there was none.
- Two matched events are at least a third of the shortest period apart.
- The number from `next_beat(now)` doesn't go down as time passes, even across locks, so long as no event, restart or telling is dated before an earlier call's `now`. **With a `lead` it can,** after a nudge or a new lock, so remember the highest number that you've acted on. Asking never changes the tracker.
- `next_beat` gives the first beat after the latest match that's more than `lead` away.
- Predicted beats are numbered one by one, and the time from each to the next is in your range.
- `rhythm` is none just when the status is `:searching`. Its period is in your range, and is within a tick of the time between any two neighboring predictions. Coasting doesn't change the period, the jitter or the window.

**Matches and strays**
- While there's a lock, an event in a predicted beat's window gets that beat's number, however many were missed. Any other event that's in order is a stray, and leaves every prediction, status and `rhythm` exactly as it was.
- A match's `error` is its event's distance from its beat, and is inside the window. A lock's predictions go on from the beat that its first match gives. A later match never moves its beat away from the event or past it.

**Keeping and losing a lock**
- A lock is over once `max_misses + 1` windows in a row have closed without an event, even if no event comes again.
- Short of that, skipping beats doesn't end a lock, however long it goes on. That's proved from any match on, so long as the lock survived that match, no strays follow, and each later error is at most 40% of the window.
- Nor do strays end a lock while two beats in three get their event. That's proved so long as two things have held since the lock began: no stretch is more than five events short of two in three, and each error is at least a tick under 40% of the window.

**Expecting a period**
- While a period is expected, `rhythm`'s period and the time between neighboring predictions are in the band. Only `expect_period` and `withdraw_expectation` change what's expected.
- `expect_period` fails just when the period is outside your range, and then changes nothing. It ends a lock whose period is outside the band. Otherwise it changes no prediction, status or `rhythm`, and withdrawing never does. Neither forgets an event.
- While there's no lock, the third of three events that meet the rule under "Expecting a period" starts one. So does an event that meets the rule for waking. That event has an error of 0, and gets its beat's number unless it takes a reading, and the old period carries over. Which events count as bounces, or as too soon after the old lock's last match, is only tested.

**Readings**
- An event that acquires takes its reading if it's the first match, or if the reading is more than `max_misses` above the previous match. It never takes one that's at or below the previous match. One in between is taken unless the old lock missed that beat while coasting, but when that lock is taken to have stopped coasting is only tested, apart from the next rule.
- If a restart or a telling ends a lock, and gives a time that's no earlier than the latest event, the next lock takes any reading from the number that `next_beat` had for that time upward.
- A reading that isn't taken leaves the answer and the tracker exactly as if there had been none.
- A reading doesn't change whether its own event fails, acquires or is matched, or its error. Until the next call that changes the tracker, it changes no predicted time, window, status or `rhythm`. That the same goes for later events is only tested.

**The proofs don't say that the tracker is right about your rhythm.** They leave out whether the ordinary search finds a lock, whether errors stay as small as the rules above need, and whether a beat's number agrees with the true count. Of the window, they say only that it's `window_percent` of some period in your range.

## What's only tested
- That the search finds the right period, and with the default settings seldom finds one in noise with exponential gaps. The table of false locks was measured, and no test keeps it. A test keeps the figures for evenly spread gaps roughly.
- That a bouncing switch locks within 20 beats, and gives way to a slower pace. The tests draw the settings, jitter of up to a tenth of the window, and up to 100 bounces a beat.
- How close the predictions are, that nudges get gentler, that `rhythm` gives the true period and jitter, and that an ordinary error moves the phase by 1 - `confidence` of itself.
- That predictions are nearer the true beats than the events are, from 10 ticks of jitter up, for periods of up to 10^13 ticks. And that rounding to ticks costs an exact rhythm no match, even if the window is one tick, and even if it skips up to six beats at a time after 12 in a row.
- That it keeps its lock and count, with the default settings. Each of these is played 1,000 times. The rates were measured over 30,000.

  | Rhythm | Runs in 1,000 that go wrong | The test allows |
  |-|-|-|
  | Steady, at 5% jitter | 10 | 25 |
  | 15% misses and 15% strays, at up to 3% jitter | 3 to 9 | 22 |
  | 5% of each, and a pace that changes by 0.3% a beat at 2% jitter | 6 to 13 | 28 |
  | 5% of each, and 0.5% a beat at 0.5% jitter | 1 or 2 | 10 |
  | 5% of each, and 1% a beat at no jitter | 47 | 75 |
  | Drawn sways at the two limits above | Under 1 | 5 |
  | 5% of each, and sways of 0.6% a beat at 1% jitter | 18 | 35 |

  A run also goes wrong if its predictions are poor, and the tests limit the median error too. Exact events lose nothing to misses alone, and are followed at 1% a beat.
- That a sway of 3% over 32 beats is followed, with a fixed pattern of taps up to 21 ms off a 500 ms beat. The figures for sways past the two limits were measured, and no test keeps them.
- That skipping beats keeps the lock and the count with larger errors, or among strays. The tests have an event on every 2nd to 7th beat at 2% jitter, alone or with random strays or echoes, where 1 run in 40 may lose count. They also skip up to 4,000 beats at a time, with events a few ticks off, and up to 600 with one stray after the first gap. With mixed gaps of up to 100 beats at 2% jitter, 14 runs in 1,000 go wrong and the test allows 30. The tables of long gaps and the figures for every fourth beat were measured, and no test keeps them.
- That one stray in a window doesn't cost exact events their lock or count. The test draws the window, the lock's age, the gaps and the stray. The figures with jitter were measured, and no test keeps them.
- That offbeats keep the lock and the count with larger errors, with coarse ticks, or after a stretch of skipped beats. The tests draw the settings, the rests and up to 40 offbeats a beat for exact events, and try up to 3% jitter with the default settings. With triplets at 1% jitter, and a rest on one beat in four by chance, 15 runs in 1,000 lose the lock, as they do without the triplets, and the test allows 20 in 400.
- That no other event starts a lock, unless the ordinary search finds one, and which way of locking wins a tie. A slow model checks that, along with bounces, how soon a lock may start, a first lock's number and how long an ended lock coasted, over drawn mixes of events, tellings and restarts.
- That three exact events give the expected period and an error of 0, and that a lock follows and gives way as if the band were its range.
- That locks on three events, and woken ones, go on to follow jittery taps, a gentle sway and a display that draws in bursts. The tables and figures under "Expecting a period" were measured, and tests keep only the example and the three wrong paces.
- That readings change nothing but numbers over a whole run. A tracker with drawn readings is compared with one that has none, through events, tellings and restarts.
- That readings keep the count of a display that draws for a second and idles for a minute, in at least 198 runs of 200.
- That a pace that has been just out of range is followed closely when it comes back.
- That the window is `window_percent` of the present period.
- How many beats are counted between two locks, which is an estimate. The proofs only keep the count from falling. The tests include locks that jitter keeps ending among skipped beats.
- That a lock is given up when its rhythm turns to noise, or when repeated strays show a new pace, and how long that takes. The tests try every whole pace in the range above, and draw other windows and phases. With jitter, they try six paces.
- That no call panics. Overflow is checked at run time, and is tested at the ends of every range.
