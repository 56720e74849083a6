# phaselock

This package locks on to the period and phase of a jittery repeating event, such as a display's refresh, a shaft's index pulse or a tapped beat, so that your program can act just before the next one. You give it the times of the events and a plausible range of periods. It numbers the beats, and predicts them through missed beats, extra events and gradual changes of pace.

## A first example
Add it to a Stet program with `stet add PATH/TO/phaselock me/phaselock`. Then put this in src/main.stet, and run `stet run`.

```stet
import me/phaselock { Tracker }

fn main() {
  // A display that refreshes every 14 to 20 ms, timed in microseconds. One refresh is missing, and
  // the event at 108,000 is an extra one.
  var tracker = Tracker.new(14_000, 20_000)
  for time in [0, 16_690, 33_310, 50_020, 66_650, 83_340, 100_010, 108_000, 133_320] {
    if tracker.observe(time) is :acquired(found) | :matched(found) {
      Console.print("refresh {found.number}")  // 5, 6 and 8
    }
  }

  // Drawing takes 2 ms, so ask for the first refresh that's more than that away.
  now = 135_000
  if tracker.next_beat(now, lead: 2000) is some(next) {
    Console.print("start drawing refresh {next.number} in {next.time - 2000 - now} us")
  }
}
```

It prints this:
```text
refresh 5
refresh 6
refresh 8
start drawing refresh 9 in 12993 us
```

The first five events leave it searching, and the sixth starts a lock. The extra event changes nothing, and the missing refresh still uses up number 7. demo/main.stet is a longer example.

## The words that this page uses
- A **tick** is the unit of your clock, which may be any that doesn't go backward, such as `(Clock.monotonic() - start).micros()`. The package reads no clock and needs no timer.
- An **event** is a time that you hand over, and a **beat** is a time at which the rhythm should have one. The **period** is the time between beats, and a pace of 500 means that period.
- **Jitter** is how far events are from their beats, as a standard deviation. Jitter of 2% is 10 ms at a period of 500 ms. **Exact** events have none, apart from rounding to ticks.
- The tracker is **searching** until a rhythm fits the events. It then **acquires** a **lock**, which follows that rhythm and predicts its beats.
- A beat's **window** is how early or late its event may be. The first event in the window is that beat's **match**, and nudges the lock toward itself.
- A **stray** is an event that a lock doesn't match. An **offbeat** is a stray between the beats, and an **echo** is an extra event at a steady delay after each real one.
- A beat is **missed**, or skipped, if its window closes with no match. The lock is then **coasting**, which means that it goes on predicting at the same period, until the next match or one miss too many. A **gap** is the beats from one match to the next.
- A lock **gives way** when it ends because the events no longer bear it out.
- A **burst** is several events close together, as from a switch that bounces. A **sway** is a period that smoothly grows and shrinks.
- A **telling** is a call of `expect_period`, which tells the tracker roughly what period to expect. A **reading** is a value of your own counter of beats.

## The calls
| Call | What it does |
|-|-|
| `Tracker.new(shortest, longest)` | Starts a search for a period in that range. It fails if the range is empty, or if the window would be under one tick. |
| `observe(time, reading: none)` | Takes an event, and returns `:searching`, `:acquired(match)`, `:matched(match)` or `:stray`. A match has the beat's `number`, the timing `error`, and how many beats were `missed` before it. It fails, and changes nothing, if the event is earlier than the one before. |
| `next_beat(now, lead: 0)` | Returns the `number`, `time` and `window` of the first beat that has no event yet and is more than `lead` ticks away, or none while searching. |
| `status(now)` | Returns `:searching`, `:locked` or `:coasting`. |
| `rhythm(now)` | Returns the measured `period` and `jitter`, which includes the rounding to ticks, and a `confidence` from 0 to 1, or none while searching. |
| `restart(now: none)` | Ends the lock and searches again. The numbering carries on. |
| `expect_period(period, tolerance, now: none)` | Says what period to expect. It fails, and changes nothing, if the period is outside the range. |
| `withdraw_expectation()` | Goes back to the whole range, with no period expected. |

`Tracker.new` has two options.

| Option | Default | Meaning |
|-|-|-|
| `window_percent` | 15 | How early or late an event may be, from 1 to 25% of the period. Make it at least three times the jitter, and narrow it if strays are common. |
| `max_misses` | 6 | How many beats in a row may be missed without ending the lock. |

## What it follows
The ordinary search takes about six clean events to find a lock, and more if they're noisy. It copes with the following, up to the limits that end this page.
- **A switch may bounce** any number of times, if each burst is over within a third of your range's shortest period. A steady pulse then locks within 20 beats, and the first event of each burst takes the beat.
- **Beats may be skipped,** up to `max_misses` in a row. The lock keeps its period and its count however long that lasts, whatever other period would also fit, and even with an odd stray among them.
- **Offbeats may be as many and as regular as you like,** while at least two beats in three still get an event on time. That means in its window, and less than a tenth of a period from its beat.
- **The tempo may sway,** from the start or after a steady stretch. With the default settings, the period may change by up to 0.6% a beat at 2% jitter, or 1% a beat at 1% jitter. Nudges get gentle again once it settles.
- **The pace may jump.** A lock gives way when repeated strays show a new pace, such as 3/4 or 3/2 of its period, or when its rhythm turns to noise.

## Expecting a period
If you know the period roughly, from a display's mode or a song's tempo, you can say so at any time.

```stet
import me/phaselock { Tracker }

fn draw(edit tracker: Tracker, times: [Int]) {
  for time in times {
    if tracker.observe(time) is :acquired(found) | :matched(found) {
      Console.print("refresh {found.number}")
    }
  }
}

fn main() {
  // A display with modes from 24 to 240 Hz, timed in microseconds. It starts at 60 Hz.
  var tracker = Tracker.new(4000, 42_000)
  tracker.expect_period(16_667, 100)
  draw(edit tracker, [0, 16_690, 33_360, 50_050])  // 2 and 3

  // It idles until a second has passed. The lock ends, and the first frame wakes it.
  draw(edit tracker, [1_001_000, 1_017_680])  // 60 and 61

  // It changes to 120 Hz. That ends the lock, and the third frame starts another.
  tracker.expect_period(8333, 100)
  draw(edit tracker, [1_026_030, 1_034_370, 1_042_710, 1_051_050])  // 64 and 65
}
```

The **band** is the period plus or minus the tolerance, ends included, cut off at your range. It stands in for the range, through lost locks and restarts, until you replace or withdraw it. If the latest lock's measured period is outside the band, that lock ends at once, and the numbering carries on. A telling forgets no event, so you can repeat it on every frame.

There are then two quicker ways to lock. Both pass over a **bounce**, which is an event that follows another by less than half the window of your range's shortest period.
- **Three events in a row start a lock,** if none was matched and you haven't restarted since the first. Strays count, and so do events from before you told it. The time from each to the next has to be a whole number of expected periods, give or take half that period's window, and may skip up to `max_misses` beats. As with any lock, the third has to be at least half the old period after the old lock's last match. The ordinary search still runs, and wins if both would lock on the same event.
- **One event after a silence wakes the old lock,** if it's the first since that lock's last match, and is in one of its windows. The lock has to have ended only by its misses, with no restart since, and no band that left out its period. The event gets that beat's number, the beat moves to the event, and the period carries over. During the silence the status is `:searching`, and there are no predictions.

## Numbering by your own counter
If your source counts its beats, as a display counts refreshes, any event may come with a reading of that counter.

```stet
import me/phaselock { Reading, Tracker }

fn draw(edit tracker: Tracker, frames: [(Int, Reading)]) {
  for (time, counter) in frames {
    if tracker.observe(time, reading: counter) is :acquired(found) | :matched(found) {
      Console.print("refresh {found.number}")
    }
  }
}

fn main() {
  // A 60 Hz display, timed in microseconds. The third frame starts a lock.
  var tracker = Tracker.new(4000, 42_000)
  tracker.expect_period(16_667, 100)
  draw(edit tracker, [(0, 7000), (16_690, 7001), (33_360, 7002)])  // 7002

  // It idles for a minute, and the tracker's own count would be 10,601.
  draw(edit tracker, [(60_064_680, 10_600), (60_081_360, 10_601)])  // 10600 and 10601
}
```

An event that acquires a lock, in any way, takes its reading as its number, and later matches, predictions and locks count on from there. Any other event's reading is ignored, and isn't remembered.

Since numbers only go up, a reading is also ignored unless it's above the previous match's number, and above each beat that the old lock missed while coasting. It may be below the tracker's own count. By default, 47 is always high enough after beat 40. To see whether a reading was taken, compare it with the match's `number`.

If you give readings, also give `restart` and `expect_period` the time of the call, as in `restart(now: time)`. A lock that the call ends has then coasted only until that time, or until the next event if that's earlier. A time before the latest event counts as that event's, and otherwise the time changes nothing.

## What's proved
These rules hold for any events, readings, settings and expectation, so long as no call panics. To find the claims behind one, look for its title in proved.stet, which has them in the same order.

### Numbers and predictions
- **Match numbers only go up.** That holds across locks, so no beat is matched twice. A match's `missed` is how many numbers were skipped since the previous match, or 0 if there was none.
- **Matches are well apart.** There's at least a third of the shortest period between two.
- **The next beat's number never falls.** That holds for `next_beat(now)` with no `lead`, as time passes and across locks, so long as no event, restart or telling is dated before an earlier call's `now`. Asking never changes the tracker.
- **No beat is passed over.** `next_beat` gives the first beat after the latest match that's more than `lead` away.
- **Predicted beats are consecutive.** They're numbered one by one, and the time from each to the next is in your range.
- **The rhythm agrees with the predictions.** `rhythm` is none just when the status is `:searching`. Its period is in your range, and is within a tick of the time between any two neighboring predictions. Coasting doesn't change the period, the jitter or the window.

### Matches and strays
- **The window decides what's matched.** While there's a lock, an event in a predicted beat's window gets that beat's number, however many were missed. Any other event that's in order is a stray, and leaves every prediction, status and `rhythm` exactly as it was.
- **An error is measured from its beat.** A match's `error` is its event's distance from its beat, and is inside the window. A lock's predictions go on from the beat that its first match gives. A later match never moves its beat away from the event or past it.

### Keeping and losing a lock
- **Too many misses end a lock.** It's over once `max_misses + 1` windows in a row have closed without an event, even if no event comes again.
- **Skipping beats keeps the lock.** Short of too many misses, that holds however long it goes on. It's proved from any match on, so long as the lock survived that match, no strays follow, and each later error is at most 40% of the window.
- **Offbeats keep the lock.** Strays don't end it while two beats in three get their event. That's proved so long as two things have held since the lock began: no stretch is more than five events short of two in three, and each error is at least a tick under 40% of the window.

### Expectations
- **The period stays in the band.** While a period is expected, that holds for `rhythm`'s period and the time between neighboring predictions. Only `expect_period` and `withdraw_expectation` change what's expected.
- **A telling only ends a lock that's outside its band.** It always ends such a lock. Otherwise it changes no prediction, status or `rhythm`, and withdrawing never does. Neither forgets an event. A telling fails just when the period is outside your range, and then changes nothing.
- **Three events or a waking start a lock.** While there's no lock, events that meet either rule under "Expecting a period" start one. An event that wakes a lock has an error of 0, and gets its beat's number unless it takes a reading, and the old period carries over. Which events count as bounces, or as too soon after the old lock's last match, is only tested.

### Readings
- **A new lock takes a reading that's high enough.** The first lock takes any, and a later one takes any that's more than `max_misses` above the previous match. It never takes one that's at or below that match. One in between is taken unless the old lock missed that beat while coasting, but when that lock stopped coasting is only tested, apart from the next rule.
- **A timed end frees the next number.** If a restart or a telling ends a lock, and gives a time that's no earlier than the latest event, the next lock takes any reading from the number that `next_beat` had for that time upward.
- **An ignored reading changes nothing.** The answer and the tracker are exactly as if there had been none.
- **A reading changes only numbers.** It doesn't change whether its own event fails, acquires or is matched, or its error. Until the next call that changes the tracker, it changes no predicted time, window, status or `rhythm`. That the same goes for later events is only tested.

## What's only tested
The proofs don't say that the tracker is right about your rhythm. That rests on the tests in tests/, which check the following.
- The ordinary search finds the right period, even for a switch that bounces up to 100 times a beat, and seldom finds one in noise.
- Predictions are nearer the true beats than the events are, from 10 ticks of jitter up, for periods of up to 10^13 ticks. Nudges get gentler, and an ordinary error moves the phase by 1 - `confidence` of itself.
- `rhythm` gives the true period and jitter, and the window is `window_percent` of the present period. The proofs only tie the window to some period in your range.
- A lock lasts and counts truly through jitter, misses, strays, sways and gradual changes of pace, including a pace that goes just out of range and comes back.
- Skipped beats and offbeats keep the lock and the count with larger errors than the proofs allow, with strays among the skipped beats, and with coarse ticks. The tests skip up to 4,000 beats at a time, and play up to 40 offbeats a beat.
- A lock gives way to noise or to a new pace, and follows and gives way as if any band were its range.
- The count carries on rightly from one lock to the next, though it's an estimate. The proofs only keep the count from falling.
- No event starts a lock except in the ways above, and the right way wins a tie. A slow model checks that, along with bounces, how soon a lock may start, a first lock's number and how long an ended lock coasted.
- Three exact events give the expected period and an error of 0. Locks on three events, and woken ones, go on to follow jittery taps, a gentle sway and a display that draws a few frames at a time.
- Readings keep the count of a display that draws for a second and idles for a minute, in at least 198 runs of 200.
- No call panics. Overflow is checked at run time, and is tested at the ends of every range.

## Limits and their remedies
The figures here were measured by simulation, with the default settings unless others are given. No test keeps a table unless its text says so.

### Sizes and times
Times may be up to 4 × 10^18 either side of 0, which covers Unix time in nanoseconds. A period may be up to 10^18, and a reading from 0 to 10^18. Check a number from outside with `Time.of(n)`, `Ticks.of(n)` or `Reading.of(n)`.

Memory is constant. An event takes about 0.2 µs while locked, and about 20 µs while searching, or for a match that follows a stray while beats keep being missed.

### Locking on the wrong period, or on none
**A wide range can lock on every other beat.** If frames are mostly on every other refresh, it locks at twice the period, and loses that lock at each frame that comes sooner. Give the narrowest range that you can. To rule this out, the longest period has to be at most about 1.9 times the shortest, since a pace that's just out of range is followed too.

**A lock on a fraction of the true period is kept for good,** since its gaps pass for missed beats. These can lead to one, or to another wrong period.
- A steady echo from the start can pass for a faster rhythm. With a range of 100 to 1,500, pulses 500 apart that each echo 200 later lock at 100. Narrow the range, as to 360 to 700, or expect the period.
- So can a few strays while searching, or a flood of them that ends a lock. Events 500 apart, with strays at 250 and 750, are counted double. The same remedies apply.
- A pace that speeds up from outside the range can be counted double, as a shaft that starts at 1,650 is with a range of 250 to 1,500. Include its slowest pace, or call `restart()` once it's in range.
- Sparse events from the start can mislead even a narrow range. Frames that are by turns 6 and 7 refreshes of 16,667 apart lock at 19,702. Expect the period.

**A wrong expectation may lock on to some of the beats.** Expecting 500 with a tolerance of 10, events 250 apart lock with every other one a stray, and events 1,000 apart with every other beat missed. Events 530 apart are all matched, though the period is given as 510. Of the 1,230 whole paces from 250 to 1,500 that are outside that band, 178 get a lock within 1,000 exact events, and the rest get none. Withdraw an expectation that you aren't sure of.

**Long bursts may never get a lock.** They have to be over within a third of the shortest period, so start the range as high as you can. That also helps three events and waking, which leave a burst to the ordinary search if its events are too far apart to be bounces.

**A second steady source that drifts through the windows can carry the lock off,** even while every beat is exact and its period is expected. Events every 493 do that to a beat of 500. Narrow the window, or keep that source's events out.

### Noise
**Allowing many misses, or expecting a period, lets noise pass for a rhythm.** This is the share of the time that there was a false lock over 100,000 events, each as likely at any moment as at any other, at the worst of the ranges and rates tried. The tolerance was 2% or 20%.

| `max_misses` | 6 | 20 | 100 |
|-|-|-|-|
| With the default window | 1% | 3% | 3% |
| With a window of 1% | 0.05% | 0.5% | 7% |
| With the default window and a period expected | 32% | 67% | 79% |
| With a window of 1% and a period expected | 0.1% | 0.5% | 7% |

It varies widely. With nothing expected and 100 misses allowed, other runs have reached 4%, or 25% with a window of 1%. Allow no more misses than you need, and narrow the window while you expect a period. With six misses the worst rate is then about two events a period, and a window of 5% brings its share down to about 1%.

**Noise whose intervals are spread evenly passes for a rhythm far more often,** since timing can't always tell it from one. Narrow the window, allow fewer misses, or leave the average interval out of the range. Here both the intervals and the range are from 250 to 1,500, and a test keeps the figures roughly.

| Settings | Default | Window of 10% | Window of 5% | `max_misses` of 2 | Window of 10% and 2 misses | Range of 360 to 700 |
|-|-|-|-|-|-|-|
| Time with a lock | 22% | 6% | 1% | 4% | 1% | 1% |

### Sudden changes of pace or phase
**A pace that's half as fast is taken for misses, and one that's twice as fast for strays,** perhaps for good, since timing alone can't tell them apart. After a period of 500, some paces up to 283 are taken for doubled, or up to 300 with jitter, 972 to 1,029 for halved, and 1,467 to 1,500 for a third. If your range goes lower, most periods under half the old one are taken for strays too. If you know better, call `restart()` or `expect_period`, which are also the remedies for the next two limits.

**A new pace or phase that never lands in a window ends a lock only by its misses,** since a stray never changes a prediction. With `max_misses` at 5,000, every event is then a stray for 5,000 beats, so keep that setting low too.

**Giving way can take a few hundred events,** and until then the predictions are at the old pace and many events are strays. It's quick if the new pace misses too many beats in a row, and slow if its events keep falling in the old windows. This is how many exact events it takes, with a range of 250 to 1,500, after events 500 apart from 0 to 30,000. Tests keep these figures.

| New pace | 460 | 400 | 450 | Half of all paces | Every pace | Any window and phase |
|-|-|-|-|-|-|-|
| Events until it's followed | 9 | 81 | 160 | Up to 10 | Up to 170 | Up to 350 |

### Jitter, strays and offbeats
**Heavy jitter, or many misses and strays, sometimes cost the lock or the count.** Fit the window to the jitter, and give readings so that the next lock counts rightly. These rates were measured over 30,000 runs, and include runs whose predictions were poor. Tests play 1,000 of each.

| Rhythm | Runs in 1,000 that go wrong | The test allows |
|-|-|-|
| Steady, at 5% jitter | 10 | 25 |
| 15% misses and 15% strays, at up to 3% jitter | 3 to 9 | 22 |
| 5% of each, and a pace that changes by 0.3% a beat at 2% jitter | 6 to 13 | 28 |
| 5% of each, and 0.5% a beat at 0.5% jitter | 1 or 2 | 10 |
| 5% of each, and 1% a beat at no jitter | 47 | 75 |
| Sways of 0.6% a beat at 2% jitter, or 1% a beat at 1% jitter | Under 1 | 5 |
| 5% of each, and sways of 0.6% a beat at 1% jitter | 18 | 35 |

**Offbeats can take over if too many beats are missed.** The misses needn't be evenly spread, but a lock may give way once a stretch is more than five events short of two in three. Leave the offbeats' own pace out of the range. An offbeat that falls inside a window can also take that beat, so narrow the window if you divide a beat into more than six. With triplets at 1% jitter, and one beat in four missed by chance, 15 runs in 1,000 lose the lock, as they do without the triplets.

### Skipped beats
**Skipping leaves less room for jitter.** With an event on every fourth beat, one that falls outside its window makes seven misses in a row, which ends the lock. At 5% jitter, 717 runs in 1,000 lost it within 150 events, against 4 at 3% jitter. Raise `max_misses` to allow for that.

**A young lock may be lost to rounding, or to one stray in a window,** and the next may have the wrong period. Let it have 12 or more beats in a row before you skip any, and expect the period to keep the next lock in your band. After those 12, with up to six skipped at a time, this is what holds.
- Rounding to ticks costs exact events no match, even if the window is one tick. That covers a display that's timed in whole milliseconds.
- A stray may take a beat, but exact events keep their lock and count if the window is at least four ticks. On a fine clock, six in a row are enough.
- If the same lock has had jitter or a change of pace before, both of those take up to 30 exact events.
- At 1% jitter, such a stray cost the lock or a match in 25 runs of 1,000, and in under 1 after 30 beats in a row.

**A lock on three events knows its period only roughly,** so give it a few more before a gap. This is how many runs in 1,000 had an event go unmatched, with a tolerance of 5%.

| Beats skipped after the third event | 0 | 1 | 3 | 6 |
|-|-|-|-|-|
| At 1% jitter | 0 | 0 | 0 | 8 |
| At 2% jitter | 0 | 2 | 37 | 179 |
| At 3% jitter | 10 | 25 | 119 | 294 |

**The first long gap is the risky one,** since the period may not be known well enough to cross it, the window doesn't widen while coasting, and a stray in one of its windows can pass for a change of pace. Give it many beats in a row first. This is how many steady runs in 1,000 went wrong over 100 equal gaps.

| Beats in a gap | 20 | 50 | 100 | 200 | 600 |
|-|-|-|-|-|-|
| After 300 beats in a row, at 1% jitter | 0 | 0 | 3 | 9 | 77 |
| After 300, at 2% jitter | 0 | 3 | 13 | 46 | 364 |
| After 30, at 1% jitter | 0 | 0 | 91 | 390 | 766 |

**Long gaps make predictions less exact, and even a slight, slow sway can then cost the lock.** From about 20 beats on, predictions are as far from the true beats as the events are, and further in a sway. Keep the gaps to 16 beats if you can. This is how many runs in 1,000 went wrong over 100 uneven gaps, after 300 beats in a row, at 1% jitter and with a sway that comes back every 2,000 beats. At 2% jitter, gaps of up to 100 cost 14 steady runs.

| How far the period goes either way | Steady | 0.05% | 0.1% | 0.5% | 1% |
|-|-|-|-|-|-|
| Gaps of up to 16 beats | 0 | 0 | 0 | 0 | 0 |
| Up to 40 | 0 | 0 | 0 | 4 | 112 |
| Up to 100 | 1 | 39 | 325 | 998 | all |

### Sways
**The quicker a sway is, the shallower it has to be.** This is how far the period may go either way. Predictions are then typically 1 to 4% of a period from the true beats, which may be further than the events are. Use a clock on which the window is at least two ticks, or a sway can't be told from rounding.

| Beats for a sway to come back | 8 | 16 | 32 | 64 | 128 |
|-|-|-|-|-|-|
| At 2% jitter | 0.75% | 1.5% | 3% | 6% | 12% |
| At 1% jitter | 1.25% | 2.5% | 5% | 10% | 20% |

**Past that, timing alone can't always tell a sway from jitter or strays.** Good events fall outside the window, the lock ends, and the next lock may be off in its count unless you give readings. This is how many runs of 400 beats lost their lock or count, out of 1,000 sine waves, at the worst cycle of those tried from 8 to 128 beats.

| Steepest change in a beat | No jitter | 1% jitter | 2% jitter | 3% jitter | 4% jitter |
|-|-|-|-|-|-|
| 0.3% | 0 | 0 | 0 | 20 | 377 |
| 0.6% | 0 | 0 | 3 | 128 | 701 |
| 1% | 0 | 2 | 58 | 591 | 979 |
| 1.5% | 10 | 110 | 587 | 992 | all |
| 2% | all | all | all | all | all |

Misses and strays cost more in a sway than in a steady rhythm. At 3% over 32 beats and 1% jitter, about 3 runs in 100 are lost with 5% of each, and about a third with 15% of each.

### Waking
**The count over a long silence is an estimate,** and is only as good as the measured period. An event can land in the wrong beat's window, and then wakes the lock with the wrong number, unless you give it a reading. This is how many runs in 1,000 came back with a wrong count, for a 60 Hz display with 50 µs of jitter. In brackets is how many weren't woken by their first event.

| Refreshes of silence | 30 | 120 | 600 | 3,600 | 36,000 |
|-|-|-|-|-|-|
| After 3 frames | 0 (29) | 56 (554) | 695 (696) | 962 (715) | 997 (702) |
| After 60 | 0 (0) | 0 (0) | 0 (5) | 103 (619) | 867 (704) |
| After 600 | 0 (0) | 0 (0) | 0 (0) | 1 (273) | 711 (692) |

**Lone events between silences make a poor lock.** Waking never improves the period. One stray also rules it out, and lone events then get no lock at all. Set `max_misses` to cover their gaps.

**A woken lock takes the pace to have held.** At 1% jitter it follows one that comes back 4% slower, but at 8% events fall outside its windows. Call `restart()` if the pace may have changed.

### Numbers
**The count across a change of mode is an estimate.** After a change to a much faster mode it falls behind, by 3 from 24 to 240 Hz. Readings put that right, but only if you tell it of the change, since otherwise the old lock may carry on.

**A lock that's ended with no time given has coasted until the next event.** After a change from 240 to 60 Hz, a correct reading is then too low, and the numbers stay 3 ahead. Give the call its `now`.

**The tracker can't go back to a counter that's behind it.** That happens if your counter was reset, wrapped around or stopped during a silence, or if an earlier reading was too high. Start a new `Tracker`. If the tracker is the one that's behind, `restart()` lets the next lock take a reading.

**The next beat's number can fall if you ask with a `lead`,** after a nudge or a new lock, so remember the highest number that you've acted on. It can also fall if you date a call before a question that you've already asked, so give each its true time.
