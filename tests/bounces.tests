// A switch that bounces gives a burst of events on each beat.

import phaselock { Match, Tracker }
import random
import ./helpers { steady, ticks, train }

// There's one lock, acquired by beat 20. From beat 30 on, the first event of each burst is matched
// with none missed, and the others are strays.
fn holds(edit tracker: Tracker, bursts: [List<Int>]) -> Bool {
  var locked_at = List<Int>()
  for k, burst in bursts {
    for i, time in burst {
      outcome = tracker.observe(time)
      if outcome is :acquired(_) { locked_at.push(k) }
      is_right = if i == 0 {
        outcome is :matched(Match { missed: 0, .. })
      } else {
        outcome == :stray
      }

      if k >= 30 and not is_right { return false }
    }
  }

  locked_at is [first] and first < 20
}

fn even_bursts(period: Int, bounces: Int, gap: Int) -> List<List<Int>> {
  List.filled_by(1000, k => train(k * period, gap, bounces + 1))
}

test "a shaft whose switch bounces three or four times gets a lock" {
  (bounces, gap, is_expected) = each((3, 1000, false), (3, 1000, true), (4, 800, false))
  var tracker = Tracker.new(10_000, 2_000_000)
  if is_expected { tracker.expect_period(500_000, 10_000) }
  expect holds(edit tracker, even_bursts(500_000, bounces, gap))
}

test "bounces may go on past the end of the window" {
  var tracker = Tracker.new(360, 700)
  expect holds(edit tracker, even_bursts(500, bounces: 3, gap: 30))
}

test "a jittery shaft with uneven bounces gets a lock" {
  var held = 0
  for seed in 0..200 {
    var tracker = Tracker.new(10_000, 2_000_000), rng = random.new(u64(seed))
    bursts = List.filled_by(200, k => {
      var burst: List<Int> = [500_000 * k + ticks(2000.0 * rng.normal())]
      for i in 0..3 { burst.push(burst[i] + rng.between(800, 1100)) }
      burst
    })

    if holds(edit tracker, bursts) { held += 1 }
  }

  expect held >= 198
}

// When the events of a burst come, after its first. They're evenly spaced or fall anywhere, and the
// last is often right at the limit.
fn draw_delays(edit rng: random.Rng, bounces: Int, limit: Int) -> List<Int> {
  length = if rng.chance(0.5) { limit } else { rng.between(0, limit) }
  is_even = rng.chance(0.5)
  List
    .filled_by(bounces + 1, i => {
      if i == 0 { 0 } else if is_even { length * i / bounces } else { rng.between(0, length) }
    })
    .sorted()
}

// Each burst is over within the limit. A switch bounces in the same way every time, or in another
// way as often, or any number of times.
fn draw_bursts(edit rng: random.Rng, beats: [Int], limit: Int) -> List<List<Int>> {
  most = rng.between(1, [3, 10, 100][rng.below(3)])
  kind = rng.below(3)
  usual = draw_delays(edit rng, most, limit)
  beats.map(beat => {
    bounces = if kind == 2 { rng.between(0, most) } else { most }
    delays = if kind == 0 { usual } else { draw_delays(edit rng, bounces, limit) }
    delays.map(delay => beat + delay)
  })
}

// Half of the runs have jitter, of up to a tenth of the window.
test "any bursts within a third of the shortest period lock on their first events" {
  seed = each(0..1000)
  var rng = random.new(u64(seed))
  window_percent = if rng.chance(0.5) { 15 } else { rng.between(1, 25) }
  shortest = rng.between(100, [400, 100_000][rng.below(2)])
  period = rng.between(shortest, shortest * [2, 60][rng.below(2)])
  var tracker = Tracker.new(shortest, period * rng.between(1, 4), window_percent)
  if rng.chance(0.3) { tracker.expect_period(period, period / 50) }
  jitter = if rng.chance(0.5) { 0.0 } else { rng.float() * F64(period * window_percent) / 1000.0 }
  beats = List.filled_by(60, k => k * period + ticks(jitter * rng.normal()))
  expect holds(edit tracker, draw_bursts(edit rng, beats, shortest / 3))
}

// Each of these paces shares enough beats with the old one that misses may never end the lock. A
// faster one's bounces can be on time for two beats in three, and then the lock has to stay.
test "a lock on a bouncing switch gives way to a slower pace" {
  pace = each(625, 667, 750, 1250)
  seed = each(0..40)
  var tracker = Tracker.new(250, 1500), rng = random.new(u64(seed))
  start = 30_000 + rng.between(-80, 80)
  beats = train(0, 500, 61) + train(start + pace, pace, 170)
  for burst in draw_bursts(edit rng, beats, 83) {
    for time in burst { _ = tracker.observe(time) }
  }

  period = tracker.rhythm(start + 170 * pace)?.period
  expect period is some(found) and found.is_near(F64(pace), 1.0)
}

// Only one beat in four has a burst, and its first event is too early to be matched.
test "bursts that each have a match show no new pace" {
  var tracker = steady(500, 60, (360, 2500))
  for k in 64..600 by 4 {
    for early in [120, 85] { expect tracker.observe(500 * k - early) == :stray }
    expect tracker.observe(500 * k) is :matched(found) and found.number == k
  }
}
