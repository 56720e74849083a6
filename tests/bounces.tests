// A switch that bounces gives a burst of events on each beat.

import phaselock { Tracker }
import random
import ./helpers { steady, ticks, train }
import ./holding { Event, Slack, answers_to, holds }

// A lock may start on a bounce, and take a few more beats to move to the bursts' first events.
const slow_start = Slack { locks_by: 19, settles_by: 29, any_first_number: true }

// There's a burst for each beat from 0, and its first event is that beat's.
fn events_of(bursts: [List<Int>]) -> List<Event> {
  var events = List<Event>()
  for beat, burst in bursts {
    events.push(Event { time: burst[0], beat })
    events.append(burst[1..].map(time => Event { time }))
  }

  events
}

fn even_bursts(period: Int, bounces: Int, interval: Int) -> List<Event> {
  events_of(List.filled_by(1000, k => train(k * period, interval, bounces + 1)))
}

test "a shaft whose switch bounces three or four times gets a lock" {
  (bounces, interval, is_expected) = each((3, 1000, false), (3, 1000, true), (4, 800, false))
  var tracker = Tracker.new(10_000, 2_000_000)
  if is_expected { tracker.expect_period(500_000, 10_000) }
  expect holds(answers_to(edit tracker, even_bursts(500_000, bounces, interval)), slow_start)
}

test "bounces may go on past the end of the window" {
  var tracker = Tracker.new(360, 700)
  expect holds(answers_to(edit tracker, even_bursts(500, bounces: 3, interval: 30)), slow_start)
}

test "a jittery shaft with uneven bounces gets a lock" {
  var held = 0
  for seed in 0..200 {
    var tracker = Tracker.new(10_000, 2_000_000), rng = random.new(u64(seed))
    bursts = List.filled_by(200, k => {
      var burst: List<Int> = [500_000 * k + ticks(2000.0 * rng.normal())]
      for i in 0..3 { burst.push(burst[i] + rng.between(800, 1100)) }
      burst
    })

    if holds(answers_to(edit tracker, events_of(bursts)), slow_start) { held += 1 }
  }

  expect held >= 198
}

// When the events of a burst come, after its first. They're evenly spaced or fall anywhere, and the
// last is often right at the limit.
fn draw_delays(edit rng: random.Rng, bounces: Int, limit: Int) -> List<Int> {
  length = if rng.chance(0.5) { limit } else { rng.between(0, limit) }
  is_even = rng.chance(0.5)
  List
    .filled_by(bounces + 1, i => {
      if i == 0 { 0 } else if is_even { length * i / bounces } else { rng.between(0, length) }
    })
    .sorted()
}

// Each burst is over within the limit. A switch bounces in the same way every time, or in another
// way as often, or any number of times.
fn draw_bursts(edit rng: random.Rng, beats: [Int], limit: Int) -> List<List<Int>> {
  most = rng.between(1, [3, 10, 100][rng.below(3)])
  kind = rng.below(3)
  usual = draw_delays(edit rng, most, limit)
  beats.map(beat => {
    bounces = if kind == 2 { rng.between(0, most) } else { most }
    delays = if kind == 0 { usual } else { draw_delays(edit rng, bounces, limit) }
    delays.map(delay => beat + delay)
  })
}

// Half of the runs have jitter, of up to a tenth of the window.
test "any bursts within a third of the shortest period lock on their first events" {
  seed = each(0..1000)
  var rng = random.new(u64(seed))
  window_percent = if rng.chance(0.5) { 15 } else { rng.between(1, 25) }
  shortest = rng.between(100, [400, 100_000][rng.below(2)])
  period = rng.between(shortest, shortest * [2, 60][rng.below(2)])
  var tracker = Tracker.new(shortest, period * rng.between(1, 4), window_percent)
  if rng.chance(0.3) { tracker.expect_period(period, period / 50) }
  jitter = if rng.chance(0.5) { 0.0 } else { rng.float() * F64(period * window_percent) / 1000.0 }
  beats = List.filled_by(60, k => k * period + ticks(jitter * rng.normal()))
  bursts = draw_bursts(edit rng, beats, shortest / 3)
  expect holds(answers_to(edit tracker, events_of(bursts)), slow_start)
}

// Each of these paces shares enough beats with the old one that misses may never end the lock. A
// faster one's bounces can be on time for two beats in three, and then the lock has to stay.
test "a lock on a bouncing switch gives way to a slower pace" {
  pace = each(625, 667, 750, 1250)
  seed = each(0..40)
  var tracker = Tracker.new(250, 1500), rng = random.new(u64(seed))
  start = 30_000 + rng.between(-80, 80)
  beats = train(0, 500, 61) + train(start + pace, pace, 170)
  for burst in draw_bursts(edit rng, beats, 83) {
    for time in burst { _ = tracker.observe(time) }
  }

  period = tracker.rhythm(start + 170 * pace)?.period
  expect period is some(found) and found.is_near(F64(pace), 1.0)
}

// Only one beat in four has a burst, and its first event is too early to be matched.
test "bursts that each have a match show no new pace" {
  var tracker = steady(500, 60, (360, 2500))
  for k in 64..600 by 4 {
    for early in [120, 85] { expect tracker.observe(500 * k - early) == :stray }
    expect tracker.observe(500 * k) is :matched(found) and found.number == k
  }
}
