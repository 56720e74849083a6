// A switch that bounces gives a burst of events on each beat.

import phaselock { Match, Tracker }
import random
import ./helpers { draw_bursts, ticks, train }
import ./holding { Event, Slack, answers_to, holds }

// A lock may start on a bounce, and take a few more beats to move to the bursts' first events.
const slow_start = Slack { locks_by: 19, settles_by: 29, any_first_number: true }

// There's a burst for each beat from 0, and its first event is that beat's.
fn events_of(bursts: [List<Int>]) -> List<Event> {
  var events = List<Event>()
  for beat, burst in bursts {
    events.push(Event { time: burst[0], beat })
    events.append(burst[1..].map(time => Event { time }))
  }

  events
}

fn even_bursts(period: Int, bounces: Int, interval: Int) -> List<Event> {
  events_of(List.filled_by(1000, k => train(k * period, interval, bounces + 1)))
}

test "a shaft whose switch bounces three or four times gets a lock" {
  (bounces, interval, is_expected) = each((3, 1000, false), (3, 1000, true), (4, 800, false))
  var tracker = Tracker.new(10_000, 2_000_000)
  if is_expected { tracker.expect_period(500_000, 10_000) }
  expect holds(answers_to(edit tracker, even_bursts(500_000, bounces, interval)), slow_start)
}

test "bounces may go on past the end of the window" {
  var tracker = Tracker.new(360, 700)
  expect holds(answers_to(edit tracker, even_bursts(500, bounces: 3, interval: 30)), slow_start)
}

// Burst 6 is late, so the bounces are steadier than the first events are.
test "a lock on bursts starts on a burst's first event" {
  var tracker = Tracker.new(360, 700)
  for k in 0..=8 {
    first = 500 * k + if k == 6 { 30 } else { 0 }
    for time in train(first, 30, 3) { expect tracker.observe(time) == :searching }
  }

  expect tracker.observe(4500) == :acquired(Match { number: 9, error: -5, missed: 0 })
}

test "a jittery shaft with uneven bounces gets a lock" {
  var held = 0
  for seed in 0..200 {
    var tracker = Tracker.new(10_000, 2_000_000), rng = random.new(u64(seed))
    bursts = List.filled_by(200, k => {
      var burst: List<Int> = [500_000 * k + ticks(2000.0 * rng.normal())]
      for i in 0..3 { burst.push(burst[i] + rng.between(800, 1100)) }
      burst
    })

    if holds(answers_to(edit tracker, events_of(bursts)), slow_start) { held += 1 }
  }

  expect held >= 198
}

// Half of the runs have jitter, of up to a tenth of the window.
test "any bursts within a third of the shortest period lock on their first events" {
  seed = each(0..1000)
  var rng = random.new(u64(seed))
  window_percent = if rng.chance(0.5) { 15 } else { rng.between(1, 25) }
  shortest = rng.between(100, [400, 100_000][rng.below(2)])
  period = rng.between(shortest, shortest * [2, 60][rng.below(2)])
  var tracker = Tracker.new(shortest, period * rng.between(1, 4), window_percent)
  if rng.chance(0.3) { tracker.expect_period(period, period / 50) }
  jitter = if rng.chance(0.5) { 0.0 } else { rng.float() * F64(period * window_percent) / 1000.0 }
  beats = List.filled_by(60, k => k * period + ticks(jitter * rng.normal()))
  bursts = draw_bursts(edit rng, beats, shortest / 3)
  expect holds(answers_to(edit tracker, events_of(bursts)), slow_start)
}
