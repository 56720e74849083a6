// A switch that bounces gives a burst of events on each beat.

import phaselock { Match, Tracker }
import random
import ./signals { ticks }

// There's one lock, acquired by beat 20. From beat 30 on, the first event of each burst is matched
// with none missed, and the others are strays.
fn holds(edit tracker: Tracker, bursts: [List<Int>]) -> Bool {
  var locked_at = List<Int>()
  for k, burst in bursts {
    for i, time in burst {
      outcome = tracker.observe(time)
      if outcome is :acquired(_) { locked_at.push(k) }
      is_right = if i == 0 {
        outcome is :matched(Match { missed: 0, .. })
      } else {
        outcome == :stray
      }

      if k >= 30 and not is_right { return false }
    }
  }

  locked_at is [first] and first < 20
}

fn even_bursts(period: Int, bounces: Int, gap: Int) -> List<List<Int>> {
  List.filled_by(1000, k => List.filled_by(bounces + 1, i => k * period + i * gap))
}

test "a shaft whose switch bounces three or four times gets a lock" {
  (bounces, gap, is_expected) = each((3, 1000, false), (3, 1000, true), (4, 800, false))
  var tracker = Tracker.new(10_000, 2_000_000)
  if is_expected { tracker.expect_period(500_000, 10_000) }
  expect holds(edit tracker, even_bursts(500_000, bounces, gap))
}

test "bounces may go on past the end of the window" {
  var tracker = Tracker.new(360, 700)
  expect holds(edit tracker, even_bursts(500, bounces: 3, gap: 30))
}

test "a jittery shaft with uneven bounces gets a lock" {
  var held = 0
  for seed in 0..200 {
    var tracker = Tracker.new(10_000, 2_000_000), rng = random.new(u64(seed))
    bursts = List.filled_by(200, k => {
      var burst: List<Int> = [500_000 * k + ticks(2000.0 * rng.normal())]
      for i in 0..3 { burst.push(burst[i] + rng.between(800, 1100)) }
      burst
    })

    if holds(edit tracker, bursts) { held += 1 }
  }

  expect held >= 198
}
