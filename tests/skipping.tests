// A source gives an event on every beat, then skips most of them for a while, and then gives every
// beat again.

import phaselock { Match, Outcome, Tracker, WindowPercent }
import random
import ./helpers { after_half_time, steady, ticks, train, wobbles }
import ./holding { Answer, Event, Slack, answers_to, holds, on_beats }

// The beats that have events: 0 to 60, then 40 that are a step apart, and then the next 120.
fn thinned_by(step: Int) -> List<Int> {
  train(0, 1, 61) + train(60 + step, step, 40) + train(61 + 40 * step, 1, 120)
}

test "exact events keep the lock, the period and the count while beats are skipped" {
  (shortest, longest, period, step, last) =
    each((14_000, 20_000, 16_667, 6, 420), (250, 1500, 500, 2, 260))
  var tracker = Tracker.new(shortest, longest)
  beats = thinned_by(step)
  answers = answers_to(edit tracker, on_beats(beats, k => k * period))
  expect holds(answers)
  for later in answers[6..] {
    expect later.outcome is :matched(Match { error: 0, .. }) and later.period == F64(period)
  }

  expect answers.last()?.outcome == Outcome.matched(Match { number: last, error: 0, missed: 0 })
}

test "wobbly taps keep the lock while beats are skipped" {
  (shortest, longest) = each((360, 700), (250, 1500))
  var tracker = Tracker.new(shortest, longest)
  beats = thinned_by(each(2..=7))
  expect holds(answers_to(edit tracker, on_beats(beats, k => 500 * k + wobbles[k % 13])))
}

test "taps with normal jitter keep the lock while beats are skipped" {
  beats = thinned_by(4)
  var held = 0
  for seed in 0..40 {
    var tracker = Tracker.new(360, 700), rng = random.new(u64(seed))
    taps = on_beats(beats, k => 500 * k + ticks(10.0 * rng.normal()))
    if holds(answers_to(edit tracker, taps)) { held += 1 }
  }

  expect held >= 39
}

// Adds extra events. Each comes after any other that has the same time.
fn with_strays(events: [Event], strays: [Int]) -> List<Event> {
  (events + strays.map(time => Event { time })).sorted_by(event => event.time)
}

test "an odd stray among skipped beats changes nothing" {
  var plain = Tracker.new(14_000, 20_000), tracker = Tracker.new(14_000, 20_000)
  frames = on_beats(thinned_by(6), k => 16_667 * k)
  answers = answers_to(edit tracker, with_strays(frames, [2_508_050, 4_008_080]))
  expect holds(answers)
  expect answers.filter(answer => answer.beat is not none) == answers_to(edit plain, frames)
}

test "after skipped beats, too many misses of the true period end the lock" {
  tracker = after_half_time()
  expect tracker.rhythm(70_000)?.period == 500.0
  expect tracker.status(73_575) == :coasting
  expect tracker.status(73_576) == :searching
}

type Period = Int where 400 <= it <= 1_000_000
type Spread = Int where 0 <= it <= 300
type Step = Int where 1 <= it <= 12
type Stretches = List<(Step, u8)> where it.size <= 4

// The range reaches some percentage beyond the period on either side. Each stretch is a number of
// events that are a step apart.
test "exact events keep the lock, whatever the settings and the beats that are skipped" (
  period: Period,
  below: Spread,
  above: Spread,
  window_percent: WindowPercent,
  stretches: Stretches,
) {
  max_misses = (stretches.map(((step, _)) => step).max() else 1) - 1
  shortest = period * 100 / (100 + below)
  var tracker = Tracker.new(shortest, period * (100 + above) / 100, window_percent, max_misses)
  var beats = List.filled_by(13, k => k)
  for (step, events) in stretches {
    for _ in 0..Int(events) { beats.push(beats[beats.size - 1] + step) }
  }

  answers = answers_to(edit tracker, on_beats(beats, k => k * period))
  expect holds(answers)
  expect answers[12..].all(answer => answer.period == F64(period))
}

// What comes after each tap while beats are skipped, besides the next tap.
type Clutter = nothing | stray_by_chance(F64) | echo

// Draws a range, a way of skipping and 150 taps with 2% jitter, and plays them.
fn play_through(clutter: Clutter, seed: Int) -> List<Answer> {
  var rng = random.new(u64(seed))
  shortest = rng.between(200, 450)
  var tracker = Tracker.new(shortest, rng.between(700, 2000))
  var events = on_beats(train(0, 1, 61), k => 500 * k + ticks(10.0 * rng.normal()))

  // A step that's sometimes doubled still fits every period that the step does.
  step = 2 + seed % 6
  echo_delay = rng.between(20, 110)
  var beat = 60
  for _ in 0..150 {
    beat += if 2 * step <= 7 and rng.chance(0.1) { 2 * step } else { step }
    tap = 500 * beat + ticks(10.0 * rng.normal())
    events.push(Event { time: tap, beat })
    match clutter {
      :nothing => {}
      :stray_by_chance(chance) => if rng.chance(chance) {
        events.push(Event { time: 500 * (beat + rng.below(step)) + rng.between(110, 390) })
      }
      :echo => events.push(Event { time: tap + echo_delay })
    }
  }

  answers_to(edit tracker, events)
}

test "strays that show no new pace don't end a lock while beats are skipped" {
  clutter = each(Clutter.nothing, :stray_by_chance(0.1), :stray_by_chance(0.7), :echo)
  expect train(0, 1, 40).count(seed => holds(play_through(clutter, seed))) >= 39
}

test "a display that draws every ten seconds keeps its count, if that many misses are allowed" {
  var tracker = Tracker.new(14_000, 20_000, max_misses: 600)
  beats = thinned_by(600)
  expect holds(answers_to(edit tracker, on_beats(beats, k => k * 50_000 / 3 + wobbles[k % 13])))
}

type Doublings = Int where 0 <= it <= 11
type Leaps = List<(Doublings, u8)> where it.size <= 4

// Each stretch has 30 events, from 1 to about 4,000 beats apart. They're a tick or two off, which
// gives the steering something to overdo.
test "small errors stay small, however many beats are skipped" (stretches: Leaps, seed: u64) {
  var tracker = Tracker.new(400_000, 600_000, max_misses: 4096), rng = random.new(seed)
  var beats = List.filled_by(61, k => k)
  for (doublings, extra) in stretches {
    step = (1 << doublings) * (256 + Int(extra)) / 256
    for _ in 0..30 { beats.push(beats[beats.size - 1] + step) }
  }

  answers = answers_to(edit tracker, on_beats(beats, k => 500_000 * k + rng.between(-2, 2)))
  expect holds(answers)
}

test "a match that doesn't fit exact events moves its beat by at most half the window" {
  var tracker = steady(500, 11)
  _ = tracker.observe(8500)
  expect tracker.observe(11_430) == :matched(Match { number: 23, error: -70, missed: 5 })
  expect tracker.next_beat(11_430) is some(next) and (next.number, next.time) == (24, 11_962)
  expect tracker.observe(14_500) == :matched(Match { number: 29, error: 38, missed: 5 })
}

test "a stray at the edge of a window doesn't cost a young lock its period or its count" {
  (shortest, longest, in_a_row, step, last, stray) = each(
    (250, 1500, 12, 6, 611, 11_430),
    (360, 700, 12, 6, 611, 11_430),
    (250, 1500, 16, 7, 610, 10_935),
  )

  var tracker = Tracker.new(shortest, longest)
  beats = List.filled_by(last + 1, k => k).filter(k => k < in_a_row or (last - k) % step == 0)
  events = with_strays(on_beats(beats, k => 500 * k), [stray])
  expect holds(answers_to(edit tracker, events), Slack { stray_may_take_beat: true })
}

// The stray is in the window of a beat that has an event or of one that's skipped, often at the
// edge and in one of the first gaps. The window is at least four ticks. On a fine clock, six beats
// in a row are enough.
test "no one stray costs exact events their lock or count, after 12 or more in a row" {
  var rng = random.new(u64(each(0..3000)))
  window_percent = if rng.chance(0.5) { 15 } else { rng.between(1, 25) }
  whole = [Int(400).ceil_div(window_percent), 500, 500_000][rng.below(3)]
  period = F64(whole) + if rng.chance(0.5) { 0.0 } else { rng.float() }
  var tracker = Tracker.new(whole / 2, 3 * whole, window_percent)
  fewest = if whole == 500_000 { 6 } else { 12 }
  in_a_row = fewest + rng.below(if rng.chance(0.7) { 4 } else { 40 })
  step = rng.between(2, 7)
  unevenness = if rng.chance(0.5) { 0.0 } else { rng.float() }
  var beats = List.filled_by(in_a_row, k => k)
  for _ in 0..60 {
    beats.push(
      beats[beats.size - 1] + if rng.chance(unevenness) { rng.between(1, 7) } else { step }
    )
  }

  next = in_a_row + rng.below(if rng.chance(0.7) { 3 } else { 30 })
  beat = if rng.chance(0.5) { beats[next] } else { rng.between(beats[next - 1] + 1, beats[next]) }
  window = whole * window_percent / 100
  error = if rng.chance(0.3) {
    [-window, window][rng.below(2)]
  } else {
    rng.between(-window, window)
  }

  stray = ticks(F64(beat) * period) + error
  events = with_strays(on_beats(beats, k => ticks(F64(k) * period)), [stray])
  expect holds(answers_to(edit tracker, events), Slack { stray_may_take_beat: true })
}
