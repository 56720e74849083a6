// A player sets a beat, and then adds events between the beats and rests on some of them.

import phaselock { Tracker, WindowPercent }
import random
import ./helpers { locks, ticks, train, wobbles }
import ./holding { Event, answers_to, holds }

// Beats 0 to 400 are 500 apart. Those from 40 to 399 may be rests, and are followed by offbeats.
fn play(offbeats: [Int], is_rest: fn(Int) -> Bool) -> List<Event> {
  var events = List<Event>()
  for k in 0..=400 {
    is_plain = k < 40 or k == 400
    if is_plain or not is_rest(k) { events.push(Event { time: 500 * k, beat: k }) }
    if not is_plain {
      events.append(offbeats.map(delay => Event { time: 500 * k + delay }))
    }
  }

  events
}

const halves: List<Int> = [250]
const triplets: List<Int> = [167, 333]
const quarters: List<Int> = [125, 250, 375]

test "regular offbeats and rests keep the lock, the period and the count" {
  bar = each(3..=6)
  var tracker = Tracker.new(250, 1500)
  events = play(each(triplets, halves, quarters), k => k % bar == 0)
  expect holds(answers_to(edit tracker, events))
  expect tracker.rhythm(200_000)?.period == 500.0
}

test "wobbly offbeats and rests keep the lock and the count" {
  bar = each(3..=6)
  var tracker = Tracker.new(250, 1500), events = play(halves, k => k % bar == 0)
  for i, edit event in events { event.time += wobbles[i % 13] }
  expect holds(answers_to(edit tracker, events))
}

// A few runs have seven rests in a row.
test "jittery triplets seldom cost the lock when one beat in four is a rest by chance" {
  var held = 0
  for seed in 0..400 {
    var tracker = Tracker.new(250, 1500), rng = random.new(u64(seed))
    var events = play(triplets, _ => rng.chance(0.25))
    for edit event in events { event.time += ticks(5.0 * rng.normal()) }
    if holds(answers_to(edit tracker, events)) { held += 1 }
  }

  expect held >= 380
}

test "too many misses in a row end the lock, though the offbeats go on" {
  var tracker = Tracker.new(250, 1500)
  events = play(triplets, k => k % 4 == 0 or k >= 200).filter(event => event.time <= 102_833)
  expect holds(answers_to(edit tracker, events))
  expect tracker.status(103_075) == :coasting
  expect tracker.status(103_076) == :searching
}

// Which of 300 beats are played. The rests come in runs of up to this many, and each run follows at
// least twice as many beats that are played. In some rhythms it's always just twice.
fn draw_rests(edit rng: random.Rng, longest: Int) -> List<Bool> {
  spare = rng.below(4)
  var played = List<Bool>()
  while played.size < 300 {
    rests = rng.between(1, longest)
    played.grow_by(2 * rests + rng.between(0, spare), true)
    played.grow_by(rests, false)
  }

  played.truncate(300)
  played
}

// Where the offbeats are, as fractions of the period. They divide it evenly, or fall anywhere. None
// is within the margin of a beat, since an event in a window takes that beat.
fn draw_offbeats(edit rng: random.Rng, margin: F64) -> List<F64> {
  parts = rng.between(2, 8)
  places = if rng.chance(0.8) {
    List.filled_by(parts, part => F64(part) / F64(parts))
  } else {
    List.filled_by(rng.between(1, 40), _ => rng.float()).sorted_by(place => place)
  }

  places.filter(place => margin < place < 1.0 - margin)
}

// Forty plain beats, and then these with their offbeats. The jitter is a fraction of the period.
fn perform(
  edit rng: random.Rng,
  period: F64,
  jitter: F64,
  played: [Bool],
  offbeats: [F64],
) -> List<Event> {
  var events = List<Event>()
  for k, is_played in List.filled(40, true) + played {
    due = F64(k) * period
    if is_played {
      events.push(Event { time: ticks(due + jitter * period * rng.normal()), beat: k })
    }

    if k >= 40 {
      events.append(offbeats.map(place => Event { time: ticks(due + place * period) }))
    }
  }

  events.sorted_by(event => event.time)
}

type Rests = Int where 1 <= it <= 12

// Half of the runs start with a stretch of skipped beats, which has no offbeats.
test "no offbeats cost a lock while two beats in three are played, whatever the settings" (
  window_percent: WindowPercent,
  max_misses: Rests,
  seed: u64,
) {
  var rng = random.new(seed)
  period = rng.between(10_000, 1_000_000)
  shortest = period / rng.between(2, 9)
  var tracker = Tracker.new(shortest, period * rng.between(1, 4), window_percent, max_misses)
  sparse = List.filled_by(if rng.chance(0.5) { 0 } else { 2 * rng.below(40) }, k => k % 2 == 0)
  played = sparse + draw_rests(edit rng, if rng.chance(0.5) { 1 } else { max_misses })
  offbeats = draw_offbeats(edit rng, F64(window_percent + 1) / 100.0)
  events = perform(edit rng, F64(period), 0.0, played, offbeats)
    .filter(event => event.beat is not none or event.time > (40 + sparse.size) * period)
  expect holds(answers_to(edit tracker, events))
}

// Jitter alone can put an event outside its window, so only the runs that hold without the offbeats
// count. In the last case a tick is more than a tenth of the period.
test "offbeats cost no lock that would hold without them, with jitter or coarse ticks" {
  (period, jitter, window_percent) = each((500.0, 0.01, 15), (500.0, 0.03, 15), (8.05, 0.0, 25))
  var counted = 0
  for seed in 0..200 {
    var rng = random.new(u64(seed))
    var plain = Tracker.new(ticks(period / 2.0), ticks(3.0 * period), window_percent)
    var tracker = copy plain
    played = draw_rests(edit rng, rng.between(1, 2))

    // Jitter moves the windows, and rounding moves an offbeat by up to a tick.
    offbeats = draw_offbeats(edit rng, F64(window_percent + 10) / 100.0 + 1.0 / period)
    events = perform(edit rng, period, jitter, played, offbeats)
    if holds(answers_to(edit plain, events.filter(event => event.beat is not none))) {
      expect holds(answers_to(edit tracker, events))
      counted += 1
    }
  }

  expect counted >= 190
}

// README.md gives these.
test "a steady echo from the start passes for a faster rhythm, unless the range is narrow" {
  (shortest, longest, period) = each((360, 700, 500.0), (100, 1500, 100.0))
  var tracker = Tracker.new(shortest, longest)
  expect locks(edit tracker, (train(0, 500, 100) + train(200, 500, 100)).sorted()).size == 1
  expect tracker.rhythm(49_700)?.period == period
}

// README.md gives these.
test "two early strays double the count, unless the range is narrow" {
  (shortest, longest, number, period) = each((250, 1500, 1998, 250.0), (360, 700, 999, 500.0))
  var tracker = Tracker.new(shortest, longest)
  _ = locks(edit tracker, (train(0, 500, 999) + [250, 750]).sorted())
  expect tracker.observe(499_500) is :matched(found) and found.number == number
  expect tracker.rhythm(499_500)?.period == period
}
