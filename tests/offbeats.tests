// A player sets a beat, and then adds events between the beats and rests on some of them.

import phaselock { Tracker }
import random
import ./signals { ticks }
import ./tapping { wobbles }

// An offbeat has no beat.
data Event { time: Int, beat: Int? = none }

// Beats 0 to 400 are 500 apart. Those from 40 to 399 may be rests, and are followed by offbeats.
fn play(offbeats: [Int], is_rest: fn(Int) -> Bool) -> List<Event> {
  var events = List<Event>()
  for k in 0..=400 {
    is_plain = k < 40 or k == 400
    if is_plain or not is_rest(k) { events.push(Event { time: 500 * k, beat: k }) }
    if not is_plain {
      events.append(offbeats.map(delay => Event { time: 500 * k + delay }))
    }
  }

  events
}

// It locks by beat 12 and never loses the lock. From then on, each beat's event is matched and
// counted rightly, and each offbeat is a stray.
fn holds(edit tracker: Tracker, events: [Event]) -> Bool {
  var latest: Int? = none
  for event in events {
    outcome = tracker.observe(event.time) catch _ { panic("the events are in order") }
    is_right = match outcome {
      :searching => latest is none
      :acquired(found) => latest is none and event.beat == found.number and found.number <= 12
      :matched(found) => event.beat == found.number and latest == found.number - found.missed - 1
      :stray => event.beat is none
    }

    if outcome is :acquired(found) | :matched(found) { latest = found.number }
    is_lost = latest is not none and tracker.status(event.time) == :searching
    if is_lost or not is_right { return false }
  }

  latest is not none
}

const halves: List<Int> = [250]
const triplets: List<Int> = [167, 333]
const quarters: List<Int> = [125, 250, 375]

test "regular offbeats and rests keep the lock, the period and the count" {
  bar = each(3..=6)
  var tracker = Tracker.new(250, 1500)
  expect holds(edit tracker, play(each(triplets, halves, quarters), k => k % bar == 0))
  expect tracker.rhythm(200_000)?.period == 500.0
}

test "wobbly offbeats and rests keep the lock and the count" {
  bar = each(3..=6)
  var tracker = Tracker.new(250, 1500), events = play(halves, k => k % bar == 0)
  for i, edit event in events { event.time += wobbles[i % 13] }
  expect holds(edit tracker, events)
}

// A few runs have seven rests in a row.
test "jittery triplets seldom cost the lock when one beat in four is a rest by chance" {
  var held = 0
  for seed in 0..400 {
    var tracker = Tracker.new(250, 1500), rng = random.new(u64(seed))
    var events = play(triplets, _ => rng.chance(0.25))
    for edit event in events { event.time += ticks(5.0 * rng.normal()) }
    if holds(edit tracker, events) { held += 1 }
  }

  expect held >= 380
}

test "too many misses in a row end the lock, though the offbeats go on" {
  var tracker = Tracker.new(250, 1500)
  events = play(triplets, k => k % 4 == 0 or k >= 200).filter(event => event.time <= 102_833)
  expect holds(edit tracker, events)
  expect tracker.status(103_075) == :coasting
  expect tracker.status(103_076) == :searching
}
