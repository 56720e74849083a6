// Someone taps at about 120 a minute, timed in milliseconds. Their tempo sways by 3% either way,
// and comes back every 32 beats.

import math { tau }
import phaselock { Match, Outcome, Tracker }
import random
import ./helpers { ticks, wobbles }
import ./holding { Answer, Event, answer_to, holds }

// The times of the true beats. The tempo is steady up to the beat at which it starts to sway.
fn true_beats(count: Int, sways_from: Int = 0) -> List<F64> {
  var beats = List<F64>(), time = 0.0
  for k in 0..count {
    beats.push(time)
    time += 500.0 * (1.0 + 0.03 * (tau * F64(max(k - sways_from, 0)) / 32.0).sin())
  }

  beats
}

fn wobbly_taps(beats: [F64], first_wobble: Int = 0) -> List<Int?> {
  List.filled_by(beats.size, k => some(ticks(beats[k]) + wobbles[(first_wobble + k) % 13]))
}

data Session {
  answers: List<Answer> = [],  // What became of each tap.
  errors: List<F64> = [],      // How far each prediction was from its true beat.
  extras: List<Outcome> = [],
}

// Asks for a prediction 250 ms before each beat, and then hands over its tap. The taps that are
// listed are followed by an extra event, 250 ms later.
fn tap_along(beats: [F64], taps: [Int?], extra_after: [Int] = []) -> Session {
  var tracker = Tracker.new(250, 1500), session = Session {}
  for k, beat in beats {
    if tracker.next_beat(ticks(beat) - 250) is some(next) {
      session.errors.push(F64(next.time) - beat)
    }

    if taps[k] is some(tap) {
      session.answers.push(answer_to(edit tracker, Event { time: tap, beat: k }))
      if extra_after.has(k) { session.extras.push(tracker.observe(tap + 250)) }
    }
  }

  session
}

// The root mean square of the errors.
fn Session.error(self) -> F64 {
  (@errors.sum(error => error * error) / F64(@errors.size)).sqrt()
}

test "the taps are the ones that were reported" {
  taps = wobbly_taps(true_beats(200)).filter_map(tap => tap)
  expect taps[..8] == [0, 512, 994, 1527, 2002, 2531, 3019, 3563]
  expect taps[66] == 33_015 and taps[199] == 99_539
  expect wobbly_taps(true_beats(300, sways_from: 100))[119] == 59_635
}

test "a tempo that sways keeps its lock, from the start or after a steady stretch" {
  (count, sways_from) = each((200, 0), (300, 100))
  beats = true_beats(count, sways_from)
  session = tap_along(beats, wobbly_taps(beats, first_wobble: each(0..13)))
  expect holds(session.answers)
  expect session.error() <= 22.0
}

test "exact taps on a tempo that sways are predicted closely" {
  beats = true_beats(200)
  session = tap_along(beats, beats.map(beat => some(ticks(beat))))
  expect holds(session.answers)
  expect session.error() <= 10.0
}

test "missed taps are counted while the tempo sways" {
  beats = true_beats(200)
  var taps = wobbly_taps(beats)
  for k in 19..200 by 20 { taps[k] = none }
  session = tap_along(beats, taps)
  expect holds(session.answers)
  for k in 20..200 by 20 {
    expect session.answers.first_where(answer => answer.beat == k)?.outcome
      is some(:matched(Match { missed: 1, .. }))
  }
}

test "a tempo that sways keeps its count under normal jitter" {
  beats = true_beats(300)
  sessions = List.filled_by(40, seed => {
    var rng = random.new(u64(seed))
    tap_along(beats, beats.map(beat => some(ticks(beat) + ticks(10.0 * rng.normal()))))
  })

  expect sessions.count(session => holds(session.answers)) >= 38
}

test "a steady tempo is predicted much more closely than it's tapped" {
  beats = true_beats(200, sways_from: 200)
  session = tap_along(beats, wobbly_taps(beats))
  expect holds(session.answers)
  expect session.error() <= 6.0
}

test "extra events change nothing while the tempo sways" {
  beats = true_beats(200)
  plain = tap_along(beats, wobbly_taps(beats))
  session = tap_along(beats, wobbly_taps(beats), extra_after: [30, 60, 90, 120, 150, 180])
  expect session.extras == List.filled(6, Outcome.stray)
  expect session.answers == plain.answers and session.errors == plain.errors
}
