// Makes up rhythms whose true beats are known, and measures how well a tracker follows them.

import math { tau }
import phaselock { Tracker }
import random
import ./helpers { ticks }

// The jitter is a fraction of the period, and the rates are for each beat.
pub data Signal {
  period: F64 = 500_000.0,
  beats: Int = 1000,
  start: Int = 0,
  jitter: F64 = 0.0,
  miss_rate: F64 = 0.0,
  stray_rate: F64 = 0.0,
  ramp: F64 = 0.0,  // The fraction by which the period grows at each beat from ramp_start on.
  ramp_start: Int = 0,
  sway: Sway? = none,
}

// From its start on, the period follows a sine wave. Until then it stays where the wave begins.
pub data Sway {
  depth: F64,  // The fraction by which the period grows and shrinks.
  cycle: F64,  // How many beats it takes to come back.
  start: Int,
  angle: F64,  // Where the wave begins, in radians.
}

fn Sway.stretch(self, beat: Int) -> F64 {
  1.0 + @depth * (@angle + tau * F64(max(beat - @start, 0)) / @cycle).sin()
}

// A beat, and the events from half a period before it to half a period after.
pub data TrueBeat { time: Int, period: F64, events: List<Int> }

pub fn Signal.play(self, seed: u64) -> List<TrueBeat> {
  var rng = random.new(seed), beats = List<TrueBeat>(), elapsed = 0.0, period = @period
  var latest = Int.min_value()
  for number in 0..@beats {
    var offsets = List<F64>()
    if not rng.chance(@miss_rate) { offsets.push((rng.normal() * @jitter).clamp(-0.4, 0.4)) }
    if rng.chance(@stray_rate) { offsets.push(0.98 * (rng.float() - 0.5)) }

    // A sway can shorten a beat so much that an early stray would come before a late one.
    events = offsets.map(offset => max(latest, @start + ticks(elapsed + offset * period))).sorted()
    latest = events.last() else latest
    beats.push(TrueBeat { time: @start + ticks(elapsed), period, events })
    if number >= @ramp_start { period *= 1.0 + @ramp }
    elapsed += period * (@sway.map(sway => sway.stretch(number)) else 1.0)
  }

  beats
}

pub data Score {
  first_lock: Int? = none,  // The true beat at which it first locked.
  locks: Int = 0,
  predictions: Int = 0,
  slips: Int = 0,  // How often a prediction's number didn't keep step with the true beats.
  squared_errors: F64 = 0.0,
}

// The root mean square distance of the predictions from the true beats, as a fraction of the
// period.
pub fn Score.error(self) -> F64 { (@squared_errors / F64(@predictions)).sqrt() }

// Whether the predictions came from one lock, kept step with the true beats, and were this close on
// average. Unlike `holds`, it doesn't ask what became of each event, which jitter and strays
// decide.
pub fn Score.predicts_within(self, error: F64) -> Bool {
  @locks == 1 and @slips == 0 and @error() < error
}

// Asks for a prediction half a period before each beat, and then hands over that beat's events.
pub fn follow(edit tracker: Tracker, beats: [TrueBeat]) -> Score {
  var score = Score {}, offset: Int? = none
  for index, beat in beats {
    if tracker.next_beat(beat.time - ticks(beat.period / 2.0)) is some(next) {
      score.predictions += 1
      score.squared_errors += (F64(next.time - beat.time) / beat.period).powi(2)
      if offset is some(before) and before != next.number - index { score.slips += 1 }
      offset = next.number - index
    }

    for event in beat.events {
      if tracker.observe(event) is :acquired(_) {
        score.locks += 1
        if score.first_lock is none { score.first_lock = index }
      }
    }
  }

  score
}
