// Finds the period that best explains some events.
//
// Each candidate period divides the time between the newest event and an earlier one into a whole
// number of beats. It's followed back through the events, and is weighed by how much better it
// explains them than chance does. Missed beats count against a period that's too short, and strays
// against one that's too long.

import math { tau }
import ./history { Pulse }
import ./line { Line }
import ./settings { Settings, Time }

// Candidates come from this many of the events before the newest, at up to this many beats from it.
const seed_pulses = 6
const seed_beats = 8

// The natural log of the odds against chance that a rhythm needs. Six clean events are enough.
pub const weight_needed = 14.0

// How much more weight it needs than any other period. A few misses can make twice the true period
// look as good, and a few strays half of it.
const margin_needed = 4.0

// A rhythm in which the newest event is on a beat. Lengths are in ticks.
pub data Fit {
  period: F64,
  error: F64,  // How much later the newest event was than its beat.
  jitter: F64,
  start: Time,  // The oldest event that's on a beat.
  beats: Int,   // How many beats that was before the newest.
  line: Line,   // It has a point for each event that's on a beat, at how many beats ago that was.
  weight: F64,
}

// The weightiest rhythm, if it has enough weight and no other period comes close.
pub fn best_fit(pulses: [Pulse], settings: Settings) -> Fit? {
  var fits = fits_of(pulses, settings)
  best = try fits.max_by(fit => fit.weight)
  if best.weight < weight_needed { return none }

  // If the newest event is a stray, the true period is only a candidate without it.
  fits.append(fits_of(pulses[..pulses.size - 1], settings))
  has_rival = fits.any(fit => {
    settings.differ(best.period, fit.period) and fit.weight > best.weight - margin_needed
  })

  if has_rival { none } else { best }
}

// Whether events keep to about this period, whatever other periods they might fit.
pub fn keeps_pace(pulses: [Pulse], period: F64, settings: Settings) -> Bool {
  follow(pulses, period, F64(seed_beats), settings) is some(fit) and fit.weight >= weight_needed
}

fn fits_of(pulses: [Pulse], settings: Settings) -> List<Fit> {
  var fits = List<Fit>()
  newest = pulses.last()?.time else return fits
  for seed in pulses[..pulses.size - 1].last_items(seed_pulses) {
    for beats in 1..=seed_beats {
      period = try_period(F64(newest - seed.time), F64(beats), settings) else continue
      if follow(pulses, period, F64(beats), settings) is some(fit) { fits.push(fit) }
    }
  }

  fits
}

// The plausible period that puts two events this many beats apart, allowing for their jitter.
fn try_period(interval: F64, beats: F64, settings: Settings) -> F64? {
  period = settings.nearest_plausible(interval / beats)
  if (interval - beats * period).abs() <= settings.window_for(period) { period } else { none }
}

// Follows a candidate back from the newest event, and returns the stretch that it explains best.
// Older events are left out, since they may be from before the rhythm began.
fn follow(pulses: [Pulse], candidate: F64, seeded_over: F64, settings: Settings) -> Fit? {
  newest = (try pulses.last()).time
  var line = Line.new(), best: Fit? = none
  var period = candidate, phase = 0.0, latest_beats = 0.0, strays = 0.0
  line.add(0.0, 0.0)
  for index in reverse 0..pulses.size - 1 {
    time = pulses[index].time
    age = F64(newest - time)
    beats = ((age - phase) / period).round()
    if beats - latest_beats - 1.0 > F64(settings.max_misses) { break }

    expected = phase + beats * period
    distance = (age - expected).abs()

    // Of two pulses in a window, the nearer takes the beat.
    is_stray = beats <= latest_beats
      or distance > settings.window_for(period)
      or (index > 0 and (F64(newest - pulses[index - 1].time) - expected).abs() < distance)
    if is_stray {
      strays += 1.0
      continue
    }

    line.add(beats, age)
    latest_beats = beats

    // The candidate is the better estimate until the line spans as many beats as it came from.
    if beats < seeded_over { continue }
    period = settings.nearest_plausible(line.slope())
    phase = line.intercept(period)
    if line.count < 4.0 { continue }

    window = settings.window_for(period)
    jitter = max(line.variance(period), 0.0).sqrt()
    if jitter > window / 2.0 or phase.abs() > window { continue }

    // A few events can line up by luck, so their jitter isn't believed below a floor. That goes by
    // the time between hits, so that a period and its half have the same one.
    hits = line.count - 1.0
    floor = window / 16.0 * beats / hits
    weight = weigh(hits, beats, strays, max(jitter, floor) / period)
    if best is none or best is some(other) and weight > other.weight {
      span = beats.to_int() else panic("there are fewer beats than ticks")
      best = Fit { period, error: phase, jitter, start: time, beats: span, line, weight }
    }
  }

  best
}

// The log of the odds that these events are a rhythm with random misses and strays, against their
// all being random. The jitter is a fraction of the period.
fn weigh(hits: F64, beats: F64, strays: F64, jitter: F64) -> F64 {
  // One hit is spent on choosing the period, so its timing shows nothing.
  timing = -(hits - 1.0) * ((jitter * tau.sqrt()).ln() + 0.5)
  presence = log_rate(hits, beats) + log_rate(beats - hits, beats)
  timing + presence + at_random(strays, beats) - at_random(hits + strays, beats)
}

// The log likelihood of this many events falling at random over this many beats.
fn at_random(count: F64, beats: F64) -> F64 { log_rate(count, beats) - count }

fn log_rate(count: F64, beats: F64) -> F64 {
  if count > 0.0 { count * (count / beats).ln() } else { 0.0 }
}
