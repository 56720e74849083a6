// Looks for a rhythm in the latest events.
//
// Each candidate period divides the time between the newest event and an earlier one into a whole
// number of beats. It's followed back through the events, and is weighed by how much better it
// explains them than chance does. Missed beats count against a period that's too short, and strays
// against one that's too long.
//
// A switch that bounces gives a burst of events on each beat, whose strays would outweigh its
// rhythm. So where bursts are common, their first events are also searched by themselves.
//
// If a period is expected, three events that keep to it are enough, without being weighed.

import math { tau }
import ./line { Line }
import ./settings { Settings, Ticks, Time }

const events_kept = 32

// Candidates come from this many of the events before the newest, at up to this many beats from it.
const seed_events = 6
const seed_beats = 8

// The natural log of the odds against chance that a rhythm needs. Six clean events are enough.
const weight_needed = 14.0

// What a rhythm needs if only the first events of bursts show it. Leaving out the events that come
// soon after another makes noise look more regular than it is.
const burst_weight_needed = 2.0 * weight_needed

// How much more weight it needs than any other period. A few misses can make twice the true period
// look as good, and a few strays half of it.
const margin_needed = 4.0

// How many times as many events as a lock has matched a new pace has to explain. A pace that only
// fits the lock's own matches explains as many, and one that shares every other beat twice as many.
const gain_needed = 1.5

// A rhythm in which the newest event is on a beat. Lengths are in ticks.
pub data Fit {
  period: F64,
  error: F64,  // How much later the newest event was than its beat.
  jitter: F64,
  start: Time,  // The oldest event that's on a beat.
  beats: Int,   // How many beats that was before the newest.
  line: Line,   // It has a point for each event that's on a beat, at how many beats ago that was.
  weight: F64,
}

// An event that was matched, this many beats after the match before.
data Matched { time: Time, beats: Int }

// The events are oldest first. Those that a live lock didn't match are also among the strays. The
// bursts are the events that started one, and the matches may include bounces. Each list keeps its
// own latest, so some go further back than others.
pub type Search {
  events: List<Time> = [],
  strays: List<Time> = [],
  bursts: List<Time> = [],
  matches: List<Matched> = [],
  pub readonly unmatched: Size = 0,          // How many of the events came after the latest match.
  pub readonly has_new_stray: Bool = false,  // Whether there's been one since the latest match.
}
  claim @unmatched <= @events.size

pub fn Search.new() -> Search { Search {} }

// The event that's this many before the newest, if it came after the latest match.
pub spec fn Search.unmatched_event(self, back: Int) -> Time? {
  if 0 <= back < @unmatched { @events[@events.size - 1 - back] } else { none }
}

// Whether an event is so soon after the one before it that the two are one pulse, as from a switch
// that bounces. Only the first is worth keeping, or a few bursts would crowd out all the rest.
pub fn is_bounce(interval: Int, settings: Settings) -> Bool {
  F64(interval) < settings.window_for(F64(settings.shortest)) / 2.0
}

// Whether events this far apart may belong to one burst.
pub fn is_in_burst(interval: Int, settings: Settings) -> Bool { interval <= settings.shortest / 3 }

pub fn Search.add(edit self, time: Time, starts_burst: Bool = true) {
  claim @unmatched_event(0) == time
  claim every back in 0..2 {
    @unmatched_event(back + 1) == (old self).unmatched_event(back)
  }

  keep(edit @events, time)
  if starts_burst { keep_at_least(edit @bursts, time) }
  @unmatched = min(@unmatched + 1, events_kept)
}

// Notes that the event that was just added is a stray.
pub fn Search.note_stray(edit self, time: Time) {
  keep(edit @strays, time)
  @has_new_stray = true
}

pub fn Search.add_match(edit self, time: Time, beats: Int) {
  keep_at_least(edit @matches, Matched { time, beats })
}

// When the first match from this time on was, and how many beats before the latest.
pub fn Search.first_match_from(self, start: Time) -> (Time, Int)? {
  first = try @matches.find_where(found => found.time >= start)
  (@matches[first].time, @matches[first + 1..].sum(found => found.beats))
}

pub fn Search.note_match(edit self) {
  @unmatched = 0
  @has_new_stray = false
}

fn keep(edit latest: List<Time>, time: Time) {
  if latest.size == events_kept { latest.remove(0) }
  latest.push(time)
}

// This is quicker, since it drops the old ones in batches.
fn keep_at_least<T: Plain>(edit latest: List<T>, item: T) {
  if latest.size == 2 * events_kept { latest.remove_range(0, events_kept) }
  latest.push(item)
}

pub fn Search.clear(edit self) {
  @events.clear()
  @strays.clear()
  @bursts.clear()
  @matches.clear()
  @unmatched = 0
  @has_new_stray = false
}

pub fn Search.is_mostly_strays(self) -> Bool {
  oldest = @events.first() else return false
  2 * @strays.count(time => time >= oldest) > @events.size
}

// The same search with each burst as one event, which is a stray if none of it was matched. It's
// none unless the newest event is in a burst, and there's an extra event for every two bursts.
pub fn Search.by_bursts(self, settings: Settings) -> Search? {
  oldest = try @events.first()
  if not is_in_burst((try @events.last()) - (try @bursts.last()), settings) { return none }
  bursts = @bursts.last_items(events_kept)
  if 2 * @events.size < 3 * bursts.count(start => start >= oldest) { return none }
  strays = bursts.filter(start => {
    not @matches.any(found => found.time >= start and is_in_burst(found.time - start, settings))
  })

  has_new_stray = strays.last() is some(stray) and @matches.count(found => found.time > stray) <= 1
  Search { events: bursts, strays, has_new_stray }
}

// The rhythm for a lock to start on. If the bursts show one best, only the first event of a burst
// starts it, since a lock on a later one could leave the first outside its windows.
pub fn Search.starting_fit(self, settings: Settings) -> Fit? {
  fit = @best_fit(settings)
  starts_burst = @bursts.last() == @events.last()
  if fit is none and not starts_burst { return none }
  bursts = @by_bursts(settings) else return fit
  of_bursts = bursts.best_fit(settings) else return fit
  if of_bursts.weight < (fit?.weight else burst_weight_needed) { return fit }
  if starts_burst { of_bursts } else { none }
}

// The weightiest rhythm, if it has enough weight and no other period comes close.
pub fn Search.best_fit(self, settings: Settings) -> Fit? {
  var fits = fits_of(@events, settings)
  best = try fits.max_by(fit => fit.weight)
  if best.weight < weight_needed { return none }

  // If the newest event is a stray, the true period is only a candidate without it.
  fits.append(fits_of(@events[..@events.size - 1], settings))
  has_rival = fits.any(fit => {
    settings.differ(best.period, fit.period) and fit.weight > best.weight - margin_needed
  })

  if has_rival { none } else { best }
}

// The rhythm of the latest three events, if none was matched and they keep to the expected period.
pub fn Search.expected_fit(self, settings: Settings) -> Fit? {
  expected = (try settings.expected).period
  [.., first, second, third] = @events.last_items(@unmatched) else return none
  later = try whole_beats(third - second, expected, settings)
  beats = later + try whole_beats(second - first, expected, settings)

  // The line only fits what the expected period leaves over, so exact intervals aren't rounded.
  var line = Line.new()
  for (beats_ago, time) in [(0, third), (later, second), (beats, first)] {
    line.add(F64(beats_ago), F64(third - time - beats_ago * expected))
  }

  period = settings.nearest_plausible(F64(expected) + line.slope())
  slope = period - F64(expected)
  jitter = max(line.variance(slope), 0.0).sqrt()
  Fit { period, error: line.intercept(slope), jitter, start: first, beats, line, weight: 0.0 }
}

// How many periods an interval is, give or take half a window, unless that's none or too many.
fn whole_beats(interval: Int, period: Ticks, settings: Settings) -> Int? {
  claim every count: Int {
    (result is some(found) and found == count) == settings.spans(interval, count, period)
  }

  beats = (interval + period / 2) / period
  is_whole = 200 * i128(interval - beats * period).abs() <= i128(period) * settings.window_percent
  if is_whole and 1 <= beats <= settings.max_misses + 1 { beats } else { none }
}

// Whether repeated strays show this rhythm. It has to explain many more events than were matched,
// which it doesn't if each stray only echoes a match. And the strays have to keep its pace by
// themselves, since a few random ones can fall on its beats by luck.
pub fn Search.strays_show(self, fit: Fit, settings: Settings) -> Bool {
  strays = @strays.filter(time => time >= fit.start)
  matches = @events.count(time => time >= fit.start) - strays.size
  fit.line.count >= gain_needed * F64(matches)
    and follow(strays, fit.period, F64(seed_beats), settings) is some(alone)
    and alone.weight >= weight_needed
}

fn fits_of(events: [Time], settings: Settings) -> List<Fit> {
  var fits = List<Fit>()
  newest = events.last() else return fits
  for seed in events[..events.size - 1].last_items(seed_events) {
    for beats in 1..=seed_beats {
      period = try_period(F64(newest - seed), F64(beats), settings) else continue
      if follow(events, period, F64(beats), settings) is some(fit) { fits.push(fit) }
    }
  }

  fits
}

// The plausible period that puts two events this many beats apart, allowing for their jitter.
fn try_period(interval: F64, beats: F64, settings: Settings) -> F64? {
  period = settings.nearest_plausible(interval / beats)
  if (interval - beats * period).abs() <= settings.window_for(period) { period } else { none }
}

// Follows a candidate back from the newest event, and returns the stretch that it explains best.
// Older events are left out, since they may be from before the rhythm began.
fn follow(events: [Time], candidate: F64, seeded_over: F64, settings: Settings) -> Fit? {
  newest = try events.last()
  var line = Line.new(), best: Fit? = none
  var period = candidate, phase = 0.0, latest_beats = 0.0, strays = 0.0
  line.add(0.0, 0.0)
  for index in reverse 0..events.size - 1 {
    age = F64(newest - events[index])
    beats = ((age - phase) / period).round()
    if beats - latest_beats - 1.0 > F64(settings.max_misses) { break }

    expected = phase + beats * period
    distance = (age - expected).abs()
    is_next_nearer = index > 0 and (F64(newest - events[index - 1]) - expected).abs() < distance
    if beats <= latest_beats or distance > settings.window_for(period) or is_next_nearer {
      strays += 1.0
      continue
    }

    line.add(beats, age)
    latest_beats = beats

    // The candidate is the better estimate until the line spans as many beats as it came from.
    if beats < seeded_over { continue }
    period = settings.nearest_plausible(line.slope())
    phase = line.intercept(period)
    if line.count < 4.0 { continue }

    window = settings.window_for(period)
    jitter = max(line.variance(period), 0.0).sqrt()
    if jitter > window / 2.0 or phase.abs() > window { continue }

    // A few events can line up by luck, so their jitter isn't believed below a floor. That goes by
    // the time between hits, so that a period and its half have the same one.
    hits = line.count - 1.0
    floor = window / 16.0 * beats / hits
    weight = weigh(hits, beats, strays, max(jitter, floor) / period)
    if best is none or best is some(other) and weight > other.weight {
      span = beats.to_int() else panic("there are fewer beats than ticks")
      best = Fit { period, error: phase, jitter, start: events[index], beats: span, line, weight }
    }
  }

  best
}

// The log of the odds that these events are a rhythm with random misses and strays, against their
// all being random. The jitter is a fraction of the period.
fn weigh(hits: F64, beats: F64, strays: F64, jitter: F64) -> F64 {
  // One hit is spent on choosing the period, so its timing shows nothing.
  timing = -(hits - 1.0) * ((jitter * tau.sqrt()).ln() + 0.5)
  presence = log_rate(hits, beats) + log_rate(beats - hits, beats)
  timing + presence + at_random(strays, beats) - at_random(hits + strays, beats)
}

// The log likelihood of this many events falling at random over this many beats.
fn at_random(count: F64, beats: F64) -> F64 { log_rate(count, beats) - count }

fn log_rate(count: F64, beats: F64) -> F64 {
  if count > 0.0 { count * (count / beats).ln() } else { 0.0 }
}
