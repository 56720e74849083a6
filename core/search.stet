// Looks for a rhythm in the latest events.
//
// A switch that bounces gives a burst of events on each beat, whose strays would outweigh its
// rhythm. So where bursts are common, their first events are also searched by themselves.

import ./fitting { Fit, best_fit, keeps_pace, weight_needed }
import ./settings { Settings, Time }
import ./three_events { fit_of_three }

const events_kept = 32

// What a rhythm needs if only the first events of bursts show it. Leaving out the events that come
// soon after another makes noise look more regular than it is.
const burst_weight_needed = 2.0 * weight_needed

// How many times as many events as a lock has matched a new pace has to explain. A pace that only
// fits the lock's own matches explains as many, and one that shares every other beat twice as many.
const gain_needed = 1.5

// An event that was matched, this many beats after the match before.
data Matched { time: Time, beats: Int }

// The events are oldest first. Those that a live lock didn't match are also among the strays. The
// bursts are the events that started one, and the matches may include bounces. Each list keeps its
// own latest, so some go further back than others.
pub type Search {
  events: List<Time> = [],
  strays: List<Time> = [],
  bursts: List<Time> = [],
  matches: List<Matched> = [],
  pub readonly unmatched: Size = 0,          // How many of the events came after the latest match.
  pub readonly has_new_stray: Bool = false,  // Whether there's been one since the latest match.
}
  claim @unmatched <= @events.size

pub fn Search.new() -> Search { Search {} }

// The event that's this many before the newest, if it came after the latest match.
pub spec fn Search.unmatched_event(self, back: Int) -> Time? {
  if 0 <= back < @unmatched { @events[@events.size - 1 - back] } else { none }
}

// Whether an event is so soon after the one before it that the two are one pulse, as from a switch
// that bounces. Only the first is worth keeping, or a few bursts would crowd out all the rest.
pub fn is_bounce(interval: Int, settings: Settings) -> Bool {
  F64(interval) < settings.window_for(F64(settings.shortest)) / 2.0
}

// Whether events this far apart may belong to one burst.
pub fn is_in_burst(interval: Int, settings: Settings) -> Bool { interval <= settings.shortest / 3 }

pub fn Search.add(edit self, time: Time, starts_burst: Bool = true) {
  claim @unmatched_event(0) == time
  claim every back in 0..2 {
    @unmatched_event(back + 1) == (old self).unmatched_event(back)
  }

  keep(edit @events, time)
  if starts_burst { keep_at_least(edit @bursts, time) }
  @unmatched = min(@unmatched + 1, events_kept)
}

// Notes that the event that was just added is a stray.
pub fn Search.note_stray(edit self, time: Time) {
  keep(edit @strays, time)
  @has_new_stray = true
}

pub fn Search.add_match(edit self, time: Time, beats: Int) {
  keep_at_least(edit @matches, Matched { time, beats })
}

// When the first match from this time on was, and how many beats before the latest.
pub fn Search.first_match_from(self, start: Time) -> (Time, Int)? {
  first = try @matches.find_where(found => found.time >= start)
  (@matches[first].time, @matches[first + 1..].sum(found => found.beats))
}

pub fn Search.note_match(edit self) {
  @unmatched = 0
  @has_new_stray = false
}

fn keep(edit latest: List<Time>, time: Time) {
  if latest.size == events_kept { latest.remove(0) }
  latest.push(time)
}

// This is quicker, since it drops the old ones in batches.
fn keep_at_least<T: Plain>(edit latest: List<T>, item: T) {
  if latest.size == 2 * events_kept { latest.remove_range(0, events_kept) }
  latest.push(item)
}

pub fn Search.clear(edit self) {
  @events.clear()
  @strays.clear()
  @bursts.clear()
  @matches.clear()
  @unmatched = 0
  @has_new_stray = false
}

pub fn Search.is_mostly_strays(self) -> Bool {
  oldest = @events.first() else return false
  2 * @strays.count(time => time >= oldest) > @events.size
}

// The same search with each burst as one event, which is a stray if none of it was matched. It's
// none unless the newest event is in a burst, and there's an extra event for every two bursts.
pub fn Search.by_bursts(self, settings: Settings) -> Search? {
  oldest = try @events.first()
  if not is_in_burst((try @events.last()) - (try @bursts.last()), settings) { return none }
  bursts = @bursts.last_items(events_kept)
  if 2 * @events.size < 3 * bursts.count(start => start >= oldest) { return none }
  strays = bursts.filter(start => {
    not @matches.any(found => found.time >= start and is_in_burst(found.time - start, settings))
  })

  has_new_stray = strays.last() is some(stray) and @matches.count(found => found.time > stray) <= 1
  Search { events: bursts, strays, has_new_stray }
}

// The rhythm for a lock to start on. If the bursts show one best, only the first event of a burst
// starts it, since a lock on a later one could leave the first outside its windows.
pub fn Search.starting_fit(self, settings: Settings) -> Fit? {
  fit = @best_fit(settings)
  starts_burst = @bursts.last() == @events.last()
  if fit is none and not starts_burst { return none }
  bursts = @by_bursts(settings) else return fit
  of_bursts = bursts.best_fit(settings) else return fit
  if of_bursts.weight < (fit?.weight else burst_weight_needed) { return fit }
  if starts_burst { of_bursts } else { none }
}

pub fn Search.best_fit(self, settings: Settings) -> Fit? { best_fit(@events, settings) }

// The rhythm of the latest three events, if none was matched and they keep to the expected period.
pub fn Search.expected_fit(self, settings: Settings) -> Fit? {
  [.., first, second, third] = @events.last_items(@unmatched) else return none
  fit_of_three(first, second, third, settings)
}

// Whether repeated strays show this rhythm. It has to explain many more events than were matched,
// which it doesn't if each stray only echoes a match. And the strays have to keep its pace by
// themselves, since a few random ones can fall on its beats by luck.
pub fn Search.strays_show(self, fit: Fit, settings: Settings) -> Bool {
  strays = @strays.filter(time => time >= fit.start)
  matches = @events.count(time => time >= fit.start) - strays.size
  fit.line.count >= gain_needed * F64(matches) and keeps_pace(strays, fit.period, settings)
}
