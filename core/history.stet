// Remembers the latest events, for the search to look through.

import ./settings { Settings, Time }
import ./spacing { Spacing, is_in_burst }

const pulses_searched = 32

// An event that isn't a bounce, or a whole burst that's taken as one event. Bounces are left out,
// or a few bursts would crowd out all the rest. While a lock is live, any pulse that it didn't
// match is a stray, since the history is cleared when a lock starts.
pub data Pulse { time: Time, is_matched: Bool }

// An event that was matched, this many beats after the match before.
data Matched { time: Time, beats: Int }

// Each list is oldest first. The other two can't be worked out from the pulses, since the bursts go
// further back, and a bounce may be matched.
pub type History {
  pulses: List<Pulse> = [],
  burst_starts: List<Time> = [],
  matches: List<Matched> = [],
  pub readonly unmatched: Size = 0,  // How many of the pulses came after the latest match.
}
  claim @unmatched <= min(@pulses.size, pulses_searched)

pub fn History.new() -> History { History {} }

// The time of the pulse that's this many before the newest, if it came after the latest match.
pub spec fn History.unmatched_event(self, back: Int) -> Time? {
  if 0 <= back < @unmatched { @pulses[@pulses.size - 1 - back].time } else { none }
}

pub fn History.add_unmatched(edit self, time: Time, spacing: Spacing) {
  claim if spacing != :bounce { @unmatched_event(0) == time }
  claim if spacing != :bounce {
    every back in 0..2 {
      @unmatched_event(back + 1) == (old self).unmatched_event(back)
    }
  }

  if spacing == :bounce { return }
  @add_pulse(Pulse { time, is_matched: false }, spacing)
  @unmatched = min(@unmatched + 1, pulses_searched)
}

// Adds an event that was matched, this many beats after the match before.
pub fn History.add_match(edit self, time: Time, spacing: Spacing, beats: Int) {
  if spacing != :bounce { @add_pulse(Pulse { time, is_matched: true }, spacing) }
  keep(edit @matches, Matched { time, beats })
  @unmatched = 0
}

fn History.add_pulse(edit self, pulse: Pulse, spacing: Spacing) {
  keep(edit @pulses, pulse)
  if spacing == :starts_burst { keep(edit @burst_starts, pulse.time) }
}

// A list keeps at least as many as are searched. It's quicker to drop the old ones in batches.
fn keep<T: Plain>(edit latest: List<T>, item: T) {
  if latest.size == 2 * pulses_searched { latest.remove_range(0, pulses_searched) }
  latest.push(item)
}

pub fn History.clear(edit self) {
  @pulses.clear()
  @burst_starts.clear()
  @matches.clear()
  @unmatched = 0
}

pub fn History.latest_pulses(self) -> [Pulse] { @pulses.last_items(pulses_searched) }

pub fn History.pulses_since_match(self) -> [Pulse] { @pulses.last_items(@unmatched) }

// The latest bursts, each as one pulse that's matched if any of its events was. It's none unless
// the newest pulse is in a burst, and there's an extra pulse for every two bursts.
pub fn History.latest_bursts(self, settings: Settings) -> List<Pulse>? {
  pulses = @latest_pulses()
  starts = @burst_starts.last_items(pulses_searched)
  oldest = (try pulses.first()).time
  if not is_in_burst((try pulses.last()).time - (try starts.last()), settings) { return none }
  if 2 * pulses.size < 3 * starts.count(start => start >= oldest) { return none }
  starts.map(start => Pulse { time: start, is_matched: @has_match_in_burst(start, settings) })
}

fn History.has_match_in_burst(self, start: Time, settings: Settings) -> Bool {
  @matches.any(found => found.time >= start and is_in_burst(found.time - start, settings))
}

pub fn History.has_just_started_burst(self) -> Bool { @burst_starts.last() == @pulses.last()?.time }

pub fn History.is_mostly_strays(self) -> Bool {
  pulses = @latest_pulses()
  2 * pulses.count(pulse => not pulse.is_matched) > pulses.size
}

// When the first match from this time on was, and how many beats before the latest.
pub fn History.first_match_from(self, start: Time) -> (Time, Int)? {
  first = try @matches.find_where(found => found.time >= start)
  (@matches[first].time, @matches[first + 1..].sum(found => found.beats))
}

pub fn History.matches_after(self, time: Time) -> Int { @matches.count(found => found.time > time) }
