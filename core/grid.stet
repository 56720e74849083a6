// Evenly spaced, numbered beats. Every prediction and every decision to accept an event is made
// here, in whole numbers, so none of them loses precision however large the times are.

import ./fine { FinePeriod, FineTime, fine_bits, fine_per_tick, middle_of, to_float }
import ./settings { Time, WindowPercent }

pub data Grid {
  number: Int,      // The latest beat that has an event.
  phase: FineTime,  // When that beat was. Times are rounded down from this to a whole tick.
  period: FinePeriod,
  window_percent: WindowPercent,
}

// How an event fits the beat that it's matched to.
pub data Timing {
  beats: Int,  // Since the match before.
  window: Int,
  error: Int,  // In whole ticks.
  fine_error: i128,
  fraction: F64,  // The error before it's rounded, as a fraction of the window.
}

// When a beat is predicted, in ticks.
pub fn Grid.time_of(self, beat: Int) -> i128 {
  claim result == @due(beat)

  (@phase + (i128(beat) - @number) * @period) >> fine_bits
}

// How many ticks early or late an event may be.
pub fn Grid.window(self) -> Int { Int(@period * @window_percent / (100 * fine_per_tick)) }

// The first beat that's predicted after a time, leaving out those up to the latest with an event.
pub fn Grid.first_after(self, time: Int) -> Int {
  claim result > @number and @due(result) > time
  claim result == @number + 1 or @due(result - 1) <= time
  claim every beat: Int {
    if beat > @number { (@due(beat) > time) == (beat >= result) }
  }

  distance = (i128(time) + 1) * fine_per_tick - @phase
  if distance <= @period { return @number + 1 }
  Int(@number + (distance + @period - 1) / @period)
}

// The first beat that can still get an event at this time or later.
pub fn Grid.first_open(self, now: Time) -> Int { @first_after(now - @window() - 1) }

// How many windows have closed without an event, since the latest beat that has one.
pub fn Grid.misses(self, now: Time) -> Int { @first_open(now) - @number - 1 }

// The beat whose window holds this time, unless that beat has an event already.
pub fn Grid.beat_for(self, time: Time) -> Int? {
  claim if result is some(found) { @accepts(found, time) }
  claim every beat: Int {
    if @accepts(beat, time) { result is some(found) and found == beat }
  }

  open = @first_open(time)
  if @time_of(open) - @window() <= time { open } else { none }
}

pub fn Grid.timing_of(self, beat: Int, time: Time) -> Timing {
  beats = beat - @number
  window = @window()
  predicted = @phase + beats * @period
  fine_error = middle_of(time) - predicted
  fraction = to_float(fine_error) / F64(fine_per_tick) / F64(window)
  Timing { beats, window, error: Int(time - (predicted >> fine_bits)), fine_error, fraction }
}

// The beat that's nearest a time, which may be one from before the latest with an event.
pub fn Grid.nearest(self, time: Time) -> Int {
  end_of_tick = (i128(time) + 1) * fine_per_tick - 1
  Int(@number + (end_of_tick - @phase + @period / 2).floor_div(@period))
}

// When a beat is predicted, for any number at all.
pub spec fn Grid.due(self, beat: Int) -> Int {
  (Int(@phase) + (beat - @number) * Int(@period)).floor_div(fine_per_tick)
}

// Whether a beat has no event yet, and this time is in its window.
pub spec fn Grid.accepts(self, beat: Int, time: Int) -> Bool {
  beat > @number and (time - @due(beat)).abs() <= @window()
}

// Whether a beat's window is over.
pub spec fn Grid.has_closed(self, beat: Int, now: Int) -> Bool { now > @due(beat) + @window() }

// Whether an error is within 40% of the window.
pub spec fn Grid.is_close(self, error: Int) -> Bool { 5 * error.abs() <= 2 * @window() }

// Whether an event at this time is this late for a beat, and is in its window.
pub spec fn Grid.has_error(self, beat: Int, time: Int, error: Int) -> Bool {
  error == time - @due(beat) and error.abs() <= @window()
}

// How the beats are numbered doesn't change which of them is the first after a time.
pub proof fn same_first_after(one: Grid, other: Grid, time: Int) {
  require one.phase == other.phase and one.period == other.period
  require Int.min_value() <= time <= Int.max_value()
  claim one.first_after(time) - one.number == other.first_after(time) - other.number
}
