// Judges whether a lock's matches are only a coincidence, though there's never a long enough run of
// misses to say so. Either events fill every window, or the pace has jumped to one that shares some
// beats.

import ./fine { FinePeriod, from_fine }
import ./grid { Timing }
import ./history { History }
import ./search { shows_new_pace }
import ./settings { Settings }

// Random events that fall in the window are half of it from their beats on average, and a rhythm
// that the search would accept is at most 0.4 of it. A lock is given up in between.
const strain_limit = 0.45
const strain_rate = 0.03

// After this many matches that each followed a miss, with no smooth run between them, strays put
// the period in doubt.
const gaps_before_doubt = 16

// Matching two beats running is a smooth run, unless most events are strays. Then it takes this
// many, since a wrong period can match a few beats running each time that the events drift past.
const run_among_strays = 6

// A beat whose event is on time earns credit, and any other beat costs some. Credit builds up if
// two beats in three are on time, with some to spare for bad luck. If only every other one is, as
// with a new pace at 2/3 of the period, it has run out by the time that the period is in doubt.
const credit_earned = 3
const credit_cost = 4
const full_credit = run_among_strays * credit_earned

// Strays can't end a lock until its doubt is 47, which is 16 gaps with 3 credit left. Each event
// that a stretch is short of two in three adds at most 9, so this allows for five.
pub const harmless_doubt = 45

pub type Trust {
  strain: F64 = 0.0,  // The average size of the latest errors, as a fraction of the window.
  gaps: Int = 0,      // How many matches have followed a miss, up to gaps_before_doubt.
  run: Int = 1,       // How many beats running have been matched, up to run_among_strays.
  credit: Int = full_credit,
}
  claim @strain.abs() <= 2.0  // It's really from 0 to 1, and this leaves room for rounding.
  claim 0 <= @credit <= full_credit and @gaps >= 0

pub fn Trust.new() -> Trust { Trust {} }

// Whether the errors have lately been smaller than noise's.
pub spec fn Trust.is_calm(self) -> Bool { @strain <= strain_limit }

// How near strays are to ending the lock. A missed beat adds at most 6 to this, and one that's on
// time takes 3 off, so it doesn't build up at two beats in three.
pub spec fn Trust.doubt(self) -> Int { full_credit - @credit + 2 * @gaps }

pub spec fn Trust.has_full_credit(self) -> Bool { @credit == full_credit }

// Takes in a match of a lock that had this period.
pub fn Trust.add_match(edit self, timing: Timing, period: FinePeriod) {
  proved require timing.beats >= 1 and timing.window >= 1 and timing.error.abs() <= timing.window

  @strain = strain_after(@strain, timing.error, timing.window, timing.fraction)
  @run = if timing.beats == 1 { min(@run + 1, run_among_strays) } else { 1 }
  if timing.beats > 1 { @gaps = min(@gaps + 1, gaps_before_doubt) }
  @credit = credit_after(@credit, timing.beats - 1, is_on_time(timing.fine_error, period))
}

// Whether the latest matches show that the period is right.
pub fn Trust.runs_smoothly(self, history: History) -> Bool {
  @credit == full_credit
    or @run == run_among_strays
    or (@run >= 2 and not history.is_mostly_strays())
}

pub fn Trust.forget_gaps(edit self) { @gaps = 0 }

// Whether a lock with this period should be given up after its latest match.
pub fn Trust.is_lost(
  self,
  period: FinePeriod,
  follows_stray: Bool,
  history: History,
  settings: Settings,
) -> Bool {
  if @strain > strain_limit { return true }

  // Gaps are missed beats, whatever other period would fit them. Only strays can show a new pace.
  if @gaps < gaps_before_doubt or not follows_stray { return false }

  // Strays are offbeats if there's more credit than the latest match alone could have earned.
  if @credit > credit_earned { return false }
  shows_new_pace(history, from_fine(period), settings)
}

// The strain after one more match, whose error is given both in whole ticks and as an exact
// fraction of the window. The smaller counts, so that rounding alone never ends a lock.
fn strain_after(strain: F64, error: Int, window: Int, fraction: F64) -> F64 {
  proved require strain.abs() <= 2.0 and window >= 1 and error.abs() <= window
  claim result.abs() <= 2.0
  claim if strain <= strain_limit and 5 * error.abs() <= 2 * window { result <= strain_limit }

  rounded = (F64(error) / F64(window)).abs()
  size = if fraction.abs() < rounded { fraction.abs() } else { rounded }
  strain + strain_rate * (size - strain)
}

// Whether a match is less than a tenth of the period from its beat. Being in the window isn't
// enough, since another pace can put an event in three wide windows out of four.
fn is_on_time(fine_error: i128, period: FinePeriod) -> Bool { 10 * fine_error.abs() < period }

// The credit after some misses and then a match.
fn credit_after(credit: Int, missed: Int, was_on_time: Bool) -> Int {
  left = Int(max(credit - credit_cost * i128(missed), 0))
  if was_on_time { min(left + credit_earned, full_credit) } else { max(left - credit_cost, 0) }
}
