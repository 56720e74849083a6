// Carries the numbering on from a lock that's over to the next one.

import ./fitting { Fit }
import ./history { History }
import ./lock { Lock }
import ./settings { Settings, Time }

// The lowest number that the next lock may give to an event at this time. Those below it were
// matched, or were missed while coasting.
pub fn first_unused(lost: Lock, time: Time, settings: Settings) -> Int {
  lost.grid.number + 1 + min(lost.grid.misses(lost.ending.coasted_until(time)), settings.max_misses)
}

// The number that the next lock gives to its first event. It's never less than the last that was
// predicted while coasting, even if the pace has slowed.
pub fn number_for(lost: Lock, fit: Fit, history: History, time: Time, settings: Settings) -> Int {
  coasted = first_unused(lost, time, settings)

  // The time before the fit began is counted at the old lock's pace, and the rest at the fit's.
  counted = beat_at(lost, fit.start, history) + fit.beats
  if fit.start >= lost.latest_match { return max(counted, coasted) }

  // A slower fit has fewer beats than the old lock has numbered, but those since still count.
  since = (F64(time - lost.latest_match) / fit.period).round().to_int()
    else panic("there are fewer beats than ticks")
  max(max(counted, lost.grid.number + since), coasted)
}

// The beat that's nearest a time. An earlier one is counted back from the match that followed it,
// since the period may have drifted after that.
fn beat_at(lost: Lock, time: Time, history: History) -> Int {
  (matched_at, beats_ago) = history.first_match_from(time) else return lost.grid.nearest(time)
  lost.grid.nearest(lost.latest_match - (matched_at - time)) - beats_ago
}
