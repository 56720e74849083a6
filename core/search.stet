// The ordinary search, which looks in the history for a rhythm to lock on, or for a new pace that a
// lock should give way to.
//
// The strays in a bouncing switch's bursts would outweigh its rhythm. So where bursts are common,
// they're also searched with each as one pulse.

import ./fitting { Fit, best_fit, keeps_pace, weight_needed }
import ./history { History, Pulse }
import ./settings { Settings }

// What a rhythm needs if only the first events of bursts show it. Leaving out the events that come
// soon after another makes noise look more regular than it is.
const burst_weight_needed = 2.0 * weight_needed

// How many times as many events as a lock has matched a new pace has to explain. A pace that only
// fits the lock's own matches explains as many, and one that shares every other beat twice as many.
const gain_needed = 1.5

// The rhythm for a lock to start on. If the bursts show one best, only the first event of a burst
// starts it, since a lock on a later one could leave the first outside its windows.
pub fn starting_fit(history: History, settings: Settings) -> Fit? {
  of_pulses = best_fit(history.latest_pulses(), settings)
  if history.has_just_started_burst() {
    fit_of_bursts(history, of_pulses?.weight else burst_weight_needed, settings) else of_pulses
  } else if of_pulses is some(fit) and fit_of_bursts(history, fit.weight, settings) is none {
    fit
  } else {
    none
  }
}

fn fit_of_bursts(history: History, least_weight: F64, settings: Settings) -> Fit? {
  fit = try best_fit(try history.latest_bursts(settings), settings)
  if fit.weight < least_weight { none } else { fit }
}

// Whether repeated strays show another pace than a lock's period. It's asked after a match that
// followed a stray. The bursts only count if a whole one was a stray since the match before.
pub fn shows_new_pace(history: History, period: F64, settings: Settings) -> Bool {
  if strays_show_pace(history.latest_pulses(), period, settings) { return true }
  history.latest_bursts(settings) is some(bursts)
    and bursts.last_where(burst => not burst.is_matched) is some(stray)
    and history.matches_after(stray.time) <= 1
    and strays_show_pace(bursts, period, settings)
}

// The best fit has to gain or lose a window on the period. It has to explain many more pulses than
// were matched, which it doesn't if each stray only echoes a match. And the strays have to keep its
// pace by themselves, since a few random ones can fall on its beats by luck.
fn strays_show_pace(pulses: [Pulse], period: F64, settings: Settings) -> Bool {
  fit = best_fit(pulses, settings) else return false
  drifts = (fit.period - period).abs() * F64(fit.beats) > settings.window_for(period)
  if not drifts { return false }

  strays = pulses.filter(pulse => pulse.time >= fit.start and not pulse.is_matched)
  matches = pulses.count(pulse => pulse.time >= fit.start) - strays.size
  fit.line.count >= gain_needed * F64(matches) and keeps_pace(strays, fit.period, settings)
}
