// Decides how much of each timing error goes into the phase and into the period.
//
// No one filter is both gentle enough for a steady rhythm and quick enough for one that sways, so
// there's one for each. Both learn from every match. The steady one steers, and the other gets a
// share for as long as it predicts the events better. All lengths here are fractions of the window.

import ./filter { Filter, Nudge, least_jitter, longest_gap }
import ./fitting { Fit }

// The swaying filter's share grows from nothing at the first of these advantages to everything at
// the second. Jitter alone seldom takes it far past the first. Lowering either follows a sway
// sooner, but lets strays in the window pull the lock away.
const advantage_to_share = 0.5
const advantage_to_steer = 3.5

// How much of the advantage is left after each match.
const advantage_kept = 0.98

// Errors well under this many standard deviations of the jitter say little about which is better.
const near_enough = 2.0

// The bounds on a nudge.
pub data Leeway { least: Nudge, most: Nudge }

fn Leeway.limit(self, nudge: Nudge) -> Nudge {
  Nudge {
    phase: nudge.phase.clamp(@least.phase, @most.phase),
    period: nudge.period.clamp(@least.period, @most.period),
  }
}

pub type Steering {
  steady: Filter,
  swaying: Filter,

  // How much better the swaying filter has lately predicted. A new lock may be of either kind, so
  // it starts on the brink.
  advantage: F64 = advantage_to_share,
}

// Starts out as sure as the fit is.
pub fn Steering.new(fit: Fit, window: F64) -> Steering {
  Steering { steady: Filter.new(:steady, fit, window), swaying: Filter.new(:swaying, fit, window) }
}

// Starts again after a silence, with the phase resting on one event.
pub fn Steering.woken(self) -> Steering {
  Steering { ..self, steady: @steady.woken(), swaying: @swaying.woken() }
}

// From 0 to 1, how far the prediction this many beats after the latest match would be trusted over
// an event.
pub fn Steering.confidence(self, gap: Int) -> F64 {
  @blend(@steady.confidence(gap), @swaying.confidence(gap))
}

pub fn Steering.jitter(self) -> F64 { @blend(@steady.jitter, @swaying.jitter) }

// Learns from a match this many beats after the previous one. The leeway only limits the nudge, so
// the filters keep their own estimates for when it's lifted.
pub fn Steering.learn(edit self, gap: Int, error: F64, leeway: Leeway?) -> Nudge {
  steady_error = @steady.learn(gap, error)
  swaying_error = @swaying.learn(gap, error)

  // The edge is from -1 to 1, and is small for a stray that's far from both predictions.
  slack = near_enough * max(min(@steady.jitter, @swaying.jitter), least_jitter)
  edge = (steady_error.powi(2) - swaying_error.powi(2))
    / (steady_error.powi(2) + swaying_error.powi(2) + slack.powi(2))
  @advantage = (advantage_kept * @advantage + edge).clamp(0.0, advantage_to_steer)

  wanted = Nudge {
    phase: @blend(@steady.nudge.phase, @swaying.nudge.phase),
    period: @blend(@steady.nudge.period, @swaying.nudge.period),
  }

  nudge = leeway.map(bounds => bounds.limit(wanted)) else wanted
  @steady.note_nudge(nudge)
  @swaying.note_nudge(nudge)

  // The filters took a very long gap for a shorter one, but its error built up over every beat.
  if gap > longest_gap {
    Nudge { ..nudge, period: nudge.period * F64(longest_gap) / F64(gap) }
  } else {
    nudge
  }
}

// For when the period is at the edge of its range, where a trend would only build up.
pub fn Steering.drop_trend(edit self) {
  @steady.drop_trend()
  @swaying.drop_trend()
}

// Weighs an answer from each filter by its share.
fn Steering.blend(self, steady: F64, swaying: F64) -> F64 {
  share = max(@advantage - advantage_to_share, 0.0) / (advantage_to_steer - advantage_to_share)
  steady + share * (swaying - steady)
}
