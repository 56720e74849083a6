// How a lock ended, and when it stopped coasting. The first decides whether it may be woken, and
// the second which numbers it has used up.

import ./settings { Time }

// The time in either case is when it stopped coasting, unless the next event comes before that.
pub type Ending =
  | open             // It may have had too many misses, but no event has found that yet.
  | lapsed(Time)     // An event found that it had had too many misses.
  | given_up(Time?)  // A match, a restart or a telling ended it. A call needn't give a time.

// When a lock that's over stopped coasting, if there's an event at this time.
pub fn Ending.coasted_until(self, event: Time) -> Time {
  match self {
    :lapsed(stopped) | :given_up(some(stopped)) => min(stopped, event)
    :open | :given_up(none) => event
  }
}

// What it becomes when an event finds the lock over.
pub fn Ending.after_event(self, event: Time) -> Ending {
  stopped = @coasted_until(event)
  if self is :given_up(_) { :given_up(stopped) } else { :lapsed(stopped) }
}

// What it becomes when the lock is given up. Only what ended it first says when it stopped
// coasting.
pub fn Ending.after_giving_up(self, now: Time?) -> Ending {
  match self {
    :open => :given_up(now)
    :lapsed(stopped) => :given_up(stopped)
    :given_up(_) => self
  }
}
