// The terms that the claims about a Tracker are written in. None of this is compiled.

part of phaselock

pub spec data Limits { shortest: Int, longest: Int, window_percent: Int, max_misses: Int }

// What the tracker was made with.
pub spec fn Tracker.limits(self) -> Limits {
  Limits {
    shortest: @settings.shortest,
    longest: @settings.longest,
    window_percent: @settings.window_percent,
    max_misses: @settings.max_misses,
  }
}

// The period that's expected, and its tolerance.
pub spec fn Tracker.expectation(self) -> (Int, Int)? {
  told = try @settings.expected
  (told.period, told.tolerance)
}

// The number and the time of the latest event that was matched, by this lock or an earlier one.
pub spec fn Tracker.latest_match(self) -> (Int, Int)? {
  current = try @lock
  (current.grid.number, current.latest_match)
}

// Whether two trackers have the same beats at the same times, whether or not their locks are live.
pub spec fn Tracker.has_same_beats(self, other: Tracker) -> Bool { @lock?.grid == other.lock?.grid }

// Whether two trackers differ at most in how they number their beats.
pub spec fn Tracker.is_like(self, other: Tracker) -> Bool {
  identical(
    (@settings, @history, @latest_event),
    (other.settings, other.history, other.latest_event),
  )
    and match (@lock, other.lock) {
      (some(mine), some(theirs)) => identical(mine.unnumbered(), theirs.unnumbered())
      (none, none) => true
      else => false
    }
}

// The time by which the lock is known to have stopped coasting.
pub spec fn Tracker.lost_by(self) -> Time? {
  match (try @lock).ending {
    :open => none
    :lapsed(time) => time
    :given_up(time) => time
  }
}

// When a lock that's over stopped coasting, if the next event is at this time.
pub spec fn Tracker.coasted_until(self, time: Time) -> Time { min(@lost_by() else time, time) }

// What a call that ends the lock leaves as lost_by.
pub spec fn Tracker.lost_by_after_ending(self, now: Time?) -> Time? {
  if @lost_by() is not none or @lock?.is_given_up() != false { return @lost_by() }
  max(try now, try @latest_event)
}

// Whether the lock is known to have been over before this time.
pub spec fn Tracker.was_lost_before(self, now: Time) -> Bool {
  @lost_by() is some(time) and time < now
}

pub spec fn Tracker.has_no_event_after(self, now: Time) -> Bool {
  if @latest_event is some(latest) { latest <= now }
}

// Whether the lock has been given up, and is known to have coasted no later than this.
pub spec fn Tracker.was_ended_by(self, now: Time) -> Bool {
  @lock is some(held) and held.is_given_up() and @lost_by() is some(time) and time <= now
}

// Whether a number is above the latest match's, and above each beat that its lock has coasted
// through, if the next event is at this time.
pub spec fn Tracker.is_unused(self, number: Int, time: Time) -> Bool {
  held = @lock else return true
  number > held.grid.number
    and (number > held.grid.number + @settings.max_misses
      or not held.grid.has_closed(number, @coasted_until(time)))
}

// Whether there's a lock, and nothing has been seen that could count against it.
pub spec fn Tracker.is_untroubled(self) -> Bool {
  @lock is some(held) and held.is_calm() and @history.unmatched == 0
}

// Whether there's a calm lock, whose misses have left it in no more doubt than this.
pub spec fn Tracker.is_doubted_at_most(self, doubt: Int) -> Bool {
  @lock is some(held) and held.is_calm() and held.doubt() <= doubt
}

// Whether an event at this time would be a bounce.
pub spec fn Tracker.would_bounce(self, time: Time) -> Bool {
  @latest_event is some(latest) and is_bounce(time - latest, @settings)
}

// Whether an event at this time would be the third since any match to keep to the expected period,
// and would be at least half the old period after that match.
pub spec fn Tracker.would_be_third(self, time: Time) -> Bool {
  @expectation() is some((period, _))
    and @history.unmatched_event(1) is some(first)
    and @history.unmatched_event(0) is some(second)
    and any beats: Int { @settings.spans(second - first, beats, period) }
    and any beats: Int { @settings.spans(time - second, beats, period) }
    and not (@lock is some(lost) and lost.is_too_soon(time))
}

// Whether a period is expected, and nothing but misses and bounces has followed the latest match.
pub spec fn Tracker.is_wakeful(self) -> Bool {
  @expectation() is not none
    and @lock is some(held)
    and not held.is_given_up()
    and @history.unmatched_event(0) is none
}

// The numbering changes no predicted time, window, status or measurement.
pub proof fn like_trackers_answer_alike(one: Tracker, other: Tracker, now: Time, lead: Ticks) {
  require one.is_like(other)
  claim one.status(now) == other.status(now) and identical(one.rhythm(now), other.rhythm(now))
  claim one.next_beat(now, lead)?.time == other.next_beat(now, lead)?.time
  claim one.next_beat(now, lead)?.window == other.next_beat(now, lead)?.window

  if one.lock is some(mine) and other.lock is some(theirs) {
    same_first_after(mine.grid, theirs.grid, now + lead)
    same_first_after(mine.grid, theirs.grid, now - mine.grid.window() - 1)
  }
}
