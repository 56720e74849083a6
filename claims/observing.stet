// What Tracker.observe claims of each event that's in order. Each rule is given the tracker before
// and after the event, and what became of the event. None of this is compiled.

part of phaselock

// An event is matched or is a stray just when it finds a lock, and one that acquires leaves a lock.
spec fn outcome_fits_the_status(
  before: Tracker,
  after: Tracker,
  time: Time,
  outcome: Outcome,
) -> Bool {
  (outcome is :matched(_) | :stray) == (before.status(time) != :searching)
    and if outcome is :acquired(_) { after.status(time) == :locked }
}

// A match has a higher number than the one before, says how many numbers it skipped, and comes at
// least a third of the shortest period after it. Any other event leaves the lock's beats alone.
spec fn only_a_match_raises_the_number(
  before: Tracker,
  after: Tracker,
  time: Time,
  outcome: Outcome,
) -> Bool {
  match outcome {
    :acquired(found) | :matched(found) => {
      after.latest_match() == (found.number, time)
        and if before.latest_match() is some((number, at)) {
          found.missed >= 0
            and found.number == number + found.missed + 1
            and 3 * (time - at) >= after.settings.shortest
        }
    }
    :stray => identical(after.lock, before.lock)
    :searching => identical(after.lock?.undated(), before.lock?.undated())
  }
}

// A match doesn't reuse the number of a beat that the lock coasted through before it was over.
spec fn coasted_numbers_stay_used(
  before: Tracker,
  after: Tracker,
  time: Time,
  outcome: Outcome,
) -> Bool {
  until = before.coasted_until(time)
  (if after.lost_by() is some(lost_by) { lost_by == until })
    and if outcome is :acquired(found) | :matched(found) and before.lock is some(held) {
      found.number
        >= min(held.grid.first_open(until), held.grid.number + after.settings.max_misses + 1)
    }
}

// A lock's first error is measured from the beat that the lock starts on, and a later one from the
// beat's prediction. Either way, it's inside the window. A later match leaves its beat between
// where it was predicted and the event.
spec fn error_is_from_the_beat(
  before: Tracker,
  after: Tracker,
  time: Time,
  outcome: Outcome,
) -> Bool {
  match outcome {
    :acquired(found) =>
      after.lock is some(held) and held.grid.has_error(found.number, time, found.error)
    :matched(found) => {
      before.lock is some(held)
        and held.grid.has_error(found.number, time, found.error)
        and after.lock is some(nudged)
        and min(found.error, 0) <= time - nudged.grid.due(found.number) <= max(found.error, 0)
    }
    :searching | :stray => true
  }
}

// A lock that has just survived a match has nothing against it. A close match keeps it that way,
// however many beats it skips.
spec fn close_match_keeps_an_untroubled_lock(
  before: Tracker,
  after: Tracker,
  time: Time,
  outcome: Outcome,
) -> Bool {
  (if outcome is :acquired(_) | :matched(_) {
    after.is_untroubled() or after.status(time) == :searching
  })
    and if outcome is :matched(found) and before.lock is some(held) {
      if before.is_untroubled() and held.grid.is_close(found.error) {
        after.is_untroubled() and after.status(time) == :locked
      }
    }
}

// A new lock is in no doubt. Whatever strays there have been, a close match only ends a lock that's
// in too much.
spec fn close_match_keeps_a_lock_in_little_doubt(
  before: Tracker,
  after: Tracker,
  time: Time,
  outcome: Outcome,
) -> Bool {
  (if outcome is :acquired(_) { after.is_doubted_at_most(0) })
    and if outcome is :matched(found) and before.lock is some(held) {
      most = max(held.doubt() + 6 * found.missed - 3, 0)
      if held.is_calm() and held.grid.is_close(found.error.abs() + 1) and most <= harmless_doubt {
        after.is_doubted_at_most(most) and after.status(time) == :locked
      }
    }
}

// The history passes over a bounce, and otherwise knows the latest events since a match.
spec fn history_has_the_unmatched_pulses(
  before: Tracker,
  after: Tracker,
  time: Time,
  outcome: Outcome,
) -> Bool {
  if outcome is :acquired(_) | :matched(_) {
    after.history.unmatched_event(0) is none
  } else if before.would_bounce(time) {
    identical(after.history, before.history)
  } else {
    after.history.unmatched_event(0) == time
      and after.history.unmatched_event(1) == before.history.unmatched_event(0)
  }
}

// While a period is expected, three such events that keep to it start a lock.
spec fn third_event_locks(before: Tracker, time: Time, outcome: Outcome) -> Bool {
  if may_lock(before, time) and before.would_be_third(time) { outcome is :acquired(_) }
}

// And the first wakes a lock that ended by its misses, if it's in one of that lock's windows.
spec fn first_event_wakes(
  before: Tracker,
  after: Tracker,
  time: Time,
  reading: Reading?,
  outcome: Outcome,
) -> Bool {
  if may_lock(before, time) and before.is_wakeful() and before.lock is some(lost) {
    every beat: Int {
      if lost.grid.accepts(beat, time) {
        outcome is :acquired(found)
          and (found.number == beat or (reading is some(given) and before.is_unused(given, time)))
          and found.error == 0
          and after.lock?.grid.period == lost.grid.period
      }
    }
  }
}

spec fn may_lock(before: Tracker, time: Time) -> Bool {
  not before.would_bounce(time) and before.status(time) == :searching
}

// An event that acquires takes its reading, unless that number is used. A first lock has missed
// nothing.
spec fn new_lock_takes_its_reading(
  before: Tracker,
  time: Time,
  reading: Reading?,
  outcome: Outcome,
) -> Bool {
  :acquired(found) = outcome else return true
  (if reading is some(given) and before.is_unused(given, time) { found.number == given })
    and (if before.latest_match() is none { found.missed == 0 })
}
