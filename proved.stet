// The package's rules, stated in terms of the calls that a user makes. This file is only here for
// its proofs. It has no "pub module" line, so users can't import it.
//
// It follows "What's proved" in README.md, and quotes each rule's title above its laws. Where a
// title points to other claims, those of Tracker's methods are in phaselock.stet, and the named
// ones of Tracker.observe are in claims/observing.stet.

import ./phaselock { Beat, Outcome, Reading, Rhythm, Status, Ticks, Time, Tracker }

pub data Event { time: Time, reading: Reading? }

pub type Call =
  | observe(Time, Reading?)
  | restart(Time?)
  | expect_period(Ticks, Ticks, Time?)
  | withdraw_expectation

// The time that a call gives, if any.
fn Call.time(self) -> Time? {
  match self {
    :observe(time, _) => time
    :restart(now) | :expect_period(_, _, now) => now
    :withdraw_expectation => none
  }
}

// Makes a call, and returns its outcome if it's an event that doesn't fail. It's inline because the
// proofs that use it take twice as long otherwise.
inline fn make(edit tracker: Tracker, call: Call) -> Outcome? {
  match call {
    :observe(time, reading) => return outcome_of(edit tracker, time, reading)
    :restart(now) => tracker.restart(now)
    :expect_period(period, tolerance, now) => {
      tracker.expect_period(period, tolerance, now) catch _ {}
    }
    :withdraw_expectation => tracker.withdraw_expectation()
  }

  none
}

// It's none if the event fails.
fn outcome_of(edit tracker: Tracker, time: Time, reading: Reading?) -> Outcome? {
  tracker.observe(time, reading) catch _ { return none }
}

fn answers(tracker: Tracker, now: Time, lead: Ticks) -> (Beat?, Status, Rhythm?) {
  (tracker.next_beat(now, lead), tracker.status(now), tracker.rhythm(now))
}

// ---- Numbers and predictions

// "Match numbers only go up." See also only_a_match_raises_the_number, and
// new_lock_takes_its_reading for a first match.

// Whatever is called, the matches' numbers only go up, so no beat is matched twice.
pub fn matched_numbers(edit tracker: Tracker, calls: [Call]) -> List<Int> {
  claim every i in 1..result.size { result[i - 1] < result[i] }

  var numbers = List<Int>()
  for call in calls {
    invariant if numbers.last() is some(last) {
      tracker.latest_match() is some((number, _)) and number == last
    }

    if make(edit tracker, call) is some(:acquired(found) | :matched(found)) {
      numbers.push(found.number)
    }
  }

  numbers
}

// "Matches are well apart." See only_a_match_raises_the_number.

// "The next beat's number never falls."

// The next beat's number doesn't go down as time passes, whatever happens in between. That includes
// losing the lock and finding another, so long as no call gives a time before the first question's.
pub fn next_number_never_falls(
  edit tracker: Tracker,
  before: Time,
  calls: [Call],
  after: Time,
) -> Bool {
  require before <= after
  claim result

  spec start = tracker
  earlier = tracker.next_beat(before) else return true
  for call in calls {
    // No call changes the limit on misses, so the same beats give the same predictions.
    invariant tracker.limits() == start.limits()
    invariant (tracker.has_same_beats(start) and not tracker.was_lost_before(before))
      or (tracker.latest_match() is some((number, _)) and number + 1 >= earlier.number)

    if call.time() is some(time) and time < before { continue }
    _ = make(edit tracker, call)
  }

  later = tracker.next_beat(after) else return true
  later.number >= earlier.number
}

// "No beat is passed over." See Tracker.next_beat.

// "Predicted beats are consecutive."

// Predicted beats are numbered one by one, whether or not they get events, and each is a plausible
// period after the one before.
pub fn beats_are_consecutive(tracker: Tracker, now: Time, lead: Ticks) -> ProofOnly<Bool> {
  claim result

  beat = tracker.next_beat(now, lead) else return proof_only(true)
  further = Ticks.of(beat.time - now) else return proof_only(true)
  following = tracker.next_beat(now, further) else return proof_only(false)
  proof_only(
    following.number == beat.number + 1
      and tracker.limits().shortest <= following.time - beat.time <= tracker.limits().longest
      and if tracker.expectation() is some((period, tolerance)) {
        (following.time - beat.time - period).abs() <= tolerance
      }
  )
}

// "The rhythm agrees with the predictions." See also Tracker.rhythm.

// The measured period is the one that predictions use, to within the tick that they're rounded to.
pub fn period_is_the_spacing(tracker: Tracker, now: Time, lead: Ticks) -> ProofOnly<Bool> {
  claim result

  beat = tracker.next_beat(now, lead) else return proof_only(true)
  further = Ticks.of(beat.time - now) else return proof_only(true)
  following = tracker.next_beat(now, further) else return proof_only(false)
  rhythm = tracker.rhythm(now) else return proof_only(false)
  spacing = following.time - beat.time
  prove following.number == beat.number + 1
  proof_only(F64(spacing - 1) <= rhythm.period <= F64(spacing + 1))
}

// Coasting changes neither the period, the jitter nor the window.
pub proof fn coasting_keeps_the_pace(tracker: Tracker, now: Time, later: Time) {
  claim if tracker.rhythm(now) is some(first) and tracker.rhythm(later) is some(second) {
    identical(first.period, second.period) and identical(first.jitter, second.jitter)
  }

  claim if tracker.next_beat(now) is some(first) and tracker.next_beat(later) is some(second) {
    first.window == second.window
  }
}

// ---- Matches and strays

// "The window decides what's matched."

// While there's a lock, an event in a predicted beat's window is matched to that beat.
pub fn inside_is_matched(
  edit tracker: Tracker,
  now: Time,
  lead: Ticks,
  time: Time,
  reading: Reading?,
) -> Bool {
  claim result

  beat = tracker.next_beat(now, lead) else return true
  error = i128(time) - beat.time
  if error.abs() > beat.window or tracker.status(time) == :searching { return true }
  outcome = tracker.observe(time, reading) catch _ { return true }
  outcome is :matched(found) and found.number == beat.number and found.error == error
}

// While there's a lock, any other event is a stray, and changes no prediction or status, for any
// time that's asked about.
pub fn outside_changes_nothing(
  edit tracker: Tracker,
  time: Time,
  reading: Reading?,
  now: Time,
  lead: Ticks,
) -> Bool {
  claim result

  if tracker.status(time) == :searching { return true }
  before = copy tracker
  match tracker.observe(time, reading) catch _ { return true } {
    :matched(found) => {
      just_before = Time.of(time - found.error - 1) else return true
      before.next_beat(just_before) is some(beat)
        and beat.number == found.number
        and beat.time + found.error == time
        and found.error.abs() <= beat.window
    }
    :stray => tracker.next_beat(now, lead) == before.next_beat(now, lead)
      and tracker.status(now) == before.status(now)
    :searching | :acquired(_) => false
  }
}

// A stray leaves what has been measured exactly as it was, for any time that's asked about.
pub fn stray_leaves_the_rhythm(
  edit tracker: Tracker,
  time: Time,
  reading: Reading?,
  now: Time,
) -> ProofOnly<Bool> {
  claim result

  before = tracker.rhythm(now)
  outcome = tracker.observe(time, reading) catch _ { return proof_only(true) }
  proof_only(outcome != :stray or identical(tracker.rhythm(now), before))
}

// "An error is measured from its beat." See also error_is_from_the_beat.

// A new lock's error says where its first beat was, and its predictions go on from there.
pub fn first_error_places_the_beat(
  edit tracker: Tracker,
  time: Time,
  reading: Reading?,
) -> ProofOnly<Bool> {
  claim result

  outcome = tracker.observe(time, reading) catch _ { return proof_only(true) }
  :acquired(first) = outcome else return proof_only(true)
  next = tracker.next_beat(time) else return proof_only(false)
  rhythm = tracker.rhythm(time) else return proof_only(false)
  spacing = next.time - (time - first.error)
  proof_only(
    next.number == first.number + 1
      and first.error.abs() <= next.window
      and F64(spacing - 1) <= rhythm.period <= F64(spacing + 1)
  )
}

// ---- Keeping and losing a lock

// "Too many misses end a lock." See also Tracker.status.

// However the lock was steered, it's over once a silence is long enough to hold too many beats of
// the longest period. With no match at all, there's no lock.
pub proof fn silence_ends_the_lock(tracker: Tracker, now: Time, lead: Ticks) {
  require if tracker.latest_match() is some((_, time)) {
    now > time + (tracker.limits().max_misses + 2) * tracker.limits().longest
  }

  claim tracker.status(now) == :searching and tracker.next_beat(now, lead) is none
}

// "Skipping beats keeps the lock."

// After any match that leaves a lock standing, events that are within 40% of the window of their
// beats never end it. That holds however many there are, whichever beats they skip and whatever
// strays came before that match, so only too many misses in a row can.
pub fn skipping_keeps_the_lock(edit tracker: Tracker, first: Event, events: [Event]) -> Bool {
  claim result

  start = tracker.observe(first.time, first.reading) catch _ { return true }
  if start is not (:acquired(_) | :matched(_)) { return true }
  if tracker.status(first.time) == :searching { return true }

  for Event { time, reading } in events {
    invariant tracker.is_untroubled()

    beat = tracker.next_beat(time) else return true
    outcome = tracker.observe(time, reading) catch _ { return true }
    :matched(found) = outcome else return true
    if 5 * i128(found.error).abs() > 2 * i128(beat.window) { return true }
    if tracker.status(time) != :locked { return false }
  }

  true
}

// "Offbeats keep the lock."

// No strays end a lock while two beats in three get an event that's within 40% of the window, with
// a tick to spare. The rests needn't be even, so long as no stretch since the lock began is more
// than five events short of that. Only too many misses in a row can end it.
pub fn offbeats_keep_the_lock(edit tracker: Tracker, first: Event, events: [Event]) -> Bool {
  claim result

  start = tracker.observe(first.time, first.reading) catch _ { return true }
  if start is not :acquired(_) { return true }

  // How far short the worst stretch that ends at the latest match is, in thirds of an event.
  var shortfall = 0
  for Event { time, reading } in events {
    invariant tracker.is_doubted_at_most(3 * shortfall)

    beat = tracker.next_beat(time) else return true
    match tracker.observe(time, reading) catch _ { return true } {
      :matched(found) => {
        if 5 * (i128(found.error).abs() + 1) > 2 * i128(beat.window) { return true }
        shortfall = max(shortfall + 2 * found.missed - 1, 0)
        if shortfall > 3 * 5 { return true }
      }
      :stray => {}
      :searching | :acquired(_) => return false
    }

    if tracker.status(time) == :searching { return false }
  }

  true
}

// ---- Expectations

// "The period stays in the band." See Tracker.rhythm, beats_are_consecutive above, and each call's
// claim about expectation().

// "A telling only ends a lock that's outside its band." See also Tracker.expect_period and
// Tracker.withdraw_expectation.

// Unless telling it a period ends the lock, that changes no prediction, status or measurement.
pub fn telling_changes_nothing(
  edit tracker: Tracker,
  period: Ticks,
  tolerance: Ticks,
  now: Time,
  lead: Ticks,
) -> ProofOnly<Bool> {
  claim result

  before = answers(tracker, now, lead)
  tracker.expect_period(period, tolerance) catch _ {}
  proof_only(tracker.status(now) == :searching or identical(answers(tracker, now, lead), before))
}

pub fn withdrawing_changes_nothing(
  edit tracker: Tracker,
  now: Time,
  lead: Ticks,
) -> ProofOnly<Bool> {
  claim result

  before = answers(tracker, now, lead)
  tracker.withdraw_expectation()
  proof_only(identical(answers(tracker, now, lead), before))
}

// "Three events or a waking start a lock." See third_event_locks, first_event_wakes and
// history_has_the_unmatched_pulses.

// ---- Readings

// "A new lock takes a reading that's high enough." See new_lock_takes_its_reading,
// only_a_match_raises_the_number and coasted_numbers_stay_used.

// "A timed end frees the next number."

// If a restart or a telling ends a lock and gives its time, the number that was next at that time
// is still free, as is any higher one. The next lock takes it as a reading, whenever that starts.
pub fn timed_end_frees_the_next_number(
  edit tracker: Tracker,
  now: Time,
  told: (Ticks, Ticks)?,
  calls: [Call],
) -> Bool {
  proved require tracker.has_no_event_after(now)
  claim result

  spec start = tracker
  next = tracker.next_beat(now) else return true
  match told {
    some((period, tolerance)) => tracker.expect_period(period, tolerance, now) catch _ {}
    none => tracker.restart(now)
  }

  if tracker.status(now) != :searching { return true }
  for call in calls {
    invariant tracker.has_same_beats(start) and tracker.was_ended_by(now)

    some(:acquired(found)) = make(edit tracker, call) else continue
    :observe(_, some(given)) = call else return true
    return given < next.number or found.number == given
  }

  true
}

// "An ignored reading changes nothing."

// A reading that isn't taken leaves the answer and the tracker just as if there had been none.
pub fn ignored_reading_changes_nothing(
  edit tracker: Tracker,
  time: Time,
  reading: Reading,
) -> ProofOnly<Bool> {
  claim result

  spec is_unused = tracker.is_unused(reading, time)
  var unread = copy tracker
  outcome = outcome_of(edit tracker, time, reading)
  plain = outcome_of(edit unread, time, none)
  proof_only(
    (plain is some(:acquired(_)) and is_unused) or (outcome == plain and identical(tracker, unread))
  )
}

// "A reading changes only numbers." See also like_trackers_answer_alike, in claims/terms.stet.

// Taken or not, a reading changes at most the number and the missed beats in its event's answer,
// and the tracker's numbering.
pub fn reading_changes_only_numbers(
  edit tracker: Tracker,
  time: Time,
  reading: Reading,
) -> ProofOnly<Bool> {
  claim result

  var unread = copy tracker
  outcome = outcome_of(edit tracker, time, reading)
  plain = outcome_of(edit unread, time, none)
  is_alike = match (outcome, plain) {
    (some(:acquired(one)), some(:acquired(other))) => one.error == other.error
    else => outcome == plain
  }

  proof_only(is_alike and tracker.is_like(unread))
}
