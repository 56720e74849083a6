// Numbering the beats by readings of the caller's own counter. Times are in milliseconds.

import phaselock { Match, OutOfOrder, OutOfRange, Outcome, Reading, Time, Tracker }
import random
import ./helpers { acquired, expecting, idle, locks, matched, ticks, train }

const largest = 1_000_000_000_000_000_000

// Hands over events whose readings count up from the first's. All but the last have to leave it
// searching, and the last one's outcome is returned.
fn count_up(edit tracker: Tracker, times: [Int], first: Reading) -> Outcome {
  last = times.size - 1
  for k in 0..last { expect tracker.observe(times[k], first + k) == :searching }
  tracker.observe(times[last], first + last)
}

// The next beat's number and time.
fn next(tracker: Tracker, now: Int) -> (Int, Int)? {
  tracker.next_beat(now).map(beat => (beat.number, beat.time))
}

test "a lock on three events takes the third's reading, and counts on from it" {
  var tracker = expecting()
  expect count_up(edit tracker, [1000, 1500, 2000], 7000) == acquired(7002, missed: 0)
  expect next(tracker, 2000) == (7003, 2500)
  expect tracker.observe(2500) == matched(7003, missed: 0)
}

test "readings from the search aren't remembered" {
  var tracker = expecting()
  expect count_up(edit tracker, [1000, 1500], 7000) == :searching
  expect tracker.observe(2000) == acquired(2, missed: 0)
}

test "the ordinary search takes a reading" {
  var tracker = Tracker.new(250, 1500)
  expect count_up(edit tracker, train(0, 500, 6), 900) == acquired(905, missed: 0)
}

test "a first lock takes the smallest reading, and the largest" {
  reading = each(0, largest)
  var tracker = expecting()
  expect locks(edit tracker, [1000, 1500]) == []
  expect tracker.observe(2000, reading) == acquired(reading, missed: 0)
  expect next(tracker, 2000) == (reading + 1, 2500)
  expect tracker.observe(3000) == matched(reading + 2, missed: 1)
}

expect Reading.of(-1) is none and Reading.of(largest + 1) is none

test "a woken lock takes a reading on either side of its own count" {
  (reading, missed) = each((103, 62), (97, 56))
  var tracker = idle()
  expect tracker.observe(50_400, reading) == acquired(reading, missed)
  expect tracker.rhythm(50_400)?.period == 504.0
  expect next(tracker, 50_400) == (reading + 1, 50_904)
}

test "a reading doesn't wake a lock from outside its windows" {
  var tracker = idle()
  expect count_up(edit tracker, [50_476, 50_980, 51_484], 110) == acquired(112, missed: 71)
}

test "readings are ignored while there's a lock" {
  var tracker = idle()
  expect tracker.observe(20_664, 500) == matched(41, missed: 0)
  expect tracker.observe(20_900, 501) == :stray
  expect tracker.observe(20_899, 502) fails OutOfOrder { time: 20_899, latest: 20_900 }
  expect next(tracker, 20_900) == (42, 21_168)
}

// It has had an event every 500 ms up to beat 40 at 20,000, and was then restarted.
fn restarted() -> Tracker {
  var tracker = expecting()
  _ = locks(edit tracker, train(0, 500, 41))
  tracker.restart()
  tracker
}

test "a lock after a restart takes a reading, and the next lock counts on from it" {
  var tracker = restarted()
  expect count_up(edit tracker, [20_500, 21_000, 21_500], 1041) == acquired(1043, missed: 1002)
  expect next(tracker, 21_500) == (1044, 22_000)
  expect tracker.observe(50_000) == acquired(1100, missed: 56)
}

test "a reading that would go back on a match or a prediction is ignored" {
  var tracker = idle()
  expect tracker.next_beat(23_763)?.number == 48
  expect tracker.observe(50_400, each(0..=46)) == acquired(100, missed: 59)
  expect next(tracker, 50_400) == (101, 50_904)
}

test "a reading may be as low as keeps the next beat's number from falling" {
  var tracker = idle()
  expect tracker.observe(50_400, 47) == acquired(47, missed: 6)
  expect next(tracker, 50_400) == (48, 50_904)
}

test "a restarted lock has used the numbers that it would have missed by the next event" {
  (start, lowest, own_count) =
    each((20_500, 41, 43), (20_575, 41, 43), (20_576, 42, 43), (22_000, 44, 46), (60_000, 47, 122))
  var taken = restarted()
  expect locks(edit taken, [start, start + 500]) == []
  var ignored = copy taken
  expect taken.observe(start + 1000, lowest) == acquired(lowest, missed: lowest - 41)
  expect ignored.observe(start + 1000, lowest - 1) == acquired(own_count, missed: own_count - 41)
}

// It has had an event every 500 ms up to beat 40 at 20,000, each with its beat as its reading.
fn read_up_to_40() -> Tracker {
  var tracker = expecting()
  for k in 0..=40 { _ = tracker.observe(500 * k, k) }
  tracker
}

test "a restart that gives its time frees the numbers after that, and counts as before" {
  (now, has_readings, number): (Time?, Bool, Int) =
    each((some(20_000), true, 43), (some(20_000), false, 62), (none, true, 62))
  var tracker = read_up_to_40()
  tracker.restart(now)
  outcomes = List.filled_by(3, k => {
    tracker.observe(30_000 + 500 * k, if has_readings { Reading.of(41 + k) } else { none })
  })

  expect outcomes == [:searching, :searching, acquired(number, missed: number - 41)]
}

test "a restart may be dated after the next event" {
  var tracker = read_up_to_40()
  tracker.restart(now: 100_000)
  expect tracker.status(20_000) == :searching
  expect count_up(edit tracker, [20_500, 21_000, 21_500], 39) == acquired(41, missed: 0)
}

test "a telling that ends no lock makes no use of its time" {
  var tracker = read_up_to_40()
  if each(true, false) {
    tracker.expect_period(500, 10, now: 20_000)
  } else {
    expect tracker.expect_period(249, 10, now: 20_000) fails OutOfRange { .. }
  }

  expect tracker.status(23_575) == :coasting
  expect tracker.observe(30_000, 41) == acquired(60, missed: 19)
}

// A display, in microseconds, that has drawn refreshes 1,000 to 1,040 from time 0.
fn display(period: Int) -> Tracker {
  var tracker = Tracker.new(4000, 42_000)
  tracker.expect_period(period, 100)
  for k in 0..=40 { _ = tracker.observe(period * k, 1000 + k) }
  tracker
}

// The old lock's window for 1,043 closes after 179,806.
test "a slower mode takes its reading, unless the old lock had missed that beat when it was told" {
  (now, number): (Time?, Int) = each(
    (some(166_680), 1043),
    (some(0), 1043),
    (some(179_806), 1043),
    (some(179_807), 1046),
    (none, 1046),
  )

  var tracker = display(4167)
  tracker.expect_period(16_667, 100, now)
  expect count_up(edit tracker, train(183_347, 16_667, 3), 1041)
    == acquired(number, missed: number - 1041)
  expect next(tracker, 216_681) == (number + 1, 233_348)
}

// README.md gives these.
test "a much faster mode falls behind without readings" {
  var tracker = Tracker.new(4000, 42_000)
  tracker.expect_period(41_667, 100)
  _ = locks(edit tracker, train(0, 41_667, 41))
  tracker.expect_period(4167, 100, now: 1_666_680)
  var unread = copy tracker
  frames = train(1_666_680 + 4167, 4167, 5)
  expect frames.map(time => unread.observe(time))
    == [:searching, :searching, :searching, :searching, acquired(42, missed: 1)]
  expect count_up(edit tracker, frames, 41) == acquired(45, missed: 4)
}

test "only the call that ends a lock says when it ended" {
  (first, second, number): (Time?, Time, Int) =
    each((some(166_680), 183_000, 1043), (none, 166_680, 1046))
  var tracker = display(4167)
  tracker.expect_period(16_667, 100, first)
  if each(true, false) {
    tracker.expect_period(16_667, 100, second)
  } else {
    tracker.restart(second)
  }

  expect count_up(edit tracker, train(183_347, 16_667, 3), 1041)
    == acquired(number, missed: number - 1041)
}

const hertz = [24, 30, 48, 50, 60, 75, 90, 120, 144, 165, 240]

test "every change of mode is numbered by the counter, if it's told at the last old frame" {
  before = ticks(1e6 / F64(each(hertz)))
  after = ticks(1e6 / F64(each(hertz)))
  var tracker = display(before), numbered = 0
  tracker.expect_period(after, 100, now: 40 * before)
  for k in 1..=300 {
    if tracker.observe(40 * before + k * after, 1040 + k) is :acquired(found) | :matched(found) {
      expect found.number == 1040 + k
      numbered += 1
    }
  }

  expect numbered >= 295
}

// In microseconds. Without readings, the count is soon wrong.
test "a display that draws for a second and idles for a minute is numbered by its counter" {
  drawn = train(0, 1, 36_600).filter(k => k % 3660 < 60)
  var good = 0
  for seed in 0..200 {
    var tracker = Tracker.new(4000, 42_000), rng = random.new(u64(seed)), right = 0, wrong = 0
    tracker.expect_period(16_667, 100)
    for k in drawn {
      time = ticks(16_683.35 * F64(k) + 50.0 * rng.normal())
      reading = 5_000_000 + k
      if tracker.observe(time, reading) is :acquired(found) | :matched(found) {
        if found.number == reading { right += 1 } else { wrong += 1 }
      }
    }

    if right >= 580 and wrong == 0 { good += 1 }
  }

  expect good >= 198
}

// An outcome with its number and its count of missed beats left out.
fn unnumbered(outcome: Outcome) -> Outcome {
  match outcome {
    :acquired(found) => :acquired(Match { ..found, number: 0, missed: 0 })
    :matched(found) => :matched(Match { ..found, number: 0, missed: 0 })
    :searching | :stray => outcome
  }
}

fn timing(tracker: Tracker, now: Int, lead: Int) -> (Int, Int)? {
  tracker.next_beat(now, lead).map(beat => (beat.time, beat.window))
}

test "however long a run is, readings change nothing but its numbers" (seed: u64) {
  var rng = random.new(seed), now = 0, pace = 500
  var read = expecting(max_misses: rng.below(10))
  var unread = copy read
  for _ in 0..600 {
    match rng.below(100) {
      0 => {
        read.restart()
        unread.restart()
      }
      1 => {
        read.withdraw_expectation()
        unread.withdraw_expectation()
      }
      2..=3 => {
        tolerance = rng.below(300)
        read.expect_period(pace, tolerance)
        unread.expect_period(pace, tolerance)
      }
      4 => pace = 125 * rng.between(2, 12)
      5..=8 => now += pace * rng.below(100)
      else => {
        now += if rng.chance(0.9) { pace + rng.between(-8, 8) } else { rng.below(pace) }
        reading = rng.below(Int(10).pow(rng.between(0, 18)) + 1)
        expect unnumbered(read.observe(now, reading)) == unnumbered(unread.observe(now))
      }
    }

    (later, lead) = (now + rng.below(5000), rng.below(2000))
    expect read.status(later) == unread.status(later) and read.rhythm(later) == unread.rhythm(later)
    expect timing(read, later, lead) == timing(unread, later, lead)
  }
}

// README.md gives these.
test "a reading puts right a count that a minute's idling made wrong" {
  var tracker = Tracker.new(4000, 42_000)
  tracker.expect_period(16_667, 100)
  expect count_up(edit tracker, [0, 16_690, 33_360], 7000) is :acquired(Match { number: 7002, .. })
  var unread = copy tracker
  expect unread.observe(60_064_680) == acquired(10_601, missed: 3598)
  expect tracker.observe(60_064_680, 10_600) == acquired(10_600, missed: 3597)
  expect tracker.observe(60_081_360, 10_601) == matched(10_601, missed: 0)
}
