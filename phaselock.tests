// Each call's basic behavior. The files in tests/ go on from here, with a topic each.

import ./tests/helpers { around_1000, locks, steady, train }

// These two are all that tests/model.tests sees of a tracker's insides.
pub fn latest_lock(tracker: Tracker) -> Lock? { tracker.lock }

// How many beats the ordinary search would lock on, after one more event.
pub fn span_by_search(tracker: Tracker, time: Time, starts_burst: Bool) -> Int? {
  var history = copy tracker.history
  history.add_unmatched(time, if starts_burst { :starts_burst } else { :in_burst })
  starting_fit(history, tracker.settings)?.beats
}

test "it searches, and then numbers the beats from the first event that fits" {
  var tracker = Tracker.new(400, 2500)
  for time in [-330, 0, 1000, 2000, 3000, 4000] {
    expect tracker.observe(time) == :searching
    expect tracker.status(time) == :searching and tracker.next_beat(time) is none
  }

  expect tracker.observe(5000) == :acquired(Match { number: 5, error: 0, missed: 0 })
  expect tracker.status(5000) == :locked
  expect tracker.next_beat(5000) == Beat { number: 6, time: 6000, window: 150 }
  expect tracker.observe(6020) == :matched(Match { number: 6, error: 20, missed: 0 })
}

// A lock starts on the least-squares line through its events. If the sixth is late, the line takes
// 11/21 of that into the sixth beat, and 1/7 of it into the period.
test "a lock's first match has its error, and predictions go on from its beat" {
  (late, error, next, far) =
    each((21, 10, 6014, 105_311), (-21, -10, 5986, 104_689), (9, 4, 6006, 105_133))
  var tracker = steady(1000, 4, around_1000)
  expect tracker.observe(5000 + late) == :acquired(Match { number: 5, error, missed: 0 })
  expect tracker.next_beat(5100)?.time == next
  expect tracker.next_beat(5100, lead: 99_400)?.time == far
}

test "missed beats use up their numbers" {
  var tracker = steady(1000, 9, around_1000)
  expect tracker.status(10_150) == :locked
  expect tracker.status(10_151) == :coasting
  expect tracker.next_beat(11_500) == Beat { number: 12, time: 12_000, window: 150 }
  expect tracker.observe(13_000) == :matched(Match { number: 13, error: 0, missed: 3 })
  expect tracker.status(13_000) == :locked
}

test "the window includes its edges" {
  var tracker = steady(1000, 9, around_1000)
  error = each(-151, -150, 150, 151)
  expect tracker.observe(10_000 + error)
    == if error.abs() == 150 {
      Outcome.matched(Match { number: 10, error, missed: 0 })
    } else {
      :stray
    }
}

test "only the first event in a window is matched" {
  var tracker = steady(1000, 9, around_1000)
  expect tracker.observe(9990) is :matched(Match { number: 10, .. })
  expect tracker.next_beat(9990)?.number == 11
  expect tracker.observe(each(9990, 10_000, 10_100)) == :stray
}

test "one miss too many ends the lock, with no event to prompt it" {
  max_misses = each(0, 1, 6, 1000)
  var tracker = steady(1000, 9, around_1000, max_misses: max_misses)
  last_chance = (10 + max_misses) * 1000 + 150
  expect tracker.status(last_chance) != :searching
  expect tracker.status(last_chance + 1) == :searching
  expect tracker.next_beat(last_chance + 1) is none
  expect tracker.observe(last_chance + 850) is not :matched(_)
}

test "by default, the window is 15% of the period and six misses are allowed" {
  expect Tracker.new(400, 2500) == Tracker.new(400, 2500, window_percent: 15, max_misses: 6)
}

test "a lead skips the beats that are too close to act on" {
  tracker = steady(1000, 9, around_1000)
  expect tracker.next_beat(9899, lead: 100)?.number == 10
  expect tracker.next_beat(9900, lead: 100)?.number == 11
  expect tracker.next_beat(9900, lead: 20_000)?.time == 30_000
}

test "an event that's out of order is refused" {
  var tracker = steady(1000, 9, around_1000)
  expect tracker.observe(8999) fails OutOfOrder { time: 8999, latest: 9000 }
  expect tracker.observe(10_000) == :matched(Match { number: 10, error: 0, missed: 0 })
}

// How far an event that's 16 ticks late moves the next prediction, after this many perfect ones.
fn nudge_after(beats: Int) -> Int {
  var tracker = steady(1000, beats - 1, around_1000)
  _ = tracker.observe(beats * 1000 + 16)
  (tracker.next_beat(beats * 1000 + 16)?.time else panic("no lock")) - (beats + 1) * 1000
}

test "nudges get gentler as confidence grows" {
  expect 16 > nudge_after(6) > nudge_after(20) > nudge_after(200) > 0
}

test "confidence grows with matches, and falls while coasting" {
  young = steady(1000, 9, around_1000).rhythm(9000)?.confidence else panic("no lock")
  settled = steady(1000, 199, around_1000)
  sure = settled.rhythm(199_000)?.confidence else panic("no lock")
  coasting = settled.rhythm(204_500)?.confidence else panic("no lock")
  expect 0.0 < young < coasting < sure < 1.0
  expect settled.rhythm(210_000) is none
}

test "the beats of a long silence are counted" {
  var tracker = steady(1000, 9, around_1000)
  for beat in 500..505 { expect tracker.observe(beat * 1000) == :searching }
  expect tracker.observe(505_000) == :acquired(Match { number: 505, error: 0, missed: 495 })
}

test "a silence is counted at the old pace, and what follows at the new one" {
  var tracker = steady(1000, 9, around_1000)
  period = each(450, 1700)
  expect locks(edit tracker, train(100_000, period, 6)) == [(100_000 + 5 * period, 105)]
}

test "after a jump of phase, the strays find the new lock as soon as the old one ends" {
  var tracker = steady(1000, 9, around_1000)
  expect locks(edit tracker, train(10_300, 1000, 7)) == [(16_300, 16)]
}

test "a new lock never goes back on a number that was predicted" {
  var tracker = steady(1000, 9, around_1000, max_misses: 20)
  expect tracker.next_beat(30_100)?.number == 31
  expect locks(edit tracker, train(10_500, 2000, 11)) == [(30_500, 30)]
  expect tracker.next_beat(30_500)?.number == 31
}

test "with a lead, a new lock can give a lower number than the one before it did" {
  var tracker = steady(1000, 9, around_1000, max_misses: 20)
  expect tracker.next_beat(30_100, lead: 950)?.number == 32
  expect locks(edit tracker, train(10_500, 2000, 11)) == [(30_500, 30)]
  expect tracker.next_beat(30_500, lead: 950)?.number == 31
}

test "a lock is kept on a source that skips most of its beats" {
  var tracker = Tracker.new(900, 1100)
  step = each(2000, 3000)
  expect locks(edit tracker, train(0, step, 8)).size == 1
  expect locks(edit tracker, train(8 * step, step, 60)) == []
  expect tracker.status(67 * step) == :locked
}

test "a bouncing switch counts once for each press" {
  var tracker = Tracker.new(400, 2500)
  for beat in 0..20 {
    expect tracker.observe(beat * 1000) == match beat {
      0..=4 => Outcome.searching
      5 => :acquired(Match { number: 5, error: 0, missed: 0 })
      else => :matched(Match { number: beat, error: 0, missed: 0 })
    }

    for bounce in 0..12 {
      expect tracker.observe(beat * 1000 + bounce * 5) is :searching | :stray
    }
  }
}

test "failures say what's wrong" {
  expect "{OutOfOrder { time: 5, latest: 9 }}"
    == "the event at 5 is earlier than the one before it, at 9"
  expect "{BadSettings.empty_range}" == "the shortest period is longer than the longest"
  expect "{BadSettings.ticks_too_coarse}".contains("use finer ticks")
  expect "{OutOfRange { period: 249, shortest: 250, longest: 1500 }}"
    == "the expected period, 249, is outside the range of 250 to 1500"
}
