// Exactly when a match ends its lock, and how soon the next may start.

import phaselock { Outcome, Tracker }
import ./helpers { around_1000, steady }

// A tracker and the time of its latest event. It has had one every 1,000 ticks up to beat 60.
type Run { tracker: Tracker, now: Int }

fn Run.new() -> Run { Run { tracker: steady(1000, 60, around_1000), now: 60_000 } }

fn Run.after(edit self, gap: Int) -> Outcome {
  @now += gap
  @tracker.observe(@now)
}

fn Run.has_lock(self) -> Bool { @tracker.status(@now) != :searching }

// Repeats a pattern of gaps, up to a limit on matches. Returns which match ended the lock, from 1.
fn Run.ending_match(edit self, gaps: [Int], limit: Int = 200) -> Int? {
  var matches = 0
  loop {
    for gap in gaps {
      if @after(gap) is :matched(_) { matches += 1 }
      if not @has_lock() { return matches }
      if matches == limit { return none }
    }
  }
}

test "a new pace ends a lock at the 16th match that follows a miss" {
  var run = Run.new()
  expect run.ending_match([each(400, 600, 750, 800, 1250, 1500)]) == 16
}

// At 1,500 half of the events are strays, and at 750 three in four are.
test "a smooth run starts the count again" {
  (pace, beats_running, is_smooth) =
    each((1500, 1, false), (1500, 2, true), (750, 5, false), (750, 6, true))
  var run = Run.new()
  expect run.ending_match([pace], limit: 15) is none
  for _ in 1..beats_running { expect run.after(1000) is :matched(_) }
  expect run.ending_match([pace]) is some(ending) and (ending == 16) == is_smooth
}

// There's an offbeat after every beat. The first rests on one beat in three, and the second on two.
test "offbeats only become the pace if too many beats are rests" {
  var two_in_three = Run.new(), one_in_three = Run.new()
  expect two_in_three.ending_match([500, 500, 500, 1000, 500]) is none
  expect one_in_three.ending_match([500, 1000, 1000, 500]) == 16
}

// The new pace is 1,500, but it leaves out some of the events that would be strays.
test "a new pace has to explain half as many events again as the lock matched" {
  var two_in_three = Run.new(), one_in_three = Run.new()
  expect two_in_three.ending_match([3000, 1500, 1500, 1500, 1500]) == 17
  expect one_in_three.ending_match([3000, 3000, 1500, 1500]) is none
}

// Every fourth event is on its beat, and the rest are just outside the window.
test "strays at the lock's own period aren't a new pace" {
  var run = Run.new()
  expect run.ending_match([1152, 1000, 1000, 848]) is none
  expect run.tracker.rhythm(run.now)?.period == 1000.0
}

// Hands over events that are early and late by turns, by this percentage of the window. Returns
// which of them ended the lock.
fn ending_error(percent: Int) -> Int? {
  var run = Run.new()
  for k in 1..=1000 {
    next = run.tracker.next_beat(run.now) else panic("no lock")
    error = next.window * percent / 100 * if k % 2 == 0 { 1 } else { -1 }
    expect run.after(next.time + error - run.now) is :matched(_)
    if not run.has_lock() { return k }
  }

  none
}

test "errors end a lock once they've lately averaged over 45% of the window" {
  expect ending_error(44) is none
  expect ending_error(46) is not none
  expect ending_error(100) == 20
}

test "a new lock can't start within half the old period of the last match" {
  var soon = Run.new(), later = Run.new()
  expect soon.ending_match([400]) is not none and later.ending_match([600]) is not none
  expect soon.after(400) == :searching
  expect soon.after(400) is :acquired(_)
  expect later.after(600) is :acquired(_)
}

test "a bounce never starts a lock, even once it's late enough" {
  var run = Run.new()
  expect run.ending_match([400]) is not none
  expect run.after(400) == :searching
  for _ in 0..8 { expect run.after(25) == :searching }
  expect run.after(200) is :acquired(_)
}
