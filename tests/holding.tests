// The one check that a tracker kept its lock and its count, over events whose true beats are known.

import phaselock { Outcome, Tracker }
import ./helpers { acquired, matched }

// An event that has no beat is an extra one, such as an offbeat or a bounce.
pub data Event { time: Int, beat: Int? = none }

pub fn on_beats(beats: [Int], time_of: fn(Int) -> Int) -> List<Event> {
  beats.map(beat => Event { time: time_of(beat), beat })
}

// An event's true beat, what became of the event, and the period just after it.
pub data Answer { beat: Int?, outcome: Outcome, period: F64? }

pub fn answer_to(edit tracker: Tracker, event: Event) -> Answer {
  outcome = tracker.observe(event.time)
  Answer { beat: event.beat, outcome, period: tracker.rhythm(event.time)?.period }
}

pub fn answers_to(edit tracker: Tracker, events: [Event]) -> List<Answer> {
  events.map(event => answer_to(edit tracker, event))
}

// What a test lets off.
pub data Slack {
  locks_by: Int = 12,  // The latest beat on which the lock may start.
  settles_by: Int = 0,  // Until this beat, it doesn't matter which events the lock matches.
  any_first_number: Bool = false,  // Whether the count may start from a beat other than 0.
  stray_may_take_beat: Bool = false,
}

// Whether there's one lock that never ends. From its start, each beat's event has to get that
// beat's number, with the right count of misses, and each extra event has to be a stray.
pub fn holds(answers: [Answer], slack: Slack = Slack {}) -> Bool {
  start = answers.find_where(answer => answer.outcome != :searching) else return false
  settled =
    answers.find_where(answer => answer.beat is some(k) and k >= slack.settles_by) else return false
  answers[start].outcome is :acquired(_)
    and not answers[..start + 1].any(answer => answer.beat is some(k) and k > slack.locks_by)
    and answers[start..].all(answer => answer.period is not none)
    and answers[start + 1..].all(answer => answer.outcome is :matched(_) | :stray)
    and keeps_count(answers[max(start, settled)..], slack)
}

fn keeps_count(answers: [Answer], slack: Slack) -> Bool {
  // The true beat that's numbered 0, and the number of the latest match.
  var zero: Int? = if slack.any_first_number { none } else { 0 }, latest: Int? = none
  for Answer { beat, outcome, .. } in answers {
    if outcome is :acquired(found) | :matched(found) {
      if latest is some(before) and found.missed != found.number - before - 1 { return false }
      latest = found.number
      if beat is some(k) {
        if zero is none { zero = k - found.number }
        if zero != k - found.number { return false }
      } else if not slack.stray_may_take_beat {
        return false
      }
    } else if beat is some(k) and not (slack.stray_may_take_beat and latest == k - (zero else 0)) {
      return false
    }
  }

  true
}

fn answer(beat: Int?, outcome: Outcome) -> Answer { Answer { beat, outcome, period: 500.0 } }

test "the check notices each way to lose the lock or the count" {
  start = answer(5, acquired(5, missed: 0))
  expect holds([start, answer(none, :stray), answer(7, matched(7, missed: 1))])
  wrong = each(
    answer(7, :stray),
    answer(7, matched(6, missed: 0)),
    answer(7, matched(7, missed: 0)),
    answer(7, acquired(7, missed: 1)),
    answer(none, matched(7, missed: 1)),
    Answer { beat: 7, outcome: matched(7, missed: 1), period: none },
  )

  expect not holds([start, wrong])
}

test "the check only lets off what it's told to" {
  start = answer(5, acquired(5, missed: 0))
  taken = answer(none, matched(6, missed: 0))
  (answers, slack): (List<Answer>, Slack) = each(
    ([answer(13, acquired(13, missed: 0))], Slack { locks_by: 13 }),
    ([start, answer(6, :stray), answer(7, matched(7, missed: 1))], Slack { settles_by: 7 }),
    ([answer(6, acquired(5, missed: 0))], Slack { any_first_number: true }),
    ([start, taken, answer(6, :stray)], Slack { stray_may_take_beat: true }),
  )

  expect holds(answers, slack) and not holds(answers)
}
