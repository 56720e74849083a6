// A program that uses the package. Someone taps along to a song, in milliseconds. They fumble an
// extra tap, skip two, speed up a little, pause, and come back.
import phaselock { Outcome, Tracker }

const taps = [
  1000, 1508, 1994, 2503, 3011, 3497, 4004, 4230, 4498, 6002, 6495, 6981, 7466, 7944, 8421, 8893,
  14_100, 14_575, 15_041, 15_516, 15_983, 16_452, 16_925,
]

fn describe(outcome: Outcome) -> Text {
  match outcome {
    :searching => "searching"
    :acquired(beat) => "locked on at beat {beat.number}"
    :matched(beat) if beat.missed > 0 => "beat {beat.number}, after {beat.missed} missed"
    :matched(beat) => "beat {beat.number}, off by {beat.error} ms"
    :stray => "stray"
  }
}

fn main() {
  // From 40 to 240 beats a minute.
  var tracker = Tracker.new(250, 1500)
  for tap in taps {
    var line = "{tap}".pad_start(5) + " ms: " + describe(tracker.observe(tap))
    if tracker.next_beat(tap) is some(next) and tracker.rhythm(tap) is some(rhythm) {
      tempo = 60_000.0 / rhythm.period
      line = line.pad_end(36) + "next at {next.time} ms, {tempo.to_fixed(1)} a minute"
    }

    Console.print(line)
  }
}
