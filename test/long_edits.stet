// Inserts and deletes many times over, and fails if an edit takes longer as more have come before
// it.

import inspector { Recording, standard_width }

// Returns how long it takes to play some edits many times over, and to make each report.
fn time_to_edit(edits: Str, count: Int, interval: Duration) -> Duration {
  var recording = Recording.new(80, 24, standard_width)
  began = Clock.monotonic()
  recording.write(0s, "a wrapped line ".repeat(120))
  recording.feed(0s, "\u{1b}[H$ ")
  for index in 0..count {
    recording.feed(index * interval, edits.replace("␛", "\u{1b}"))
  }

  _ = recording.stale_tails()
  _ = recording.vanished(100ms)
  _ = recording.flickers(100ms)
  Clock.monotonic() - began
}

fn main() -> u8 {
  outputs = [
    ("typing in one column", "␛[3G␛[@x"),
    ("a ticker", "\r␛[P␛[80Gx"),
    ("redraws that slide", "\rstatus\r␛[@ status\r␛[P"),
    ("a status under a log", "␛[24H␛[Klog\r\nstatus\r␛[@"),
  ]

  for (name, edits) in outputs {
    for interval in [0ms, 10ms] {
      short = time_to_edit(edits, 100, interval)
      long = time_to_edit(edits, 10_000, interval)
      Console.print("{name}, {interval} apart: {short} for 100, and {long} for 10,000")

      // It should take about 100 times as long, and would take 10,000 if each looked at the rest.
      if long > short * 1_000 + 1s { return 1 }
    }
  }

  0
}
