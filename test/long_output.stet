// Feeds long output a byte at a time, and fails if a byte takes longer as more of it waits.

import inspector { Recording, standard_width }

// Returns how long it takes to feed a start, then a filling many times over, and then an end.
fn time_to_feed(start: Str, filling: Str, count: Int, end: Str) -> Duration {
  output = "{start}{filling.repeat(count)}{end}\rok\u{1b}[K"
  var recording = Recording.new(80, 24, standard_width)
  began = Clock.monotonic()
  for byte in output.bytes { recording.feed(0s, [byte]) }
  taken = Clock.monotonic() - began

  if recording.is_waiting() { panic("the output is still waiting") }
  recording.screen.check(:screen, :reads("ok"))
  taken
}

fn main() -> u8 {
  outputs = [
    ("a title", "\u{1b}]0;", "日a", "\u{7}"),
    ("a number", "\u{1b}[", "9999", "C"),
    ("a style", "\u{1b}[", "1;2;", "m"),
    ("an update", "\u{1b}[?2026h", "abc\r", "\u{1b}[?2026l"),
    ("a title in an update", "\u{1b}[?2026ha\u{1b}]0;", "abcd", "\u{7}\u{1b}[?2026l"),
  ]

  for (name, start, filling, end) in outputs {
    short = time_to_feed(start, filling, 2_500, end)
    long = time_to_feed(start, filling, 250_000, end)
    Console.print("{name}: {short} for 10 KB, and {long} for 1 MB")

    // It should take about 100 times as long, and would take 10,000 if each chunk copied the rest.
    if long > short * 1_000 + 1s { return 1 }
  }

  0
}
