// Asks when a long log held some of its lines, and fails if that takes longer as more of them are
// asked for.

import inspector { Expectation, Period, Recording, Region, standard_width }

// Plays a line every 10ms.
fn logged(lines: [Text]) -> Recording {
  var recording = Recording.new(80, 24, standard_width)
  for index, line in lines { recording.feed(index * 10ms, "{line}\r\n") }
  recording
}

// Returns how long it takes to find that an expectation was met in just some periods.
fn time_to_find(
  recording: Recording,
  region: Region,
  expected: Expectation,
  periods: [Period],
) -> Duration {
  began = Clock.monotonic()
  if recording.periods(region, expected) != periods { panic("the periods are wrong") }
  Clock.monotonic() - began
}

fn finds_a_summary_quickly() -> Bool {
  lines = List.filled_by(10_000, index => "{index.zero_pad(5)} {"x".repeat(54)}")
  recording = logged(lines)
  at_end = [Period { from: 99_990ms, until: none }]
  one = time_to_find(recording, :everything, :contains(lines[9_999]), at_end)
  forty = time_to_find(recording, :everything, :contains(lines[9_960..].join("\n")), at_end)
  all = time_to_find(recording, :everything, :reads(lines.join("\n")), at_end)
  Console.print("{one} for the last line, {forty} for the last 40, and {all} for all 10,000")
  max(forty, all) <= one * 3 + 1s
}

fn time_to_ask(recording: Recording, region: Region, expected: Expectation) -> Duration {
  began = Clock.monotonic()
  _ = recording.periods(region, expected)
  Clock.monotonic() - began
}

// Whatever is asked of a log, it should take about as long as looking for one missing letter.
fn answers_all_quickly(name: Str, lines: [Text]) -> Bool {
  recording = logged(lines)
  last_half = lines[lines.size / 2..].join("\n")
  expectations: List<Expectation> = [
    :contains(last_half),
    :lacks(last_half + "\n?"),
    :reads(lines.join("\n")),
  ]

  for region in [Region.everything, :scrollback, :screen] {
    short = time_to_ask(recording, region, :contains("?"))
    for expected in expectations {
      long = time_to_ask(recording, region, expected)
      Console.print("{name}, in {region}: {short} for a letter, and {long} for a long text")
      if long > short * 3 + 500ms { return false }
    }
  }

  true
}

fn main() -> u8 {
  logs = [
    ("numbered lines", List.filled_by(4_000, index => "{index} {"x".repeat(30)}")),
    ("the same line", List.filled_by(4_000, _ => "x".repeat(30))),
    ("wrapped lines", List.filled_by(2_000, index => "{index} {"x".repeat(90)}")),
  ]

  for (name, lines) in logs {
    if not answers_all_quickly(name, lines) { return 1 }
  }

  if finds_a_summary_quickly() { 0 } else { 1 }
}
