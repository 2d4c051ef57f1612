// Sequences that are misspelled, which a terminal would ignore.

import inspector { RawOptions, Skipped }
import ./timed { fed, raw }

test "a marker that isn't first can't be played" {
  var recording = fed("")
  chunk = each("a␛[25?l", "a␛[2026?hb", "a␛[1?mb", "a␛[4;2>mb")
  expect recording.feed(0ms, raw(chunk)) fails :unplayable_sequence(_)
  expect recording.screen.meets(:screen, :blank)
}

test "a marker that's first is played" {
  hidden = fed("a␛[?25lb").screen
  expect hidden.text() == "ab" and hidden.is_cursor_hidden
  expect fed("a␛[>4;2mb").screen.text() == "ab"
}

test "a misspelled sequence is skipped and listed like any other" {
  recording = fed("a␛[25?lb␛[2026?hc", RawOptions { skip_unplayable: true })
  expect recording.screen.text() == "abc"
  expect not recording.screen.is_cursor_hidden and not recording.is_waiting()
  expect recording.skipped() == [
    Skipped { time: 0ms, sequence: `\x1b[25?l` },
    Skipped { time: 0ms, sequence: `\x1b[2026?h` },
  ]
}

test "a colon can't stand for the semicolon between two attributes" {
  expect fed(each("␛[1:31m", "␛[31:1m", "␛[3;0:1m")) fails :unplayable_sequence(_)
}
