// Synchronized updates, which mode ?2026 begins and ends.

import inspector { Recording, Skipped, Style }
import ./helpers { fed, raw, skipping, writes }

fn redrawn(begin: Str, end: Str) -> Recording {
  var recording = fed("Working")
  recording.feed(500ms, raw("{begin}\r␛[2K"))
  recording.feed(510ms, raw("Working{end}"))
  recording
}

test "a redraw doesn't flicker if it's inside an update" {
  synchronized = redrawn("␛[?2026h", "␛[?2026l")
  expect synchronized.screen_at(505ms).text() == "Working"
  expect synchronized.flickers(100ms).is_empty()

  plain = redrawn("", "")
  expect plain.screen_at(505ms).meets(:screen, :blank)
  expect plain.flickers(100ms).map(flicker => (flicker.text, flicker.from, flicker.until))
    == [("Working", 500ms, 510ms)]
}

test "an update waits for as long as it takes, and what's around it doesn't" {
  var recording = fed("a␛[?2026hb")
  recording.feed(1h, raw("c␛[?25l"))
  expect recording.is_waiting() and not recording.screen.is_cursor_hidden

  recording.feed(2h, raw("␛[?2026ld␛[?2026he"))
  expect writes(recording) == [("a", 0s), ("b", 2h), ("c", 2h), ("d", 2h)]
  expect recording.is_waiting() and recording.screen.is_cursor_hidden
}

test "an update waits even if it's empty, and the first end ends it" {
  expect fed("␛[?2026h").is_waiting()

  recording = fed("␛[?2026la␛[?2026hb␛[?2026hc␛[?2026ld")
  expect recording.screen.text() == "abcd" and not recording.is_waiting()
}

test "a command is played before an update that's waiting" {
  var recording = fed("␛[?2026h␛[1mb␛[2dc")
  recording.set_style(10ms, Style { italic: true })
  recording.write(10ms, "a")
  expect recording.screen.text() == "a" and recording.is_waiting()

  recording.feed(20ms, raw("␛[?2026l"))
  expect recording.screen.text() == "ab\n  c"
  expect recording.screen.meets(:row(1), :styled(Style { bold: true, italic: true }))
}

test "a chunk in an update is refused at once, and leaves the update as it was" {
  var recording = fed("␛[?2026ha")
  expect recording.feed(10ms, raw("b␛[L")) fails :unplayable_sequence(_)
  expect recording.feed(10ms, raw("b␛[?2026l\u{1}")) fails :control_character(_)
  expect recording.feed(-1ms, raw("b␛[?2026l")) fails :time_went_back(_)
  expect recording.is_waiting() and recording.screen.writes.is_empty()

  recording.feed(5ms, raw("␛[?2026l"))
  expect writes(recording) == [("a", 5ms)]
}

test "a sequence that's skipped in an update is listed at once" {
  var recording = fed("␛[?2026h", skipping)
  recording.feed(10ms, raw("␛[L"))
  expect recording.skipped() == [Skipped { time: 10ms, sequence: `\x1b[L` }]
}
