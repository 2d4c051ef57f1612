// Sequences that are misspelled, which a terminal would ignore.

import inspector { Skipped }
import ./helpers { fed, raw, skipping }

test "a marker that isn't first can't be played" {
  var recording = fed("")
  chunk = each("a␛[25?l", "a␛[2026?hb", "a␛[1?mb", "a␛[4;2>mb")
  expect recording.feed(0ms, raw(chunk)) fails :unplayable_sequence(_)
  expect recording.screen.meets(:screen, :blank)
}

test "a marker that's first is played" {
  hidden = fed("a␛[?25lb").screen
  expect hidden.text() == "ab" and hidden.is_cursor_hidden
  expect fed("a␛[>4;2mb").screen.text() == "ab"
}

test "a misspelled sequence is skipped and listed like any other" {
  recording = fed("a␛[25?lb␛[2026?hc", skipping)
  expect recording.screen.text() == "abc"
  expect not recording.screen.is_cursor_hidden and not recording.is_waiting()
  expect recording.skipped() == [
    Skipped { time: 0ms, sequence: `\x1b[25?l` },
    Skipped { time: 0ms, sequence: `\x1b[2026?h` },
  ]
}

test "a colon can't stand for the semicolon between two attributes" {
  expect fed(each("␛[1:31m", "␛[31:1m", "␛[3;0:1m")) fails :unplayable_sequence(_)
}

// Whether what's between CSI and a final byte is at most one marker, then numbers, and then
// intermediate bytes. Colons only give the parts of an underline or a color.
fn is_spelled_right(body: Str, final: Char) -> Bool {
  has_marker = body.get(0) is some('<'..='?')
  numbers = body[if has_marker { 1 } else { 0 }..].trim_end_chars(ascii_set(" $"))
  is_style = final == 'm' and numbers == body
  numbers.split(';').all(parameter => {
    parts = parameter.split(':').list()
    parts.all(part => part.bytes.all(byte => byte.is_digit()))
      and (parts.size == 1 or (is_style and parts[0].to_int() is some(4 | 38 | 48 | 58)))
  })
}

test "of all short CSI sequences, only those that are spelled right are played" {
  pieces = ["", "?", "<", "=", ">", "4", "25", ";", ":", " ", "$"]
  body = pieces[each(0..11)] + pieces[each(0..11)] + pieces[each(0..11)]
  for byte in u8('@')..=u8('~') {
    _ = fed("␛[{body}{Char(byte)}") catch _ { continue }
    expect is_spelled_right(body, Char(byte))
  }
}
