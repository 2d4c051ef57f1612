// The text and the control characters of raw output.

import inspector { RawOptions }
import ./helpers { fed, writes }

test "a line feed keeps the column, unless the output came from a pipe" {
  expect fed("ab\ncd").screen.text() == "ab\n  cd"
  expect fed("ab\ncd", RawOptions { from_pipe: true }).screen.text() == "ab\ncd"

  var recording = fed("")
  recording.write(0ms, "ab\ncd")
  expect recording.screen.text() == "ab\ncd"
}

test "each stretch of a chunk's text is one write" {
  var recording = fed("one\r\ntwo␇\tsix\u{8}t\u{0}a\u{f}b\u{7f}c")
  recording.feed(0ms, "d")
  expect writes(recording)
    == ["one", "two", "six", "t", "a", "b", "c", "d"].map(text => (Text(text), 0ms))
  expect recording.screen.text() == "one\ntwo     sitabcd"
}

// Returns what some bytes read as, with a ? for each U+FFFD.
fn read_as(bytes: [u8]) -> Text {
  var recording = fed("")
  recording.feed(0ms, bytes)
  recording.screen.text().replace("\u{fffd}", "?")
}

test read_as {
  [0xe6, 0x97, 'x']        => "?x"
  [0xe6, 0x97, 0x00, 0xa5] => "??"
  [0x9b, '1', 'm']         => "?1m"
  [0xc0, 0xaf]             => "??"
  [0xed, 0xa0, 0x80]       => "???"
  [0xf4, 0x90]             => "??"
  // This is the example in section 3.9 of the Unicode standard.
  ['a', 0xf1, 0x80, 0x80, 0xe1, 0x80, 0xc2, 'b', 0x80, 'c', 0x80, 0xbf, 'd'] => "a???b?c??d"
}
