// Raw output: its text and control characters, chunks that end too soon, and refusals.

import inspector { RawOptions, Recording, Skipped, Write, standard_width }
import ./helpers { fed, raw, writes }

const skipping = RawOptions { skip_unplayable: true }

test "a line feed keeps the column, unless the output came from a pipe" {
  expect fed("ab\ncd").screen.text() == "ab\n  cd"
  expect fed("ab\ncd", RawOptions { from_pipe: true }).screen.text() == "ab\ncd"

  var recording = fed("")
  recording.write(0ms, "ab\ncd")
  expect recording.screen.text() == "ab\ncd"
}

test "each stretch of a chunk's text is one write" {
  var recording = fed("one\r\ntwo␇\tsix\u{8}t\u{0}a\u{f}b\u{7f}c")
  recording.feed(0ms, "d")
  expect writes(recording)
    == ["one", "two", "six", "t", "a", "b", "c", "d"].map(text => (Text(text), 0ms))
  expect recording.screen.text() == "one\ntwo     sitabcd"
}

test "other control characters are refused, even if sequences are skipped" {
  var refused = List<Int>()
  for code in 0..0x100 {
    var recording = fed("", skipping)
    char = Char(u8(code))
    recording.feed(0ms, "{char}") catch refusal {
      expect refusal == :control_character(char)
      refused.push(code)
    }
  }

  expect refused.size == 56
  expect refused.all(
    code => code is 1..=6 | 0xb | 0xc | 0xe | 0x10..=0x1a | 0x1c..=0x1f | 0x80..=0x9f
  )
}

// Returns what some bytes read as, with a ? for each U+FFFD.
fn read_as(bytes: [u8]) -> Text {
  var recording = fed("")
  recording.feed(0ms, bytes)
  recording.screen.text().replace("\u{fffd}", "?")
}

test read_as {
  [0xe6, 0x97, 'x']        => "?x"
  [0xe6, 0x97, 0x00, 0xa5] => "??"
  [0x9b, '1', 'm']         => "?1m"
  [0xc0, 0xaf]             => "??"
  [0xed, 0xa0, 0x80]       => "???"
  [0xf4, 0x90]             => "??"
  // This is the example in section 3.9 of the Unicode standard.
  ['a', 0xf1, 0x80, 0x80, 0xe1, 0x80, 0xc2, 'b', 0x80, 'c', 0x80, 0xbf, 'd'] => "a???b?c??d"
}

test "a character waits for the chunk that finishes it, whatever commands come between" {
  var recording = fed("a")
  recording.feed(5ms, [0xe6, 0x97])
  recording.write(10ms, "b")
  recording.move(10ms, :right(1))
  expect recording.is_waiting() and recording.screen.text() == "ab"

  recording.feed(20ms, [0xa5, 'c'])
  expect not recording.is_waiting() and recording.screen.text() == "ab 日c"
  expect recording.screen.character(0, 3)?.write == Write { number: 2, time: 20ms, text: "日c" }
}

test "a chunk that plays nothing still takes the recording up to its time" {
  var recording = fed("a")
  recording.feed(10ms, raw(each("", "\u{0}", "␛[")))
  expect recording.feed(5ms, "") fails :time_went_back(10ms)
}

test "a chunk that's refused changes nothing, not even what's waiting" {
  var recording = Recording.new(1, 4, standard_width, skipping)
  recording.feed(5ms, [0xc3])
  before = recording.screen

  expect recording.feed(4ms, [0xa9]) fails :time_went_back(5ms)
  expect recording.feed(9ms, concat([[0xa9], raw("␛[L\u{c}")])) fails :control_character('\u{c}')
  expect recording.feed(9ms, raw("␛[L日")) fails :bad_width('日', 2)
  expect recording.feed(9ms, raw("␛[L␛[3\n")) fails :broken_sequence(`\x1b[3\n`)
  expect recording.screen == before and recording.skipped().is_empty()

  recording.feed(5ms, [0xbc])
  expect recording.screen.text() == "ü"
}

test "a sequence that can't be played refuses the chunk that finishes it" {
  var recording = fed("a␛[?10")
  expect recording.feed(10ms, "49hb") fails :unplayable_sequence(`\x1b[?1049h`)
  expect recording.screen.text() == "a" and recording.is_waiting()
}

test "skipped sequences are listed with their times" {
  var recording = fed("a␛[2Lb␛_Gé", skipping)
  recording.feed(10ms, raw("␛\\c"))
  expect writes(recording) == [("a", 0ms), ("b", 0ms), ("c", 10ms)]
  expect recording.skipped() == [
    Skipped { time: 0ms, sequence: `\x1b[2L` },
    Skipped { time: 10ms, sequence: `\x1b_G\xc3\xa9\x1b\\` },
  ]
}

test "a refusal shows the sequence in printable form" {
  message = fed(each("␛[?1049h", "␛[?1049\n")).screen.text() catch refusal { "{refusal}" }
  expect message.contains(`\x1b[?1049`) and not message.chars.any(char => char.is_unsafe_to_print())
}
