// Raw output that's refused, and sequences that are skipped.

import inspector { Recording, Skipped, Style, standard_width }
import ./helpers { fed, raw, skipping, style_at, writes }

test "other control characters are refused, even if sequences are skipped" {
  var refused = List<Int>()
  for code in 0..0x100 {
    var recording = fed("", skipping)
    char = Char(u8(code))
    recording.feed(0ms, "{char}") catch refusal {
      expect refusal == :control_character(char)
      refused.push(code)
    }
  }

  expect refused.size == 56
  expect refused.all(
    code => code is 1..=6 | 0xb | 0xc | 0xe | 0x10..=0x1a | 0x1c..=0x1f | 0x80..=0x9f
  )
}

test "a sequence that can't be played refuses the chunk that finishes it" {
  var recording = fed("a␛[?10")
  expect recording.feed(10ms, "49hb") fails :unplayable_sequence(`\x1b[?1049h`)
  expect recording.screen.text() == "a" and recording.is_waiting()
}

test "a chunk that's refused changes nothing, not even what's waiting" {
  var recording = Recording.new(1, 4, standard_width, skipping)
  recording.feed(5ms, [0xc3])
  before = recording.screen

  expect recording.feed(4ms, [0xa9]) fails :time_went_back(5ms)
  expect recording.feed(9ms, concat([[0xa9], raw("␛[L\u{c}")])) fails :control_character('\u{c}')
  expect recording.feed(9ms, raw("␛[L日")) fails :bad_width('日', 2)
  expect recording.feed(9ms, raw("␛[L␛[3\n")) fails :broken_sequence(`\x1b[3\n`)
  expect recording.screen == before and recording.skipped().is_empty()

  recording.feed(5ms, [0xbc])
  expect recording.screen.text() == "ü"
}

test "a refused chunk leaves a sequence waiting for another ending" {
  var recording = fed("a␛[3")
  expect recording.feed(10ms, raw("1mb␛[?1049hc")) fails :unplayable_sequence(`\x1b[?1049h`)
  expect recording.screen.text() == "a"

  recording.feed(5ms, "2md")
  expect recording.screen.text() == "ad"
  expect style_at(recording, 0, 1) == Style { foreground: :palette(2) }
  expect fed("␛[3\n") fails :broken_sequence(_)
}

test "a refusal shows the sequence in printable form" {
  message = fed(each("␛[?1049h", "␛[?1049\n")).screen.text() catch refusal { "{refusal}" }
  expect message.contains(`\x1b[?1049`) and not message.chars.any(char => char.is_unsafe_to_print())
}

test "skipped sequences are listed with their times" {
  var recording = fed("a␛[2Lb␛_Gé", skipping)
  recording.feed(10ms, raw("␛\\c"))
  expect writes(recording) == [("a", 0ms), ("b", 0ms), ("c", 10ms)]
  expect recording.skipped() == [
    Skipped { time: 0ms, sequence: `\x1b[2L` },
    Skipped { time: 10ms, sequence: `\x1b_G\xc3\xa9\x1b\\` },
  ]
}

test "the style carries on past a sequence that's skipped" {
  var recording = fed("a␛[3", skipping)
  recording.feed(10ms, raw("1mb␛[?1049hc"))
  expect recording.screen.text() == "abc"
  expect style_at(recording, 0, each(1, 2)) == Style { foreground: :palette(1) }
  expect recording.skipped() == [Skipped { time: 10ms, sequence: `\x1b[?1049h` }]
  expect recording.feed(10ms, raw("␛[3\n")) fails :broken_sequence(_)
}
