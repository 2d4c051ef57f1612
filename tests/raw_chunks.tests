// Chunks of raw output that end too soon, or that play nothing.

import inspector { Style, Write }
import ./helpers { fed, raw, style_at }

test "a character waits for the chunk that finishes it, whatever commands come between" {
  var recording = fed("a")
  recording.feed(5ms, [0xe6, 0x97])
  recording.write(10ms, "b")
  recording.move(10ms, :right(1))
  expect recording.is_waiting() and recording.screen.text() == "ab"

  recording.feed(20ms, [0xa5, 'c'])
  expect not recording.is_waiting() and recording.screen.text() == "ab 日c"
  expect recording.screen.character(0, 3)?.write == Write { number: 2, time: 20ms, text: "日c" }
}

test "a sequence and a character that are cut short are played when they're finished" {
  var recording = fed("a␛[3")
  recording.feed(10ms, concat(["1m", [0xe6, 0x97]]))
  expect recording.screen.text() == "a" and recording.is_waiting()

  recording.feed(20ms, [0xa5, 'b'])
  expect recording.screen.text() == "a日b" and not recording.is_waiting()
  expect style_at(recording, 0, 1) == Style { foreground: :palette(1) }
  expect recording.screen.character(0, 1)?.write == Write { number: 1, time: 20ms, text: "日b" }
}

test "a chunk that plays nothing still takes the recording up to its time" {
  var recording = fed("a")
  recording.feed(10ms, raw(each("", "\u{0}", "␛[")))
  expect recording.feed(5ms, "") fails :time_went_back(10ms)
}
