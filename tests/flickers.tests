import inspector { Flicker, Place, Recording }
import ./timed { played }

fn blinks(recording: Recording) -> List<(Text, Duration, Duration)> {
  recording.flickers(50ms).map(flicker => (flicker.text, flicker.from, flicker.until))
}

// A menu that's cleared at 1s, and drawn again after a gap.
fn menu_redrawn_after(gap: Duration) -> Recording {
  var recording = played([(0s, "> red fig\n  plum")])
  recording.erase(1s, :screen)
  recording.move(1s, :up(1))
  recording.write(1s + gap, "\r  red fig\n> plum")
  recording
}

test "each row that's cleared and soon drawn again flickers" {
  expect menu_redrawn_after(8ms).flickers(50ms) == [
    Flicker { text: "red fig", place: Place { line: 0, column: 2 }, from: 1s, until: 1008ms },
    Flicker { text: "plum", place: Place { line: 1, column: 2 }, from: 1s, until: 1008ms },
  ]
}

test "a gap of no time can't be seen, and one as long as the limit isn't a flicker" {
  expect [0s, 1us, 49ms, 50ms].map(gap => blinks(menu_redrawn_after(gap)).size) == [0, 2, 2, 0]
}

test "spaces blank text as an erasure does" {
  expect blinks(played([(0s, "日本"), (1s, "\r    "), (1005ms, "\r日本")]))
    == [("日本", 1s, 1005ms)]
}

test "a spinner doesn't flicker, and nor does text that's followed by something else" {
  expect blinks(played([(0s, "|"), (10ms, "\r-"), (20ms, "\r|")])).is_empty()
  expect blinks(played([(0s, "a"), (10ms, "\r "), (20ms, "\rb"), (30ms, "\ra")])).is_empty()
}

test "a cell that a wide character covers isn't blank" {
  expect blinks(played([(0s, "ab"), (10ms, "\r日"), (20ms, "\rab")])).is_empty()
  expect blinks(played([(0s, "ab"), (10ms, "\r  "), (20ms, "\r日"), (30ms, "\rab")])).is_empty()
  expect blinks(played([(0s, "ab"), (10ms, "\r\u{3000}"), (20ms, "\rab")])) == [("ab", 10ms, 20ms)]
}

test "parts that went blank at different times are reported apart" {
  expect blinks(played([(0s, "ab"), (10ms, "\r "), (20ms, " "), (30ms, "\rab")]))
    == [("a", 10ms, 30ms), ("b", 20ms, 30ms)]
}
