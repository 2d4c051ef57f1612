import inspector { Flicker, Place, Recording, Style, standard_width }
import ./helpers { played }

fn blinks(recording: Recording) -> List<(Text, Duration, Duration)> {
  recording.flickers(50ms).map(flicker => (flicker.text, flicker.from, flicker.until))
}

// A menu that's cleared at 1s, and drawn again after a gap.
fn menu_redrawn_after(gap: Duration) -> Recording {
  var recording = played([(0s, "> red fig\n  plum")])
  recording.erase(1s, :screen)
  recording.move(1s, :up(1))
  recording.write(1s + gap, "\r  red fig\n> plum")
  recording
}

test "each row that's cleared and soon drawn again flickers" {
  expect menu_redrawn_after(8ms).flickers(50ms) == [
    Flicker { text: "red fig", place: Place { line: 0, column: 2 }, from: 1s, until: 1008ms },
    Flicker { text: "plum", place: Place { line: 1, column: 2 }, from: 1s, until: 1008ms },
  ]
}

test "a gap of no time can't be seen, and one as long as the limit isn't a flicker" {
  expect [0s, 1us, 49ms, 50ms].map(gap => blinks(menu_redrawn_after(gap)).size) == [0, 2, 2, 0]
}

test "spaces blank text as an erasure does" {
  expect blinks(played([(0s, "日本"), (1s, "\r    "), (1005ms, "\r日本")]))
    == [("日本", 1s, 1005ms)]
}

test "a spinner doesn't flicker, and nor does text that's followed by something else" {
  expect blinks(played([(0s, "|"), (10ms, "\r-"), (20ms, "\r|")])).is_empty()
  expect blinks(played([(0s, "a"), (10ms, "\r "), (20ms, "\rb"), (30ms, "\ra")])).is_empty()
}

test "a cell that a wide character covers isn't blank" {
  expect blinks(played([(0s, "ab"), (10ms, "\r日"), (20ms, "\rab")])).is_empty()
  expect blinks(played([(0s, "ab"), (10ms, "\r  "), (20ms, "\r日"), (30ms, "\rab")])).is_empty()
  expect blinks(played([(0s, "ab"), (10ms, "\r\u{3000}"), (20ms, "\rab")])) == [("ab", 10ms, 20ms)]
}

test "parts that went blank at different times are reported apart" {
  expect blinks(played([(0s, "ab"), (10ms, "\r "), (20ms, " "), (30ms, "\rab")]))
    == [("a", 10ms, 30ms), ("b", 20ms, 30ms)]
}

const red = Style { background: :palette(1) }

// Plays each text at its time and in its style, on a screen of 20 columns.
fn styled(script: [(Duration, Style, Str)], rows: Int = 2) -> Recording {
  var recording = Recording.new(20, rows, standard_width)
  for (time, style, text) in script {
    recording.set_style(time, style)
    recording.write(time, text)
  }

  recording
}

test "a bar of colored spaces flickers when it's wiped with plain ones" {
  bar = styled(
    [(0s, red, "     "), (500ms, Style {}, "\r     "), (510ms, red, "\r      ")],
    each(2, 5),
  )
  expect bar.flickers(100ms)
    == [Flicker { text: "     ", place: Place { line: 0, column: 0 }, from: 500ms, until: 510ms }]
  expect bar.vanished(100ms).is_empty()
}

test "a bar doesn't vanish when it's wiped, and the wipe may have other text" {
  bar = styled([(0s, red, "  \u{200e} "), (10ms, Style {}, "\r    50%"), (20ms, red, "\r   ")])
  expect blinks(bar) == [("   ", 10ms, 20ms)]
  expect bar.vanished(100ms).is_empty()
}

test "a menu's moving highlight doesn't flicker" {
  inverse = Style { inverse: true }
  menu = styled(
    [(0s, inverse, "Open file"), (20ms, Style {}, "\rOpen file"), (40ms, inverse, "\rOpen file")],
    each(2, 5),
  )

  expect menu.flickers(100ms).is_empty() and menu.vanished(100ms).is_empty()
}
