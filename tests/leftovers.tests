import inspector {
  Erasure, Leftover, Move, Place, Position, Recording, Style, Write, standard_width,
}

fn recording_of(text: Str, columns: Int = 20) -> Recording {
  var recording = Recording.new(columns, 3, standard_width)
  recording.write(0s, text)
  recording
}

// Returns the text of each leftover on the last screen, with a bar between each and the next.
fn leftovers(recording: Recording) -> Text {
  recording.screen.leftovers().map(leftover => leftover.text).join("|")
}

fn leftovers_after(text: Str) -> Text { leftovers(recording_of(text)) }

test leftovers_after {
  "Downloading 100%\rDone"               => "loading 100%"
  "Loading...\rLoading"                  => "..."
  "Loading\r    "                        => "ing"
  "9 files\r10 files"                    => ""
  "10 files\r9 files"                    => "s"
  "10 files\r9 files "                   => ""
  "done     \rok  "                      => ""
  "name\tvalue\rx"                       => "ame    value"
  "aaaaaaaaaaa\rb\tc"                    => "aaaaaaa|aa"
  "日本語\rabc"                          => "語"
  " abcd\r日"                            => "bcd"
  // The beginning of a line is its first visible character.
  "  apple\r> "                          => ""
  "  apple\r  fig"                       => "le"
  // These replace no beginning.
  "first\nsecond"                        => ""
  "\tright\rleft"                        => ""
  "Progress: 100%\u{8}\u{8}\u{8}\u{8}5%" => ""
  // A tail stays a leftover in the scrollback.
  "long\rok\n\n\n\n"                     => "ng"
}

test "a leftover names its place and both writes" {
  var recording = recording_of("\nCopy 日本")
  recording.write(5ms, "\rDone")
  expect recording.screen.leftovers() == [
    Leftover {
      text: "日本",
      place: Place { line: 1, column: 5 },
      end_column: 9,
      write: Write { number: 0, time: 0s, text: "Copy 日本" },
      replaced_by: Write { number: 1, time: 5ms, text: "Done" },
    },
  ]

  expect recording.screen_at(4ms).leftovers().is_empty()
}

test "erasing the tail leaves no leftover, and nor does only erasing the beginning" {
  var tidy = recording_of("Downloading\rDone")
  tidy.erase(0s, :to_line_end)
  expect leftovers(tidy) == ""

  var headless = recording_of("Downloading\r")
  headless.erase(0s, :cells(4))
  expect leftovers(headless) == ""
  headless.write(0s, "Done")
  expect leftovers(headless) == "loading"
}

test "the rows that a line wrapped onto are part of its tail" {
  var recording = recording_of("abcdefghij", columns: 4)
  recording.move(0s, :to(Position { row: 0, column: 0 }))
  recording.erase(0s, :line)
  recording.write(0s, "ok")
  expect leftovers(recording) == "efgh|ij"
}

test "a carriage return on a wrapped line only replaces the beginning of its last row" {
  expect leftovers(recording_of("abcdefg\rx", columns: 4)) == "fg"
}

test "a row that was written afresh is no longer part of the line that wrapped onto it" {
  var recording = recording_of("abcdef\rnew", columns: 4)
  recording.move(0s, :to(Position { row: 0, column: 0 }))
  recording.write(0s, "wxyz")
  expect leftovers(recording) == ""
}

// Wraps a line, moves, writes an "x", and then writes over the line's beginning.
fn leftovers_after_moving(move: Move) -> Text {
  var recording = recording_of("abcdefghijkl", columns: 10)
  recording.move(0s, move)
  recording.write(0s, "x")
  recording.move(0s, :to(Position { row: 0, column: 0 }))
  recording.write(0s, "0123456789")
  leftovers(recording)
}

test leftovers_after_moving {
  :right(2)                           => "kl  x"
  :right(99)                          => "kl       x"
  :tab                                => "kl      x"
  :to_column(2)                       => "klx"
  :to(Position { row: 1, column: 3 }) => "kl x"
  :save                               => "klx"
  :left(1)                            => "k"
  :down(1)                            => "kl"
  :line_feed                          => "kl"
  :new_line                           => "kl"
}

test "the write that replaced a row's beginning is blamed before the one that replaced its line's" {
  var recording = recording_of("abcdefg", columns: 4)
  for row in each([0, 1], [1, 0]) {
    recording.move(0s, :to(Position { row, column: 0 }))
    recording.write(0s, "{row}")
  }

  expect recording.screen.leftovers().map(leftover => (leftover.text, leftover.replaced_by.text))
    == [("bcd", "0"), ("fg", "1")]
}

// Wraps a line, erases, writes more on the second row, and then writes over the first.
fn leftovers_after_erasing(erasure: Erasure) -> Text {
  var recording = recording_of("abcdefghijkl", columns: 10)
  recording.erase(0s, erasure)
  recording.move(0s, :to(Position { row: 1, column: 4 }))
  recording.write(0s, "body")
  recording.move(0s, :to(Position { row: 0, column: 0 }))
  recording.write(0s, "Title")
  leftovers(recording)
}

test leftovers_after_erasing {
  :screen          => ""
  :to_screen_start => ""
  // These leave the first row standing, so the line carries on.
  :to_screen_end   => "fghij|kl  body"
  :to_line_end     => "fghij|kl  body"
  :line            => "fghij|body"
}

test "a line that wraps after the screen was erased has its own beginning" {
  var recording = recording_of("abcde", columns: 4)
  recording.erase(0s, :screen)
  recording.write(0s, "long")
  recording.move(0s, :to(Position { row: 1, column: 1 }))
  recording.write(0s, "x")
  expect leftovers(recording) == "on|g"
}

test "the highlighted spaces of a longer menu entry are a leftover" {
  var recording = Recording.new(20, 1, standard_width)
  recording.set_style(0s, Style { inverse: true })
  recording.write(0s, "fig  ")
  recording.set_style(0s, Style {})
  recording.write(0s, "\rfig")
  expect leftovers(recording) == "  "
}

// Any text, with the characters that could go back over it left out.
fn printable(text: Str) -> Text {
  text.char_list().filter(char => not char.is_unsafe_to_print()).map(char => "{char}").join("")
}

type Narrow = Int where 2 <= it <= 12

test "a program that only appends is never accused of anything" (
  columns: Narrow,
  pieces: List<(Text, Bool)>,
) {
  var recording = Recording.new(columns, 2, standard_width)
  for index, (text, ends_line) in pieces {
    recording.write(index * 1ms, printable(text) + if ends_line { "\n" } else { "" })
  }

  expect recording.stale_tails().is_empty()
  expect recording.vanished(1h).is_empty() and recording.flickers(1h).is_empty()
}

test "a program that clears its line before each redraw leaves no tail" (texts: List<Text>) {
  var recording = Recording.new(65_535, 1, standard_width)
  for index, text in texts {
    recording.erase(index * 1ms, :line)
    recording.write(index * 1ms, "\r" + printable(text))
  }

  expect recording.stale_tails().is_empty()
}

test "the widest screen can be filled with spaces, and still knows where its line began" {
  var recording = recording_of(" ".repeat(131_069) + "ab", columns: 65_535)
  recording.move(0s, :to(Position { row: 1, column: 65_534 }))
  recording.write(0s, "x")
  expect leftovers(recording) == "b"
}

test "a tail is still a leftover once the text that replaced its beginning is erased" {
  var recording = recording_of("Downloading 100%")
  recording.write(1s, "\rDone")
  recording.erase(2s, :to_line_start)
  expect recording.screen.leftovers().map(leftover => (leftover.text, leftover.replaced_by.text))
    == [("oading 100%", "Done")]
  expect recording.stale_tails().map(tail => (tail.from, tail.until)) == [(1s, none)]
}

test "the rows that a line wrapped onto stay leftovers when its first row is erased" {
  var recording = recording_of("abcdefgh", columns: 4)
  recording.move(0s, :to(Position { row: 0, column: 0 }))
  recording.write(0s, "ok\n")
  recording.erase(0s, :to_screen_start)
  expect leftovers(recording) == "fgh"
}

test "writing over the second half of a wide character replaces a beginning" {
  var recording = recording_of("🌑 Downloading")
  recording.move(0s, :to_column(1))
  recording.write(0s, "Done")
  expect leftovers(recording) == "wnloading"
}
