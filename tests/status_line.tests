// A status line that's erased, and drawn again under each new line of a log.

import inspector { Flicker, Place, Position, Recording, Style, standard_width }
import ./helpers { is_quiet, losses }

// Each test is run on a screen that's full, and on one that isn't.
fn started(text: Str) -> Recording {
  var recording = Recording.new(20, each(2, 5), standard_width)
  recording.write(0ms, text)
  recording
}

fn redraw(edit recording: Recording, time: Duration, text: Str) {
  recording.write(time, "\r")
  recording.erase(time, :line)
  recording.write(time, text)
}

test "a status line that's drawn again under each log line isn't lost" {
  var recording = started("start\nWorking")
  redraw(edit recording, 50ms, "one\nWorking")
  redraw(edit recording, 100ms, "two\nWorking")
  expect is_quiet(recording)

  for number in 3..=40 {
    redraw(edit recording, number * 50ms, "{number}\nWorking, please wait")
  }

  expect is_quiet(recording)
}

test "a status line keeps its age, even where the log line has the same letters" {
  var recording = started("start\nWorking")
  redraw(edit recording, 500ms, each("one\nWorking", "Warning\nWorking"))
  recording.erase(520ms, :line)
  expect is_quiet(recording)
}

test "a status of two rows can be drawn again twice in one frame" {
  var recording = started("AAA\nBBB")
  for text in ["one\nAAA\nBBB", "two\nAAA\nBBB"] {
    recording.erase(50ms, :line)
    recording.move(50ms, :up(1))
    redraw(edit recording, 50ms, text)
  }

  recording.screen.check(:everything, :reads("one\ntwo\nAAA\nBBB"))
  expect is_quiet(recording)
}

test "a status can be drawn below before it's written over, twice in one frame" {
  var recording = started("start\nWorking")
  for text in ["one", "two"] {
    recording.write(50ms, "\nWorking")
    recording.move(50ms, :up(1))
    redraw(edit recording, 50ms, text)
    recording.move(50ms, :down(1))
  }

  expect is_quiet(recording)
}

test "a character that carries on from two others has the age of the older" {
  var recording = Recording.new(20, 5, standard_width)
  older_row = each(0, 1)
  for (time, row) in [(0ms, older_row), (490ms, 1 - older_row)] {
    recording.move(time, :to(Position { row, column: 0 }))
    recording.write(time, "A")
  }

  // In the first case, the lower A stays on its line and the upper one joins it. In the second, the
  // output grows first, so each is as far above the end as it was at a different time.
  (first_end, text, row) = each((1, "\nA\n", 1), (2, "\n\nA\n", 2))
  recording.move(500ms, :to(Position { row: first_end, column: 0 }))
  recording.erase(500ms, :screen)
  recording.move(500ms, :up(first_end))
  recording.write(500ms, text)
  recording.screen.check(:row(row), :reads("A"))

  recording.erase(520ms, :screen)
  expect is_quiet(recording)
}

test "a status that's drawn again and then replaced in the same frame is judged by its age" {
  var recording = started("start\nWorking")
  time = each(50ms, 500ms)
  redraw(edit recording, time, "one\nWorking")
  redraw(edit recording, time, "two\nDone")
  expect losses(recording) == if time < 100ms { "#1 'Working' 1:0 0-50" } else { "" }
}

test "a status that's replaced too soon by another is lost" {
  var recording = started("start\nError")
  redraw(edit recording, 20ms, "one\nWorking")
  expect losses(recording) == "#1 'Error' 1:0 0-20"
  expect recording.flickers(100ms).is_empty()
}

test "text that moves in any other way is lost" {
  var recording = started("start\nWorking")
  redraw(edit recording, 20ms, each("one\n Working", "one\nWorking\nmore"))
  expect losses(recording) == "#1 'Working' 1:0 0-20"
}

test "text that's left standing and printed again below has its own age" {
  var recording = started("Saved\n")
  recording.write(500ms, "Saved\n")
  time = each(510ms, 500ms)
  recording.move(time, :up(1))
  recording.erase(time, :line)
  expect losses(recording) == "#1 'Saved' 1:0 500-{time.ms()}"
  expect recording.flickers(100ms).is_empty()
}

test "text isn't drawn again by a copy that was already standing below it" {
  var recording = Recording.new(20, 5, standard_width)
  recording.write(0ms, "Saved\nSaved")
  time = each(20ms, 0ms)
  recording.move(time, :up(1))
  redraw(edit recording, time, "\n\n")
  expect losses(recording) == "#0 'Saved' 0:0 0-{time.ms()}"
}

fn blink(text: Str, line: Size, column: Size) -> Flicker {
  Flicker { text, place: Place { line, column }, from: 500ms, until: 510ms }
}

test "a status that comes back under the log in a later frame flickers, on its new line" {
  var recording = started("start\nWorking")
  redraw(edit recording, 500ms, each("one\n", "Warning\n"))
  recording.write(510ms, "Working")
  expect recording.flickers(100ms) == [blink("Working", 2, 0)]
  expect recording.flickers(10ms).is_empty() and losses(recording) == ""
}

test "a status that blinks too soon is also lost, and its age starts again" {
  var recording = started("start\nWorking")
  redraw(edit recording, 50ms, "one\n")
  recording.write(60ms, "Working")
  recording.erase(120ms, :line)
  expect losses(recording) == "#1 'Working' 1:0 0-50, #3 'Working' 2:0 60-120"
}

test "a gap is judged in the cell that's as far above the end, in each of its frames" {
  var recording = started("start\nWorking")
  redraw(edit recording, 500ms, "")
  recording.write(502ms, "a long log line\n")
  recording.write(504ms, "two")
  recording.write(506ms, "\n")
  recording.write(510ms, "Working")
  expect recording.flickers(100ms) == [blink("king", 3, 3)]
}

test "a bar under a log flickers if plain spaces stand in for it" {
  var recording = started("start\n")
  for (time, inverse, text) in [
    (0ms, true, "   "),
    (500ms, false, "a b\n   "),
    (510ms, true, "   "),
  ] {
    recording.set_style(time, Style { inverse })
    redraw(edit recording, time, text)
  }

  expect recording.flickers(100ms) == [blink("   ", 2, 0)]
  expect recording.vanished(1s).is_empty()
}

test "text that stays on its own line doesn't flicker when it's printed again below" {
  var recording = started("start\nWorking")
  if each(true, false) {
    redraw(edit recording, 500ms, "Working, done\n")
  } else {
    recording.write(500ms, "\n")
  }

  recording.write(510ms, "Working")
  expect is_quiet(recording)
}

test "text that comes back on its own line flickers, though the output has grown" {
  var recording = started("start\nWorking")
  redraw(edit recording, 500ms, "\n")
  recording.move(510ms, :up(1))
  recording.write(510ms, "Working")
  expect recording.flickers(100ms) == [blink("Working", 1, 0)]
}

// The log and the status have the same few letters, so they often land on each other.
table Word | text: Str {
  empty    | ""
  short    | "a"
  long     | "abab"
  spaced   | "a b"
  wide     | "日b"
}

// How a program gets its status out of the way of the log.
type Method = erase_below | erase_each_row | write_over | make_room_first

type Update = log(List<Word>, Method) | wait

fn print_rows(edit recording: Recording, time: Duration, rows: [Text], method: Method) {
  for index, row in rows {
    if index > 0 { recording.write(time, "\n") }
    if method == :erase_each_row { recording.erase(time, :line) }
    recording.write(time, row)
    recording.erase(time, :to_line_end)
  }
}

test "however a status is kept under a log, it's only lost when it's taken away" (
  first_row: Word,
  other_rows: List<Word>,
  ends_with_newline: Bool,
  updates: List<Update>,
  is_tall: Bool,
) {
  rows = ([first_row] + other_rows.first_items(2)).map(word => "#{word.text}")
  status = if ends_with_newline { rows + [""] } else { rows }
  var recording = Recording.new(8, if is_tall { 40 } else { 6 }, standard_width), time = 0ms
  print_rows(edit recording, time, status, :write_over)
  for update in updates {
    :log(words, method) = update else {
      time += 1ms
      continue
    }

    logged = words.first_items(2).map(word => Text(word.text))
    room = if method == :make_room_first { logged.size } else { 0 }
    recording.write(time, "\n".repeat(room) + "\r")
    recording.move(time, :up(status.size - 1 + room))
    if method == :erase_below { recording.erase(time, :to_screen_end) }
    print_rows(edit recording, time, logged + status, method)
  }

  expect recording.vanished(1h).is_empty() and recording.flickers(1h).is_empty()

  recording.write(1m, "\r")
  recording.move(1m, :up(status.size - 1))
  recording.erase(1m, :to_screen_end)
  expect recording.vanished(1h).map(loss => (loss.write.text, loss.appeared, loss.vanished))
    == rows.map(row => (row, 0ms, 1m))
}

test "whatever is logged while a status is away, all of it flickers once" (
  status: Word,
  logged: List<Word>,
) {
  var recording = started("start\n#{status.text}")
  redraw(edit recording, 500ms, "")
  for index, word in logged.first_items(5) { recording.write(500ms + index * 1ms, "{word.text}\n") }
  recording.write(510ms, "#{status.text}")

  expect recording.flickers(100ms) == [blink("#{status.text}", 1 + min(logged.size, 5), 0)]
}
