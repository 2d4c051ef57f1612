// Searching across the edge where a line wrapped.

import inspector { Period, RawOptions, Recording, standard_width }
import random
import ./helpers { fed, raw }

test "a search sees across a wrap that skipped a space from an earlier write" {
  var recording = Recording.new(5, 2, standard_width)
  recording.write(0s, "     \rab日本語")
  recording.screen.check(:screen, :contains("日本語"))
}

test "blank cells before a wrap keep words apart" {
  var recording = Recording.new(8, 2, standard_width)
  recording.write(0s, "a\t日")
  recording.screen.check(:screen, :lacks("a日"))
  recording.screen.check(:screen, :contains("a      日"))
}

test "a space that slides into the cell that a wrap skipped is still read" {
  var recording = fed("0123456789abcdefgh 日␛[H")
  recording.insert_cells(0ms, 1)
  expect recording.screen.meets(:screen, :contains("h 日"))
}

type Columns = Int where 2 <= it <= 6
type Piece = narrow | wide | space | skip

test "a line is found as it was written, wherever it wraps and however its rows were cleared" (
  columns: Columns,
  pieces: List<Piece>,
  is_cleared_by_spaces: Bool,
) {
  var recording = Recording.new(columns, 4, standard_width), line = "<"
  if is_cleared_by_spaces { recording.write(0s, " ".repeat(columns * 4)) }
  recording.move(0s, :up(3))
  recording.write(0s, "\r<")
  for piece in pieces {
    text = match piece {
      :narrow => "a"
      :wide => "日"
      :space | :skip => " "
    }

    // A move stops at the edge, so it can't stand for a space there.
    if piece == :skip and recording.screen.cursor.column < columns - 1 {
      recording.move(0s, :right(1))
    } else {
      recording.write(0s, text)
    }

    line.add(text)
  }

  recording.write(0s, ">")
  expect recording.screen.meets(:everything, :contains(line + ">"))
}

test "a row whose end was erased no longer joins the next" {
  var recording = Recording.new(4, 2, standard_width)
  recording.write(0s, "abcdef")
  recording.move(0s, :up(1))
  recording.erase(0s, :to_line_end)
  recording.screen.check(:screen, :reads("ab\nef"))
  expect recording.screen.meets(:screen, :lacks("abef"))
}

test "a row that keeps its end still joins the next" {
  var recording = Recording.new(4, 2, standard_width)
  recording.write(0s, "abcdef")
  recording.move(0s, :up(1))
  recording.erase(0s, each(:to_line_start, :cells(1)))
  expect recording.screen.meets(:screen, :contains("def"))
}

test "inserting leaves wrapped rows joined, and deleting parts them" {
  inserted = fed("0123456789abcdefghijKL␛[1;6H␛[3@").screen
  expect inserted.text() == "01234   56789abcdefg\nKL"
  expect inserted.meets(:screen, :contains("gKL"))

  deleted = fed("0123456789abcdefghijKL␛[1;6H␛[3P").screen
  expect deleted.text() == "0123489abcdefghij\nKL"
  expect deleted.meets(:screen, :lacks("jKL")) and deleted.meets(:screen, :lacks("j   KL"))
}

test "a count of 0 ends the wait to wrap, and leaves rows joined" {
  var recording = fed("0123456789abcdefghijKL␛[1;20Hj")
  if each(true, false) { recording.insert_cells(0ms, 0) } else { recording.delete_cells(0ms, 0) }
  recording.write(0ms, "X")
  expect recording.screen.meets(:screen, :contains("iXKL"))
}

// Feeds a chunk at 500ms, to a screen of 10 columns whose first two rows are joined.
fn rewritten(chunk: Str, options: RawOptions = RawOptions {}) -> Recording {
  var recording = Recording.new(10, 3, standard_width, options)
  recording.feed(0ms, "abcdefghijkl")
  recording.feed(500ms, raw(chunk))
  recording
}

test "a full row that's ended by a newline no longer joins the next" {
  recording = rewritten("␛[H0123456789\r\nxy")
  recording.screen.check(:screen, :reads("0123456789\nxy"))
  recording.screen.check(:screen, :contains("9\nxy"))
  recording.screen.check(:screen, :lacks("9x"))
  recording.screen_at(100ms).check(:screen, :contains("jkl"))
}

test "a newline from a pipe parts the rows too" {
  recording = rewritten("␛[H0123456789\nxy", RawOptions { from_pipe: true })
  recording.screen.check(:screen, :lacks("9x"))
}

test "other writing over a joined row leaves it joined" {
  rewritten("␛[H0123456789xy").screen.check(:screen, :contains("9x"))
  rewritten("␛[1;10HJ").screen.check(:screen, :contains("Jkl"))
}

fn stays_joined(chunk: Str) -> Bool { rewritten(chunk).screen.meets(:screen, :contains("jkl")) }

test stays_joined {
  "␛[1;10Hj\n"          => false
  "␛[1;10Hj␛[m\r\n"     => false
  "␛[1;10Hj\r\r\n"      => false
  "␛[1;10Hj␛7\t\r\n"    => false
  "␛[1;10Hj\r␛[X\n"     => false
  "␛[1;10Hj\r"          => true
  "␛[1;10Hj\ra\n"       => true
  "␛[1;10Hj␛[D\n"       => true
  "␛[1;10Hj␛[E"         => true
  "␛[1;10Hj␛[B␛[A\r\n"  => true
  "␛[1;10H\n"           => true
  "␛[Habcdefghi\r\n"    => true
  "␛[Habcdefghijkl\r\n" => true
}

test "spaces at the end of a wrapped line don't defeat a search" {
  recording = fed("0123456789abcdefghijKL{" ".repeat(each(0, 2, 18, 40))}\r\nnext")
  expect recording.screen.meets(:everything, :contains("jKL\nnext"))
  expect not recording.screen.meets(:everything, :lacks("jKL\nnext"))
  expect recording.periods(:everything, :contains("jKL\nnext"))
    == [Period { from: 0s, until: none }]
}

test "spaces inside a wrapped line count, even at the edge" {
  shown = fed("0123456789abcdefghi KL  \r\nnext").screen
  shown.check(:screen, :contains("i KL\nnext"))
  shown.check(:screen, :lacks("iKL"))
}

fn is_found(text: Str) -> Bool {
  fed("0123456789abcdefghijKL  \r\n$ ").screen.meets(:screen, :contains(text))
}

test is_found {
  "jKL\n$"    => true
  "jKL\n$ "   => true
  "jKL \n$"   => true
  "jKL  \n$ " => true
  "jKL   \n$" => false
  "jKL\n$  "  => false
  "jK\n$"     => false
}

// Returns some lines with newlines between them, in each way of leaving out spaces at their ends.
fn readings(lines: [Text]) -> List<Text> {
  line = lines[0]
  rests: List<Text> = if lines.size == 1 {
    [""]
  } else {
    readings(lines[1..]).map(rest => "\n{rest}")
  }

  var found = List<Text>()
  for size in line.trim_end_chars(" ").size..=line.size {
    found.extend(rests.map(rest => line[..size] + rest))
  }

  found
}

// Prints each line in a frame of its own.
fn printed(columns: Int, lines: [Text]) -> Recording {
  var recording = Recording.new(columns, 2, standard_width)
  for index, line in lines {
    recording.write(index * 1ms, if index == 0 { line } else { "\n{line}" })
  }

  recording
}

fn any_line(edit rng: random.Rng) -> Text {
  List.filled_by(rng.below(6), _ => Text(["a", "b", " "][rng.below(3)])).join("")
    + " ".repeat(rng.below(8))
}

test "any part of what was printed is found, however its lines were padded" (seed: u64) {
  var rng = random.new(seed)
  lines = List.filled_by(4, _ => any_line(edit rng))
  choices = readings(lines)
  recording = printed(1 + rng.below(4), lines)
  for _ in 0..20 {
    all = choices[rng.below(choices.size)]
    start = rng.below(all.size)
    wanted = all[start..].first_bytes(rng.below(20))
    recording.screen.check(:everything, :contains(wanted))
    expect recording.periods(:everything, :contains(wanted)).last()
      is some(Period { until: none, .. })
  }
}

test "no text is found but what was printed, less some spaces at the ends of lines" {
  texts = ["", " ", "a", "a ", " a", "a  ", "a a"]
  lines = List.filled_by(3, _ => Text(texts[each(0..7)]))
  shown = printed(4, lines).screen
  choices = readings(lines)
  for first in texts {
    for second in texts {
      for wanted in ["{first}\n{second}", "a\n{first}\n{second}"] {
        expect shown.meets(:everything, :contains(wanted))
          == choices.any(reading => reading.contains(wanted))
      }
    }
  }
}
