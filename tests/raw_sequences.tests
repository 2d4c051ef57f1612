// What each escape sequence does.

import inspector { Position, Style }
import ./helpers { fed, is_quiet, raw, skipping }

// Returns the row and the column that a sequence takes the cursor to, from row 2 and column 5.
fn moved_by(sequence: Str) -> (Int, Int) {
  Position { row, column } = fed("\n\nhello{sequence}").screen.cursor
  (row, column)
}

test moved_by {
  "␛[A"    => (1, 5)
  "␛[0A"   => (1, 5)
  "␛[002A" => (0, 5)
  "␛[1;2A" => (1, 5)
  "␛[B"    => (3, 5)
  "␛[3C"   => (2, 8)
  "␛[3D"   => (2, 2)
  "␛[E"    => (3, 0)
  "␛[2F"   => (0, 0)
  "␛[G"    => (2, 0)
  "␛[8G"   => (2, 7)
  "␛[H"    => (0, 0)
  "␛[2H"   => (1, 0)
  "␛[;3H"  => (0, 2)
  "␛[0;0H" => (0, 0)
  "␛[2;4f" => (1, 3)
  "␛[d"    => (0, 5)
  "␛[4d"   => (3, 5)
}

test "a number of any size stops at the edge, and never scrolls" {
  n = each("21", "65536", "4294967297", "18446744073709551617", "9".repeat(100))
  expect "ABCDEFGdH".char_list().map(name => moved_by("␛[{n}{name}"))
    == [(0, 5), (3, 5), (2, 19), (2, 0), (3, 0), (0, 0), (2, 19), (3, 5), (3, 0)]
  expect moved_by("␛[{n};{n}H") == (3, 19)
  expect fed("abc␛[2G␛[{n}X␛[{n}B␛[{n}E").screen.text() == "a"
}

fn erased_by(sequence: Str) -> Text { fed("abc\r\ndefg\r\nhij␛[2;2H{sequence}").screen.text() }

test erased_by {
  "␛[J"  => "abc\nd"
  "␛[1J" => "\n  fg\nhij"
  "␛[2J" => ""
  "␛[3J" => "abc\ndefg\nhij"
  "␛[K"  => "abc\nd\nhij"
  "␛[1K" => "abc\n  fg\nhij"
  "␛[2K" => "abc\n\nhij"
  "␛[0X" => "abc\nd fg\nhij"
  "␛[2X" => "abc\nd  g\nhij"
}

test "erasing half of a wide character takes all of it" {
  expect fed("日本語␛[2G␛[X").screen.text() == "  本語"
}

test "clearing the screen keeps the scrollback" {
  shown = fed("a\r\nb\r\nc\r\nd\r\ne␛[H␛[2J␛[3J").screen
  expect shown.meets(:screen, :blank) and shown.cursor == Position { row: 0, column: 0 }
  expect shown.text(:scrollback) == "a"
}

test "a menu that's redrawn cleanly has nothing to report" {
  var recording = fed("> one\r\n  two\r\n")
  recording.feed(500ms, raw("␛[2A␛[2K  one␛[E␛[2K␛[7m> two␛[27m␛[0B␛[99999999999999999999C"))
  expect recording.screen.text() == "  one\n> two"
  expect recording.screen.meets(:row(1), :styled(Style { inverse: true }))
  expect recording.screen.cursor == Position { row: 2, column: 19 }
  expect is_quiet(recording)
}

fn slid_by(sequence: Str) -> Text {
  shown = fed("abcdef␛[3G{sequence}").screen
  expect shown.cursor == Position { row: 0, column: 2 }
  shown.text()
}

test slid_by {
  "␛[@"                     => "ab cdef"
  "␛[0@"                    => "ab cdef"
  "␛[2;3@"                  => "ab  cdef"
  "␛[99999999999999999999@" => "ab"
  "␛[P"                     => "abdef"
  "␛[0P"                    => "abdef"
  "␛[2;3P"                  => "abef"
  "␛[99999999999999999999P" => "ab"
}

test "text keeps its style as it slides, and the new cells have none" {
  shown = fed("a␛[1mbc␛[0;44m␛[2G␛[2@").screen
  expect shown.text() == "a  bc"
  expect [1, 2, 3, 4].map(column => shown.character(0, column)?.style)
    == [none, none, Style { bold: true }, Style { bold: true }]
}

test "inserting or deleting ends the wait to wrap" {
  shown = fed("0123456789abcdefghij␛[{each("P", "@")}X").screen
  expect shown.text() == "0123456789abcdefghiX" and shown.meets(:row(1), :blank)
}

test "an insertion is played even if the tester chose to skip" {
  recording = fed("ac␛[D␛[@b", skipping)
  expect recording.screen.text() == "abc" and recording.skipped().is_empty()
}

test "any other sequence can't be played" {
  sequence = each(
    "␛[?1049h",
    "␛[2;3r",
    "␛[r",
    "␛[4h",
    "␛[2 @",
    "␛[L",
    "␛[M",
    "␛[#P",
    "␛[S",
    "␛[3b",
    "␛[4J",
    "␛[3K",
    "␛[?J",
    "␛[1 A",
    "␛[1:2A",
    "␛[1?A",
    "␛M",
    "␛D",
    "␛c",
    "␛(0",
    "␛#8",
    "␛\\",
    "␛Pq#0␛\\",
    "␛_G␛\\",
  )
  expect fed(sequence) fails :unplayable_sequence(_)
}
