// Searching across the edge where a line wrapped.

import inspector { Period, RawOptions, Recording, standard_width }
import ./timed { fed, raw }

// Feeds a chunk at 500ms, to a screen of 10 columns whose first two rows are joined.
fn rewritten(chunk: Str, options: RawOptions = RawOptions {}) -> Recording {
  var recording = Recording.new(10, 3, standard_width, options)
  recording.feed(0ms, "abcdefghijkl")
  recording.feed(500ms, raw(chunk))
  recording
}

test "a full row that's ended by a newline no longer joins the next" {
  recording = rewritten("␛[H0123456789\r\nxy")
  recording.screen.check(:screen, :reads("0123456789\nxy"))
  recording.screen.check(:screen, :contains("9\nxy"))
  recording.screen.check(:screen, :lacks("9x"))
  recording.screen_at(100ms).check(:screen, :contains("jkl"))
}

test "a newline from a pipe parts the rows too" {
  recording = rewritten("␛[H0123456789\nxy", RawOptions { from_pipe: true })
  recording.screen.check(:screen, :lacks("9x"))
}

test "other writing over a joined row leaves it joined" {
  rewritten("␛[H0123456789xy").screen.check(:screen, :contains("9x"))
  rewritten("␛[1;10HJ").screen.check(:screen, :contains("Jkl"))
}

fn stays_joined(chunk: Str) -> Bool { rewritten(chunk).screen.meets(:screen, :contains("jkl")) }

test stays_joined {
  "␛[1;10Hj\n"          => false
  "␛[1;10Hj␛[m\r\n"     => false
  "␛[1;10Hj\r\r\n"      => false
  "␛[1;10Hj␛7\t\r\n"    => false
  "␛[1;10Hj\r␛[X\n"     => false
  "␛[1;10Hj\r"          => true
  "␛[1;10Hj\ra\n"       => true
  "␛[1;10Hj␛[D\n"       => true
  "␛[1;10Hj␛[E"         => true
  "␛[1;10Hj␛[B␛[A\r\n"  => true
  "␛[1;10H\n"           => true
  "␛[Habcdefghi\r\n"    => true
  "␛[Habcdefghijkl\r\n" => true
}

test "spaces at the end of a wrapped line don't defeat a search" {
  recording = fed("0123456789abcdefghijKL{" ".repeat(each(0, 2, 18, 40))}\r\nnext")
  expect recording.screen.meets(:everything, :contains("jKL\nnext"))
  expect not recording.screen.meets(:everything, :lacks("jKL\nnext"))
  expect recording.periods(:everything, :contains("jKL\nnext"))
    == [Period { from: 0s, until: none }]
}

test "spaces inside a wrapped line count, even at the edge" {
  shown = fed("0123456789abcdefghi KL  \r\nnext").screen
  shown.check(:screen, :contains("i KL\nnext"))
  shown.check(:screen, :lacks("iKL"))
}

fn is_found(text: Str) -> Bool {
  fed("0123456789abcdefghijKL  \r\n$ ").screen.meets(:screen, :contains(text))
}

test is_found {
  "jKL\n$"    => true
  "jKL\n$ "   => true
  "jKL \n$"   => true
  "jKL  \n$ " => true
  "jKL   \n$" => false
  "jKL\n$  "  => false
  "jK\n$"     => false
}
