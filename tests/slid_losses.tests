// Vanished text and flickers on rows that slide.

import inspector { Flicker, Place, Position, Recording, standard_width }
import ./helpers { edited, fed, is_quiet, losses, raw }

test "a letter can be inserted at a prompt" {
  var recording = fed("$ echo wrld")
  recording.feed(200ms, raw("␛[3D␛[1@o"))
  shown = recording.screen
  expect shown.text() == "$ echo world" and shown.cursor == Position { row: 0, column: 9 }
  expect [8, 9].map(column => shown.character(0, column).map(c => (c.text, c.write.time)))
    == [("o", 200ms), ("r", 0ms)]
  expect recording.screen_at(100ms).text() == "$ echo wrld"
  expect is_quiet(recording)
}

test "letters can be deleted at a prompt" {
  var recording = fed("$ echo world")
  recording.feed(200ms, raw("␛[4D␛[2P"))
  expect recording.screen.text() == "$ echo wld"
  expect recording.screen.cursor == Position { row: 0, column: 8 }
  expect is_quiet(recording)
}

test "text that slides keeps its age" {
  var recording = edited("id: abcdef|␛[5G␛[@|␛[P")
  expect recording.screen.text() == "id: abcdef" and is_quiet(recording)

  time = each(60ms, 120ms)
  recording.feed(time, raw("␛[2P"))
  expect recording.screen.text() == "id: cdef"
  expect losses(recording) == if time == 60ms { "#0 'id: abcdef' 0:4 0-60" } else { "" }
}

fn losses_of(chunks: Str) -> Text { losses(edited(chunks)) }

test losses_of {
  "abc\r␛[2@␛[P"                   => ""
  "abc\r␛[P"                       => "#0 'abc' 0:0 0-0"
  "abc|\r␛[18@"                    => "#0 'abc' 0:2 0-20"
  "a日|\r␛[18@"                    => "#0 'a日' 0:1 0-20"
  "a日b|␛[3G␛[@"                   => "#0 'a日b' 0:1 0-20"
  "abc|\r␛[@|␛[K"                  => "#0 'abc' 0:1 0-40"
  "abc|\r␛[@␛[K"                   => "#0 'abc' 0:0 0-20"
  // The same letter is other text if it slides in, or is written where one slid away.
  "hello|␛[3G␛[P"                  => "#0 'hello' 0:2 0-20"
  "hello␛[3G␛[P"                   => "#0 'hello' 0:2 0-0"
  "helo|␛[3G␛[@l|␛[D␛[P"           => "#1 'l' 0:2 20-40"
  // Text is drawn again where it was seen or where it slid to, and nowhere else.
  "abc|\r␛[Pabc"                   => ""
  "abc|\r␛[@␛[K abc|\r␛[K"         => "#1 ' abc' 0:1 0-40"
  "abc|\r␛[K␛[@ abc"               => "#0 'abc' 0:0 0-20"
  "log\r\nabc|\r␛[@␛[Klog\r\n abc" => ""
}

test "deleted text flickers if it's written again, but not if the same letter slides in" {
  expect edited("abc|␛[2G␛[2P|bc").flickers(100ms)
    == [Flicker { text: "bc", place: Place { line: 0, column: 1 }, from: 20ms, until: 40ms }]
  expect edited("aa|\r␛[X|␛[P").flickers(100ms).is_empty()
  expect edited("ab|\r␛[2@|ab").flickers(100ms).is_empty()
}

test "text that's drawn again and then slides in the same frame keeps its age" {
  var recording = fed(each("a b", "␛[7ma b␛[m"))
  frame = each(
    "\ra b\r␛[@",
    "\ra b\r␛[@ a b\r␛[@  a b\r␛[P",
    "\r␛[Klog\r\na b\r␛[@",
    "\r␛[Klog\r\na b\r␛[@␛[Kmore\r\n a b",
  )

  recording.feed(500ms, raw(frame))
  recording.erase(520ms, :line)
  expect is_quiet(recording)
}

test "a status that slides between its redraws isn't lost, even if no frame showed it" {
  expect is_quiet(fed("abc\r␛[Kone\r\nabc\r␛[@␛[Ktwo\r\n abc\r␛[P"))
}

// Each edit is a place in the line, and a letter to insert there or else none to delete one.
test "a line editor only loses the letters that it deletes too soon" (edits: List<(u8, Bool?)>) {
  var recording = Recording.new(edits.size + 3, 1, standard_width)
  recording.write(0ms, "$ ")

  // When each letter of the line was typed, and when those that went too soon appeared and went.
  var typed = List<Duration>(), losses = List<(Duration, Duration)>()
  for index, (position, letter) in edits {
    time = (index + 1) * 20ms
    at = position % (typed.size + 1)
    recording.move(time, :to_column(at + 2))
    if letter is some(is_a) {
      recording.insert_cells(time, 1)
      recording.write(time, if is_a { "a" } else { "b" })
      typed.insert(at, time)
    } else if at < typed.size {
      recording.delete_cells(time, 1)
      appeared = typed.remove(at)
      if time - appeared < 100ms { losses.push((appeared, time)) }
    }
  }

  expect recording.vanished(100ms).map(loss => (loss.appeared, loss.vanished)) == losses.sorted()
  expect recording.stale_tails().is_empty()
}
