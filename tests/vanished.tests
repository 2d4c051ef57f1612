import inspector { Place, Recording, Style, Vanished, Write }
import ./helpers { losses, played }

test "a message that's overwritten too soon is reported with its write and place" {
  expect played([(0s, "\n"), (1s, "Warning"), (1020ms, "\rWorking")]).vanished(100ms) == [
    Vanished {
      write: Write { number: 0, time: 1s, text: "Warning" },
      place: Place { line: 1, column: 1 },
      appeared: 1s,
      vanished: 1020ms,
    },
  ]
}

test "a message that lasts as long as the limit was readable" {
  expect losses(played([(0s, "one"), (100ms, "\rtwo"), (199ms, "\rsix")])) == "#1 'two' 0:0 100-199"
}

test "a message that's replaced in its own frame is reported" {
  expect losses(played([(5ms, "oops\rfine")])) == "#0 'oops' 0:0 5-5"
}

test "an erased message is reported once, however many pieces it goes in" {
  var recording = played([(0s, "oops\r")])
  recording.erase(10ms, :cells(1))
  recording.erase(20ms, :screen)
  expect losses(recording) == "#0 'oops' 0:0 0-10"
}

test "text that's drawn again keeps its age, even through an erasure or a new style" {
  var recording = played([(0s, "busy\rbusy"), (50ms, "\rbusy")])
  recording.erase(95ms, :line)
  recording.set_style(95ms, Style { bold: true })
  recording.write(95ms, "\rbusy")
  recording.write(100ms, "\rbusy\rdone")
  expect losses(recording) == ""
}

test "a menu entry's spaces aren't lost when its highlight goes, but are when they're erased" {
  var recording = played([])
  for (time, inverse) in [(0ms, true), (10ms, false), (20ms, true)] {
    recording.set_style(time, Style { inverse })
    recording.write(time, "\r red fig")
  }

  expect losses(recording) == "" and recording.flickers(100ms).is_empty()

  recording.move(30ms, :to_column(0))
  recording.erase(30ms, :cells(1))
  expect losses(recording) == "#2 ' red fig' 0:0 20-30"
}

test "text that scrolls away, spaces, and a letter that gains an accent aren't lost" {
  expect losses(played([(0s, "one\ntwo\nsix\n"), (1ms, "\n\n\n")])) == ""
  expect losses(played([(0s, "    "), (1ms, "\rtext")])) == ""
  expect losses(played([(0s, "e"), (1ms, "\u{301}")])) == ""
}

test "a letter is lost if its accent goes or changes" {
  expect losses(played([(0s, "e\u{301}"), (1ms, each("\re", "\re\u{300}"))]))
    == "#0 'e\u{301}' 0:0 0-1"
}

test "text is lost if it's overwritten on its way to the scrollback" {
  expect losses(played([(0s, "one"), (1ms, "\rtwo\rsix\n\n\n")]))
    == "#0 'one' 0:0 0-1, #1 'two' 0:0 1-1"
}

test "a wide character is lost when either half is overwritten" {
  expect losses(played([(0s, "日"), (1ms, "\u{8}x")])) == "#0 '日' 0:0 0-1"
}

test "a character that can't be seen isn't an accent" {
  // Translated messages have these marks around each value.
  counter = played([(0s, "Copied \u{2068}1\u{2069}"), (1ms, "\rCopied \u{2068}12\u{2069}")])
  expect losses(counter) == ""

  expect played([(0s, " \u{200e}")]).screen.meets(:screen, :blank)
  expect played([(0s, "ok \u{200b}\rno")]).stale_tails().is_empty()
}
