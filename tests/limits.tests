// Answers that could surprise a tester, which README.md lists among its limits.

import inspector { Place, Recording, standard_width }
import ./helpers { edited, fed, losses, raw, skipping, tails }

test "a title that's cut off swallows or refuses what follows, until it's ended" {
  var recording = fed("a␛]0;tit", skipping)
  expect recording.feed(10ms, raw("␛[mb")) fails :broken_sequence(_)

  recording.feed(20ms, "hello\r\n")
  expect recording.screen.text() == "a" and recording.is_waiting()

  recording.feed(30ms, raw("␇ok"))
  expect recording.screen.text() == "aok"
  expect not recording.is_waiting() and recording.skipped().is_empty()
}

test "text that's inserted in front of a line doesn't become its beginning" {
  var recording = Recording.new(40, 4, standard_width)
  recording.feed(0ms, "Downloading 100%")
  recording.feed(200ms, raw("\r␛[6@[1/3] "))
  recording.feed(400ms, "\rDone!!")
  expect recording.screen.text() == "Done!!Downloading 100%"
  expect tails(recording).is_empty()
}

test "a new tail is left out if it takes the place of the same text that slid away in that frame" {
  var recording = Recording.new(40, 4, standard_width)
  recording.feed(0ms, "Downloading")
  recording.feed(500ms, "\rDone")
  recording.feed(1s, raw("\r␛[12@Downloading\rDone"))
  expect recording.screen.text() == "Doneloading Doneloading"
  expect tails(recording) == [("loading", 4, 500ms, none)]
  expect recording.stale_tails()[0].leftover.place == Place { line: 0, column: 4 }
}

test "restoring the cursor ends its wait to wrap" {
  expect fed("0123456789abcdefghij␛7␛[3Hx␛8K").screen.text() == "0123456789abcdefghiK\n\nx"
}

test "a status is said to vanish if its last redraw ends with a newline" {
  expect losses(edited("Working|\r␛[Klog\r\nWorking\r\n", [20ms])) == "#0 'Working' 0:0 0-20"
  expect losses(edited("Working|\r␛[Klog\r\nWorking|\r\n", [20ms, 21ms])) == ""
}

test "expected text with a tab or a return never matches" {
  shown = fed("FAIL\tpkg\r\n").screen
  shown.check(:screen, :lacks("FAIL\tpkg"))
  shown.check(:screen, :lacks("pkg\r\n"))
  shown.check(:screen, :contains("FAIL    pkg\n"))
}

test "a no-break space doesn't match a plain one" {
  fed("10\u{a0}MB").screen.check(:screen, :lacks("10 MB"))
}

test "a search sees the empty rows at the bottom of a region, though :reads doesn't" {
  shown = fed("z").screen
  shown.check(:screen, :contains("z\n"))
  shown.check(:screen, :contains("z\n\n\n"))
  shown.check(:screen, :lacks("z\n\n\n\n"))
  shown.check(:row(0), :lacks("z\n"))
  expect not shown.meets(:screen, :reads("z\n"))
}
