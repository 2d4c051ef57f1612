// Searching a screen that has characters which can't be seen.

import inspector { Period, Recording, standard_width }
import ./timed { played }

test "direction marks don't hide text from a search" {
  var recording = Recording.new(20, each(2, 5), standard_width)
  recording.write(0ms, "Copied \u{2068}3\u{2069} files")
  shown = recording.screen

  expect shown.meets(:screen, :reads("Copied 3 files"))
  expect shown.meets(:screen, :contains("3 files"))
  expect not shown.meets(:screen, :lacks("3 files"))
  expect recording.periods(:screen, :contains("3 files")) == [Period { from: 0ms, until: none }]
  expect recording.vanished(100ms).is_empty() and recording.flickers(100ms).is_empty()

  // Text that has a mark of its own is compared exactly.
  expect shown.meets(:screen, :contains("\u{2068}3"))
  expect not shown.meets(:screen, :contains("Copied 3\u{2069}"))
  expect shown.meets(:screen, :reads("Copied \u{2068}3\u{2069} files"))

  expect shown.text() == "Copied \u{2068}3\u{2069} files"
  expect shown.character(0, 7)?.text == "3\u{2069}"
}

test "a mark doesn't keep the spaces at the end of a row, or an empty row" {
  expect played([(0s, "ok \u{200b}\n \u{200e}")]).screen.meets(:screen, :reads("ok"))
}

test "an accent still counts, and so does an ignorable character that takes a column" {
  expect played([(0s, "e\u{200d}\u{301}!")]).screen.meets(:screen, :reads("e\u{301}!"))
  expect played([(0s, "e\u{301}!")]).screen.meets(:screen, :lacks(each("e!", "\u{e9}")))
  expect played([(0s, "co\u{ad}op")]).screen.meets(:screen, :lacks("coop"))
}
