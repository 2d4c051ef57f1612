// Searching a screen that has characters which can't be seen.

import inspector { Box, Expectation, Period, Recording, Region, standard_width }
import ./helpers { played }

test "direction marks don't hide text from a search" {
  var recording = Recording.new(20, each(2, 5), standard_width)
  recording.write(0ms, "Copied \u{2068}3\u{2069} files")
  shown = recording.screen

  expect shown.meets(:screen, :reads("Copied 3 files"))
  expect shown.meets(:screen, :contains("3 files"))
  expect not shown.meets(:screen, :lacks("3 files"))
  expect recording.periods(:screen, :contains("3 files")) == [Period { from: 0ms, until: none }]
  expect recording.vanished(100ms).is_empty() and recording.flickers(100ms).is_empty()

  // Text that has a mark of its own is compared exactly.
  expect shown.meets(:screen, :contains("\u{2068}3"))
  expect not shown.meets(:screen, :contains("Copied 3\u{2069}"))
  expect shown.meets(:screen, :reads("Copied \u{2068}3\u{2069} files"))

  expect shown.text() == "Copied \u{2068}3\u{2069} files"
  expect shown.character(0, 7)?.text == "3\u{2069}"
}

test "a mark doesn't keep the spaces at the end of a row, or an empty row" {
  expect played([(0s, "ok \u{200b}\n \u{200e}")]).screen.meets(:screen, :reads("ok"))
}

test "an accent still counts, and so does an ignorable character that takes a column" {
  expect played([(0s, "e\u{200d}\u{301}!")]).screen.meets(:screen, :reads("e\u{301}!"))
  expect played([(0s, "e\u{301}!")]).screen.meets(:screen, :lacks(each("e!", "\u{e9}")))
  expect played([(0s, "co\u{ad}op")]).screen.meets(:screen, :lacks("coop"))
}

table Piece      | text: Str   | is_hidden: Bool {
  letter         | "a"         | false
  wide           | "日"        | false
  space          | " "         | false
  accent         | "\u{301}"   | false
  line_break     | "\n"        | false
  back           | "\r"        | false
  no_width_space | "\u{200b}"  | true
  joiner         | "\u{200d}"  | true
  direction      | "\u{2068}"  | true
  selector       | "\u{fe0f}"  | true
  tag            | "\u{e0067}" | true
}

// Plays each list of pieces as a frame, on a screen that soon wraps and scrolls.
fn recorded(frames: [List<Piece>]) -> Recording {
  var recording = Recording.new(4, 2, standard_width)
  for index, pieces in frames {
    recording.write(index * 1ms, pieces.map(piece => Text(piece.text)).join(""))
  }

  recording
}

type Length = Int where 1 <= it <= 6

test "an ignorable character of no width never changes whether text without any is found" (
  frames: List<List<Piece>>,
  start: u8,
  length: Length,
) {
  marked = recorded(frames)
  plain = recorded(frames.map(pieces => pieces.filter(piece => not piece.is_hidden)))
  box = Box { top: 0, left: 1, rows: 2, columns: 2 }
  for region in [Region.everything, :scrollback, :screen, :row(1), :box(box)] {
    // Text that's taken from the end result is often there to be found.
    all = plain.screen.text(region).char_list()
    wanted = all[start % (all.size + 1)..].first_items(length).map(char => "{char}").join("")
    expectations: List<Expectation> = [
      :contains(wanted),
      :lacks(wanted.replace("\n", "")),
      :reads(plain.screen.text(region)),
      :reads(plain.screen_at(length * 1ms).text(region)),
    ]

    for expected in expectations {
      expect marked.screen.meets(region, expected) == plain.screen.meets(region, expected)
      expect marked.periods(region, expected) == plain.periods(region, expected)
    }

    expect marked.screen.meets(region, :reads(marked.screen.text(region)))
  }
}
