// Reading each kind of region, checking what it shows, and asking when it showed that.

import inspector { Box, Expectation, Period, Recording, Region, Screen, Style, standard_width }
import sim
import tasks

// The scrollback has "gone", and the rows are "a long l", "ine", "日本 > " and an empty one.
fn sample() -> Screen {
  var recording = Recording.new(8, 4, standard_width)
  recording.write(0s, "gone\na long line\n")
  recording.set_style(0s, Style { bold: true })
  recording.write(0s, "日本")
  recording.set_style(0s, Style {})
  recording.write(0s, " > \n")
  recording.screen
}

fn box(top: Size, left: Size, rows: Int, columns: Int) -> Region {
  :box(Box { top, left, rows, columns })
}

fn text_of(region: Region) -> Text { sample().text(region) }

test text_of {
  :screen         => "a long l\nine\n日本 >"
  :scrollback     => "gone"
  :everything     => "gone\na long l\nine\n日本 >"
  :row(1)         => "ine"
  :row(3)         => ""
  box(0, 2, 2, 3) => "lon\ne"
  box(2, 1, 1, 2) => "日本"
}

test "a region that reaches past an edge panics, so it can't pass for blank" {
  expect sample().meets(box(3, 7, 1, 1), :blank)

  sim.allow_panics(1)
  region = each(:row(4), box(3, 7, 1, 2), box(3, 7, 2, 1), box(0, 8, 1, 1))
  expect tasks.isolated(() => sample().meets(region, :blank)) fails tasks.StopReport { .. }
}

test "asking for a cell outside the screen and its scrollback panics" {
  expect sample().character(-1, 0) is not none and sample().character(3, 7) is none

  sim.allow_panics(1)
  (row, column) = each((-2, 0), (4, 0), (0, -1), (0, 8))
  expect tasks.isolated(() => sample().character(row, column)) fails tasks.StopReport { .. }
}

fn meets(region: Region, expected: Expectation) -> Bool { sample().meets(region, expected) }

test meets {
  :row(1), :reads("ine")                         => true
  :row(1), :reads("in")                          => false
  :screen, :contains("long line")                => true
  :screen, :contains("l\nine")                   => true
  :screen, :contains("> ")                       => true
  :screen, :contains("ine日")                    => false
  box(0, 1, 2, 7), :contains("lne")              => false
  box(0, 0, 2, 8), :contains("line")             => true
  box(0, 0, 2, 3), :contains("line")             => false
  :screen, :lacks("gone")                        => true
  :everything, :lacks("gone")                    => false
  :screen, :lacks("line")                        => false
  :row(3), :blank                                => true
  box(2, 4, 1, 1), :blank                        => true
  box(2, 3, 1, 1), :blank                        => false
  box(2, 0, 1, 5), :styled(Style { bold: true }) => true
  :row(2), :styled(Style { bold: true })         => false
  :row(3), :styled(Style {})                     => false
}

test "a mismatch shows what the region had" {
  var message = ""
  shown = sample()
  shown.check(box(0, 0, 2, 3), :contains("done")) catch mismatch { message = "{mismatch}" }
  expect message.ends_with(" to contain\n  |done\nbut it reads\n  |a l\n  |ine")
}

test "periods say when something was on show" {
  var recording = Recording.new(8, 1, standard_width)
  for (time, text) in [(10ms, "wait"), (20ms, "\rwait."), (30ms, "\rdone "), (40ms, "\rwait")] {
    recording.write(time, text)
  }

  // Nobody sees this, since it's replaced in the same frame.
  recording.write(50ms, "\roops\rwait")

  expect recording.periods(:row(0), :contains("wait"))
    == [Period { from: 10ms, until: 30ms }, Period { from: 40ms, until: none }]
  expect recording.periods(:screen, :blank) == [Period { from: 0s, until: 10ms }]
  expect recording.periods(:screen, :contains("oops")).is_empty()
}

fn complaint(expected: Expectation) -> Text {
  shown = sample()
  shown.check(:row(1), expected) catch mismatch { return "{mismatch}" }
  "met"
}

test "each kind of mismatch says what was expected" {
  expect complaint(:reads("ine")) == "met"
  expect complaint(:reads("x")) == "expected row(1) to read\n  |x\nbut it reads\n  |ine"
  expect complaint(:lacks("n")) == "expected row(1) to lack\n  |n\nbut it reads\n  |ine"
  expect complaint(:blank) == "expected row(1) to be blank, but it reads\n  |ine"
  expect complaint(:styled(Style { bold: true })).contains("bold: true")
}

test "periods doesn't read a long scrollback again in every frame" {
  var recording = Recording.new(20, 2, standard_width)
  for number in 1..=20_000 { recording.write(number * 1ms, "line {number}\n") }

  expect recording.periods(:everything, :contains("line 19999"))
    == [Period { from: 19_999ms, until: none }]
  expect recording.periods(:scrollback, :lacks("error")) == [Period { from: 0s, until: none }]
  expect recording.periods(:everything, :reads("line 1")) == [Period { from: 1ms, until: 2ms }]
  expect recording.periods(:scrollback, :blank) == [Period { from: 0s, until: 2ms }]
  expect recording.periods(:everything, :styled(Style {})) == [Period { from: 1ms, until: none }]
}

table Scrap  | text: Str {
  a          | "a"
  wide       | "日"
  space      | " "
  line_break | "\n"
  back       | "\r"
}

type Length = Int where 2 <= it <= 6

test "periods agree with reading the whole region in every frame" (
  writes: List<(List<Scrap>, Bool)>,
  start: u8,
  length: Length,
) {
  var recording = Recording.new(3, 2, standard_width)
  for index, (scraps, inverse) in writes {
    recording.set_style(index * 1ms, Style { inverse })
    recording.write(index * 1ms, scraps.map(scrap => Text(scrap.text)).join(""))
  }

  // Text that's taken from the end result is often there to be found.
  all = recording.screen.text(:everything).char_list()
  wanted = all[start % (all.size + 1)..].first_items(length).map(char => "{char}").join("")
  expectations: List<Expectation> = [
    :contains(wanted),
    :lacks(wanted.replace("\n", "")),
    :reads(recording.screen_at(length * 1ms).text(:scrollback)),
    :reads(recording.screen_at(length * 1ms).text(:everything)),
    :blank,
    :styled(Style {}),
    :styled(Style { inverse: true }),
  ]

  for region in [Region.everything, :scrollback] {
    for expected in expectations {
      periods = recording.periods(region, expected)
      recording.each_frame((time, shown) => {
        expect shown.meets(region, expected)
          == periods.any(period => period.from <= time < (period.until else 1h))
      })
    }
  }
}
