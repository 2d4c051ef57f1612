fn first_character(shown: Screen) -> Text { shown.character(0, 0)?.text else "" }

test "the screen at a moment has what was played up to it, and nothing later" {
  var recording = Recording.new(10, 2, standard_width)
  recording.write(10ms, "a")
  recording.write(20ms, "\rb")
  recording.write(20ms, "\rc")
  recording.erase(30ms, :line)

  expect [-1ms, 9ms, 10ms, 19ms, 20ms, 30ms, 1h].map(
    time => first_character(recording.screen_at(time))
  ) == ["", "", "a", "a", "c", "", ""]

  var frames = List<(Duration, Text)>()
  recording.each_frame((time, shown) => frames.push((time, first_character(shown))))
  expect frames == [(0s, ""), (10ms, "a"), (20ms, "c"), (30ms, "")]
}

test "control characters move the cursor and divide text into writes" {
  var recording = Recording.new(12, 2, standard_width)
  recording.write(0s, "one\r\ntwo\u{7}\tsix\u{8}t")
  expect recording.screen.writes.map(write => write.text) == ["one", "two", "six", "t"]
  expect recording.screen.character(1, 8)?.write.text == "six"
  expect recording.screen.character(1, 10)?.write.text == "t"
}

test "moves and styles apply to the text after them" {
  var recording = Recording.new(12, 2, standard_width)
  recording.move(0s, :to(Position { row: 1, column: 4 }))
  recording.set_style(0s, Style { foreground: :rgb(255, 0, 0) })
  recording.write(0s, "!")
  expect recording.screen_at(0s).character(1, 4)?.style == Style { foreground: :rgb(255, 0, 0) }
}

// Each digit is as wide as it says.
fn digit_width(char: Char) -> Int {
  if char.to_digit(10) is some(digit) { Int(digit) } else { -1 }
}

test "the tester's function decides how wide a character is" {
  var recording = Recording.new(12, 2, digit_width)
  recording.write(0s, "2101")
  expect recording.screen.cursor.column == 4
  expect recording.screen.character(0, 2)?.text == "10"
}

test "a command that's refused changes nothing" {
  var recording = Recording.new(1, 2, digit_width)
  expect recording.write(-1ms, "1") fails :time_went_back(0s)
  recording.write(5ms, "1")
  before = recording.screen

  expect recording.write(4ms, "1") fails :time_went_back(5ms)
  expect recording.erase(4ms, :screen) fails :time_went_back(5ms)
  expect recording.move(4ms, :down(1)) fails :time_went_back(5ms)
  expect recording.insert_cells(4ms, 1) fails :time_went_back(5ms)
  expect recording.delete_cells(4ms, 1) fails :time_went_back(5ms)
  expect recording.set_style(4ms, Style { bold: true }) fails :time_went_back(5ms)
  expect recording.write(9ms, "1\n\u{1b}[2K") fails :control_character('\u{1b}')
  expect recording.write(9ms, "1\n2") fails :bad_width('2', 2)
  expect recording.write(9ms, "13") fails :bad_width('3', 3)
  expect recording.write(9ms, "1x") fails :bad_width('x', -1)
  expect recording.screen == before and recording.screen_at(1h) == before
  expect recording.write(5ms, "1") succeeds
}

test "a write that shows nothing still has its frame, and time can't go back before it" {
  var recording = Recording.new(4, 2, standard_width)
  recording.write(0ms, "full")
  before = recording.screen
  recording.write(10ms, each("", "\u{7}"))
  expect recording.screen == before
  expect recording.write(5ms, "a") fails :time_went_back(10ms)

  var times = List<Duration>()
  recording.each_frame((time, _) => times.push(time))
  expect times == [0ms, 10ms]
}

fn one_column(_char: Char) -> Int { 1 }

test "every control character is refused, apart from the five that can be played" {
  var refused = List<Int>()
  for code in 0..0x100 {
    var recording = Recording.new(12, 2, one_column)
    char = Char(u8(code))
    recording.write(0s, "{char}") catch refusal {
      expect refusal == :control_character(char)
      refused.push(code)
    }
  }

  expect refused.size == 60
  expect refused.all(code => code is 0..=6 | 0xb | 0xc | 0xe..=0x1f | 0x7f..=0x9f)
}

test "a refusal says what was wrong" {
  expect "{Refusal.time_went_back(5ms)}" == "the recording has already reached 5ms"
  expect "{Refusal.control_character('\u{1b}')}".contains("U+001B")
  expect "{Refusal.bad_width('日', 3)}".starts_with("U+65E5 has a width of 3")
}
