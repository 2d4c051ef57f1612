// Compares raw output with the commands that it stands for, however it's cut into chunks. The model
// never reads a sequence: it's told what each one means, and where in the output it ends.

import inspector { Erasure, Move, Position, RawOptions, Recording, Screen, Style, standard_width }
import random
import ./helpers { raw }

type Meaning =
  | letter(Text)
  | moves(List<Move>)
  | to_row(Size)
  | erase(Erasure)
  | insert(Size)
  | delete(Size)
  | reset
  | bold
  | background(u8)
  | save
  | restore
  | hide(Bool)
  | synchronize(Bool)
  | nothing

// A character or a sequence.
data Part { bytes: List<u8>, meaning: Meaning }

fn any_part(edit rng: random.Rng, from_pipe: Bool) -> Part {
  if rng.below(2) == 0 {
    letter = ["a", "a", "b", " ", "日", "\u{301}"][rng.below(6)]
    return Part { bytes: raw(letter), meaning: :letter(letter) }
  }

  number = rng.below(4)
  n = if number == 0 and rng.below(2) == 0 { "" } else { "{number}" }
  count = max(number, 1)
  line: List<Erasure> = [:to_line_end, :to_line_start, :line]
  screen: List<Erasure> = [:to_screen_end, :to_screen_start, :screen]
  choices: List<(Text, Meaning)> = [
    ("\r", :moves([:to_column(0)])),
    ("\n", :moves([if from_pipe { :new_line } else { :line_feed }])),
    ("\t", :moves([:tab])),
    ("\u{8}", :moves([:left(1)])),
    ("␛[{n}A", :moves([:up(count)])),
    ("␛[{n}B", :moves([:down(count)])),
    ("␛[{n}C", :moves([:right(count)])),
    ("␛[{n}D", :moves([:left(count)])),
    ("␛[{n}E", :moves([:down(count), :to_column(0)])),
    ("␛[{n}F", :moves([:up(count), :to_column(0)])),
    ("␛[{n}G", :moves([:to_column(count - 1)])),
    ("␛[{n}H", :moves([:to(Position { row: count - 1, column: 0 })])),
    ("␛[2;{n}f", :moves([:to(Position { row: 1, column: count - 1 })])),
    ("␛[{n}d", :to_row(count - 1)),
    ("␛[{number % 3}K", :erase(line[number % 3])),
    ("␛[{number % 3}J", :erase(screen[number % 3])),
    ("␛[{n}X", :erase(:cells(count))),
    ("␛[{n}@", :insert(count)),
    ("␛[{n}P", :delete(count)),
    ("␛[m", :reset),
    ("␛[1m", :bold),
    ("␛[48;5;{number}m", :background(u8(number))),
    (["␛7", "␛[s"][number % 2], :save),
    (["␛8", "␛[u"][number % 2], :restore),
    ("␛[?25l", :hide(true)),
    ("␛[?1;25h", :hide(false)),
    ("␛[?2026h", :synchronize(true)),
    ("␛[?2026l", :synchronize(false)),
    (["\u{0}", "␇", "␛]0;日␇", "␛]8;;a␛\\"][number], :nothing),
    (["␛[6n", "␛(B", "␛[?1049h", "␛_a␛\\"][number], :nothing),
  ]

  (text, meaning) = choices[rng.below(choices.size)]
  Part { bytes: raw(text), meaning }
}

type Model {
  recording: Recording,
  style: Style = Style {},
  saved_style: Style = Style {},
  is_cursor_hidden: Bool = false,
  is_in_update: Bool = false,
  // What has arrived and hasn't been played.
  queue: List<Meaning> = [],
}

fn Model.set_style(edit self, time: Duration, style: Style) {
  @style = style
  @recording.set_style(time, style)
}

// Takes the parts that a chunk finishes.
fn Model.receive(edit self, time: Duration, meanings: [Meaning]) {
  @recording.write(time, "")
  for meaning in meanings + [:nothing] {
    @queue.push(meaning)
    if meaning == :synchronize(false) { @is_in_update = false }
    if not @is_in_update and meaning is not :letter(_) { @play_queue(time) }
    if meaning == :synchronize(true) { @is_in_update = true }
  }
}

fn Model.play_queue(edit self, time: Duration) {
  var text = ""
  for meaning in replace(edit @queue, []) {
    if meaning is not :letter(_) { @recording.write(time, replace(edit text, "")) }
    column = @recording.screen.cursor.column
    match meaning {
      :letter(letter) => text.add(letter)
      :moves(moves) => for move in moves { @recording.move(time, move) }
      :to_row(row) => @recording.move(time, :to(Position { row, column }))
      :erase(erasure) => @recording.erase(time, erasure)
      :insert(count) => @recording.insert_cells(time, count)
      :delete(count) => @recording.delete_cells(time, count)
      :reset => @set_style(time, Style {})
      :bold => @set_style(time, Style { ..@style, bold: true })
      :background(index) => @set_style(time, Style { ..@style, background: :palette(index) })
      :save => {
        @recording.move(time, :save)
        @saved_style = @style
      }
      :restore => {
        @recording.move(time, :restore)
        @set_style(time, @saved_style)
      }
      :hide(is_hidden) => @is_cursor_hidden = is_hidden
      :synchronize(_) | :nothing => {}
    }
  }
}

// Returns the cursor, and the text and style of each cell.
fn picture(shown: Screen) -> (Position, List<(Text, Style)?>) {
  var cells = List<(Text, Style)?>()
  for row in -shown.scrollback_size()..shown.rows {
    for column in 0..shown.columns {
      cells.push(shown.character(row, column).map(found => (found.text, found.style)))
    }
  }

  (shown.cursor, cells)
}

fn compare(edit rng: random.Rng, from_pipe: Bool, longest_chunk: Int) {
  parts = List.filled_by(150, _ => any_part(edit rng, from_pipe))
  var output = List<u8>(), ends = List<(Int, Meaning)>()
  for part in parts {
    output.extend(part.bytes)
    ends.push((output.size, part.meaning))
  }

  var recording =
    Recording.new(5, 3, standard_width, RawOptions { from_pipe, skip_unplayable: true })
  var model = Model { recording: Recording.new(5, 3, standard_width) }, start = 0, time = 0ms
  while start < output.size {
    end = min(start + 1 + rng.below(longest_chunk), output.size)
    recording.feed(time, output[start..end])
    model.receive(time, ends.filter(((at, _)) => start < at <= end).map(((_, meaning)) => meaning))

    // Now and then, a command comes between two chunks.
    if rng.below(8) == 0 {
      recording.set_style(time, Style { underline: true })
      recording.write(time, "b")
      model.set_style(time, Style { underline: true })
      model.recording.write(time, "b")
    }

    expect picture(recording.screen) == picture(model.recording.screen)
    expect recording.screen.is_cursor_hidden == model.is_cursor_hidden
    expect recording.is_waiting() == (model.is_in_update or not ends.any(((at, _)) => at == end))
    start = end
    time += rng.below(3) * 1ms
  }

  expected = model.recording
  expect recording.screen.writes == expected.screen.writes
  expect recording.periods(:row(1), :blank) == expected.periods(:row(1), :blank)
  expect recording.stale_tails() == expected.stale_tails()
  expect recording.vanished(20ms) == expected.vanished(20ms)
  expect recording.flickers(20ms) == expected.flickers(20ms)
}

test "raw output gives the same screens and reports as its commands" (seed: u64, from_pipe: Bool) {
  var rng = random.new(seed)
  for longest_chunk in [3, 12, 60] { compare(edit rng, from_pipe, longest_chunk) }
}

// Returns all that's the same however output is cut, or none if a chunk is refused.
fn outcome(chunks: [[u8]]) -> ((Position, List<(Text, Style)?>), Bool, Bool, List<Text>)? {
  var recording = Recording.new(5, 2, standard_width, RawOptions { skip_unplayable: true })
  for index, chunk in chunks {
    recording.feed(index * 1ms, chunk) catch _ { return none }
  }

  (
    picture(recording.screen),
    recording.screen.is_cursor_hidden,
    recording.is_waiting(),
    recording.skipped().map(skipped => skipped.sequence),
  )
}

// Unlike the parts above, these make invalid UTF-8 and sequences that are broken or never end.
test "any output ends the same way wherever it's cut" (seed: u64) {
  var rng = random.new(seed)
  strays: List<u8> = [
    0x1b, 0x1b, '[', ']', '1', ';', 'm', '\\', 0x80, 0x9c, 0xa5, 0xc2, 0xe0, 0xe6, 0xf0,
  ]
  for _ in 0..5 {
    var output = List<u8>()
    for _ in 0..6 {
      output.extend(any_part(edit rng, false).bytes)
      for _ in 0..rng.below(3) { output.push(strays[rng.below(strays.size)]) }
    }

    whole = outcome([output])
    expect outcome(output.chunks(1).list()) == whole
    for cut in 0..output.size { expect outcome([output[..cut], output[cut..]]) == whole }
  }
}
