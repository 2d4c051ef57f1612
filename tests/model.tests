// Compares the package with a plain terminal that keeps every cell of every frame.

import inspector {
  Box, Erasure, Expectation, Leftover, Move, Place, Position, Recording, Style, standard_width,
}
import random
import ./model/flickers { expected_flickers }
import ./model/leftovers { Tail, expected_leftovers, expected_tails, is_stale }
import ./model/periods { box_text, expected_periods }
import ./model/terminal { Letter, Look, Model }
import ./model/tracking { finished }
import ./model/vanished { expected_losses }

type Few = Int where 0 <= it <= 5
type Columns = Int where 2 <= it <= 5
type Rows = Int where 1 <= it <= 3

type Command =
  | write(List<Letter>)
  | go_to(Few, Few)
  | move(Move)
  | carriage_return
  | new_line
  | tab
  | backspace
  | erase(Erasure)
  | insert(Few)
  | delete(Few)
  | set_look(Look)
  | wait

// Frame n of the model is at n ms. Every other write has `hidden` after each of its letters, and
// the model isn't told.
fn play(
  columns: Int,
  rows: Int,
  commands: [Command],
  hidden: Str = "",
) -> (Recording, List<Model>) {
  var recording = Recording.new(columns, rows, standard_width)
  var model = Model { columns, rows }, frames = List<Model>()
  for command in commands {
    time = frames.size * 1ms
    match command {
      :write(letters) => {
        after = if model.writes % 2 == 0 { hidden } else { "" }
        recording.write(time, letters.map(letter => "{letter.char}{after}").join(""))
        model.write(letters)
      }
      :go_to(row, column) => {
        recording.move(time, :to(Position { row, column }))
        model.move(:to(Position { row, column }))
      }
      :move(move) => {
        recording.move(time, move)
        model.move(move)
      }
      :carriage_return => {
        recording.write(time, "\r")
        model.move(:to_column(0))
      }
      :new_line => {
        recording.write(time, "\n")
        model.move(:new_line)
      }
      :tab => {
        recording.write(time, "\t")
        model.move(:tab)
      }
      :backspace => {
        recording.write(time, "\u{8}")
        model.move(:left(1))
      }
      :erase(erasure) => {
        recording.erase(time, erasure)
        model.erase(erasure)
      }
      :insert(count) => {
        recording.insert_cells(time, count)
        model.slide(count)
      }
      :delete(count) => {
        recording.delete_cells(time, count)
        model.slide(-count)
      }
      :set_look(look) => {
        recording.set_style(time, look.style)
        model.look = look
      }
      :wait => {
        frames.push(finished(model))
        model.drawn = []
        model.removals = Map()
        model.known = model.visible_inks()
        model.vacancies = []
        model.filled = Map()
        model.slid = Set()
        model.carried = Map.of(model.visible_inks(), ink => (ink.place, ink))
      }
    }
  }

  (recording, frames + [finished(model)])
}

fn compare_cells(recording: Recording, frames: [Model]) {
  for index, model in frames {
    shown = recording.screen_at(index * 1ms)
    expect shown.scrollback_size() == model.top
    expect shown.cursor == Position { row: model.cursor().0, column: model.cursor().1 }
    for line in 0..model.top + model.rows {
      for column in 0..model.columns {
        found = shown.character(line - model.top, column)
        expect found.map(c => (c.text, c.write.number, c.place, c.style, c.is_wide))
          == model.cells.get(Place { line, column })
            .map(ink => (ink.text(), ink.write, ink.place, ink.look.style, ink.letter == :sun))
      }
    }
  }
}

// A search finds a full row and the next, with no newline between them, just if they're joined.
fn compare_joins(recording: Recording, frames: [Model]) {
  for index, model in frames {
    shown = recording.screen_at(index * 1ms)
    for top in 0..model.rows - 1 {
      line = model.top + top
      upper = model.text(line, 0, model.columns)
      lower = model.text(line + 1, 0, model.columns).trim_end_chars(" ")
      if model.is_blank(Place { line, column: model.columns - 1 }) or lower.is_empty() { continue }

      both = Box { top, left: 0, rows: 2, columns: model.columns }
      expect shown.meets(:box(both), :contains(upper + lower)) == model.overflowed.has(line)
    }
  }
}

fn tail_of(found: Leftover) -> Tail {
  Tail {
    text: found.text,
    place: found.place,
    end: found.end_column,
    write: found.write.number,
    replaced_by: found.replaced_by.number,
  }
}

fn compare_leftovers(recording: Recording, frames: [Model]) {
  for index, model in frames {
    expect recording.screen_at(index * 1ms).leftovers().map(tail_of) == expected_leftovers(model)
  }
}

fn has_slid(frames: [Model], line: Int) -> Bool { frames.any(model => model.slid.has(line)) }

// However tails are told apart, a character that stays stale for long enough has to be in one. It's
// in that tail's columns unless its line has slid since the tail began.
fn check_no_tail_is_missed(recording: Recording, frames: [Model], at_least: Int) {
  tails = recording.stale_tails(at_least * 1ms)
  for from, model in frames {
    until = min(from + max(at_least, 1), frames.size)
    for ink in model.visible_inks() {
      stays = not has_slid(frames[from + 1..until], ink.place.line)
        and frames[from..until].all(
          later => is_stale(later, ink.place) and later.visible(ink.place)?.text() == ink.text()
        )
      if stays
          or frames[from..until].all(
            later => later.find(ink) is some(found) and is_stale(later, found.place)
          ) {
        expect tails.any(
          tail => tail.leftover.place.line == ink.place.line
            and tail.from <= from * 1ms
            and until * 1ms <= (tail.until else 1h)
            and (tail.leftover.place.column <= ink.place.column < tail.leftover.end_column
              or has_slid(frames[tail.from.ms() + 1..until], ink.place.line))
        )
      }
    }
  }
}

fn compare_stale_tails(recording: Recording, frames: [Model], at_least: Int) {
  expect expected_tails(frames, at_least) == recording.stale_tails(at_least * 1ms)
    .map(tail => (tail_of(tail.leftover), tail.from.ms(), tail.until?.ms()))
}

fn compare_periods(recording: Recording, frames: [Model], box: Box) {
  expectations: List<Expectation> = [
    :reads(box_text(frames[frames.size / 2], box)),
    :contains("a"),
    :lacks("日"),
    :blank,
    :styled(Style {}),
    :styled(Look.lined.style),
  ]

  for expected in expectations {
    expect recording.periods(:box(box), expected) == expected_periods(frames, box, expected)
  }
}

fn compare_vanished(recording: Recording, frames: [Model], limit: Int) {
  expect expected_losses(frames, limit) == recording.vanished(limit * 1ms)
    .map(loss => (Int(loss.write.number), loss.place, loss.appeared.ms(), loss.vanished.ms()))
}

fn compare_flickers(recording: Recording, frames: [Model], limit: Int) {
  expect recording.flickers(limit * 1ms) == expected_flickers(frames, limit)
}

fn compare(columns: Int, rows: Int, commands: [Command], limit: Int) {
  (recording, frames) = play(columns, rows, commands)
  compare_cells(recording, frames)
  compare_joins(recording, frames)
  compare_leftovers(recording, frames)
  check_no_tail_is_missed(recording, frames, limit)
  compare_stale_tails(recording, frames, limit)
  compare_periods(recording, frames, Box { top: 0, left: 0, rows, columns })
  compare_periods(recording, frames, Box { top: rows / 2, left: 1, rows: 1, columns: columns / 2 })
  compare_vanished(recording, frames, limit)
  compare_flickers(recording, frames, limit)
}

test "any commands agree with the model" (
  columns: Columns,
  rows: Rows,
  commands: List<Command>,
  limit: Few,
) {
  compare(columns, rows, commands, limit)
}

// Generated commands seldom draw the same thing twice, which is what flickers are made of.
test "every short run of redraws agrees with the model" {
  choices: List<List<Command>> = [
    [:carriage_return, :write([:a, :b])],
    [:go_to(0, 0), :write([:sun, :a, :b])],
    [:go_to(0, 1), :write([:b])],
    [:erase(:line), :wait],
    [:wait],
  ]

  var commands = List<Command>()
  for _ in 0..5 { commands.extend(choices[each(0..5)]) }
  compare(3, 2, commands, 2)
}

test "whatever spaces are drawn, wiped and drawn again, they flicker as the model says" {
  texts: List<List<Letter>> = [[:space, :space], [:space, :a], [:space, :space, :accent]]
  var commands = List<Command>()
  for _ in 0..3 {
    commands.extend([:set_look(each(Look.plain, :colored)), :write(texts[each(0..3)])])
    commands.extend([:carriage_return, :wait])
  }

  compare(3, 2, commands, 2)
}

test "whatever comes between a wrap and more text, the line begins where the model says" {
  choices: List<Command> = [
    :erase(:screen),
    :erase(:to_screen_start),
    :erase(:to_screen_end),
    :erase(:line),
    :move(:right(1)),
    :move(:up(1)),
    :move(:line_feed),
    :backspace,
    :write([:space, :sun, :a]),
  ]

  first = choices[each(0..9)]
  second = choices[each(0..9)]
  ending: List<Command> = [:write([:b]), :go_to(each(0, 1), 0), :write([:sun])]
  compare(3, 4, [Command.write([:a, :b, :a, :b]), first, second] + ending, 2)
}

test "whatever follows a full row that's written again, it's joined if the model says so" {
  choices: List<Command> = [
    :carriage_return,
    :new_line,
    :move(:line_feed),
    :move(:down(1)),
    :move(:save),
    :tab,
    :backspace,
    :erase(:cells(1)),
    :insert(1),
    :write([:accent]),
    :write([:b]),
  ]

  texts: List<List<Letter>> = [[:b, :b], [:b, :b, :b], [:b, :sun]]
  var commands: List<Command> = [:write([:a, :a, :a, :a]), :go_to(0, 0), :write(texts[each(0..3)])]
  for _ in 0..3 { commands.push(choices[each(0..11)]) }
  (recording, frames) = play(3, 3, commands)
  compare_joins(recording, frames)
}

fn any_command(edit rng: random.Rng) -> Command {
  count = rng.below(3)
  moves: List<Move> = [:up(count), :down(count), :left(count), :right(count), :to_column(count)]
  others: List<Command> = [:new_line, :tab, :backspace, :move(:line_feed), :move(:save)]
  erasures: List<Erasure> = [
    :cells(count),
    :to_line_end,
    :to_line_start,
    :line,
    :to_screen_end,
    :to_screen_start,
    :screen,
  ]
  match rng.below(16) {
    0..=4 => :write(List.filled_by(1 + rng.below(5), _ => Letter.all[max(0, rng.below(7) - 2)]))
    5..=6 => :go_to(count, rng.below(2))
    7 => if count == 0 { :move(:restore) } else { :carriage_return }
    8 => :move(moves[rng.below(moves.size)])
    9 => others[rng.below(others.size)]
    10..=11 => :erase(erasures[rng.below(erasures.size)])
    12 => :set_look(Look.all[rng.below(Look.all.size)])
    else => :wait
  }
}

// These runs are longer than generated ones, and go back over their text more often. The widest
// screen has two tab stops.
test "long runs of redraws agree with the model" (seed: u64, rows: Rows, limit: Few) {
  var rng = random.new(seed)
  for columns in [2, 3, 5, 18] {
    compare(columns, rows, List.filled_by(60, _ => any_command(edit rng)), limit)
  }
}

// Returns a command that is often an insertion or a deletion, or else a move back over the row.
fn any_edit(edit rng: random.Rng) -> Command {
  match rng.below(8) {
    0 => :insert(rng.below(4))
    1 => :delete(rng.below(4))
    2 => :move(:to_column(rng.below(3)))
    else => any_command(edit rng)
  }
}

test "long runs of edits agree with the model" (seed: u64, rows: Rows, limit: Few) {
  var rng = random.new(seed)
  for columns in [2, 4, 7] {
    compare(columns, rows, List.filled_by(70, _ => any_edit(edit rng)), limit)
  }
}

// Returns a piece of what a program does to keep a status under a log.
fn any_status_commands(edit rng: random.Rng) -> List<Command> {
  texts: List<List<Letter>> = [[:a], [:a, :b], [:b, :b], [:space, :space], [:sun, :a, :space, :b]]
  text = Command.write(texts[rng.below(texts.size)])
  match rng.below(12) {
    0..=2 => [:carriage_return, :erase(:line), text, :new_line]
    3..=4 => [:carriage_return, text]
    5 => [:move(:up(1)), :carriage_return, :erase(:to_screen_end)]
    6 => [:new_line, :move(:up(rng.below(3)))]
    7 => [:erase(:line)]
    8 => [any_command(edit rng)]
    else => [:wait]
  }
}

test "long runs of status lines under a log agree with the model" (seed: u64, limit: Few) {
  var rng = random.new(seed)
  for rows in [1, 2, 3, 30] {
    first_look = Command.set_look(Look.all[rng.below(Look.all.size)])
    commands = List.filled_by(40, _ => any_status_commands(edit rng)).flat_map(piece => piece)
    (recording, frames) = play(4, rows, [first_look] + commands)
    compare_vanished(recording, frames, limit)
    compare_flickers(recording, frames, limit)
  }
}

test "long runs of status lines that slide agree with the model" (seed: u64, limit: Few) {
  var rng = random.new(seed)
  slides: List<List<Command>> = [
    [:carriage_return, :insert(1)],
    [:carriage_return, :delete(1)],
    [:carriage_return, :write([:space, :a, :b])],
  ]

  for rows in [1, 3] {
    var commands: List<Command> = [:set_look(Look.all[rng.below(Look.all.size)])]
    for _ in 0..40 {
      commands.extend(any_status_commands(edit rng))
      if rng.below(2) == 0 { commands.extend(slides[rng.below(slides.size)]) }
    }

    compare(5, rows, commands, limit)
  }
}

// Where and when a recording has something to see, or to report.
fn findings(recording: Recording) -> List<Text> {
  recording.periods(:screen, :blank).map(period => "blank {period}")
    + recording.stale_tails()
      .map(tail => "{tail.leftover.place} {tail.leftover.end_column} {tail.from}")
    + recording.vanished(3ms).map(loss => "{loss.place} {loss.appeared} {loss.vanished}")
    + recording.flickers(3ms).map(flicker => "{flicker.place} {flicker.from} {flicker.until}")
}

test "characters that can't be seen make no difference to the reports" (seed: u64, rows: Rows) {
  var rng = random.new(seed)
  commands = List.filled_by(60, _ => any_command(edit rng))
  expected = findings(play(5, rows, commands).0)
  for hidden in ["\u{200b}", "\u{200d}", "\u{200f}", "\u{2069}", "\u{fe0f}", "\u{feff}"] {
    expect findings(play(5, rows, commands, hidden).0) == expected
  }
}
