// Compares the package with a plain terminal that keeps every cell of every frame. model/ has that
// terminal, a model of each report, the comparisons and the generators.

import inspector { Recording }
import random
import ./model/commands { Command, Few, play }
import ./model/comparisons { compare, compare_flickers, compare_joins, compare_vanished }
import ./model/generators { any_command, any_edit, any_status_commands }
import ./model/terminal { Letter, Look }

// The screen is small, so that commands often land on each other.
type Columns = Int where 2 <= it <= 5
type Rows = Int where 1 <= it <= 3

test "any commands agree with the model" (
  columns: Columns,
  rows: Rows,
  commands: List<Command>,
  limit: Few,
) {
  compare(columns, rows, commands, limit)
}

// Generated commands seldom draw the same thing twice, which is what flickers are made of.
test "every short run of redraws agrees with the model" {
  choices: List<List<Command>> = [
    [:carriage_return, :write([:a, :b])],
    [:go_to(0, 0), :write([:sun, :a, :b])],
    [:go_to(0, 1), :write([:b])],
    [:erase(:line), :wait],
    [:wait],
  ]

  var commands = List<Command>()
  for _ in 0..5 { commands.extend(choices[each(0..5)]) }
  compare(3, 2, commands, 2)
}

test "whatever spaces are drawn, wiped and drawn again, they flicker as the model says" {
  texts: List<List<Letter>> = [[:space, :space], [:space, :a], [:space, :space, :accent]]
  var commands = List<Command>()
  for _ in 0..3 {
    commands.extend([:set_look(each(Look.plain, :colored)), :write(texts[each(0..3)])])
    commands.extend([:carriage_return, :wait])
  }

  compare(3, 2, commands, 2)
}

test "whatever comes between a wrap and more text, the line begins where the model says" {
  choices: List<Command> = [
    :erase(:screen),
    :erase(:to_screen_start),
    :erase(:to_screen_end),
    :erase(:line),
    :move(:right(1)),
    :move(:up(1)),
    :move(:line_feed),
    :backspace,
    :write([:space, :sun, :a]),
  ]

  first = choices[each(0..9)]
  second = choices[each(0..9)]
  ending: List<Command> = [:write([:b]), :go_to(each(0, 1), 0), :write([:sun])]
  compare(3, 4, [Command.write([:a, :b, :a, :b]), first, second] + ending, 2)
}

test "whatever follows a full row that's written again, it's joined if the model says so" {
  choices: List<Command> = [
    :carriage_return,
    :new_line,
    :move(:line_feed),
    :move(:down(1)),
    :move(:save),
    :tab,
    :backspace,
    :erase(:cells(1)),
    :insert(1),
    :write([:accent]),
    :write([:b]),
  ]

  texts: List<List<Letter>> = [[:b, :b], [:b, :b, :b], [:b, :sun]]
  var commands: List<Command> = [:write([:a, :a, :a, :a]), :go_to(0, 0), :write(texts[each(0..3)])]
  for _ in 0..3 { commands.push(choices[each(0..11)]) }
  (recording, frames) = play(3, 3, commands)
  compare_joins(recording, frames)
}

// These runs are longer than generated ones, and go back over their text more often. The widest
// screen has two tab stops.
test "long runs of redraws agree with the model" (seed: u64, rows: Rows, limit: Few) {
  var rng = random.new(seed)
  for columns in [2, 3, 5, 18] {
    compare(columns, rows, List.filled_by(60, _ => any_command(edit rng)), limit)
  }
}

test "long runs of edits agree with the model" (seed: u64, rows: Rows, limit: Few) {
  var rng = random.new(seed)
  for columns in [2, 4, 7] {
    compare(columns, rows, List.filled_by(70, _ => any_edit(edit rng)), limit)
  }
}

test "long runs of status lines under a log agree with the model" (seed: u64, limit: Few) {
  var rng = random.new(seed)
  for rows in [1, 2, 3, 30] {
    first_look = Command.set_look(Look.all[rng.below(Look.all.size)])
    commands = List.filled_by(40, _ => any_status_commands(edit rng)).flat_map(piece => piece)
    (recording, frames) = play(4, rows, [first_look] + commands)
    compare_vanished(recording, frames, limit)
    compare_flickers(recording, frames, limit)
  }
}

test "long runs of status lines that slide agree with the model" (seed: u64, limit: Few) {
  var rng = random.new(seed)
  slides: List<List<Command>> = [
    [:carriage_return, :insert(1)],
    [:carriage_return, :delete(1)],
    [:carriage_return, :write([:space, :a, :b])],
  ]

  for rows in [1, 3] {
    var commands: List<Command> = [:set_look(Look.all[rng.below(Look.all.size)])]
    for _ in 0..40 {
      commands.extend(any_status_commands(edit rng))
      if rng.below(2) == 0 { commands.extend(slides[rng.below(slides.size)]) }
    }

    compare(5, rows, commands, limit)
  }
}

// Where and when a recording has something to see, or to report.
fn findings(recording: Recording) -> List<Text> {
  recording.periods(:screen, :blank).map(period => "blank {period}")
    + recording.stale_tails()
      .map(tail => "{tail.leftover.place} {tail.leftover.end_column} {tail.from}")
    + recording.vanished(3ms).map(loss => "{loss.place} {loss.appeared} {loss.vanished}")
    + recording.flickers(3ms).map(flicker => "{flicker.place} {flicker.from} {flicker.until}")
}

test "characters that can't be seen make no difference to the reports" (seed: u64, rows: Rows) {
  var rng = random.new(seed)
  commands = List.filled_by(60, _ => any_command(edit rng))
  expected = findings(play(5, rows, commands).0)
  for hidden in ["\u{200b}", "\u{200d}", "\u{200f}", "\u{2069}", "\u{fe0f}", "\u{feff}"] {
    expect findings(play(5, rows, commands, hidden).0) == expected
  }
}
