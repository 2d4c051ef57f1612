// Random commands, which go back over their text more often than those that a test is given.

import inspector { Erasure, Move }
import random
import ./commands { Command }
import ./terminal { Letter, Look }

pub fn any_command(edit rng: random.Rng) -> Command {
  count = rng.below(3)
  moves: List<Move> = [:up(count), :down(count), :left(count), :right(count), :to_column(count)]
  others: List<Command> = [:new_line, :tab, :backspace, :move(:line_feed), :move(:save)]
  erasures: List<Erasure> = [
    :cells(count),
    :to_line_end,
    :to_line_start,
    :line,
    :to_screen_end,
    :to_screen_start,
    :screen,
  ]
  match rng.below(16) {
    0..=4 => :write(List.filled_by(1 + rng.below(5), _ => Letter.all[max(0, rng.below(7) - 2)]))
    5..=6 => :go_to(count, rng.below(2))
    7 => if count == 0 { :move(:restore) } else { :carriage_return }
    8 => :move(moves[rng.below(moves.size)])
    9 => others[rng.below(others.size)]
    10..=11 => :erase(erasures[rng.below(erasures.size)])
    12 => :set_look(Look.all[rng.below(Look.all.size)])
    else => :wait
  }
}

// Returns a command that is often an insertion or a deletion, or else a move back over the row.
pub fn any_edit(edit rng: random.Rng) -> Command {
  match rng.below(8) {
    0 => :insert(rng.below(4))
    1 => :delete(rng.below(4))
    2 => :move(:to_column(rng.below(3)))
    else => any_command(edit rng)
  }
}

// Returns a piece of what a program does to keep a status under a log.
pub fn any_status_commands(edit rng: random.Rng) -> List<Command> {
  texts: List<List<Letter>> = [[:a], [:a, :b], [:b, :b], [:space, :space], [:sun, :a, :space, :b]]
  text = Command.write(texts[rng.below(texts.size)])
  match rng.below(12) {
    0..=2 => [:carriage_return, :erase(:line), text, :new_line]
    3..=4 => [:carriage_return, text]
    5 => [:move(:up(1)), :carriage_return, :erase(:to_screen_end)]
    6 => [:new_line, :move(:up(rng.below(3)))]
    7 => [:erase(:line)]
    8 => [any_command(edit rng)]
    else => [:wait]
  }
}
