// What a recording keeps of each command, and how a tester's text is turned into it.

import ./line { Slide }
import ./screen { Erasure, Extent, Move, Position, Screen, Width, Write }
import ./style { Style, StyleChange }

pub type Action =
  | write(Text, List<Width>)
  | move(Move)
  | move_to_row(Size)
  | erase(Erasure)
  | slide(Slide)
  | set_style(Style)
  | change_style(StyleChange)
  | save_style
  | restore_style
  | set_cursor_hidden(Bool)
  // These mark a synchronized update, which the decoder holds back until it has ended.
  | begin_update
  | end_update
  // A write that's empty, or only rings the bell, still takes the recording up to its time.
  | nothing

pub data Step { time: Duration, action: Action }

// Why a command was refused.
pub type Refusal =
  | time_went_back(Duration)
  | control_character(Char)
  | bad_width(Char, Int)
  // A sequence is in printable form.
  | broken_sequence(Text)
  | unplayable_sequence(Text)

Refusal is Shown {
  fn text(self) -> Text {
    match self {
      :time_went_back(latest) => "the recording has already reached {latest}"
      :control_character(char) => {
        "the text has the control character {code_point(char)}: pass it as a move, erasure or style"
      }
      :bad_width(char, width) => {
        "{code_point(char)} has a width of {width}, but a width is 0, 1 or 2, and has to fit in a row"
      }
      :broken_sequence(sequence) => "the sequence {sequence} is broken off by its last byte"
      :unplayable_sequence(sequence) => {
        "the sequence {sequence} can't be played: set skip_unplayable to go on without it"
      }
    }
  }
}

fn code_point(char: Char) -> Text { "U+{Int(char).hex(4).upper_ascii()}" }

pub fn Step.apply(self, edit screen: Screen) {
  claim screen.keeps_scrollback(old screen)
  claim screen.writes
    == if @action is :write(text, _) {
      old screen.writes + [Write { number: old screen.writes.size, time: @time, text }]
    } else {
      old screen.writes
    }

  match @action {
    :write(text, widths) => screen.write(@time, text, widths)
    :move(move) => screen.move(move)
    :move_to_row(row) => screen.move(:to(Position { row, column: screen.cursor.column }))
    :erase(erasure) => screen.erase(erasure)
    :slide(slide) => screen.slide(slide)
    :set_style(style) => screen.set_style(style)
    :change_style(change) => screen.change_style(change)
    :save_style => screen.save_style()
    :restore_style => screen.restore_style()
    :set_cursor_hidden(is_hidden) => screen.set_cursor_hidden(is_hidden)
    :begin_update | :end_update | :nothing => {}
  }
}

// Splits text into writes, and the moves that its control characters stand for.
pub fn actions_of(text: Str, columns: Extent, width_of: fn(Char) -> Int) -> List<Action>
    fails Refusal {
  claim succeeds == can_play(text, columns, width_of)
  claim if succeeds { not result.is_empty() and spells(result, text) }

  var actions = List<Action>(), stretch = "", widths = List<Width>()
  spec var done = List<Char>()
  for char in text.chars {
    invariant done + _rest.char_list() == text.char_list()
    invariant actions.flat_map(characters_of) + stretch.char_list()
      == done.filter(each => each != '\u{7}')

    spec done += [char]
    if is_control(char) {
      if not stretch.is_empty() {
        actions.push(:write(replace(edit stretch, ""), replace(edit widths, [])))
      }

      if move_of(char) is some(move) { actions.push(:move(move)) }
    } else {
      width = width_of(char)
      if not 0 <= width <= min(2, columns) { fail :bad_width(char, width) }
      stretch.push_char(char)
      widths.push(Width(width))
    }
  }

  if not stretch.is_empty() { actions.push(:write(stretch, widths)) }
  if actions.is_empty() { actions.push(:nothing) }
  actions
}

// Of the control characters, only the bell, backspace, tab, newline and carriage return can be
// played.
pub spec fn can_play(text: Str, columns: Int, width_of: fn(Char) -> Int) -> Bool {
  every char in text.char_list() {
    if Int(char) < 32 or 127 <= Int(char) < 160 {
      Int(char) is 7..=10 | 13
    } else {
      0 <= width_of(char) <= min(2, columns)
    }
  }
}

// Whether some actions stand for all of a text's characters but its bells, in the same order.
pub spec fn spells(actions: [Action], text: Str) -> Bool {
  actions.flat_map(characters_of) == text.char_list().filter(char => char != '\u{7}')
}

// Whether each synchronized update that begins among some actions also ends among them.
pub spec fn has_whole_updates(actions: [Action]) -> Bool {
  every start, action in actions {
    if action is :begin_update {
      any end in start..actions.size { actions[end] is :end_update }
    }
  }
}

spec fn characters_of(action: Action) -> [Char] {
  match action {
    :write(text, _) => text.char_list()
    :move(:new_line) => ['\n']
    :move(:to_column(0)) => ['\r']
    :move(:tab) => ['\t']
    :move(:left(1)) => ['\u{8}']
    :nothing => []
    // A text that can be played has no escape, so it's never spelled with another action.
    else => ['\u{1b}']
  }
}

fn is_control(char: Char) -> Bool { char is '\u{0}'..='\u{1f}' | '\u{7f}'..='\u{9f}' }

pub fn move_of(control: Char) -> Move? fails Refusal {
  match control {
    '\n' => :new_line
    '\r' => :to_column(0)
    '\t' => :tab
    '\u{8}' => :left(1)
    '\u{7}' => none  // The bell shows nothing.
    // Skipping an escape would print the rest of its sequence, which no terminal would show.
    else => fail :control_character(control)
  }
}
