// What each escape sequence means in xterm, as actions.

part rendition, settings

import ./screen { Position }
import ./steps { Action }
import ./style { Color, Style, StyleChange }

const digits_and_separators = ascii_set("0123456789:;")
const save: List<Action> = [:move(:save), :save_style]
const restore: List<Action> = [:move(:restore), :restore_style]

// Returns what a whole, well-formed sequence does, or none if it can't be played.
pub fn actions_of(sequence: [u8]) -> List<Action>? {
  claim if result is some(actions) { actions.all(action => action is not :write(_, _)) }

  match sequence[1] {
    '[' => actions_of_csi(sequence[2..])
    '7' => save
    '8' => restore
    ']' => []  // An OSC string, such as a title or a link
    'P' if is_query_string(sequence[2..]) => []
    else => if is_inert_escape(sequence[1..].utf8_lossy()) { [] } else { none }
  }
}

// A CSI sequence is named by all that's around its parameters, so "?25h" has the name "?h".
fn actions_of_csi(body: [u8]) -> List<Action>? {
  start = if body[0] is '<'..='?' { 1 } else { 0 }
  end = body.skip(start, digits_and_separators)

  // A marker only counts if it's first, and "25?h" would otherwise have that name too.
  if body[end] is '<'..='?' { return none }

  name = concat([body[..start], body[end..]]).utf8_lossy()
  parameters = body[start..end]
  if name == "m" { return style_actions(parameters) }
  if parameters.has(':') { return none }

  numbers = parameters.split(';').map(number_of)
  count = max(numbers[0], 1)
  match name {
    "A" => [:move(:up(count))]
    "B" => [:move(:down(count))]
    "C" => [:move(:right(count))]
    "D" => [:move(:left(count))]
    "E" => [:move(:down(count)), :move(:to_column(0))]
    "F" => [:move(:up(count)), :move(:to_column(0))]
    "G" => [:move(:to_column(count - 1))]
    "H" | "f" => [
      :move(:to(Position { row: count - 1, column: max(numbers.get(1) else 1, 1) - 1 })),
    ]
    "d" => [:move_to_row(count - 1)]
    // With numbers, CSI s would set margins.
    "s" if numbers == [0] => save
    "u" if numbers == [0] => restore
    "J" => screen_erasure(numbers[0])
    "K" => line_erasure(numbers[0])
    "X" => [:erase(:cells(count))]
    "@" => [:slide(:insert(count))]
    "P" => [:slide(:delete(count))]
    "?h" | "?l" => mode_actions(numbers, name == "?h")
    else => if is_inert_csi(name, numbers) { [] } else { none }
  }
}

// A missing number is 0. One that's too large for a Size is as far past the edge as the largest.
fn number_of(digits: [u8]) -> Size { digits.parse_size_clamped() else 0 }

table screen_erasure(number: Size) -> List<Action>? {
  0    => [:erase(:to_screen_end)]
  1    => [:erase(:to_screen_start)]
  2    => [:erase(:screen)]
  3    => []  // This asks to erase the scrollback, which is always kept.
  else => none
}

table line_erasure(number: Size) -> List<Action>? {
  0    => [:erase(:to_line_end)]
  1    => [:erase(:to_line_start)]
  2    => [:erase(:line)]
  else => none
}
