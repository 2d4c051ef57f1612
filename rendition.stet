// The parameters of CSI m, which change the style.

part of sequences

// A parameter is a number, and any that are joined to it by colons.
type Parameter = List<Size>

fn style_actions(text: [u8]) -> List<Action>? {
  parameters = text.split(';').map(parameter => parameter.split(':').map(number_of))
  var actions = List<Action>(), next = 0
  while next < parameters.size {
    parameter = parameters[next]
    next += 1

    // Only an underline or a color has parts, so any other colon is a slip for a semicolon.
    if parameter.size > 1 and parameter[0] is not (4 | 38 | 48 | 58) { return none }

    match parameter[0] {
      0 => actions.push(:set_style(Style {}))
      // Showing hidden text would let a test find what nobody could see.
      8 => return none
      38 | 48 | 58 => {
        (color, used) = extended_color(parameter, parameters[next..])
        next += used
        if color is some(chosen) {
          if parameter[0] == 38 { actions.push(:change_style(:foreground(chosen))) }
          if parameter[0] == 48 { actions.push(:change_style(:background(chosen))) }
        }
      }
      else => if change_of(parameter) is some(change) { actions.push(:change_style(change)) }
    }
  }

  actions
}

// Returns none for an attribute that a Style lacks.
fn change_of(parameter: Parameter) -> StyleChange? {
  code = parameter[0]
  match code {
    1 => :bold
    2 => :dim
    22 => :neither_bold_nor_dim
    3 | 23 => :italic(code == 3)
    // A number after a colon gives the kind of underline, and 21 is a double one.
    4 => :underline(parameter.get(1) != 0)
    21 | 24 => :underline(code == 21)
    7 | 27 => :inverse(code == 7)
    9 | 29 => :strikethrough(code == 9)
    30..=37 => :foreground(:palette(u8(code - 30)))
    90..=97 => :foreground(:palette(u8(code - 90 + 8)))
    39 => :foreground(:default)
    40..=47 => :background(:palette(u8(code - 40)))
    100..=107 => :background(:palette(u8(code - 100 + 8)))
    49 => :background(:default)
    else => none
  }
}

// Returns the color that a 38, 48 or 58 introduces, and how many of the later parameters it used.
// As in xterm, that can be written 38:5:1, 38;5:1 or 38;5;1.
fn extended_color(introducer: Parameter, later: [Parameter]) -> (Color?, Size) {
  if introducer.size > 1 { return (color_of(introducer[1..]), 0) }

  kind = later.first() else return (none, 0)
  if kind.size > 1 { return (color_of(kind), 1) }

  used = later.first_items(match kind[0] {
    2 => 4
    5 => 2
    else => 1
  })

  (color_of(used.map(parameter => parameter[0])), used.size)
}

fn color_of(numbers: [Size]) -> Color? {
  match numbers {
    [5, index, ..] => :palette(try u8.of(index))
    // The longer form names a color space, which xterm ignores.
    [2, red, green, blue] | [2, _, red, green, blue, ..] => {
      :rgb(try u8.of(red), try u8.of(green), try u8.of(blue))
    }
    else => none
  }
}
