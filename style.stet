// How text looks, apart from which characters it has.

// A terminal's palette begins with black, red, green, yellow, blue, magenta, cyan and white.
pub type Color = default | palette(u8) | rgb(u8, u8, u8)

pub data Style {
  foreground: Color = :default,
  background: Color = :default,
  bold: Bool = false,
  dim: Bool = false,
  italic: Bool = false,
  underline: Bool = false,
  strikethrough: Bool = false,
  inverse: Bool = false,
}

// Whether a space in this style can be seen, as in a bar that's drawn with a colored background.
pub fn Style.shows_spaces(self) -> Bool {
  @background != :default or @underline or @strikethrough or @inverse
}

// A change to part of a style, which leaves the rest as it was.
pub type StyleChange =
  | foreground(Color)
  | background(Color)
  | bold
  | dim
  | neither_bold_nor_dim
  | italic(Bool)
  | underline(Bool)
  | strikethrough(Bool)
  | inverse(Bool)

internal fn Style.change(edit self, change: StyleChange) {
  match change {
    :foreground(color) => @foreground = color
    :background(color) => @background = color
    :bold => @bold = true
    :dim => @dim = true
    :neither_bold_nor_dim => {
      @bold = false
      @dim = false
    }
    :italic(is_on) => @italic = is_on
    :underline(is_on) => @underline = is_on
    :strikethrough(is_on) => @strikethrough = is_on
    :inverse(is_on) => @inverse = is_on
  }
}
