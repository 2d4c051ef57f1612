// Reading a part of the screen, and asserting what it shows.

part of screen

pub data Box { top: Size, left: Size, rows: Extent, columns: Extent }

// `everything` is the scrollback and then the screen. A region has to lie within the screen, so
// that a mistyped one can't pass for blank. It takes in all of any wide character that it touches.
pub type Region = screen | scrollback | everything | row(Size) | box(Box)

// Text is compared as if the screen had no ignorable characters of no width, such as direction
// marks, unless the expected text has an ignorable character itself.
pub type Expectation =
  // The region's `text` is this.
  | reads(Text)
  // The text is somewhere in the region, even if it wrapped from one row to the next.
  | contains(Text)
  | lacks(Text)
  // Nothing in the region can be seen.
  | blank
  // Something in the region can be seen, and all of that has this style.
  | styled(Style)

// An expectation that wasn't met, and the text that the region had.
pub data Mismatch { region: Region, expected: Expectation, found: Text }

Mismatch is Shown {
  fn text(self) -> Text {
    wanted = match @expected {
      :reads(text) => "read\n{quoted(text)}\n"
      :contains(text) => "contain\n{quoted(text)}\n"
      :lacks(text) => "lack\n{quoted(text)}\n"
      :blank => "be blank, "
      :styled(style) => "have text only in {style}, "
    }

    "expected {@region} to {wanted}but it reads\n{quoted(@found)}"
  }
}

fn quoted(text: Str) -> Text { text.split('\n').map(row => "  |{row}").join("\n") }

// The lines and columns of a region. Each end is one past the last.
internal data Bounds { first_line: Size, end_line: Size, first_column: Size, end_column: Size }

fn Screen.bounds(self, region: Region) -> Bounds {
  top = @scrollback_size()
  all = Bounds { first_line: 0, end_line: @lines.size, first_column: 0, end_column: @columns }
  bounds = match region {
    :everything => all
    :screen => Bounds { ..all, first_line: top }
    :scrollback => Bounds { ..all, end_line: top }
    :row(row) => Bounds { ..all, first_line: top + row, end_line: top + row + 1 }
    :box(box) => Bounds {
      first_line: top + box.top,
      end_line: top + box.top + box.rows,
      first_column: box.left,
      end_column: box.left + box.columns,
    }
  }

  if bounds.end_line > @lines.size or bounds.end_column > @columns {
    panic("the region doesn't lie within the screen")
  }

  bounds
}

// Returns a region's rows with newlines between them, leaving out the spaces at the end of each row
// and the empty rows at the bottom.
pub fn Screen.text(self, region: Region = :screen) -> Text {
  @text_within(@bounds(region), :every_mark)
}

fn Screen.text_within(self, bounds: Bounds, marks: Marks) -> Text {
  @rows_within(bounds, marks).join("\n")
}

fn Screen.rows_within(self, bounds: Bounds, marks: Marks) -> List<Text> {
  Bounds { first_line, end_line, first_column, end_column } = bounds
  var rows = List<Text>()
  for line in @lines[first_line..end_line] {
    rows.push(line.text(first_column, end_column, marks).trim_end_chars(" "))
  }

  while rows.last() == "" { _ = rows.pop() }
  rows
}

pub fn Screen.meets(self, region: Region, expected: Expectation) -> Bool {
  @meets_within(@bounds(region), expected)
}

fn Screen.meets_within(self, bounds: Bounds, expected: Expectation) -> Bool {
  match expected {
    :reads(text) => @text_within(bounds, marks_to_compare(text)) == text
    :contains(text) => @contains(bounds, text)
    :lacks(text) => not @contains(bounds, text)
    :blank => @visible_styles(bounds).is_empty()
    :styled(style) => @visible_styles(bounds) == [style]
  }
}

// Like `meets`, but it fails with a message that shows what the region had.
pub fn Screen.check(self, region: Region, expected: Expectation) fails Mismatch {
  if not @meets(region, expected) { fail Mismatch { region, expected, found: @text(region) } }
}

fn Screen.contains(self, bounds: Bounds, text: Str) -> Bool {
  var search = Search.new(text)
  search.read(self, bounds)
}

fn marks_to_compare(expected: Str) -> Marks {
  if expected.chars.any(unicode.is_default_ignorable) { :every_mark } else { :accents_only }
}

// Returns each style that can be seen in a region, once.
fn Screen.visible_styles(self, bounds: Bounds) -> List<Style> {
  Bounds { first_line, end_line, first_column, end_column } = bounds
  var styles = Set<Style>()
  for line in @lines[first_line..end_line] {
    for column in line.first_column(first_column)..min(end_column, line.cells.size) {
      if line.visible_glyph(column) is some(glyph) { styles.add(glyph.style) }
    }
  }

  styles.keys()
}
