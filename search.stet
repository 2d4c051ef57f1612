// Looking for text in a region, whose rows can be read a few at a time.

part of screen

// The rows are kept in two forms, since a tester may write a wrap in either way. If "abcdef" wraps
// after its "d", then "d\ne" is only in `rows`, and "de" is only in `lines`.
type Search {
  // The parts of the text between its newlines.
  pieces: List<Text>,
  marks: Marks,
  // What has been read so far, as `text` gives it, with a break after every row.
  rows: List<Text> = [],
  // The same as it was written, with the spaces that end its lines and no break where it wrapped.
  lines: List<Text> = [""],
  // Whether the next row is part of the last line.
  runs_on: Bool = true,
}

fn Search.new(text: Str) -> Search {
  Search { pieces: text.split('\n').map(piece => Text(piece)), marks: marks_to_compare(text) }
}

// Reads the next rows, and returns whether they finish a match. `rows` leaves out empty rows at the
// bottom, as `text` does, so more can only be read after a row that has something in it.
fn Search.read(edit self, screen: Screen, bounds: Bounds) -> Bool {
  Bounds { first_line, end_line, first_column, end_column } = bounds
  first_row = @rows.size
  @rows.append(screen.rows_within(bounds, @marks))

  open = @lines.size - 1
  searched = @lines[open].size
  has_whole_rows = first_column == 0 and end_column == screen.columns
  for row in screen.lines[first_line..end_line] {
    if not @runs_on { @lines.push("") }
    @runs_on = has_whole_rows and row.wrap_column is not none
    @lines[@lines.size - 1].add(
      if @runs_on and row.wrap_column is some(column) {
        row.text_before_wrap(column, @marks)
      } else {
        row.text(first_column, end_column, @marks)
      }
    )
  }

  @is_in(@lines, open, searched) or @is_in(@rows, first_row, 0)
}

// Like `read`, but it forgets the rows afterward, since they may still change.
fn Search.peek(edit self, screen: Screen, bounds: Bounds) -> Bool {
  (rows, lines, runs_on) = (@rows.size, @lines.size, @runs_on)
  last_size = @lines[lines - 1].size
  is_found = @read(screen, bounds)

  @rows.truncate(rows)
  @lines.truncate(lines)
  @lines[lines - 1].truncate(last_size)
  @runs_on = runs_on
  is_found
}

// Whether a match ends in one of the lines from `start` on. The first `searched` bytes of that line
// are known not to hold one.
fn Search.is_in(self, lines: [Text], start: Size, searched: Size) -> Bool {
  breaks = @pieces.size - 1
  for last in max(start, breaks)..lines.size {
    is_match = if @pieces is [text] {
      from = if last == start { max(searched - text.size, 0) } else { 0 }
      lines[last].bytes[from..].contains(text)
    } else {
      @spans(lines[last - breaks..last + 1])
    }

    if is_match { return true }
  }

  false
}

// Whether the text begins in the first of some lines, and has a piece in each.
fn Search.spans(self, lines: [Text]) -> Bool {
  last = lines.size - 1
  if not lines[last].starts_with(@pieces[last]) { return false }

  for index in 0..last {
    before = text_before(@pieces[index], lines[index]) else return false
    if index > 0 and not before.is_empty() { return false }
  }

  true
}

// Returns what comes before a piece, if a line ends with it. Nobody can see how many spaces end a
// line, so the piece may leave some out.
fn text_before(piece: Str, line: Str) -> Str? {
  bare_piece = piece.trim_end_chars(" ")
  bare_line = line.trim_end_chars(" ")
  if piece.size - bare_piece.size > line.size - bare_line.size { return none }
  bare_line.strip_suffix(bare_piece)
}
