// What it means for a line to begin somewhere. The claims on a screen are written in these terms,
// which only look at its cells.

part of screen

// Whether a line begins at the first visible character of its first row, with no write over it, and
// that row wraps all the way onto a later line.
spec fn wraps_onto(lines: [Line], first_row: FirstRow, line: Int) -> Bool {
  first_row.line < line < lines.size
    and lines[first_row.line].shows_at(first_row.beginning.column)
    and lines[first_row.line].is_blank_before(first_row.beginning.column)
    and first_row.beginning.earlier_cover is none
    and every above in first_row.line..line { lines[above].wrap_column is not none }
}

// Whether a move keeps the cursor in the line that's being written.
spec fn carries_on(move: Move, cursor: Position, saved: Position) -> Bool {
  match move {
    :right(_) | :tab | :save => true
    :new_line | :line_feed => false
    :up(count) | :down(count) | :left(count) => count == 0
    :to_column(column) => column >= cursor.column
    :to(target) => target.row == cursor.row and target.column >= cursor.column
    :restore => saved.row == cursor.row and saved.column >= cursor.column
  }
}

// Whether each character of the latest write knows where its row began, and where its line did if
// that was on an earlier row.
spec fn Screen.has_true_beginnings(self, write: Int) -> Bool {
  every number, line in @lines {
    every column, cell in line.cells {
      if cell is :narrow(glyph) | :wide(glyph) and glyph.write == write {
        line.begins_at(glyph.row_beginning.column, column)
          and glyph.row_beginning.earlier_cover is none
          and number <= @cursor_line()
          and glyph.wrapped_from
            == if @wrapped_from is some(first_row) and first_row.line < number {
              first_row
            } else {
              none
            }
      }
    }
  }
}

// Whether this screen is writing the same line as an earlier one. If that line hadn't wrapped yet,
// it begins in the first row since then that shows anything.
spec fn Screen.continues(self, earlier: Screen) -> Bool {
  first_line = earlier.cursor_line()
  beginning_line = @wrapped_from?.line else @cursor_line()
  first_line <= @cursor_line()
    and if earlier.wrapped_from is some(first_row) {
      @wrapped_from == first_row
    } else {
      first_line <= beginning_line
        and every line in first_line..beginning_line { @lines[line].is_blank_before(@columns) }
    }
}

// Whether the cursor has gone past all that a write put on its row.
spec fn Screen.is_past(self, write: Int) -> Bool {
  end = if @is_wrap_pending { @columns } else { @cursor.column }
  every column, cell in @lines[@cursor_line()].cells {
    (if cell is :narrow(glyph) and glyph.write == write { column < end })
      and (if cell is :wide(glyph) and glyph.write == write { column + 1 < end })
  }
}
