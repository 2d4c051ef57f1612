// What inserting or deleting does to a screen. The claims on `slide` are written in these terms.

part of screen

// Whether each cell of the cursor's row has the character that slid there whole, or else none.
spec fn Screen.has_carried_row(self, earlier: Screen, slide: Slide) -> Bool {
  line = @cursor_line()
  every column in 0..@columns {
    if earlier.lines[line].source(column, slide, @cursor.column, @columns) is some(source) {
      @has_carried(earlier, slide, line, source, column)
    } else {
      @glyph_at(line, column) is none
    }
  }
}

spec fn Screen.keeps_other_rows(self, earlier: Screen, slide: Slide) -> Bool {
  every line in 0..@lines.size {
    if line != @cursor_line() {
      @lines[line].wrap_column == earlier.lines[line].wrap_column
        and every column in 0..@columns { @has_carried(earlier, slide, line, column, column) }
    }
  }
}

// Whether a cell has what another had on an earlier screen. A character's beginnings have slid with
// their cells, and the same writes have gone over them, so it's a leftover just if it was one.
spec fn Screen.has_carried(
  self,
  earlier: Screen,
  slide: Slide,
  line: Int,
  source: Int,
  column: Int,
) -> Bool {
  @cell_at(line, column).is_like(earlier.cell_at(line, source))
    and if @glyph_at(line, column) is some(glyph) and earlier.glyph_at(line, source) is some(was) {
      @row_cover(line, glyph) == earlier.row_cover(line, was)
        and @line_cover(glyph) == earlier.line_cover(was)
        and glyph.row_beginning.column == @slid_beginning(slide, line, was.row_beginning.column)
        and glyph.wrapped_from?.line == was.wrapped_from?.line
        and if was.wrapped_from is some(first_row) {
          glyph.wrapped_from?.beginning.column
            == @slid_beginning(slide, first_row.line, first_row.beginning.column)
        }
    }
}

spec fn Screen.slid_beginning(self, slide: Slide, line: Int, column: Int) -> Int {
  if line == @cursor_line() {
    slide.beginning_after(column, @cursor.column, @columns)
  } else {
    column
  }
}
