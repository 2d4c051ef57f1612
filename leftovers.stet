// Finding the stale tails of lines whose beginnings were written over.

part of screen

// A stretch of one row that outlived the beginning of its line. `write` produced its first
// character, and `replaced_by` is the later write that last went over where that line began.
pub data Leftover { text: Text, place: Place, end_column: Size, write: Write, replaced_by: Write }

// Returns the leftovers in the scrollback and on the screen, in reading order.
pub fn Screen.leftovers(self) -> List<Leftover> {
  claim every leftover in result { @is_leftover(leftover) }
  claim @are_all_found(result, @lines.size)

  var found = List<Leftover>()
  for line in 0..@lines.size {
    spans = @stale_spans(line)
    for index, span in spans {
      invariant every leftover in found { @is_leftover(leftover) }
      invariant @are_all_found(found, line)
      invariant every column in 0..@lines[line].cells.size {
        if spans[..index].any(done => done.first <= column <= done.last) {
          is_within(found, line, column)
        }
      }

      found.push(@leftover(line, span))
    }
  }

  found
}

// The columns of the first and last visible characters of a leftover.
internal data Span { first: Size, last: Size }

// Blank cells and stale spaces don't divide a span, so that a tail of several words is one
// leftover.
internal fn Screen.stale_spans(self, line: Size) -> List<Span> {
  require line < @lines.size
  claim every span in result { @is_stale_span(line, span) }
  claim every column in 0..@lines[line].cells.size {
    if @shows_stale(line, column) { result.any(span => span.first <= column <= span.last) }
  }

  var spans = List<Span>(), is_open = false
  for column in 0..@lines[line].cells.size {
    invariant every span in spans { @is_stale_span(line, span) and span.last < column }
    invariant if is_open {
      spans.size > 0 and @has_only_stale(line, spans[spans.size - 1].first, column)
    }

    glyph = @lines[line].glyph(column) else continue
    if @replacing_write(line, glyph) is none {
      is_open = false
    } else if glyph.is_visible() {
      if is_open {
        spans[spans.size - 1].last = column
      } else {
        spans.push(Span { first: column, last: column })
      }

      is_open = true
    }
  }

  spans
}

internal fn Screen.leftover(self, line: Size, span: Span) -> Leftover {
  proved require line < @lines.size and @is_stale_span(line, span)
  claim @is_leftover(result)
  claim result.place == Place { line, column: span.first } and result.end_column > span.last

  glyph = @lines[line].glyph(span.first) else panic("a span begins with a character")
  replacing = @replacing_write(line, glyph) else panic("a span begins with a stale character")
  Leftover {
    text: @lines[line].text(span.first, span.last + 1),
    place: Place { line, column: span.first },
    end_column: span.last + if @lines[line].cells[span.last] is :wide(_) { 2 } else { 1 },
    write: @writes[glyph.write],
    replaced_by: @writes[replacing],
  }
}

// Returns the later write, if there is one, that last went over where a character's line began.
fn Screen.replacing_write(self, line: Size, glyph: Glyph) -> Size? {
  if @write_after(glyph.write, line, glyph.row_beginning) is some(later) { return later }

  first_row = try glyph.wrapped_from
  @write_after(glyph.write, first_row.line, first_row.beginning)
}

fn Screen.write_after(self, write: Size, line: Size, beginning: Beginning) -> Size? {
  last = try (@lines[line].last_write(beginning.column) else beginning.earlier_cover)
  if last > write { last } else { none }
}

// The claims above are written in terms of these definitions.

// All of a leftover's characters are stale, and it begins and ends with visible ones. It blames the
// later write at the beginning of its first character's row, or else at that of its wrapped line.
internal spec fn Screen.is_leftover(self, leftover: Leftover) -> Bool {
  Place { line, column } = leftover.place
  @shows_stale(line, column)
    and column < leftover.end_column
    and @shows_stale(
      line,
      leftover.end_column
        - if @cell_at(line, leftover.end_column - 1) is :second_half { 2 } else { 1 },
    )
    and @has_only_stale(line, column, leftover.end_column)
    and @glyph_at(line, column) is some(glyph)
    and @writes.get(glyph.write) == leftover.write
    and @writes.get(leftover.replaced_by.number) == leftover.replaced_by
    and leftover.replaced_by.number > glyph.write
    and if is_later(@row_cover(line, glyph), glyph.write) {
      @row_cover(line, glyph) == leftover.replaced_by.number
    } else {
      @line_cover(glyph) == leftover.replaced_by.number
    }
}

// Each visible stale character above a line is in one of the leftovers.
spec fn Screen.are_all_found(self, found: [Leftover], end_line: Int) -> Bool {
  every line in 0..min(end_line, @lines.size) {
    every column in 0..@columns {
      if @shows_stale(line, column) { is_within(found, line, column) }
    }
  }
}

spec fn is_within(found: [Leftover], line: Int, column: Int) -> Bool {
  any leftover in found {
    leftover.place.line == line and leftover.place.column <= column < leftover.end_column
  }
}

internal spec fn Screen.is_stale_span(self, line: Size, span: Span) -> Bool {
  span.first <= span.last
    and @shows_stale(line, span.first)
    and @shows_stale(line, span.last)
    and @has_only_stale(line, span.first, span.last + 1)
}

spec fn Screen.has_only_stale(self, line: Int, start: Int, end: Int) -> Bool {
  every column in start..end {
    if @glyph_at(line, column) is some(glyph) { @is_stale(line, glyph) }
  }
}

internal spec fn Screen.shows_stale(self, line: Int, column: Int) -> Bool {
  @glyph_at(line, column) is some(glyph) and glyph.is_visible() and @is_stale(line, glyph)
}

// Whether each character that's standing is stale just if it was on an earlier screen.
spec fn Screen.has_same_stale_text(self, earlier: Screen) -> Bool {
  every line in 0..@lines.size {
    every column in 0..@columns {
      if @glyph_at(line, column) is some(glyph) {
        @is_stale(line, glyph) == earlier.is_stale(line, glyph)
      }
    }
  }
}

// A character is stale if a later write went over the cell where its row or its wrapped line began.
spec fn Screen.is_stale(self, line: Int, glyph: Glyph) -> Bool {
  is_later(@row_cover(line, glyph), glyph.write) or is_later(@line_cover(glyph), glyph.write)
}

spec fn is_later(cover: Size?, write: Int) -> Bool { cover is some(number) and number > write }

// The last write over the cell where a character's row began, wherever that cell was at the time.
spec fn Screen.row_cover(self, line: Int, glyph: Glyph) -> Size? {
  last_write_in(@lines, line, glyph.row_beginning.column) else glyph.row_beginning.earlier_cover
}

// The same for the cell where its wrapped line began.
spec fn Screen.line_cover(self, glyph: Glyph) -> Size? {
  FirstRow { line, beginning } = try glyph.wrapped_from
  last_write_in(@lines, line, beginning.column) else beginning.earlier_cover
}

// The write of the character that covers a cell.
spec fn Screen.write_at(self, line: Int, column: Int) -> Size? {
  if @cell_at(line, column - 1) is :wide(before) {
    before.write
  } else {
    @glyph_at(line, column)?.write
  }
}

internal spec fn Screen.glyph_at(self, line: Int, column: Int) -> Glyph? {
  if @cell_at(line, column) is :narrow(glyph) | :wide(glyph) { glyph } else { none }
}

spec fn Screen.cell_at(self, line: Int, column: Int) -> Cell {
  if 0 <= line < @lines.size and 0 <= column < @lines[line].cells.size {
    @lines[line].cells[column]
  } else {
    :blank
  }
}
