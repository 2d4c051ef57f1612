// Finding the stale tails of lines whose beginnings were written over.

part of screen

// A stretch of one row that outlived the beginning of its line. `write` produced its first
// character, and `replaced_by` is the later write that now stands where that line began.
pub data Leftover { text: Text, place: Place, end_column: Size, write: Write, replaced_by: Write }

// Returns the leftovers in the scrollback and on the screen, in reading order.
pub fn Screen.leftovers(self) -> List<Leftover> { @leftovers_from(0) }

internal fn Screen.leftovers_from(self, first_line: Size) -> List<Leftover> {
  var found = List<Leftover>()
  for line in first_line..@lines.size {
    for span in @stale_spans(line) { found.push(@leftover(line, span)) }
  }

  found
}

// The columns of the first and last visible characters of a leftover.
data Span { first: Size, last: Size }

// Blank cells and stale spaces don't divide a span, so that a tail of several words is one
// leftover.
fn Screen.stale_spans(self, line: Size) -> List<Span> {
  var spans = List<Span>(), is_open = false
  for column in 0..@lines[line].cells.size {
    glyph = @lines[line].glyph(column) else continue
    if @replacing_write(line, glyph) is none {
      is_open = false
    } else if glyph.is_visible() {
      if is_open {
        spans[spans.size - 1].last = column
      } else {
        spans.push(Span { first: column, last: column })
      }

      is_open = true
    }
  }

  spans
}

fn Screen.leftover(self, line: Size, span: Span) -> Leftover {
  glyph = @lines[line].glyph(span.first) else panic("a span begins with a character")
  replacing = @replacing_write(line, glyph) else panic("a span begins with a stale character")
  Leftover {
    text: @lines[line].text(span.first, span.last + 1),
    place: Place { line, column: span.first },
    end_column: span.last + if @lines[line].cells[span.last] is :wide(_) { 2 } else { 1 },
    write: @writes[glyph.write],
    replaced_by: @writes[replacing],
  }
}

// Returns the later write, if there is one, that stands where a character's line began.
fn Screen.replacing_write(self, line: Size, glyph: Glyph) -> Size? {
  @write_after(glyph.write, Place { line, column: glyph.row_start })
    else @write_after(glyph.write, try glyph.wrapped_from)
}

fn Screen.write_after(self, write: Size, place: Place) -> Size? {
  line = @lines[place.line]
  glyph = try line.glyph(line.first_column(place.column))
  if glyph.write > write { glyph.write } else { none }
}
