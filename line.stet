// One row of cells. Only this module changes cells, so it alone keeps wide characters whole.

import unicode
import ./style { Style }

// A cell that keeps its name when the screen scrolls. Line 0 is the row that was at the top to
// begin with, so lines and rows agree until the screen first scrolls.
pub data Place { line: Size, column: Size }

Place is Ordered

// The cell in which a row or a wrapped line began. It slides along with the rest of its row.
pub data Beginning {
  column: Size,
  // The last write that went over it before its row last slid. The row knows of any since then.
  earlier_cover: Size? = none,
}

// The row that a wrapped line began on, and its beginning there.
pub data FirstRow { line: Size, beginning: Beginning }

// A character in a cell.
pub data Glyph {
  char: Char,
  // The characters of no width that came after it, such as accents.
  marks: Text = "",
  style: Style = Style {},
  // The number of the write that produced it.
  write: Size,
  // Whether that write had nothing but spaces, as a bar that's drawn with a colored background
  // does.
  is_of_bar: Bool = false,
  // Where its row began when it was written: at the first visible character before it, or else at
  // itself.
  row_beginning: Beginning = Beginning { column: 0 },
  // Where its line began, if the line had wrapped onto this row.
  wrapped_from: FirstRow? = none,
}

pub fn Glyph.text(self) -> Text { "{@char}{@marks}" }

// Returns the marks that can be seen, which leaves out joiners, marks of direction and the like.
fn Glyph.accents(self) -> List<Char> {
  @marks.char_list().filter(mark => not unicode.is_default_ignorable(mark))
}

pub fn Glyph.is_visible(self) -> Bool {
  // The claims about reports rely on this, so it's spelled out apart from `shows_spaces`.
  spec is_marked = @style.underline
    or @style.strikethrough
    or @marks.char_list().any(mark => not unicode.is_default_ignorable(mark))
  spec is_filled = @style.inverse or @style.background is :palette(_) | :rgb(_, _, _)
  claim result == if @char.is_space() { is_marked or is_filled } else { true }

  not @char.is_space() or not @accents().is_empty() or @style.shows_spaces()
}

// Whether a person who had seen `earlier` would still see it in this glyph. A new style or an added
// accent doesn't take a character away.
pub fn Glyph.reads_as(self, earlier: Glyph) -> Bool {
  @char == earlier.char and (earlier.marks.is_empty() or @accents().starts_with(earlier.accents()))
}

// A wide character is a `wide` cell and the `second_half` after it.
pub type Cell = blank | narrow(Glyph) | wide(Glyph) | second_half

// Opens blank cells at the cursor, or removes cells there, so that the rest of its row slides.
pub type Slide = insert(Size) | delete(Size)

// Returns how far the rest of the row goes to the right.
pub fn Slide.offset(self) -> Int {
  match self {
    :insert(count) => count
    :delete(count) => -count
  }
}

// Returns where a cell goes, unless it's deleted. That may be past the edge.
pub fn Slide.new_column(self, column: Size, cursor: Size) -> Size? {
  if column < cursor { return column }
  if column + @offset() < cursor { none } else { Size.of(column + @offset()) }
}

// Takes a beginning along with a slide, given its row's last writes. One that's deleted or pushed
// off stops where it was lost. That can bring several into one cell, so each keeps its own record
// of what went over it.
fn Beginning.slide(edit self, last_writes: [Size?], slide: Slide, cursor: Size, columns: Size) {
  if last_writes.get(@column) is some(some(write)) { @earlier_cover = write }
  if @column >= cursor {
    @column = (@column + slide.offset()).clamp(cursor, columns - 1)
  }
}

pub type Line {
  // The list stops after the last cell that was written, and the rest of the row is blank.
  pub readonly cells: List<Cell>,
  // The last write that went over each column since the row last slid. An erasure leaves this,
  // since text that was left over by that write is still left over.
  last_writes: List<Size?> = [],
  // Whether cells have been inserted or deleted in this row at any time. Erasing doesn't reset it.
  pub readonly has_ever_slid: Bool = false,
  // If text ran on from this row to the next, the column that it had reached. That's short of the
  // edge if a wide character didn't fit.
  pub wrap_column: Size? = none,
}
  claim has_no_halves(@cells)
  claim @has_ever_slid or are_last_written(@cells, @last_writes)

// Whether each character is from the last write that went over its columns.
spec fn are_last_written(cells: [Cell], last_writes: [Size?]) -> Bool {
  cells.size <= last_writes.size and every column, cell in cells {
    (if cell is :narrow(glyph) | :wide(glyph) { last_writes[column] == glyph.write })
      and (if cell is :second_half and column > 0 {
        last_writes[column] == last_writes[column - 1]
      })
  }
}

pub spec fn has_no_halves(cells: [Cell]) -> Bool {
  every column, cell in cells {
    (if cell is :wide(_) {
      column + 1 < cells.size and cells[column + 1] is :second_half
    }) and (if cell is :second_half { column > 0 and cells[column - 1] is :wide(_) })
  }
}

pub fn Line.new() -> Line { Line { cells: [] } }

// Returns the character that begins in a column.
pub fn Line.glyph(self, column: Int) -> read Glyph? {
  claim if @cells.get(column) is some(:narrow(glyph) | :wide(glyph)) {
    result == glyph
  } else {
    result is none
  }

  match try @cells.get(column) {
    :narrow(glyph) | :wide(glyph) => glyph
    :blank | :second_half => none
  }
}

pub fn Line.visible_glyph(self, column: Int) -> read Glyph? {
  glyph = try @glyph(column)
  if glyph.is_visible() { glyph } else { none }
}

pub fn Line.last_write(self, column: Int) -> Size? { try @last_writes.get(column) }

// Returns the column in which the character that covers a column begins.
pub fn Line.first_column(self, column: Size) -> Size {
  if @cells.get(column) is some(:second_half) { column - 1 } else { column }
}

pub spec fn Line.shows_at(self, column: Int) -> Bool {
  0 <= column < @cells.size
    and @cells[column] is :narrow(glyph) | :wide(glyph)
    and glyph.is_visible()
}

pub spec fn Line.is_blank_before(self, end: Int) -> Bool {
  every column in 0..end { not @shows_at(column) }
}

// For a character in `column`, a row begins at the first visible one before it, or else at its own.
pub spec fn Line.begins_at(self, beginning: Int, column: Int) -> Bool {
  @is_blank_before(beginning)
    and (beginning == column or (beginning < column and @shows_at(beginning)))
}

// Returns the column of the first visible character, if there's one before `end`.
pub fn Line.first_visible(self, end: Size) -> Size? {
  claim @is_blank_before(result else end)
  claim if result is some(first) { first < end and @shows_at(first) }

  for column in 0..min(end, @cells.size) {
    if @visible_glyph(column) is not none { return column }
  }

  none
}

// Returns where the row begins for a character that a write is about to put in a column.
pub fn Line.beginning_for(self, column: Size, write: Size) -> Size {
  proved require if column > 0
      and @glyph(@first_column(column - 1)) is some(previous)
      and previous.write == write {
    @begins_at(previous.row_beginning.column, @first_column(column - 1))
      and @first_column(column) == column
  }

  claim @is_blank_before(min(result, @first_column(column)))
  claim result == column or (result < @first_column(column) and @shows_at(result))

  // The write's previous character has already searched the row, which may be a long run of spaces.
  if column > 0
      and @glyph(@first_column(column - 1)) is some(previous)
      and previous.write == write {
    return if @visible_glyph(previous.row_beginning.column) is none {
      column
    } else {
      previous.row_beginning.column
    }
  }

  // A wide character that this one cuts in half is about to go, so it can't be the row's beginning.
  @first_visible(@first_column(column)) else column
}

// Blanks the columns from start up to end, and all of any wide character that they cut through.
pub fn Line.erase(edit self, start: Size, end: Size) {
  if start >= min(end, @cells.size) { return }

  first = @first_column(start)
  after = if @cells.get(end) is some(:second_half) { end + 1 } else { end }
  if after >= @cells.size {
    @cells.truncate(first)
  } else {
    for column in first..after { @cells[column] = :blank }
  }
}

pub fn Line.clear(edit self) {
  @cells.clear()
  @wrap_column = none
}

// Inserts or deletes cells at the cursor, in a row with a given number of columns.
pub fn Line.slide(edit self, slide: Slide, cursor: Size, columns: Size) {
  require cursor < columns and slide.offset() != 0
  proved require @cells.size <= columns
  claim @cells.size <= columns and @last_writes.is_empty()
  claim every column in 0..columns {
    if (old self).source(column, slide, cursor, columns) is some(from) {
      column < @cells.size
        and carries_row_beginning(
          @cells[column],
          (old @cells)[from],
          old @last_writes,
          slide,
          cursor,
          columns,
        )
    } else {
      @glyph(column) is none
    }
  }

  @has_ever_slid = true
  count = min(slide.offset().abs(), columns - cursor)
  match slide {
    :insert(_) => @insert(cursor, count, columns)
    :delete(_) => @delete(cursor, count)
  }

  spec moved = @cells
  for index, edit cell in @cells {
    invariant every column, other in @cells {
      if column < index {
        carries_row_beginning(other, moved[column], @last_writes, slide, cursor, columns)
      } else {
        other == moved[column]
      }
    }

    if edit cell is :narrow(glyph) | :wide(glyph) {
      glyph.row_beginning.slide(@last_writes, slide, cursor, columns)
    }
  }

  @last_writes.clear()
}

// Slides the beginnings that this row's characters have in a row above, just before that row
// slides.
pub fn Line.follow_slide(
  edit self,
  above: Line,
  its_number: Size,
  slide: Slide,
  cursor: Size,
  columns: Size,
) {
  proved require cursor < columns
  claim @has_followed(old self, above, its_number, slide, cursor, columns)

  for edit cell in @cells {
    if edit cell is :narrow(glyph) | :wide(glyph)
        and edit glyph.wrapped_from is some(first_row)
        and first_row.line == its_number {
      first_row.beginning.slide(above.last_writes, slide, cursor, columns)
    }
  }
}

fn Line.insert(edit self, column: Size, count: Size, columns: Size) {
  proved require @has_ever_slid
    and count > 0
    and column + count <= columns
    and @cells.size <= columns
  claim @cells.size <= columns and @has_cells_of(old self, :insert(count), column, columns)

  // A cell that the wrap skipped is the first to be pushed off.
  if @wrap_column is some(reached) and column < reached { @wrap_column = columns }

  @erase(columns - count, columns)
  if @first_column(column) < column { @erase(column, column + 1) }
  if column < @cells.size {
    rest = @cells.split_off(column)
    @cells.grow_by(count, :blank)
    @cells.append(rest)
  }
}

fn Line.delete(edit self, column: Size, count: Size) {
  proved require @has_ever_slid and count > 0
  claim @cells.size <= old @cells.size
    and @has_cells_of(old self, :delete(count), column, old @cells.size)

  @wrap_column = none
  @erase(column, column + count)
  if column < @cells.size { @cells.remove_range(column, column + count) }
}

// Puts a character in a column, in place of every character that it overlaps. If it lands on the
// second half of a wide one, it has gone over the first half too.
pub fn Line.put(edit self, column: Size, take glyph: Glyph, is_wide: Bool) {
  spec first = (old self).first_column(column)
  claim @wrap_column == old @wrap_column
  claim @cells.size <= max(old @cells.size, column + if is_wide { 2 } else { 1 })
  claim column < @cells.size
    and @cells[column] == if is_wide { :wide(old glyph) } else { :narrow(old glyph) }
  claim every other in 0..first { @glyph(other) == (old self).glyph(other) }
  claim every other in 0..@cells.size {
    if other != column and @glyph(other) is not none {
      other < (old @cells).size and @cells[other] == (old @cells)[other]
    }
  }

  claim every other in first..column { @glyph(other) is none }
  claim every other: Int {
    @last_write(other)
      == if first <= other < column + (if is_wide { 2 } else { 1 }) {
        old glyph.write
      } else {
        (old self).last_write(other)
      }
  }

  start = @first_column(column)
  end = column + if is_wide { 2 } else { 1 }
  @erase(column, end)
  @last_writes.grow_to(end, none)
  for covered in start..end { @last_writes[covered] = glyph.write }
  @cells.grow_to(end, :blank)
  if is_wide {
    @cells[column] = :wide(glyph)
    @cells[column + 1] = :second_half
  } else {
    @cells[column] = :narrow(glyph)
  }
}

// Adds a character of no width to the one that covers a column. A terminal drops it if there's
// none.
pub fn Line.add_mark(edit self, column: Size, mark: Char) {
  first = @first_column(column)
  if edit @cells.get(first) is some(:narrow(glyph) | :wide(glyph)) { glyph.marks.push_char(mark) }
}

// Which characters of no width to read: all of them, or just those that can be seen.
pub type Marks = every_mark | accents_only

// Returns the characters that cover the columns from start up to end, with a space for each
// blank cell before the last of them.
pub fn Line.text(self, start: Size, end: Size, marks: Marks = :every_mark) -> Text {
  var text = "", gap = 0
  for column in @first_column(start)..min(end, @cells.size) {
    if @glyph(column) is some(glyph) {
      text.add(" ".repeat(gap))
      text.push_char(glyph.char)
      for mark in glyph.marks.chars {
        if marks is :every_mark or not unicode.is_default_ignorable(mark) { text.push_char(mark) }
      }

      gap = 0
    } else if @cells[column] is :blank {
      gap += 1
    }
  }

  text
}

// Returns a row up to where it wrapped, blank cells included. A cell that the wrap skipped only
// counts if something can be seen in it.
pub fn Line.text_before_wrap(self, column: Size, marks: Marks) -> Text {
  end = if @visible_glyph(@first_column(column)) is none { column } else { @cells.size }
  last = @cells.first_items(end).find_last_where(cell => cell is not :blank) else -1
  @text(0, end, marks) + " ".repeat(end - last - 1)
}

// The claims about sliding are written in terms of these definitions.

// Whether two cells have the same text, width, style and write.
pub spec fn Cell.is_like(self, other: Cell) -> Bool {
  match (self, other) {
    (:narrow(a), :narrow(b)) | (:wide(a), :wide(b)) => {
      a.char == b.char
        and a.marks == b.marks
        and a.style == b.style
        and a.write == b.write
        and a.is_of_bar == b.is_of_bar
    }
    else => self == other
  }
}

// Where a beginning is after a slide.
pub spec fn Slide.beginning_after(self, column: Int, cursor: Int, columns: Int) -> Int {
  match self {
    _ if column < cursor => column
    :insert(count) => min(column + count, columns - 1)
    :delete(count) => min(max(column - count, cursor), columns - 1)
  }
}

// Whether a beginning is where a slide takes an earlier one, and names the last write over that.
spec fn Beginning.is_carried_from(
  self,
  was: Beginning,
  last_writes: [Size?],
  slide: Slide,
  cursor: Size,
  columns: Size,
) -> Bool {
  @column == slide.beginning_after(was.column, cursor, columns)
    and @earlier_cover
      == if last_writes.get(was.column) is some(some(write)) { write } else { was.earlier_cover }
}

// The column of the character that a slide takes to a column. Nothing comes from a deleted cell,
// and a wide character has to get there whole.
pub spec fn Line.source(self, column: Int, slide: Slide, cursor: Int, columns: Int) -> Int? {
  from = match slide {
    _ if column < cursor => column
    :insert(count) => column - count
    :delete(count) => column + count
  }

  width = match try @cells.get(from) {
    :narrow(_) => 1
    :wide(_) => 2
    :blank | :second_half => return none
  }

  if column + width <= cursor
      or (column >= cursor and from >= cursor and column + width <= columns) {
    from
  } else {
    none
  }
}

// Whether each column has the character that slid there, or else none.
spec fn Line.has_cells_of(self, earlier: Line, slide: Slide, cursor: Int, columns: Int) -> Bool {
  every column in 0..columns {
    if earlier.source(column, slide, cursor, columns) is some(from) {
      column < @cells.size and @cells[column] == earlier.cells[from]
    } else {
      @glyph(column) is none
    }
  }
}

// Whether a cell is the same, but for its row's beginning, which has slid.
spec fn carries_row_beginning(
  cell: Cell,
  earlier: Cell,
  last_writes: [Size?],
  slide: Slide,
  cursor: Size,
  columns: Size,
) -> Bool {
  cell.is_like(earlier)
    and if cell is :narrow(glyph) | :wide(glyph) and earlier is :narrow(was) | :wide(was) {
      glyph.row_beginning.is_carried_from(was.row_beginning, last_writes, slide, cursor, columns)
        and glyph.wrapped_from == was.wrapped_from
    }
}

// Whether a row is the same, but for the beginnings that it has in a row above, which have slid.
pub spec fn Line.has_followed(
  self,
  earlier: Line,
  above: Line,
  its_number: Size,
  slide: Slide,
  cursor: Size,
  columns: Size,
) -> Bool {
  @wrap_column == earlier.wrap_column
    and @last_writes == earlier.last_writes
    and @cells.size == earlier.cells.size
    and every column, cell in @cells {
      carries_line_beginning(cell, earlier.cells[column], above, its_number, slide, cursor, columns)
    }
}

spec fn carries_line_beginning(
  cell: Cell,
  earlier: Cell,
  above: Line,
  its_number: Size,
  slide: Slide,
  cursor: Size,
  columns: Size,
) -> Bool {
  if earlier is :narrow(was) | :wide(was)
      and was.wrapped_from is some(first_row)
      and first_row.line == its_number {
    cell.is_like(earlier)
      and cell is :narrow(glyph) | :wide(glyph)
      and glyph.wrapped_from is some(moved)
      and moved.line == first_row.line
      and moved.beginning.is_carried_from(
        first_row.beginning, above.last_writes, slide, cursor, columns,
      )
      and glyph.row_beginning == was.row_beginning
  } else {
    cell == earlier
  }
}
