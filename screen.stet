// The virtual screen: its cells, cursor and scrollback, and the writes that produced them.

part beginnings, leftovers, lookout, regions, search, slides

import unicode
import ./line { Beginning, Cell, FirstRow, Glyph, Line, Marks, Place, Slide }
import ./style { Style, StyleChange }

const tab_stop = 8

// A terminal reports its size in 16 bits.
pub type Extent = Int where 1 <= it <= 65_535

// The columns that a character takes.
pub type Width = u8 where it <= 2

// A stretch of text without control characters. Writes are numbered from 0 as they're played.
pub data Write { number: Size, time: Duration, text: Text }

// A character on the screen, and the write that put it there.
pub data Character { text: Text, place: Place, is_wide: Bool, style: Style, write: Write }

// Rows and columns count from 0 at the top left of the screen.
pub data Position { row: Size, column: Size }

// A move stops at the edge of the screen, as it does on a terminal. Only `new_line` and `line_feed`
// scroll. A line feed keeps the column, as "\n" does on a terminal in raw mode.
pub type Move =
  | to(Position)
  | to_column(Size)
  | up(Size)
  | down(Size)
  | left(Size)
  | right(Size)
  | tab
  | new_line
  | line_feed
  | save
  | restore

// Each erasure includes the cell under the cursor, and none moves the cursor or touches the
// scrollback.
pub type Erasure =
  | cells(Size)
  | to_line_end
  | to_line_start
  | line
  | to_screen_end
  | to_screen_start
  | screen

pub type Screen {
  pub readonly columns: Extent,
  pub readonly rows: Extent,
  // The scrollback, and then the rows of the screen.
  internal readonly lines: List<Line>,
  pub readonly writes: List<Write> = [],
  pub readonly cursor: Position = Position { row: 0, column: 0 },
  pub readonly is_cursor_hidden: Bool = false,
  // The end of the output, which is the lowest line that the cursor has reached.
  internal readonly output_end: Size = 0,
  // After the last column is written, the cursor waits on it. Only more text takes it to the next
  // row.
  is_wrap_pending: Bool = false,
  // Whether the last character filled its row, and only returns have moved the cursor since.
  has_filled_row: Bool = false,
  // Where the line that's being written began, if it has wrapped onto the cursor's row.
  wrapped_from: FirstRow? = none,
  saved_cursor: Position = Position { row: 0, column: 0 },
  style: Style = Style {},
  saved_style: Style = Style {},
}
  claim @lines.size >= @rows and @cursor.row < @rows and @cursor.column < @columns
  claim if @is_wrap_pending { @cursor.column == @columns - 1 }
  // A Line never holds half of a wide character, and this keeps the right edge from cutting one.
  claim every line in @lines { line.cells.size <= @columns }
  // Every character traces to the one write that has its number, and that write contained it.
  claim every number, write in @writes { write.number == number }
  claim every line in @lines {
    every cell in line.cells { is_traced(cell, @writes) }
  }

  // A line only wraps downward.
  claim every number, line in @lines {
    every cell in line.cells {
      if cell is :narrow(glyph) | :wide(glyph) and glyph.wrapped_from is some(first_row) {
        first_row.line < number
      }
    }
  }

  // The line that's being written can't be said to begin at text that has gone.
  claim if @wrapped_from is some(first_row) {
    wraps_onto(@lines, first_row, @lines.size - @rows + @cursor.row)
  }

  claim every method { @keeps_scrollback(old self) }

  claim @lines.size - @rows + @cursor.row <= @output_end < @lines.size
  claim every method { @output_end == max(old @output_end, @cursor_line()) }

// Whether this screen has an earlier one's size and all of its scrollback. The reports rely on
// that, and don't look at a line again once it has scrolled off.
internal spec fn Screen.keeps_scrollback(self, earlier: Screen) -> Bool {
  @columns == earlier.columns
    and @rows == earlier.rows
    and @lines.size >= earlier.lines.size
    and every line in 0..earlier.scrollback_size() { identical(@lines[line], earlier.lines[line]) }
}

spec fn is_traced(cell: Cell, writes: [Write]) -> Bool {
  if cell is :narrow(glyph) | :wide(glyph) {
    glyph.write < writes.size and writes[glyph.write].text.char_list().has(glyph.char)
  } else {
    true
  }
}

// Whether every character from the first `write_count` writes was already in its cell, with the
// same write and beginnings. So an old write is never given a new character, and a character never
// changes its write or its line.
spec fn keeps_origins(before: [Line], after: [Line], write_count: Int) -> Bool {
  every number, line in after {
    every column in 0..line.cells.size {
      if line.glyph(column) is some(glyph) and glyph.write < write_count {
        number < before.size
          and before[number].glyph(column) is some(earlier)
          and earlier.write == glyph.write
          and earlier.char == glyph.char
          and earlier.row_beginning == glyph.row_beginning
          and earlier.wrapped_from == glyph.wrapped_from
      }
    }
  }
}

// Whether all the text is still in its place, as it is after the screen scrolls.
spec fn keeps_cells(before: [Line], after: [Line]) -> Bool {
  before.size <= after.size and every number, line in before { after[number].cells == line.cells }
}

spec fn last_write_in(lines: [Line], line: Int, column: Int) -> Size? {
  if 0 <= line < lines.size { lines[line].last_write(column) } else { none }
}

spec fn keeps_last_writes(before: [Line], after: [Line]) -> Bool {
  every number, line in after {
    every column: Int {
      line.last_write(column) == last_write_in(before, number, column)
    }
  }
}

// Whether a write is only said to have gone over the cells of its own characters, and the cell just
// before one, where it can cut a wide character in half.
spec fn marks_only_its_cells(before: [Line], after: [Line], write: Int) -> Bool {
  every number, line in after {
    every column: Int {
      line.last_write(column) == last_write_in(before, number, column)
        or (line.last_write(column) == write
          and (line.glyph(column)?.write == write
            or line.glyph(column - 1)?.write == write
            or line.glyph(column + 1)?.write == write))
    }
  }
}

spec fn keeps_characters_of(before: [Line], after: [Line], write: Int) -> Bool {
  before.size <= after.size and every number, line in before {
    every column: Int {
      if line.glyph(column)?.write == write { after[number].glyph(column)?.write == write }
    }
  }
}

internal fn Screen.new(columns: Extent, rows: Extent) -> Screen {
  Screen { columns, rows, lines: List.filled(rows, Line.new()) }
}

// The number of lines that have scrolled off the top, which is also the line that row 0 shows.
pub fn Screen.scrollback_size(self) -> Size { @lines.size - @rows }

internal fn Screen.cursor_line(self) -> Size { @scrollback_size() + @cursor.row }

// Returns the character that covers a cell, or none if it's blank. Row -1 is the newest line of the
// scrollback.
pub fn Screen.character(self, row: Int, column: Int) -> Character? {
  require -@scrollback_size() <= row < @rows and 0 <= column < @columns
  claim result?.write.number == @write_at(@scrollback_size() + row, column)
  claim if result is some(found) {
    @writes.get(found.write.number) == found.write
      and @glyph_at(found.place.line, found.place.column) is some(shown)
      and found.text == shown.text()
      and found.write.text.char_list().has(shown.char)
  }

  line = @scrollback_size() + row
  first = @lines[line].first_column(column)
  glyph = try @lines[line].glyph(first)
  Character {
    text: glyph.text(),
    place: Place { line, column: first },
    is_wide: @lines[line].cells[first] is :wide(_),
    style: glyph.style,
    write: @writes[glyph.write],
  }
}

// Plays one write, given the width of each of its characters.
internal fn Screen.write(edit self, time: Duration, text: Str, widths: [Width]) {
  require widths.size == text.char_list().size
  claim @writes == old @writes + [Write { number: old @writes.size, time, text }]
  claim keeps_origins(old @lines, @lines, old @writes.size)
  claim @has_true_beginnings(old @writes.size) and @continues(old self)
  claim marks_only_its_cells(old @lines, @lines, old @writes.size)

  number = @writes.size
  is_bar = has_only_spaces(text, widths)
  @writes.push(Write { number, time, text })
  for index, char in text.char_list() {
    invariant keeps_origins(old @lines, @lines, number)
    invariant @has_true_beginnings(number) and @is_past(number) and @continues(old self)
    invariant marks_only_its_cells(old @lines, @lines, number)

    if widths[index] == 0 { @add_mark(char) } else { @print(char, widths[index], number, is_bar) }
  }
}

// An ignorable character of no width can't be seen, so it doesn't count as other text.
fn has_only_spaces(text: Str, widths: [Width]) -> Bool {
  var index = 0
  for char in text.chars {
    is_hidden = widths[index] == 0 and unicode.is_default_ignorable(char)
    if not char.is_space() and not is_hidden { return false }
    index += 1
  }

  true
}

fn Screen.print(edit self, char: Char, width: Int, write: Size, is_of_bar: Bool) {
  require 1 <= width <= min(2, @columns)
  proved require write < @writes.size and @writes[write].text.char_list().has(char)
  proved require @has_true_beginnings(write) and @is_past(write)
  claim @has_true_beginnings(write) and @is_past(write) and @continues(old self)
  claim keeps_origins(old @lines, @lines, write)
  claim marks_only_its_cells(old @lines, @lines, write)
    and keeps_characters_of(old @lines, @lines, write)

  if @is_wrap_pending or @cursor.column + width > @columns { @wrap() }
  prove @has_true_beginnings(write) and @is_past(write) and @continues(old self)

  line = @cursor_line()

  row_beginning = Beginning { column: @lines[line].beginning_for(@cursor.column, write) }
  glyph = Glyph {
    char,
    style: @style,
    write,
    is_of_bar,
    row_beginning,
    wrapped_from: @wrapped_from,
  }

  @lines[line].put(@cursor.column, glyph, width == 2)
  @is_wrap_pending = @cursor.column + width == @columns
  @has_filled_row = @is_wrap_pending
  @cursor.column = min(@cursor.column + width, @columns - 1)
}

fn Screen.wrap(edit self) {
  claim keeps_cells(old @lines, @lines)

  line = @cursor_line()
  @lines[line].wrap_column = if @is_wrap_pending { @columns } else { @cursor.column }
  first_row = @wrapped_from else @lines[line].first_visible(@columns)
    .map(column => FirstRow { line, beginning: Beginning { column } })
  @go_to_next_row(0)
  @wrapped_from = first_row
}

fn Screen.add_mark(edit self, mark: Char) {
  column = if @is_wrap_pending { @cursor.column } else { @cursor.column - 1 }
  line = @cursor_line()
  if column >= 0 { @lines[line].add_mark(column, mark) }
}

internal fn Screen.move(edit self, move: Move) {
  claim @writes == old @writes and keeps_origins(old @lines, @lines, @writes.size)
  claim keeps_last_writes(old @lines, @lines)
  claim keeps_cells(old @lines, @lines)
  claim @wrapped_from
    == if carries_on(move, old @cursor, old @saved_cursor) { old @wrapped_from } else { none }

  @part_full_row(move)
  Position { row, column } = @cursor
  match move {
    :to(position) => @go_to(position.row, position.column)
    :to_column(target) => @go_to(row, target)
    :up(count) => @go_to(row - count, column)
    :down(count) => @go_to(row + count, column)
    :left(count) => @go_to(row, column - count)
    :right(count) => @go_to(row, column + count)
    // A tab can't leave the last column, so the text after it still has to wrap.
    :tab => if not @is_wrap_pending { @go_to(row, (column / tab_stop + 1) * tab_stop) }
    :new_line => @go_to_next_row(0)
    :line_feed => @go_to_next_row(column)
    :save => @saved_cursor = @cursor
    :restore => @go_to(@saved_cursor.row, @saved_cursor.column)
  }
}

// Parts a full row from the next, if the move that's about to be made is a newline that ends it.
// Such a row is a whole line, even if the text that it replaced had wrapped.
fn Screen.part_full_row(edit self, move: Move) {
  line = @cursor_line()
  if @has_filled_row and move is :new_line | :line_feed { @lines[line].wrap_column = none }

  // Only a return, or a move that leaves the cursor alone, may come before that newline.
  is_idle = move is :save or (move is :tab and @is_wrap_pending)
  if not is_idle and move is not :to_column(0) { @has_filled_row = false }
}

fn Screen.go_to(edit self, row: Int, column: Int) {
  // Moving along the row carries on the same line, and any other move starts a new one.
  if row != @cursor.row or column < @cursor.column { @wrapped_from = none }
  @cursor = Position { row: row.clamp(0, @rows - 1), column: column.clamp(0, @columns - 1) }
  @output_end = max(@output_end, @lines.size - @rows + @cursor.row)
  @is_wrap_pending = false
}

fn Screen.go_to_next_row(edit self, column: Size) {
  @wrapped_from = none
  if @cursor.row == @rows - 1 {
    @output_end = @lines.size
    @lines.push(Line.new())
  }

  @go_to(@cursor.row + 1, column)
}

internal fn Screen.erase(edit self, erasure: Erasure) {
  claim @writes == old @writes and keeps_origins(old @lines, @lines, @writes.size)
  claim @wrapped_from
    == if erasure is :to_screen_start | :screen { none } else { old @wrapped_from }
  claim keeps_last_writes(old @lines, @lines) and @has_same_stale_text(old self)

  line = @cursor_line()
  column = @cursor.column
  (start, end) = match erasure {
    :cells(count) => (column, min(column + count, @columns))
    :to_line_end | :to_screen_end => (column, @columns)
    :to_line_start | :to_screen_start => (0, column + 1)
    :line | :screen => (0, @columns)
  }

  @lines[line].erase(start, end)
  if end == @columns { @lines[line].wrap_column = none }
  if erasure is :to_screen_start | :screen {
    // The rows that wrapped onto this one are going, so what's written next begins a new line.
    @wrapped_from = none
    @erase_lines(@scrollback_size(), line)
  }

  if erasure is :to_screen_end | :screen { @erase_lines(line + 1, @lines.size) }
  @is_wrap_pending = false
}

internal fn Screen.slide(edit self, slide: Slide) {
  claim @cursor == old @cursor and not @is_wrap_pending
  claim @writes == old @writes and @wrapped_from == old @wrapped_from
  claim @lines.size == old @lines.size
  claim if slide.offset() == 0 { identical(@lines, old @lines) }
  claim if slide.offset() != 0 {
    @has_carried_row(old self, slide) and @keeps_other_rows(old self, slide)
  }

  @is_wrap_pending = false
  if slide.offset() == 0 { return }

  line = @cursor_line()
  for below in line + 1..@lines.size {
    invariant every number, row in @lines {
      if line < number < below {
        row.has_followed(
          (old @lines)[number],
          (old @lines)[line],
          line,
          slide,
          @cursor.column,
          @columns,
        )
      } else {
        identical(row, (old @lines)[number])
      }
    }

    @lines.edit_two(
      below,
      line,
      (row, above) => row.follow_slide(above, line, slide, @cursor.column, @columns),
    )
  }

  @lines[line].slide(slide, @cursor.column, @columns)
}

// Returns some bounds outside which the latest write changed nothing, given where it began.
internal fn Screen.written_from(self, start: Place) -> Bounds {
  rows = Bounds { ..@bounds(:screen), first_line: start.line, end_line: @cursor_line() + 1 }
  if start.line < @cursor_line() { return rows }

  // It may have cut a wide character that began one column earlier.
  Bounds { ..rows, first_column: max(start.column - 1, 0), end_column: @cursor.column + 1 }
}

// Returns the rows that an erasure touches.
internal fn Screen.erased_by(self, erasure: Erasure) -> Bounds {
  var rows = @bounds(:screen)
  if erasure is not (:to_screen_start | :screen) { rows.first_line = @cursor_line() }
  if erasure is not (:to_screen_end | :screen) { rows.end_line = @cursor_line() + 1 }
  rows
}

fn Screen.erase_lines(edit self, start: Size, end: Size) {
  proved require start >= @scrollback_size()
  proved require @wrapped_from is none or start > @cursor_line()

  for line in start..end { @lines[line].clear() }
}

internal fn Screen.set_style(edit self, style: Style) { @style = style }

internal fn Screen.change_style(edit self, change: StyleChange) { @style.change(change) }

internal fn Screen.save_style(edit self) { @saved_style = @style }

internal fn Screen.restore_style(edit self) { @style = @saved_style }

internal fn Screen.set_cursor_hidden(edit self, is_hidden: Bool) { @is_cursor_hidden = is_hidden }
