// A plain terminal that keeps every cell, and all that a frame did to it. It shares no code with
// the package, so that one slip can't change both.

import inspector { Erasure, Move, Place, Style }

// There are few letters, so that the same text is often drawn twice.
pub table Letter | char: Char | width: Int {
  a              | 'a'        | 1
  b              | 'b'        | 1
  space          | ' '        | 1
  sun            | '日'       | 2
  accent         | '\u{301}'  | 0
}

pub table Look | style: Style                      | shows_spaces: Bool {
  plain        | Style {}                          | false
  bold         | Style { bold: true }              | false
  lined        | Style { underline: true }         | true
  colored      | Style { background: :palette(4) } | true
}

// Where a character's row or its wrapped line began, and the write that last replaced that.
pub data Beginning { place: Place, replaced_by: Int? = none }

// Both cells of a wide character hold the same Ink.
pub data Ink {
  letter: Letter,
  accents: Int,
  look: Look,
  write: Int,
  // Whether its write had nothing but spaces.
  is_of_bar: Bool,
  place: Place,
  // Where it was written, which tells it from the rest of its write.
  origin: Place,
  beginnings: List<Beginning>,
}

pub fn Ink.text(self) -> Text { "{@letter.char}" + "\u{301}".repeat(@accents) }

pub fn Ink.end(self) -> Int { @place.column + @letter.width }

pub fn Ink.is_visible(self) -> Bool { @letter != :space or @accents > 0 or @look.shows_spaces }

pub fn Ink.id(self) -> (Place, Int) { (@origin, @write) }

// Where a character was when it was taken away, where the output ended then, and how many writes
// had been finished.
pub data Removal { column: Size, end: Int, writes: Int }

// A visible character as it was seen or written, the cell that it was taken from, and any write
// that did that.
pub data Vacancy { ink: Ink, cell: Place, by_write: Int? }

pub data Model {
  columns: Int,
  rows: Int,
  cells: Map<Place, Ink> = Map(),
  top: Int = 0,
  line: Int = 0,
  // This equals `columns` after a row is filled.
  column: Int = 0,
  saved: (Int, Int) = (0, 0),
  look: Look = :plain,
  // The lines that text ran off the end of, and that haven't been ended or had their ends erased
  // since.
  overflowed: Set<Int> = Set(),
  // The moves since the last character, if that filled its row's last cell.
  moves_since_full: List<Move>? = none,
  // The line that the cursor last jumped to.
  jumped_to: Int = 0,
  // The lowest line that the cursor has reached.
  end: Int = 0,
  // The characters that were written in this frame, and where the output ended then.
  drawn: List<(Ink, Int)> = [],
  // What was erased or written over in this frame, by its id.
  removals: Map<(Place, Int), Removal> = Map(),
  // What the last frame showed and this one wrote, as it was then.
  known: List<Ink> = [],
  // What this frame has removed, and hasn't yet drawn again in the same cell.
  vacancies: List<Vacancy> = [],
  // The vacancy that each character filled, by its id.
  filled: Map<(Place, Int), Vacancy> = Map(),
  // Where each character that this frame wrote has got to, once the frame is over.
  endings: Map<(Place, Int), List<Place>> = Map(),
  // The lines that slid in this frame.
  slid: Set<Int> = Set(),
  // What the last frame showed, by the cell that it has slid to, if its letter went along each
  // time.
  carried: Map<Place, Ink> = Map(),
  writes: Int = 0,
}

fn Model.remove(edit self, line: Int, column: Int, by_write: Int? = none) {
  ink = @cells.get(Place { line, column }) else return
  @cells.retain((_, other) => other.place != ink.place)
  @removals[ink.id()] = Removal { column: ink.place.column, end: @end, writes: @writes }
  if @known.first_where(first => first.id() == ink.id() and first.is_visible()) is some(first) {
    @vacancies.push(Vacancy { ink: first, cell: ink.place, by_write })
  }
}

fn Model.next_line(edit self, column: Int) {
  @line += 1
  @column = column
  @top = max(@top, @line - @rows + 1)
  @end = max(@end, @line)
}

// Returns the visible characters in reading order.
pub fn Model.visible_inks(self) -> List<Ink> {
  var inks = @cells.values().filter(ink => ink.is_visible()).sorted_by(ink => ink.place)
  inks.dedup()
  inks
}

// The package carries a line's beginning along as it wraps. This reads it off the screen instead,
// so it can't name text that has gone.
fn Model.beginnings(self, place: Place) -> List<Place> {
  var first_line = @line
  while first_line > @jumped_to and @overflowed.has(first_line - 1) { first_line -= 1 }

  before = @visible_inks().map(ink => ink.place).filter(other => other < place)
  var found: List<Place> = [before.first_where(other => other.line == @line) else place]
  if before.first_where(other => first_line <= other.line < @line) is some(start) {
    found.push(start)
  }

  found
}

// Clears a cell for a new character, and tells the older ones whose lines began with what was
// there.
fn Model.write_over(edit self, cell: Place) {
  replaced = [cell, @cells.get(cell)?.place else cell]
  @remove(cell.line, cell.column, @writes)
  for _, edit ink in @cells {
    for edit start in ink.beginnings {
      if replaced.has(start.place) { start.replaced_by = @writes }
    }
  }
}

fn Model.put(edit self, letter: Letter, is_of_bar: Bool) {
  if @column + letter.width > @columns {
    @overflowed.add(@line)
    @next_line(0)
  }

  place = Place { line: @line, column: @column }
  for offset in 0..letter.width { @write_over(Place { line: @line, column: @column + offset }) }
  ink = Ink {
    letter,
    accents: 0,
    look: @look,
    write: @writes,
    is_of_bar,
    place,
    origin: place,
    beginnings: @beginnings(place).map(start => Beginning { place: start }),
  }

  for offset in 0..letter.width {
    @cells[Place { line: @line, column: @column + offset }] = ink
  }

  if @vacancies.find_last_where(gone => gone.cell == place and gone.ink.letter == letter)
      is some(index) {
    @filled[ink.id()] = @vacancies.remove(index)
  }

  @column += letter.width
  @moves_since_full = if @column == @columns { List<Move>() } else { none }
}

fn Model.add_accent(edit self) {
  if @column == 0 { return }
  place = @cells.get(Place { line: @line, column: @column - 1 })?.place else return
  for _, edit ink in @cells {
    if ink.place == place { ink.accents += 1 }
  }
}

pub fn Model.write(edit self, letters: [Letter]) {
  is_bar = letters.all(letter => letter == :space)
  for letter in letters {
    if letter == :accent { @add_accent() } else { @put(letter, is_bar) }
  }

  for place, ink in @cells {
    if ink.write == @writes and ink.place == place {
      @drawn.push((ink, @end))
      @known.push(ink)
    }
  }

  if not letters.is_empty() { @writes += 1 }
}

pub fn Model.cursor(self) -> (Int, Int) { (@line - @top, min(@column, @columns - 1)) }

fn Model.go_to(edit self, row: Int, column: Int) {
  is_jump = row != @cursor().0 or column < @cursor().1
  @line = @top + max(0, min(row, @rows - 1))
  @column = max(0, min(column, @columns - 1))
  @end = max(@end, @line)
  if is_jump { @jumped_to = @line }
}

pub fn Model.move(edit self, move: Move) {
  if edit @moves_since_full is some(moves) {
    if move is :new_line | :line_feed and moves.all(earlier => earlier == :to_column(0)) {
      _ = @overflowed.swap_remove(@line)
    }

    is_idle = move is :save or (move is :tab and @column == @columns)
    if not is_idle { moves.push(move) }
  }

  (row, column) = @cursor()
  match move {
    :to(position) => @go_to(position.row, position.column)
    :to_column(target) => @go_to(row, target)
    :up(count) => @go_to(row - count, column)
    :down(count) => @go_to(row + count, column)
    :left(count) => @go_to(row, column - count)
    :right(count) => @go_to(row, column + count)
    :tab => while @column < @columns - 1 {
      @column += 1
      if @column % 8 == 0 { break }
    }
    :new_line | :line_feed => {
      @next_line(if move is :new_line { 0 } else { column })
      @jumped_to = @line
    }
    :save => @saved = (row, column)
    :restore => @go_to(@saved.0, @saved.1)
  }
}

pub fn Model.erase(edit self, erasure: Erasure) {
  @column = min(@column, @columns - 1)
  for line in @top..@top + @rows {
    for column in 0..@columns {
      is_hit = match erasure {
        :cells(count) => line == @line and 0 <= column - @column < count
        :to_line_end => line == @line and column >= @column
        :to_line_start => line == @line and column <= @column
        :line => line == @line
        :to_screen_end => (line, column) >= (@line, @column)
        :to_screen_start => (line, column) <= (@line, @column)
        :screen => true
      }

      if is_hit { @remove(line, column) }
      if is_hit and column == @columns - 1 { _ = @overflowed.swap_remove(line) }
    }
  }
}

// Inserts cells if the offset is positive, and deletes them if it's negative.
pub fn Model.slide(edit self, offset: Int) {
  @column = min(@column, @columns - 1)
  if offset == 0 { return }

  for ink in @inks_in(@line, @column, @columns) {
    if ink.place.column + min(offset, 0) < @column or ink.end() + offset > @columns {
      @remove(@line, ink.place.column)
    }
  }

  var cells = Map<Place, Ink>(), carried = Map<Place, Ink>()
  for cell, ink in @cells {
    beginnings =
      ink.beginnings.map(start => Beginning { ..start, place: @slid_place(start.place, offset) })
    cells[@slid_place(cell, offset)] = Ink {
      ..ink,
      place: @slid_place(ink.place, offset),
      beginnings,
    }
  }

  for cell, ink in @carried {
    if cell.line != @line or @visible(cell)?.letter == ink.letter {
      carried[@slid_place(cell, offset)] = ink
    }
  }

  @cells = cells
  @carried = carried
  @slid.add(@line)
  if offset < 0 { _ = @overflowed.swap_remove(@line) }
}

fn Model.slid_place(self, place: Place, offset: Int) -> Place {
  if place.line != @line or place.column < @column { return place }
  Place { line: @line, column: max(@column, min(place.column + offset, @columns - 1)) }
}

// Returns a character as it now stands, wherever it has slid to.
pub fn Model.find(self, ink: Ink) -> Ink? {
  @inks_in(ink.place.line, 0, @columns).first_where(other => other.id() == ink.id())
}

// Returns the character that begins at a place.
fn Model.ink(self, place: Place) -> Ink? {
  ink = try @cells.get(place)
  if ink.place == place { ink } else { none }
}

// Whether a character is in its place, perhaps in another style or with more accents.
pub fn Model.holds(self, ink: Ink) -> Bool {
  @ink(ink.place) is some(found) and found.text().starts_with(ink.text())
}

// Returns the visible character that begins at a place.
pub fn Model.visible(self, place: Place) -> Ink? {
  ink = try @ink(place)
  if ink.is_visible() { ink } else { none }
}

pub fn Model.is_blank(self, place: Place) -> Bool { @cells.get(place)?.is_visible() != true }

// Returns the characters that touch some columns of a line.
pub fn Model.inks_in(self, line: Int, start: Int, end: Int) -> List<Ink> {
  var inks = List<Ink>()
  for column in start..end {
    if @cells.get(Place { line, column }) is some(ink) { inks.push_unique(ink) }
  }

  inks
}

pub fn Model.text(self, line: Int, start: Int, end: Int) -> Text {
  var text = "", next = start
  for ink in @inks_in(line, start, end) {
    text.add(" ".repeat(max(0, ink.place.column - next)) + ink.text())
    next = ink.end()
  }

  text
}

pub fn Model.removal(self, ink: Ink) -> Removal? { @removals.get(ink.id()) }

// Returns the place that's as far above the end as another was, when the output had an earlier end.
pub fn Model.follow(self, place: Place, earlier_end: Int) -> Place {
  Place { line: @end - (earlier_end - place.line), column: place.column }
}
