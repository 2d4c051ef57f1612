// Compares the package with a plain terminal that keeps every cell of every frame.

import inspector { Erasure, Place, Position, Recording, standard_width }

// Few letters and a small screen, so that commands often land on each other.
table Letter | char: Char | width: Int {
  a          | 'a'        | 1
  b          | 'b'        | 1
  space      | ' '        | 1
  sun        | '日'       | 2
}

type Few = Int where 0 <= it <= 5
type Columns = Int where 2 <= it <= 5
type Rows = Int where 1 <= it <= 3

type Command =
  | write(List<Letter>)
  | go_to(Few, Few)
  | carriage_return
  | new_line
  | erase(Erasure)
  | wait

// Both cells of a wide character hold the same Ink. `beginnings` are the places where its row and
// its wrapped line began.
data Ink { letter: Letter, write: Int, place: Place, beginnings: List<Place> }

type Model {
  columns: Int,
  rows: Int,
  cells: Map<Place, Ink> = Map(),
  top: Int = 0,
  line: Int = 0,
  // This equals `columns` after a row is filled.
  column: Int = 0,
  wrapped_from: List<Place> = [],
  // Every character that was written, with its time.
  history: List<(Duration, Ink)> = [],
  writes: Int = 0,
}

fn Model.remove(edit self, line: Int, column: Int) {
  ink = @cells.get(Place { line, column }) else return
  @cells.retain((_, other) => other.place != ink.place)
}

fn Model.new_line(edit self) {
  @line += 1
  @column = 0
  @top = max(@top, @line - @rows + 1)
  @wrapped_from = []
}

fn Model.row_beginning(self, before: Int) -> Place? {
  @cells.values()
    .filter(ink => ink.letter != :space)
    .map(ink => ink.place)
    .filter(place => place.line == @line and place.column < before)
    .min()
}

fn Model.put(edit self, time: Duration, letter: Letter) {
  if @column + letter.width > @columns {
    var line_start = copy @wrapped_from
    if line_start.is_empty() and @row_beginning(@columns) is some(place) { line_start = [place] }
    @new_line()
    @wrapped_from = line_start
  }

  place = Place { line: @line, column: @column }
  for offset in 0..letter.width { @remove(@line, @column + offset) }
  ink = Ink {
    letter,
    write: @writes,
    place,
    beginnings: @wrapped_from + [@row_beginning(@column) else place],
  }

  for offset in 0..letter.width {
    @cells[Place { line: @line, column: @column + offset }] = ink
  }

  @history.push((time, ink))
  @column += letter.width
}

fn Model.go_to(edit self, row: Int, column: Int) {
  if @top + row != @line or column < min(@column, @columns - 1) { @wrapped_from = [] }
  @line = @top + min(row, @rows - 1)
  @column = min(column, @columns - 1)
}

fn Model.erase(edit self, erasure: Erasure) {
  @column = min(@column, @columns - 1)
  if erasure is :to_screen_start | :screen { @wrapped_from = [] }
  for line in @top..@top + @rows {
    for column in 0..@columns {
      is_hit = match erasure {
        :cells(count) => line == @line and 0 <= column - @column < count
        :to_line_end => line == @line and column >= @column
        :to_line_start => line == @line and column <= @column
        :line => line == @line
        :to_screen_end => (line, column) >= (@line, @column)
        :to_screen_start => (line, column) <= (@line, @column)
        :screen => true
      }

      if is_hit { @remove(line, column) }
    }
  }
}

// Returns the visible character that begins at a place.
fn Model.visible(self, place: Place) -> Ink? {
  ink = try @cells.get(place)
  if ink.place == place and ink.letter != :space { ink } else { none }
}

fn Model.shows(self, ink: Ink) -> Bool { @visible(ink.place)?.letter == ink.letter }

// Frame n of the model is at n ms.
fn play(columns: Columns, rows: Rows, commands: [Command]) -> (Recording, List<Model>) {
  var recording = Recording.new(columns, rows, standard_width)
  var model = Model { columns, rows }, frames = List<Model>()
  for command in commands {
    time = frames.size * 1ms
    match command {
      :write(letters) => {
        recording.write(time, letters.map(letter => "{letter.char}").join(""))
        for letter in letters { model.put(time, letter) }
        if not letters.is_empty() { model.writes += 1 }
      }
      :go_to(row, column) => {
        recording.move(time, :to(Position { row, column }))
        model.go_to(row, column)
      }
      :carriage_return => {
        recording.write(time, "\r")
        model.go_to(model.line - model.top, 0)
      }
      :new_line => {
        recording.write(time, "\n")
        model.new_line()
      }
      :erase(erasure) => {
        recording.erase(time, erasure)
        model.erase(erasure)
      }
      :wait => frames.push(model)
    }
  }

  (recording, frames + [model])
}

fn compare_cells(recording: Recording, frames: [Model]) {
  for index, model in frames {
    shown = recording.screen_at(index * 1ms)
    expect shown.scrollback_size() == model.top
    expect shown.cursor
      == Position { row: model.line - model.top, column: min(model.column, model.columns - 1) }
    for line in 0..model.top + model.rows {
      for column in 0..model.columns {
        expect shown.character(line - model.top, column).map(c => (c.text, c.write.number, c.place))
          == model.cells.get(Place { line, column })
            .map(ink => ("{ink.letter.char}", ink.write, ink.place))
      }
    }
  }
}

fn compare_leftovers(recording: Recording, frames: [Model]) {
  tails = recording.stale_tails()
  for index, model in frames {
    time = index * 1ms
    leftovers = recording.screen_at(time).leftovers()
    for place, ink in model.cells {
      if ink.letter == :space { continue }
      is_stale = ink.beginnings.any(
        start => model.cells.get(start) is some(first) and first.write > ink.write
      )
      expect is_stale == leftovers.any(
        found => found.place <= place < Place { ..found.place, column: found.end_column }
      )
    }

    expect leftovers.size == tails.count(tail => tail.from <= time < (tail.until else 1h))
  }
}

// A write is lost in the first frame that lacks one of its characters, if that character had been
// on show for less than the limit and no later write had taken it over.
fn compare_vanished(recording: Recording, frames: [Model], limit: Int) {
  var lost = Set<Int>()
  for (time, ink) in frames[frames.size - 1].history {
    if ink.letter == :space { continue }
    var first = time.ms(), end = time.ms()
    while first > 0 and frames[first - 1].shows(ink) { first -= 1 }
    while end < frames.size and frames[end].visible(ink.place) == ink { end += 1 }

    only_repeated = end == time.ms() and first < end
    if end < frames.size
        and not frames[end].shows(ink)
        and end - first < limit
        and not only_repeated {
      lost.add(ink.write)
    }
  }

  expect recording.vanished(limit * 1ms).map(loss => loss.write.number) == lost.keys().sorted()
}

fn compare_flickers(recording: Recording, frames: [Model], limit: Int) {
  var gaps = Set<(Int, Int, Int)>()
  for index, model in frames {
    for place in model.cells.keys() {
      ink = model.visible(place) else continue
      var from = index
      while from > 0 and (frames[from - 1].cells.get(place)?.letter else :space) == :space {
        from -= 1
      }

      if 0 < from < index and index - from < limit and frames[from - 1].shows(ink) {
        gaps.add((place.line, from, index))
      }
    }
  }

  found = recording.flickers(limit * 1ms).map(f => (Int(f.place.line), f.from.ms(), f.until.ms()))
  expect found.sorted() == gaps.keys().sorted()
}

fn compare(columns: Columns, rows: Rows, commands: [Command], limit: Int) {
  (recording, frames) = play(columns, rows, commands)
  compare_cells(recording, frames)
  compare_leftovers(recording, frames)
  compare_vanished(recording, frames, limit)
  compare_flickers(recording, frames, limit)
}

test "any commands agree with the model" (
  columns: Columns,
  rows: Rows,
  commands: List<Command>,
  limit: Few,
) {
  compare(columns, rows, commands, limit)
}

// Generated commands seldom draw the same thing twice, which is what flickers are made of.
test "every short run of redraws agrees with the model" {
  choices: List<List<Command>> = [
    [:carriage_return, :write([:a, :b])],
    [:go_to(0, 0), :write([:sun, :a, :b])],
    [:go_to(0, 1), :write([:b])],
    [:erase(:line), :wait],
    [:wait],
  ]

  var commands = List<Command>()
  for _ in 0..5 { commands.extend(choices[each(0..5)]) }
  compare(3, 2, commands, 2)
}
