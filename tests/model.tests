// Compares the package with a plain terminal that keeps every cell of every frame.

import inspector {
  Box, Erasure, Expectation, Flicker, Leftover, Move, Period, Place, Position, Recording, Style,
  standard_width,
}
import random
import ./model/terminal { Ink, Letter, Look, Model, Removal, Vacancy }

type Few = Int where 0 <= it <= 5
type Columns = Int where 2 <= it <= 5
type Rows = Int where 1 <= it <= 3

type Command =
  | write(List<Letter>)
  | go_to(Few, Few)
  | move(Move)
  | carriage_return
  | new_line
  | tab
  | backspace
  | erase(Erasure)
  | insert(Few)
  | delete(Few)
  | set_look(Look)
  | wait

// Frame n of the model is at n ms. Every other write has `hidden` after each of its letters, and
// the model isn't told.
fn play(
  columns: Int,
  rows: Int,
  commands: [Command],
  hidden: Str = "",
) -> (Recording, List<Model>) {
  var recording = Recording.new(columns, rows, standard_width)
  var model = Model { columns, rows }, frames = List<Model>()
  for command in commands {
    time = frames.size * 1ms
    match command {
      :write(letters) => {
        after = if model.writes % 2 == 0 { hidden } else { "" }
        recording.write(time, letters.map(letter => "{letter.char}{after}").join(""))
        model.write(letters)
      }
      :go_to(row, column) => {
        recording.move(time, :to(Position { row, column }))
        model.move(:to(Position { row, column }))
      }
      :move(move) => {
        recording.move(time, move)
        model.move(move)
      }
      :carriage_return => {
        recording.write(time, "\r")
        model.move(:to_column(0))
      }
      :new_line => {
        recording.write(time, "\n")
        model.move(:new_line)
      }
      :tab => {
        recording.write(time, "\t")
        model.move(:tab)
      }
      :backspace => {
        recording.write(time, "\u{8}")
        model.move(:left(1))
      }
      :erase(erasure) => {
        recording.erase(time, erasure)
        model.erase(erasure)
      }
      :insert(count) => {
        recording.insert_cells(time, count)
        model.slide(count)
      }
      :delete(count) => {
        recording.delete_cells(time, count)
        model.slide(-count)
      }
      :set_look(look) => {
        recording.set_style(time, look.style)
        model.look = look
      }
      :wait => {
        frames.push(model.finished())
        model.drawn = []
        model.removals = Map()
        model.known = model.visible_inks()
        model.vacancies = []
        model.filled = Map()
        model.slid = Set()
        model.carried = Map.of(model.visible_inks(), ink => (ink.place, ink))
      }
    }
  }

  (recording, frames + [model.finished()])
}

fn compare_cells(recording: Recording, frames: [Model]) {
  for index, model in frames {
    shown = recording.screen_at(index * 1ms)
    expect shown.scrollback_size() == model.top
    expect shown.cursor == Position { row: model.cursor().0, column: model.cursor().1 }
    for line in 0..model.top + model.rows {
      for column in 0..model.columns {
        found = shown.character(line - model.top, column)
        expect found.map(c => (c.text, c.write.number, c.place, c.style, c.is_wide))
          == model.cells.get(Place { line, column })
            .map(ink => (ink.text(), ink.write, ink.place, ink.look.style, ink.letter == :sun))
      }
    }
  }
}

// A search finds a full row and the next, with no newline between them, just if they're joined.
fn compare_joins(recording: Recording, frames: [Model]) {
  for index, model in frames {
    shown = recording.screen_at(index * 1ms)
    for top in 0..model.rows - 1 {
      line = model.top + top
      upper = model.text(line, 0, model.columns)
      lower = model.text(line + 1, 0, model.columns).trim_end_chars(" ")
      if model.is_blank(Place { line, column: model.columns - 1 }) or lower.is_empty() { continue }

      both = Box { top, left: 0, rows: 2, columns: model.columns }
      expect shown.meets(:box(both), :contains(upper + lower)) == model.overflowed.has(line)
    }
  }
}

// A leftover, with the numbers of its writes.
data Tail { text: Text, place: Place, end: Int, write: Int, replaced_by: Int }

fn tail_of(found: Leftover) -> Tail {
  Tail {
    text: found.text,
    place: found.place,
    end: found.end_column,
    write: found.write.number,
    replaced_by: found.replaced_by.number,
  }
}

fn Ink.replaced_by(self) -> Int? { @beginnings.filter_map(start => start.replaced_by).first() }

// Returns the runs of stale characters that a test lets in, from one visible character to another.
fn Model.stale_runs(self, is_let_in: fn(Ink) -> Bool) -> List<List<Ink>> {
  var runs = List<List<Ink>>()
  for line in 0..@top + @rows {
    inks = @inks_in(line, 0, @columns)
    for run in inks.split_where(
      ink => ink.replaced_by() is none or (ink.is_visible() and not is_let_in(ink))
    ) {
      runs.push(run.filter(ink => ink.is_visible()))
    }
  }

  runs.filter(run => not run.is_empty())
}

fn Model.tail(self, run: [Ink]) -> Tail {
  first = run[0]
  end = run[run.size - 1].end()
  Tail {
    text: @text(first.place.line, first.place.column, end),
    place: first.place,
    end,
    write: first.write,
    replaced_by: first.replaced_by() else panic("a run has only stale characters"),
  }
}

fn compare_leftovers(recording: Recording, frames: [Model]) {
  for index, model in frames {
    expect recording.screen_at(index * 1ms).leftovers().map(tail_of)
      == model.stale_runs(_ => true).map(run => model.tail(run))
  }
}

fn Model.is_stale(self, place: Place) -> Bool {
  @visible(place) is some(ink) and ink.replaced_by() is not none
}

fn has_slid(frames: [Model], line: Int) -> Bool { frames.any(model => model.slid.has(line)) }

// However tails are told apart, a character that stays stale for long enough has to be in one. It's
// in that tail's columns unless its line has slid since the tail began.
fn check_no_tail_is_missed(recording: Recording, frames: [Model], at_least: Int) {
  tails = recording.stale_tails(at_least * 1ms)
  for from, model in frames {
    until = min(from + max(at_least, 1), frames.size)
    for ink in model.visible_inks() {
      stays = not has_slid(frames[from + 1..until], ink.place.line)
        and frames[from..until].all(
          later => later.is_stale(ink.place) and later.visible(ink.place)?.text() == ink.text()
        )
      if stays
          or frames[from..until].all(
            later => later.find(ink) is some(found) and later.is_stale(found.place)
          ) {
        expect tails.any(
          tail => tail.leftover.place.line == ink.place.line
            and tail.from <= from * 1ms
            and until * 1ms <= (tail.until else 1h)
            and (tail.leftover.place.column <= ink.place.column < tail.leftover.end_column
              or has_slid(frames[tail.from.ms() + 1..until], ink.place.line))
        )
      }
    }
  }
}

// Returns a character's place in each frame in which it has been stale without a break, up to a
// given one.
fn stale_path(frames: [Model], last: Int, place: Place) -> List<Place> {
  if not frames[last].is_stale(place) { return [] }

  previous = frames.get(last - 1) else return [place]
  ink = frames[last].cells[place]
  var sources = List<Place>()
  if frames[last].carried.get(place) is some(seen) { sources.push(seen.place) }
  if ink.write >= previous.writes { sources.push(place) }
  source = sources.first_where(
    at => previous.is_stale(at) and previous.cells[at].letter == ink.letter
  ) else return [place]
  stale_path(frames, last - 1, source) + [place]
}

// Whether a frame has a character that went stale in an earlier one, and was part of a run at some
// age.
fn has_rest_of(frames: [Model], last: Int, run: [Ink], from: Int, aged: Int) -> Bool {
  frames[last].inks_in(run[0].place.line, 0, frames[last].columns).any(ink => {
    path = stale_path(frames, last, ink.place)
    path.size == last - from + 1 and run.any(member => member.place == path[aged - from])
  })
}

// Looks ahead from each frame, for what has become of the characters that went stale in it.
fn compare_stale_tails(recording: Recording, frames: [Model], at_least: Int) {
  var expected = List<(Tail, Int, Int?)>()
  for from in 0..frames.size {
    aged = min(from + max(at_least, 1), frames.size) - 1
    for run in frames[aged].stale_runs(
      ink => stale_path(frames, aged, ink.place).size > aged - from
    ) {
      var until = aged
      while until < frames.size and has_rest_of(frames, until, run, from, aged) { until += 1 }

      if until > aged {
        expected.push(
          (frames[aged].tail(run), from, if until < frames.size { until } else { none })
        )
      }
    }
  }

  expect expected == recording.stale_tails(at_least * 1ms)
    .map(tail => (tail_of(tail.leftover), tail.from.ms(), tail.until?.ms()))
}

fn Model.box_text(self, box: Box) -> Text {
  List
    .filled_by(box.rows, row => @text(@top + box.top + row, box.left, box.left + box.columns))
    .map(row => Text(row.trim_end_chars(" ")))
    .join("\n")
    .trim_end_chars("\n")
}

fn Model.meets(self, box: Box, expected: Expectation) -> Bool {
  var seen = List<Ink>()
  for line in @top + box.top..@top + box.top + box.rows {
    seen.extend(@inks_in(line, box.left, box.left + box.columns).filter(ink => ink.is_visible()))
  }

  match expected {
    :reads(text) => @box_text(box) == text
    // The texts that are asked for have one character, so they can't cross a wrap.
    :contains(text) => seen.any(ink => ink.text().starts_with(text))
    :lacks(text) => not seen.any(ink => ink.text().starts_with(text))
    :blank => seen.is_empty()
    :styled(style) => not seen.is_empty() and seen.all(ink => ink.look.style == style)
  }
}

fn compare_periods(recording: Recording, frames: [Model], box: Box) {
  expectations: List<Expectation> = [
    :reads(frames[frames.size / 2].box_text(box)),
    :contains("a"),
    :lacks("日"),
    :blank,
    :styled(Style {}),
    :styled(Look.lined.style),
  ]

  for expected in expectations {
    met = frames.map(model => model.meets(box, expected))
    var periods = List<Period>()
    for from in 0..met.size {
      if met[from] and met.get(from - 1) != true {
        until = met[from..].find(false).map(length => (from + length) * 1ms)
        periods.push(Period { from: from * 1ms, until })
      }
    }

    expect recording.periods(:box(box), expected) == periods
  }
}

// Whether a character has been drawn in a place, since some number of writes had been finished.
fn Model.has_redrawn(self, ink: Ink, place: Place, writes: Int) -> Bool {
  @holds(Ink { ..ink, place }) and @cells[place].write >= writes
}

// Returns the column that a character of this frame or the last has slid to, or was removed from.
fn Model.last_column(self, ink: Ink) -> Size {
  @removal(ink)?.column else @find(ink)?.place.column else panic("it's standing or was removed")
}

// On a row that slid, a letter that's drawn in the cell that it was taken from is a repeat of it.
fn Model.repeated(self, ink: Ink) -> Vacancy? {
  if @slid.has(ink.place.line) { @filled.get(ink.id()) } else { none }
}

fn Model.original(self, ink: Ink) -> Ink {
  if @repeated(ink) is some(vacancy) { @original(vacancy.ink) } else { ink }
}

// Returns a character and then its repeats.
fn Model.copies(self, ink: Ink) -> List<Ink> {
  var copies: List<Ink> = [@original(ink)]
  for (later, _) in @drawn {
    if @repeated(later)?.ink == copies[copies.size - 1] { copies.push(later) }
  }

  copies
}

fn Model.last_removal(self, ink: Ink) -> Removal? {
  @copies(ink).filter_map(each => @removal(each)).last()
}

// Returns where a removed character's last repeat is, if that's still standing.
fn Model.back_in(self, ink: Ink) -> Place? {
  copies = @copies(ink)
  if copies.size > 1 { @find(copies[copies.size - 1])?.place } else { none }
}

fn Model.adds_text(self, write: Int) -> Bool {
  @drawn.any(
    ((ink, _)) => ink.write == write
      and ink.is_visible()
      and @slid.has(ink.place.line)
      and @repeated(ink) is none
  )
}

// Returns where a removed character has been drawn again, given the ends that the output had while
// it stood.
fn Model.redraws(self, ink: Ink, ends: [Int], writes: Int) -> List<Place> {
  lines = Set.of(([@end] + ends).map(end => @follow(ink.place, end).line))
  lines.keys().flat_map(line => @redraws_on(ink, line, writes))
}

// That's where its repeat is, or else in its first or last column, or wherever what was drawn in
// one of those has slid to.
fn Model.redraws_on(self, ink: Ink, line: Size, writes: Int) -> List<Place> {
  if @back_in(ink) is some(place) and place.line == line and @has_redrawn(ink, place, writes) {
    return [place]
  }

  last_column = @last_removal(ink)?.column else panic("it was removed")
  cells = Set.of([ink.place.column, last_column]).keys().map(column => Place { line, column })
  var places: List<Place> = if @slid.has(line) { [] } else { copy cells }
  for (later, _) in @drawn {
    if later.write < writes
        or not @slid.has(later.place.line)
        or not cells.has(Place { ..later.place, line }) {
      continue
    }

    // Only a status from another line can move onto a repeat, unless slid text was just redrawn.
    if @repeated(later) is none
        or (later.place.line != ink.place.line
          and (@original(later).place == later.place or @adds_text(later.write))) {
      places.extend(@endings[later.id()].filter(place => place.line == line))
    }
  }

  places.retain(place => @has_redrawn(ink, place, writes))
  if places.is_empty() and @slid.has(line) {
    places = cells.filter_map(cell => @spare_copy(ink, cell, writes, []))
  }

  Set.of(places).keys()
}

// Returns a copy that has been drawn since some number of writes, and stands for no other character
// of the same line. It's in a cell, or else in the first column of what that cell stands for.
fn Model.spare_copy(self, ink: Ink, cell: Place, writes: Int, tried: [Ink]) -> Place? {
  if tried.any(found => found.place == cell) {
    return tried.last_where(found => @original(found).write >= writes)?.place
  }

  if not @has_redrawn(ink, cell, writes) { return none }

  found = @cells[cell]
  copies = @copies(try @known.first_where(first => first.id() == found.id()))
  is_drawn_since = copies.any(
    each => each.write >= writes
      and (@repeated(each)?.by_write != each.write or @adds_text(each.write))
  )
  if not is_drawn_since { return none }

  original = copies[0]
  is_taken = if original.write < writes {
    cell.line == ink.place.line
  } else {
    @known.any(
      other => other.place == Place { ..original.place, line: ink.place.line }
        and other.letter == ink.letter
        and other.write < writes
        and other.is_visible()
        and @repeated(other) is none
        and @removal(other) is not none
        and @back_in(other) is none
    )
  }

  if is_taken { @spare_copy(ink, original.place, writes, tried + [found]) } else { cell }
}

// Returns where a character that was written in this frame is when the frame ends.
fn Model.last_places(self, ink: Ink, first_end: Int) -> List<Place> {
  if @removal(ink) is none { return [Place { ..ink.place, column: @last_column(ink) }] }

  removal = @last_removal(ink) else panic("it was removed")
  @redraws(ink, List.filled_by(removal.end - first_end + 1, n => first_end + n), removal.writes)
}

// Where a character ends only depends on those that were written after it.
fn Model.finished(self) -> Model {
  var model = self
  for (ink, end) in @drawn.reversed() { model.endings[ink.id()] = model.last_places(ink, end) }
  model
}

// Returns where a character that the frame before showed is in this one.
fn Model.places(self, previous: Model, ink: Ink) -> List<Place> {
  removal = @last_removal(ink) else return [Place { ..ink.place, column: @last_column(ink) }]
  @redraws(ink, [previous.end, removal.end], previous.writes)
}

fn Model.new_places(self, previous: Model, ink: Ink) -> List<Place> {
  @places(previous, ink).filter(place => place != ink.place)
}

// Returns the first of the frames that have shown a character without a break, up to a given one.
fn shown_since(frames: [Model], last: Int, place: Place) -> Int {
  if last == 0 { return 0 }

  sources = frames[last - 1].visible_inks()
    .filter(ink => frames[last].places(frames[last - 1], ink).has(place))

  sources.map(ink => shown_since(frames, last - 1, ink.place)).min() else last
}

// Whether a frame drew a character that was new, and didn't have it any more when it ended.
fn Model.has_dropped(self, previous: Model, ink: Ink, first_end: Int) -> Bool {
  if @removal(ink) is none or @repeated(ink) is not none { return false }

  removal = @last_removal(ink) else panic("it was removed")
  var places = List<Place>()
  for end in first_end..=removal.end { places.push(@follow(ink.place, end)) }

  is_back = not @endings[ink.id()].is_empty()
  is_repeat = previous.visible_inks().any(seen => {
    earlier = @last_removal(seen) else return false
    if @back_in(seen)?.line == ink.place.line { return false }

    has_made_way = earlier.writes <= ink.write or not @new_places(previous, seen).is_empty()
    seen.text().starts_with(ink.text())
      and [seen.place, Place { ..seen.place, column: earlier.column }].any(
        place => place == ink.place or (has_made_way and places.has(@follow(place, previous.end)))
      )
  })

  ink.is_visible() and not is_back and not is_repeat
}

// A write is lost in the first frame that lacks one of its characters, if that character had been
// on show for less than the limit and no later write had taken it over.
fn compare_vanished(recording: Recording, frames: [Model], limit: Int) {
  var losses = List<(Int, Place, Int, Int)>()
  for index, model in frames {
    previous = frames.get(index - 1) else Model { columns: model.columns, rows: model.rows }
    for (ink, end) in model.drawn {
      if model.has_dropped(previous, ink, end) { losses.push((ink.write, ink.place, index, index)) }
    }

    for ink in previous.visible_inks() {
      if model.places(previous, ink).is_empty() {
        losses.push((ink.write, ink.place, shown_since(frames, index - 1, ink.place), index))
      }
    }
  }

  losses.retain(loss => loss.3 - loss.2 < limit)
  losses.sort_by(loss => loss.0)
  losses.dedup_by(loss => loss.0)
  expect losses == recording.vanished(limit * 1ms)
    .map(loss => (Int(loss.write.number), loss.place, loss.appeared.ms(), loss.vanished.ms()))
}

// Whether a person would still see a character in a place. A bar is only seen by its color.
fn Model.keeps(self, previous: Model, ink: Ink, place: Place) -> Bool {
  @places(previous, ink).has(place) and not (ink.is_of_bar and @is_blank(place))
}

fn Model.has_moved(self, previous: Model, ink: Ink) -> Bool {
  @new_places(previous, ink).any(place => @keeps(previous, ink, place))
}

fn Model.has_moved_to(self, previous: Model, place: Place) -> Bool {
  previous.visible_inks().any(ink => @new_places(previous, ink).has(place))
}

// The frame in which a character went blank, and whether it had left its own line too.
data Gap { from: Int, has_left: Bool }

// Looks back from a visible character for a gap that it ends, either in its own cell or in the one
// that's as far above the end in each frame.
fn gap_before(frames: [Model], index: Int, ink: Ink, follows_end: Bool) -> Gap? {
  model = frames[index]
  var from = index, cell = ink.place
  loop {
    earlier = try frames.get(from - 1)
    if follows_end {
      if model.end - ink.place.line > earlier.end { return none }
      cell = earlier.follow(ink.place, model.end)
    }

    if not earlier.is_blank(cell) { break }
    from -= 1
  }

  before = try frames[from - 1].visible(cell)
  has_left = not frames[from].keeps(frames[from - 1], before, cell)
  has_gone = frames[from].removal(before) is not none
    and not frames[from].has_moved(frames[from - 1], before)
    and (has_left or (follows_end and frames[from].end > frames[from - 1].end))
  is_back = model.holds(Ink { ..before, place: ink.place })
    and not model.has_moved_to(frames[index - 1], ink.place)
    and (not follows_end or ink.write >= frames[index - 1].writes)

  if from < index and has_gone and is_back { Gap { from, has_left } } else { none }
}

fn compare_flickers(recording: Recording, frames: [Model], limit: Int) {
  var expected = List<Flicker>()
  for index, model in frames {
    // The characters that have just come back, by their line and the frame in which they went.
    var returns = Map<(Int, Int), List<(Ink, Gap)>>()
    for ink in model.visible_inks() {
      gaps = [false, true].filter_map(follows_end => gap_before(frames, index, ink, follows_end))
      if gaps.first_where(gap => index - gap.from < limit) is some(gap) {
        returns.get_or_insert((ink.place.line, gap.from), []).push((ink, gap))
      }
    }

    for (line, from), found in returns {
      if not found.any(((_, gap)) => gap.has_left) { continue }

      place = found[0].0.place
      text = model.text(line, place.column, found[found.size - 1].0.end())
      expected.push(Flicker { text, place, from: from * 1ms, until: index * 1ms })
    }
  }

  expect recording.flickers(limit * 1ms) == expected
}

fn compare(columns: Int, rows: Int, commands: [Command], limit: Int) {
  (recording, frames) = play(columns, rows, commands)
  compare_cells(recording, frames)
  compare_joins(recording, frames)
  compare_leftovers(recording, frames)
  check_no_tail_is_missed(recording, frames, limit)
  compare_stale_tails(recording, frames, limit)
  compare_periods(recording, frames, Box { top: 0, left: 0, rows, columns })
  compare_periods(recording, frames, Box { top: rows / 2, left: 1, rows: 1, columns: columns / 2 })
  compare_vanished(recording, frames, limit)
  compare_flickers(recording, frames, limit)
}

test "any commands agree with the model" (
  columns: Columns,
  rows: Rows,
  commands: List<Command>,
  limit: Few,
) {
  compare(columns, rows, commands, limit)
}

// Generated commands seldom draw the same thing twice, which is what flickers are made of.
test "every short run of redraws agrees with the model" {
  choices: List<List<Command>> = [
    [:carriage_return, :write([:a, :b])],
    [:go_to(0, 0), :write([:sun, :a, :b])],
    [:go_to(0, 1), :write([:b])],
    [:erase(:line), :wait],
    [:wait],
  ]

  var commands = List<Command>()
  for _ in 0..5 { commands.extend(choices[each(0..5)]) }
  compare(3, 2, commands, 2)
}

test "whatever spaces are drawn, wiped and drawn again, they flicker as the model says" {
  texts: List<List<Letter>> = [[:space, :space], [:space, :a], [:space, :space, :accent]]
  var commands = List<Command>()
  for _ in 0..3 {
    commands.extend([:set_look(each(Look.plain, :colored)), :write(texts[each(0..3)])])
    commands.extend([:carriage_return, :wait])
  }

  compare(3, 2, commands, 2)
}

test "whatever comes between a wrap and more text, the line begins where the model says" {
  choices: List<Command> = [
    :erase(:screen),
    :erase(:to_screen_start),
    :erase(:to_screen_end),
    :erase(:line),
    :move(:right(1)),
    :move(:up(1)),
    :move(:line_feed),
    :backspace,
    :write([:space, :sun, :a]),
  ]

  first = choices[each(0..9)]
  second = choices[each(0..9)]
  ending: List<Command> = [:write([:b]), :go_to(each(0, 1), 0), :write([:sun])]
  compare(3, 4, [Command.write([:a, :b, :a, :b]), first, second] + ending, 2)
}

test "whatever follows a full row that's written again, it's joined if the model says so" {
  choices: List<Command> = [
    :carriage_return,
    :new_line,
    :move(:line_feed),
    :move(:down(1)),
    :move(:save),
    :tab,
    :backspace,
    :erase(:cells(1)),
    :insert(1),
    :write([:accent]),
    :write([:b]),
  ]

  texts: List<List<Letter>> = [[:b, :b], [:b, :b, :b], [:b, :sun]]
  var commands: List<Command> = [:write([:a, :a, :a, :a]), :go_to(0, 0), :write(texts[each(0..3)])]
  for _ in 0..3 { commands.push(choices[each(0..11)]) }
  (recording, frames) = play(3, 3, commands)
  compare_joins(recording, frames)
}

fn any_command(edit rng: random.Rng) -> Command {
  count = rng.below(3)
  moves: List<Move> = [:up(count), :down(count), :left(count), :right(count), :to_column(count)]
  others: List<Command> = [:new_line, :tab, :backspace, :move(:line_feed), :move(:save)]
  erasures: List<Erasure> = [
    :cells(count),
    :to_line_end,
    :to_line_start,
    :line,
    :to_screen_end,
    :to_screen_start,
    :screen,
  ]
  match rng.below(16) {
    0..=4 => :write(List.filled_by(1 + rng.below(5), _ => Letter.all[max(0, rng.below(7) - 2)]))
    5..=6 => :go_to(count, rng.below(2))
    7 => if count == 0 { :move(:restore) } else { :carriage_return }
    8 => :move(moves[rng.below(moves.size)])
    9 => others[rng.below(others.size)]
    10..=11 => :erase(erasures[rng.below(erasures.size)])
    12 => :set_look(Look.all[rng.below(Look.all.size)])
    else => :wait
  }
}

// These runs are longer than generated ones, and go back over their text more often. The widest
// screen has two tab stops.
test "long runs of redraws agree with the model" (seed: u64, rows: Rows, limit: Few) {
  var rng = random.new(seed)
  for columns in [2, 3, 5, 18] {
    compare(columns, rows, List.filled_by(60, _ => any_command(edit rng)), limit)
  }
}

// Returns a command that is often an insertion or a deletion, or else a move back over the row.
fn any_edit(edit rng: random.Rng) -> Command {
  match rng.below(8) {
    0 => :insert(rng.below(4))
    1 => :delete(rng.below(4))
    2 => :move(:to_column(rng.below(3)))
    else => any_command(edit rng)
  }
}

test "long runs of edits agree with the model" (seed: u64, rows: Rows, limit: Few) {
  var rng = random.new(seed)
  for columns in [2, 4, 7] {
    compare(columns, rows, List.filled_by(70, _ => any_edit(edit rng)), limit)
  }
}

// Returns a piece of what a program does to keep a status under a log.
fn any_status_commands(edit rng: random.Rng) -> List<Command> {
  texts: List<List<Letter>> = [[:a], [:a, :b], [:b, :b], [:space, :space], [:sun, :a, :space, :b]]
  text = Command.write(texts[rng.below(texts.size)])
  match rng.below(12) {
    0..=2 => [:carriage_return, :erase(:line), text, :new_line]
    3..=4 => [:carriage_return, text]
    5 => [:move(:up(1)), :carriage_return, :erase(:to_screen_end)]
    6 => [:new_line, :move(:up(rng.below(3)))]
    7 => [:erase(:line)]
    8 => [any_command(edit rng)]
    else => [:wait]
  }
}

test "long runs of status lines under a log agree with the model" (seed: u64, limit: Few) {
  var rng = random.new(seed)
  for rows in [1, 2, 3, 30] {
    first_look = Command.set_look(Look.all[rng.below(Look.all.size)])
    commands = List.filled_by(40, _ => any_status_commands(edit rng)).flat_map(piece => piece)
    (recording, frames) = play(4, rows, [first_look] + commands)
    compare_vanished(recording, frames, limit)
    compare_flickers(recording, frames, limit)
  }
}

test "long runs of status lines that slide agree with the model" (seed: u64, limit: Few) {
  var rng = random.new(seed)
  slides: List<List<Command>> = [
    [:carriage_return, :insert(1)],
    [:carriage_return, :delete(1)],
    [:carriage_return, :write([:space, :a, :b])],
  ]

  for rows in [1, 3] {
    var commands: List<Command> = [:set_look(Look.all[rng.below(Look.all.size)])]
    for _ in 0..40 {
      commands.extend(any_status_commands(edit rng))
      if rng.below(2) == 0 { commands.extend(slides[rng.below(slides.size)]) }
    }

    compare(5, rows, commands, limit)
  }
}

// Where and when a recording has something to see, or to report.
fn findings(recording: Recording) -> List<Text> {
  recording.periods(:screen, :blank).map(period => "blank {period}")
    + recording.stale_tails()
      .map(tail => "{tail.leftover.place} {tail.leftover.end_column} {tail.from}")
    + recording.vanished(3ms).map(loss => "{loss.place} {loss.appeared} {loss.vanished}")
    + recording.flickers(3ms).map(flicker => "{flicker.place} {flicker.from} {flicker.until}")
}

test "characters that can't be seen make no difference to the reports" (seed: u64, rows: Rows) {
  var rng = random.new(seed)
  commands = List.filled_by(60, _ => any_command(edit rng))
  expected = findings(play(5, rows, commands).0)
  for hidden in ["\u{200b}", "\u{200d}", "\u{200f}", "\u{2069}", "\u{fe0f}", "\u{feff}"] {
    expect findings(play(5, rows, commands, hidden).0) == expected
  }
}
