// Watches each cell from frame to frame as a person would, to find text that was gone too soon,
// and text that flickered.

import ./line { Glyph, Line, Place }
import ./screen { Screen, Write }

// A write of which some part was overwritten or erased too soon to be read. `place` is that of the
// first such character, and the times are equal if it never lasted to the end of a frame.
pub data Vanished { write: Write, place: Place, appeared: Duration, vanished: Duration }

// A stretch of one row whose first and last characters went blank at `from`, and came back at
// `until`.
pub data Flicker { text: Text, place: Place, from: Duration, until: Duration }

// A visible character, and since when its cell has shown it, whichever writes drew it there.
data Sighting { glyph: Glyph, since: Duration }

// What a person remembers of a cell. If it has gone blank, that's what it had and when that went.
type Memory = nothing | showing(Sighting) | blanked(Glyph, Duration)

pub type Watcher {
  limit: Duration,
  // What the last frame showed, by line and column, from `first_line` down. The lines above that
  // are in the scrollback, where nothing changes.
  seen: Deque<List<Memory>> = Deque(),
  first_line: Size = 0,
  // The visible characters that have been written since the last frame.
  drawn: List<(Place, Glyph)> = [],
  // The first loss of each write, by its number.
  losses: Map<Size, Vanished> = Map(),
  pub readonly flickers: List<Flicker> = [],
}

pub fn Watcher.new(limit: Duration) -> Watcher { Watcher { limit } }

// Notes what the screen's latest write drew, since it may be gone by the end of the frame.
pub fn Watcher.see_write(edit self, screen: Screen, first_line: Size) {
  for line in first_line..=screen.cursor_line() {
    for column in 0..screen.lines[line].cells.size {
      glyph = screen.lines[line].visible_glyph(column) else continue
      if glyph.write == screen.writes.size - 1 { @drawn.push((Place { line, column }, glyph)) }
    }
  }
}

pub fn Watcher.see_frame(edit self, time: Duration, screen: Screen) {
  while @first_line + @seen.size < screen.lines.size { @seen.push_back([]) }

  // A character that was only drawn again has the age of the one before it, which is judged below.
  for (place, glyph) in replace(edit @drawn, []) {
    was_there = @seen[place.line - @first_line].get(place.column) is some(:showing(before))
      and before.glyph.reads_as(glyph)

    if not was_there and not holds(screen.lines[place.line], place.column, glyph) {
      @lose(screen, place, Sighting { glyph, since: time }, time)
    }
  }

  for line in @first_line..screen.lines.size { @see_line(time, screen, line) }
  while @first_line < screen.scrollback_size() {
    _ = @seen.pop_front()
    @first_line += 1
  }
}

fn Watcher.see_line(edit self, time: Duration, screen: Screen, line: Size) {
  row = screen.lines[line]
  var seen = replace(edit @seen[line - @first_line], [])
  seen.grow_to(row.cells.size, :nothing)

  // The first and last columns that have just come back, by when they went blank.
  var returns = Map<Duration, (Size, Size)>()
  for column, edit memory in seen {
    if memory is :showing(before) {
      if not holds(row, column, before.glyph) {
        @lose(screen, Place { line, column }, before, time)
        memory = :blanked(before.glyph, time)
      } else if row.visible_glyph(column) is none {
        // A space that has lost its highlight didn't leave, but there's no more of it to follow.
        memory = :nothing
      }
    }

    glyph = row.visible_glyph(column) else {
      // The second half of a wide character isn't a gap.
      if row.visible_glyph(row.first_column(column)) is not none { memory = :nothing }
      continue
    }

    if memory is :blanked(before, went) and time - went < @limit and glyph.reads_as(before) {
      returns.get_or_insert(went, (column, column)).1 = column
    }

    since = if memory is :showing(before) { before.since } else { time }
    memory = :showing(Sighting { glyph, since })
  }

  @seen[line - @first_line] = seen
  for from, (first, last) in returns {
    place = Place { line, column: first }
    @flickers.push(Flicker { text: row.text(first, last + 1), place, from, until: time })
  }
}

fn holds(row: Line, column: Size, glyph: Glyph) -> Bool {
  row.glyph(column) is some(current) and current.reads_as(glyph)
}

fn Watcher.lose(edit self, screen: Screen, place: Place, sighting: Sighting, time: Duration) {
  number = sighting.glyph.write
  if time - sighting.since < @limit and not @losses.has(number) {
    write = screen.writes[number]
    @losses[number] = Vanished { write, place, appeared: sighting.since, vanished: time }
  }
}

pub fn Watcher.vanished(self) -> List<Vanished> {
  @losses.values().sorted_by(loss => loss.write.number)
}
