// Watches each cell from frame to frame as a person would, to find text that was gone too soon,
// and text that flickered.

import ./inspector { Recording }
import ./line { Glyph, Line, Place }
import ./screen { Screen, Write }

// A write of which some part was overwritten or erased too soon to be read. `place` is that of the
// first such character, and the times are equal if it never lasted to the end of a frame.
pub data Vanished { write: Write, place: Place, appeared: Duration, vanished: Duration }

// A stretch of one row whose first and last characters went blank at `from`, and came back at
// `until`.
pub data Flicker { text: Text, place: Place, from: Duration, until: Duration }

// A visible character, and since when its cell has shown it, whichever writes drew it there.
data Sighting { glyph: Glyph, since: Duration }

// What a person remembers of a cell. If it has gone blank, that's what it had and when that went.
type Memory = nothing | showing(Sighting) | blanked(Glyph, Duration)

pub type Watcher {
  pub readonly limit: Duration,
  // The recording that's being watched, and the time of its last frame so far.
  pub readonly source: ProofOnly<Recording>,
  last_frame: ProofOnly<Duration> = proof_only(-1s),
  // What the last frame showed, by line and column, from `first_line` down. The lines above that
  // are in the scrollback, where nothing changes.
  seen: Deque<List<Memory>> = Deque(),
  first_line: Size = 0,
  // The visible characters that have been written since the last frame.
  drawn: List<(Place, Glyph)> = [],
  // The first loss of each write, by its number.
  losses: Map<Size, Vanished> = Map(),
  pub readonly flickers: List<Flicker> = [],
}
  claim every _, loss in @losses {
    @source.really_vanished(loss) and loss.vanished - loss.appeared < @limit
  }
  claim every flicker in @flickers {
    @source.really_flickered(flicker.place, flicker.from, flicker.until)
      and flicker.until - flicker.from < @limit
  }

  claim every method { identical(@source, old @source) and @limit == old @limit }

pub fn Watcher.new(limit: Duration, source: ProofOnly<Recording>) -> Watcher {
  Watcher { limit, source }
}

// Notes what the screen's latest write drew, since it may be gone by the end of the frame.
pub fn Watcher.see_write(edit self, screen: Screen, first_line: Size, step: ProofOnly<Size>) {
  proved require step < @source.steps.size and @source.screen_after(step + 1) == screen
  proved require @is_ready_for(@source.steps[step].time)
  claim @is_ready_for(@source.steps[step].time) and @end_line() == (old self).end_line()

  for line in first_line..=screen.cursor_line() {
    for column in 0..screen.lines[line].cells.size {
      glyph = screen.lines[line].visible_glyph(column) else continue
      if glyph.write == screen.writes.size - 1 { @drawn.push((Place { line, column }, glyph)) }
    }
  }
}

pub fn Watcher.see_frame(edit self, time: Duration, screen: Screen) {
  proved require @source.seen_at(time) == screen and @is_ready_for(time)
  proved require @end_line() <= screen.lines.size
  claim @end_line() <= screen.lines.size
  claim @last_frame == time and @drawn.is_empty() and @remembers(0, @seen.size, time)

  while @first_line + @seen.size < screen.lines.size { @seen.push_back([]) }

  // A character that was only drawn again has the age of the one before it, which is judged below.
  for (place, glyph) in replace(edit @drawn, []) {
    was_there = @seen[place.line - @first_line].get(place.column) is some(:showing(before))
      and before.glyph.reads_as(glyph)

    if not was_there and not holds(screen.lines[place.line], place.column, glyph) {
      @lose(screen, place, Sighting { glyph, since: time }, time)
    }
  }

  for line in @first_line..screen.lines.size {
    invariant @remembers(0, line - @first_line, time)
    invariant @remembers(line - @first_line, @seen.size, @last_frame)

    @see_line(time, screen, line)
  }

  @last_frame = proof_only(time)
  while @first_line < screen.scrollback_size() {
    _ = @seen.pop_front()
    @first_line += 1
  }
}

fn Watcher.see_line(edit self, time: Duration, screen: Screen, line: Size) {
  proved require @source.seen_at(time) == screen and @last_frame < time
  proved require @first_line <= line < @end_line()
    and @remembers(line - @first_line, line - @first_line + 1, @last_frame)
  claim @seen.size == old @seen.size
    and @remembers(line - @first_line, line - @first_line + 1, time)
  claim every index in 0..@seen.size {
    index == line - @first_line or identical(@seen[index], (old @seen)[index])
  }

  row = screen.lines[line]
  var seen = replace(edit @seen[line - @first_line], [])
  seen.grow_to(row.cells.size, :nothing)

  // The first and last columns that have just come back, by when they went blank.
  var comebacks = Map<Duration, (Size, Size)>()
  for column, edit memory in seen {
    invariant every other, known in seen {
      is_true(
        known,
        @source,
        Place { line, column: other },
        if other < column { time } else { @last_frame },
      )
    }

    invariant every went, span in comebacks {
      time - went < @limit and @source.really_flickered(Place { line, column: span.0 }, went, time)
    }

    if memory is :showing(before) and not keeps(row, column, before.glyph) {
      if not holds(row, column, before.glyph) {
        @lose(screen, Place { line, column }, before, time)
      }

      memory = :blanked(before.glyph, time)
    }

    glyph = row.visible_glyph(column) else {
      match memory {
        // A space that has lost its highlight didn't leave, but there's no more of it to follow.
        :showing(_) => memory = :nothing
        // The second half of a wide character isn't a gap.
        :blanked(_, _) => if row.visible_glyph(row.first_column(column)) is not none {
          memory = :nothing
        }
        :nothing => {}
      }

      continue
    }

    if memory is :blanked(before, went) and time - went < @limit and glyph.reads_as(before) {
      comebacks.get_or_insert(went, (column, column)).1 = column
    }

    since = if memory is :showing(before) { before.since } else { time }
    memory = :showing(Sighting { glyph, since })
  }

  @seen[line - @first_line] = seen
  for from, (first, last) in comebacks {
    place = Place { line, column: first }
    @flickers.push(Flicker { text: row.text(first, last + 1), place, from, until: time })
  }
}

fn holds(row: Line, column: Size, glyph: Glyph) -> Bool {
  row.glyph(column) is some(current) and current.reads_as(glyph)
}

// Like `holds`, but for flickers. A bar has no other text, so it goes blank when it loses its
// color.
fn keeps(row: Line, column: Size, glyph: Glyph) -> Bool {
  holds(row, column, glyph) and not (glyph.is_of_bar and row.visible_glyph(column) is none)
}

fn Watcher.lose(edit self, screen: Screen, place: Place, sighting: Sighting, time: Duration) {
  proved require @source.lacked(place, sighting.glyph, time)
  proved require if sighting.since == time {
    @source.drew(place, sighting.glyph, time)
  } else {
    sighting.since <= @last_frame < time and @source.showed(place, sighting.glyph, @last_frame)
  }

  number = sighting.glyph.write
  if time - sighting.since < @limit and not @losses.has(number) {
    write = screen.writes[number]
    @losses[number] = Vanished { write, place, appeared: sighting.since, vanished: time }
  }
}

pub fn Watcher.vanished(self) -> List<Vanished> {
  claim every loss in result {
    @source.really_vanished(loss) and loss.vanished - loss.appeared < @limit
  }

  @losses.values().sorted_by(loss => loss.write.number)
}

// The claims above are written in terms of these definitions.

pub spec fn Watcher.end_line(self) -> Int { @first_line + @seen.size }

// Whether all that it remembers is from an earlier frame, and all that was drawn is from this one.
pub spec fn Watcher.is_ready_for(self, time: Duration) -> Bool {
  @last_frame < time
    and @remembers(0, @seen.size, @last_frame)
    and every entry in @drawn { @source.drew(entry.0, entry.1, time) }
}

spec fn Watcher.remembers(self, start: Int, end: Int, time: Duration) -> Bool {
  every index in max(start, 0)..min(end, @seen.size) {
    Size.of(@first_line + index) is some(line) and is_true_row(@seen[index], @source, line, time)
  }
}

spec fn is_true_row(row: [Memory], source: Recording, line: Size, time: Duration) -> Bool {
  opaque
  every column, memory in row { is_true(memory, source, Place { line, column }, time) }
}

spec fn is_true(memory: Memory, source: Recording, place: Place, time: Duration) -> Bool {
  match memory {
    :nothing => true
    :showing(sighting) => sighting.since <= time and source.showed(place, sighting.glyph, time)
    :blanked(glyph, went) => went <= time and source.went_blank(place, glyph, went)
  }
}
