// Records what a frame does, step by step: what it draws, what it takes away and what it slides.
// It doesn't say whether any of that was the same text drawn again, which is left to `Trails`.

import ./line { Glyph, Line, Place, Slide }
import ./screen { Bounds, Screen }

// How far the output had got at some point, which may be in the middle of a frame.
pub data Progress { output_end: Size = 0, next_write: Size = 0 }

pub fn Progress.of(screen: Screen) -> Progress {
  Progress { output_end: screen.output_end, next_write: screen.writes.size }
}

// Where the frame that's being played has slid a character to, and when it erased it or wrote over
// it. If a repeat has then brought it back, `back_in` is the column in which that ends the frame.
pub data Course { column: Size, removed: Progress? = none, back_in: Size? = none }

// A visible character, and since when its place has shown it, whichever writes drew it there.
pub data Sighting { glyph: Glyph, since: Duration, course: Course }

// A character that no frame has shown yet, and where the output ended after its write.
pub data Drawing { place: Place, glyph: Glyph, output_end: Size, course: Course }

// What a person remembers of a cell. If it has gone blank, that's what it had and when that went.
pub type Memory = nothing | showing(Sighting) | blanked(Glyph, Duration)

// A character, by the place in which it was seen or written, and its write.
pub data Origin { place: Place, write: Size }

pub fn Drawing.origin(self) -> Origin { Origin { place: @place, write: @glyph.write } }

// A character, the column that it was taken from, when that was, and any write that did it.
pub data Removal { origin: Origin, glyph: Glyph, column: Size, removed: Progress, by_write: Size? }

pub type FrameLog {
  // If no row slides in the whole recording, some of the work can be left out.
  pub readonly any_row_ever_slides: Bool,
  // How far the output had got when the last frame ended.
  pub readonly start: Progress = Progress {},
  // What the last frame showed, by line and column, from `first_line` down. The lines above that
  // are in the scrollback, where nothing changes. The log only keeps each course up to date, and
  // the watcher writes the rest when a frame ends.
  pub seen: Deque<List<Memory>> = Deque(),
  pub readonly first_line: Size = 0,
  // The visible characters that this frame has written. If rows slide, it has plain spaces too,
  // since one can stand for a highlighted space.
  pub readonly drawn: List<Drawing> = [],
  // The indexes of those that haven't been removed, by their line.
  standing: Map<Size, List<Size>> = Map(),
  // If rows slide, the visible characters that this frame has removed, in order.
  pub readonly removals: List<Removal> = [],
  pub readonly lines_slid_in_frame: Set<Size> = Set(),
}

pub fn FrameLog.new(any_row_ever_slides: Bool) -> FrameLog { FrameLog { any_row_ever_slides } }

// Whether a line has slid in this frame, so that a column can't say which character a letter is.
// A row's `has_ever_slid` can't take its place: the rules for repeats only apply in such a frame.
pub fn FrameLog.slid_in_frame(self, line: Size) -> Bool { @lines_slid_in_frame.has(line) }

// Notes what the screen's latest write drew, since it may be gone by the end of the frame.
pub fn FrameLog.see_write(edit self, screen: Screen, touched: Bounds) {
  claim @adds_drawings_of(old self, screen)

  for line in touched.first_line..touched.end_line {
    edit standing = @standing.get_or_insert(line, [])
    for column in touched.first_column..min(touched.end_column, screen.lines[line].cells.size) {
      invariant @adds_drawings_of(old self, screen)

      glyph = screen.lines[line].glyph(column) else continue
      if glyph.write == screen.writes.size - 1 and (@any_row_ever_slides or glyph.is_visible()) {
        standing.push(@drawn.size)
        @drawn.push(Drawing {
          place: Place { line, column },
          glyph,
          output_end: screen.output_end,
          course: Course { column },
        })
      }
    }
  }
}

// Notes what a write or an erasure took away, given how far the output had got before it.
pub fn FrameLog.see_removals(edit self, screen: Screen, touched: Bounds, before: Progress) {
  @update_courses(screen, touched, before, column => column)
}

// Notes where the text in the cursor's row has just slid to, and what was deleted or pushed off.
pub fn FrameLog.see_slide(edit self, screen: Screen, slide: Slide) {
  line = screen.cursor_line()
  row = Bounds { first_line: line, end_line: line + 1, first_column: 0, end_column: screen.columns }
  cursor = screen.cursor.column
  @update_courses(screen, row, Progress.of(screen), column => slide.new_column(column, cursor))
  if slide.offset() != 0 { @lines_slid_in_frame.add(line) }
}

// Looks for each character that was standing before a step, in the column that the step took its
// cell to. If it isn't there, the step has removed it.
inline fn FrameLog.update_courses(
  edit self,
  screen: Screen,
  touched: Bounds,
  before: Progress,
  new_column: pure fn(Size) -> Size?,
) {
  claim @differs_only_in_courses(old self)

  for line in touched.first_line..touched.end_line {
    invariant @differs_only_in_courses(old self)

    row = screen.lines[line]
    if edit @seen.get(line - @first_line) is some(seen) {
      // A character that has slid is remembered in the column where it was seen.
      first = if row.has_ever_slid { 0 } else { touched.first_column }
      end = if row.has_ever_slid { seen.size } else { min(touched.end_column, seen.size) }
      for column in first..end {
        if edit seen[column] is :showing(sighting) and sighting.course.removed is none {
          is_standing = sighting.course.advance(row, sighting.glyph, before, new_column)
          if not is_standing and @any_row_ever_slides {
            add_removal(
              edit @removals,
              screen,
              Place { line, column },
              sighting.glyph,
              sighting.course,
            )
          }
        }
      }
    }

    edit standing = @standing.get(line) else continue
    standing.retain(index => {
      edit drawing = @drawn[index]
      is_standing = drawing.course.advance(row, drawing.glyph, before, new_column)
      if not is_standing and @any_row_ever_slides {
        add_removal(edit @removals, screen, drawing.place, drawing.glyph, drawing.course)
      }

      is_standing
    })
  }
}

// Takes a character through a step, and returns whether it's still standing.
fn Course.advance(
  edit self,
  row: Line,
  glyph: Glyph,
  before: Progress,
  new_column: pure fn(Size) -> Size?,
) -> Bool {
  if new_column(@column) is some(target) and has_same_write(row, target, glyph) {
    @column = target
    return true
  }

  @removed = before
  false
}

// Lists a character that the screen's latest step removed, if it was visible.
fn add_removal(
  edit removals: List<Removal>,
  screen: Screen,
  place: Place,
  glyph: Glyph,
  course: Course,
) {
  if course.removed is some(removed) and glyph.is_visible() {
    origin = Origin { place, write: glyph.write }
    by_write: Size? = if screen.writes.size > removed.next_write {
      removed.next_write
    } else {
      none
    }

    removals.push(Removal { origin, glyph, column: course.column, removed, by_write })
  }
}

// Whether a cell has the very character that was written, which has been neither erased nor written
// over.
pub fn has_same_write(row: Line, column: Size, glyph: Glyph) -> Bool {
  row.glyph(column)?.write == glyph.write
}

// Begins the frame that comes after a screen. The lists keep their memory for it.
pub fn FrameLog.begin_after(edit self, screen: Screen) {
  @drawn.clear()
  @standing.clear()
  @removals.clear()
  @lines_slid_in_frame.clear()
  @start = Progress.of(screen)
  while @first_line < screen.scrollback_size() {
    _ = @seen.pop_front()
    @first_line += 1
  }
}

// The claims above are written in terms of these definitions.

// Whether a log has an earlier one's drawings, and then only characters that a screen has.
spec fn FrameLog.adds_drawings_of(self, earlier: FrameLog, screen: Screen) -> Bool {
  earlier.drawn.size <= @drawn.size and every index, drawing in @drawn {
    if index < earlier.drawn.size {
      drawing == earlier.drawn[index]
    } else {
      screen.glyph_at(drawing.place.line, drawing.place.column) == drawing.glyph
    }
  }
}

spec fn FrameLog.differs_only_in_courses(self, earlier: FrameLog) -> Bool {
  @drawn.size == earlier.drawn.size
    and @seen.size == earlier.seen.size
    and (every index, drawing in @drawn {
      drawing.place == earlier.drawn[index].place and drawing.glyph == earlier.drawn[index].glyph
    })
    and every index in 0..@seen.size { remembers_the_same(@seen[index], earlier.seen[index]) }
}

spec fn remembers_the_same(row: [Memory], earlier: [Memory]) -> Bool {
  row.size == earlier.size and every column, memory in row {
    if memory is :showing(sighting) and earlier[column] is :showing(was) {
      sighting.glyph == was.glyph and sighting.since == was.since
    } else {
      memory == earlier[column]
    }
  }
}
