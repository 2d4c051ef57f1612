// Works out where each character went in a frame, from the frame's log and its last screen.
//
// On a row that slides, a column can't tell the copies of a letter apart. There, a letter that's
// drawn in the cell that it was taken from is a repeat. It isn't new text, but the same character,
// which goes wherever the repeat goes.

part redraws

import ./frame_log { Course, Drawing, FrameLog, Origin, Removal, Sighting }
import ./line { Glyph, Line, Place }
import ./screen { Screen }

// The character that a repeat stands for, and whether it was written straight over it.
data Repeat { original: Origin, is_over_itself: Bool }

// The character that a cell ends the frame with, and the last write that drew it. That leaves out
// writes that only put text over itself.
data Occupant { origin: Origin, last_write: Size }

// The column that a drawing ended in, and the line that it was drawn on if it was a repeat.
data Ending { column: Size, repeated_on: Size? }

// All of this is about the rows that slid in the frame, so it's empty if none did.
pub type Trails {
  repeats: Map<Origin, Repeat> = Map(),
  // What has become of the characters that were repeated.
  courses: Map<Origin, Course> = Map(),
  // The writes that drew something visible that wasn't a repeat.
  adding_writes: Set<Size> = Set(),
  // The first write to have lost a letter that no repeat brought back, by where that began.
  missing: Map<(Place, Char), Size> = Map(),
  // The cells that have been drawn in, wherever they've slid to.
  occupants: Map<Place, Occupant> = Map(),
  // For a place in which characters were drawn, where they ended, each with the last write that it
  // came from.
  endings: Map<Place, Map<Ending, Size>> = Map(),
}

pub fn Trails.new() -> Trails { Trails {} }

// Works out the trails of a frame that has just ended, in place of those of the one before.
pub fn Trails.trace(edit self, frame: FrameLog, screen: Screen) {
  @clear()
  if frame.lines_slid_in_frame.is_empty() { return }

  @find_repeats(frame)
  @find_missing(frame)
  @find_occupants(frame)
  @find_endings(frame, screen)
}

// A repeat stands for the last character of its letter that was taken from its cell.
fn Trails.find_repeats(edit self, frame: FrameLog) {
  var vacated = Map<(Place, Char), List<Removal>>(), next = 0
  for drawing in frame.drawn {
    Drawing { place, glyph, course, .. } = drawing
    if not frame.slid_in_frame(place.line) { continue }

    while frame.removals.get(next) is some(removal) and removal.removed.next_write <= glyph.write {
      cell = Place { line: removal.origin.place.line, column: removal.column }
      if frame.slid_in_frame(cell.line) {
        vacated.get_or_insert((cell, removal.glyph.char), []).push(removal)
      }

      next += 1
    }

    if edit vacated.get((place, glyph.char)) is some(waiting)
        and waiting.last() is some(last)
        and is_same_letter(last.glyph, glyph)
        and waiting.pop() is some(removal) {
      original = @original(removal.origin)
      is_over_itself = removal.by_write == glyph.write
      @repeats[drawing.origin()] = Repeat { original, is_over_itself }
      @courses[original] = if course.removed is none {
        Course { column: place.column, removed: removal.removed, back_in: course.column }
      } else {
        course
      }
    } else if glyph.is_visible() {
      @adding_writes.add(glyph.write)
    }
  }
}

// Either one may still be waiting for an accent, which can come in a later write.
fn is_same_letter(a: Glyph, b: Glyph) -> Bool { a.reads_as(b) or b.reads_as(a) }

fn Trails.find_missing(edit self, frame: FrameLog) {
  for Removal { origin, glyph, .. } in frame.removals {
    if @repeats.has(origin) or @courses.get(origin)?.back_in is not none { continue }

    edit first = @missing.get_or_insert((origin.place, glyph.char), origin.write)
    first = min(first, origin.write)
  }
}

fn Trails.find_occupants(edit self, frame: FrameLog) {
  var last_writes = Map<Origin, Size>()
  for drawing in frame.drawn {
    Drawing { place, glyph, course, .. } = drawing
    if not frame.slid_in_frame(place.line) { continue }

    origin = @original(drawing.origin())
    is_over_itself = @repeats.get(drawing.origin())?.is_over_itself == true
    if not is_over_itself or @adding_writes.has(glyph.write) { last_writes[origin] = glyph.write }
    if course.removed is none {
      cell = Place { line: place.line, column: course.column }
      @occupants[cell] = Occupant { origin, last_write: last_writes.get(origin) else origin.write }
    }
  }
}

// A character may slide, be drawn again and slide again, so the last come first.
fn Trails.find_endings(edit self, frame: FrameLog, screen: Screen) {
  for drawing in reverse frame.drawn {
    if not frame.slid_in_frame(drawing.place.line) or @is_echo(drawing) { continue }

    ends: List<Place> = if drawing.course.removed is none {
      [Place { line: drawing.place.line, column: drawing.course.column }]
    } else {
      @redraws_of_drawing(frame, screen, drawing)
    }

    repeated_on: Size? = if @is_repeat(drawing) { drawing.place.line } else { none }
    for Place { line, column } in ends {
      edit endings = @endings.get_or_insert(Place { line, column: drawing.place.column }, Map())
      _ = endings.get_or_insert(Ending { column, repeated_on }, drawing.glyph.write)
    }
  }
}

fn Trails.original(self, origin: Origin) -> Origin { @repeats.get(origin)?.original else origin }

fn Trails.is_repeat(self, drawing: Drawing) -> Bool { @repeats.has(drawing.origin()) }

// Whether a drawing repeats text that had slid, in a write that adds nothing.
fn Trails.is_echo(self, drawing: Drawing) -> Bool {
  @original(drawing.origin()).place != drawing.place and not @adding_writes.has(drawing.glyph.write)
}

// Returns what has become of a character and its repeats, given its own course.
fn Trails.course(self, place: Place, glyph: Glyph, own: Course) -> Course {
  @courses.get(@original(Origin { place, write: glyph.write })) else own
}

// This keeps the memory for the next frame.
fn Trails.clear(edit self) {
  @repeats.clear()
  @courses.clear()
  @adding_writes.clear()
  @missing.clear()
  @occupants.clear()
  @endings.clear()
}
