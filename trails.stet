// Tells apart the copies of a letter on the rows that slide in a frame, where a column can't.
// A letter that's drawn in the cell that it was taken from is a repeat. It isn't new text, but the
// same character, which goes wherever the repeat goes.

part of watcher

// The character that a repeat stands for, and whether it was written straight over it.
data Repeat { original: Origin, is_over_itself: Bool }

// The character that a cell ends the frame with, and the last write that drew it. That leaves out
// writes that only put text over itself.
data Occupant { origin: Origin, last_write: Size }

type Trails {
  repeats: Map<Origin, Repeat> = Map(),
  // What has become of the characters that were repeated.
  courses: Map<Origin, Course> = Map(),
  // The writes that drew something visible that wasn't a repeat.
  adding_writes: Set<Size> = Set(),
  // The first write to have lost a letter that no repeat brought back, by where that began.
  missing: Map<(Place, Char), Size> = Map(),
  // The cells that have been drawn in, wherever they've slid to.
  occupants: Map<Place, Occupant> = Map(),
}

fn Trails.join(edit self, frame: FrameLog) {
  @find_repeats(frame)
  @find_missing(frame)
  @find_occupants(frame)
}

// A repeat stands for the last character of its letter that was taken from its cell.
fn Trails.find_repeats(edit self, frame: FrameLog) {
  var vacated = Map<(Place, Char), List<Removal>>(), next = 0
  for drawing in frame.drawn {
    Drawing { place, glyph, course, .. } = drawing
    if not frame.slid_in_frame(place.line) { continue }

    while frame.removals.get(next) is some(removal) and removal.removed.next_write <= glyph.write {
      cell = Place { line: removal.origin.place.line, column: removal.column }
      if frame.slid_in_frame(cell.line) {
        vacated.get_or_insert((cell, removal.glyph.char), []).push(removal)
      }

      next += 1
    }

    if edit vacated.get((place, glyph.char)) is some(waiting)
        and waiting.last() is some(last)
        and is_same_letter(last.glyph, glyph)
        and waiting.pop() is some(removal) {
      original = @original(removal.origin)
      is_over_itself = removal.by_write == glyph.write
      @repeats[drawing.origin()] = Repeat { original, is_over_itself }
      @courses[original] = if course.removed is none {
        Course { column: place.column, removed: removal.removed, back_in: course.column }
      } else {
        course
      }
    } else if glyph.is_visible() {
      @adding_writes.add(glyph.write)
    }
  }
}

// Either one may still be waiting for an accent, which can come in a later write.
fn is_same_letter(a: Glyph, b: Glyph) -> Bool { a.reads_as(b) or b.reads_as(a) }

fn Trails.find_missing(edit self, frame: FrameLog) {
  for Removal { origin, glyph, .. } in frame.removals {
    if @repeats.has(origin) or @courses.get(origin)?.back_in is not none { continue }

    edit first = @missing.get_or_insert((origin.place, glyph.char), origin.write)
    first = min(first, origin.write)
  }
}

fn Trails.find_occupants(edit self, frame: FrameLog) {
  var last_writes = Map<Origin, Size>()
  for drawing in frame.drawn {
    Drawing { place, glyph, course, .. } = drawing
    if not frame.slid_in_frame(place.line) { continue }

    origin = @original(drawing.origin())
    is_over_itself = @repeats.get(drawing.origin())?.is_over_itself == true
    if not is_over_itself or @adding_writes.has(glyph.write) { last_writes[origin] = glyph.write }
    if course.removed is none {
      cell = Place { line: place.line, column: course.column }
      @occupants[cell] = Occupant { origin, last_write: last_writes.get(origin) else origin.write }
    }
  }
}

fn Trails.original(self, origin: Origin) -> Origin { @repeats.get(origin)?.original else origin }

fn Trails.is_repeat(self, drawing: Drawing) -> Bool { @repeats.has(drawing.origin()) }

// Whether a drawing repeats text that had slid, in a write that adds nothing.
fn Trails.is_echo(self, drawing: Drawing) -> Bool {
  @original(drawing.origin()).place != drawing.place and not @adding_writes.has(drawing.glyph.write)
}

// Returns what has become of a character and its repeats, given its own course.
fn Trails.course(self, place: Place, glyph: Glyph, own: Course) -> Course {
  @courses.get(@original(Origin { place, write: glyph.write })) else own
}

// Returns a copy of a removed character that has been drawn since and has slid into a place, if it
// stands for no other character of the same line. If it does, that other one may have a copy to
// spare in its own first column, as when a row is put back as it was.
fn Trails.spare_copy(
  self,
  screen: Screen,
  glyph: Glyph,
  own_line: Size,
  target: Place,
  first_write: Size,
) -> Place? {
  var place = target, tried = Set<Place>(), last_new: Place? = none
  while not tried.has(place) {
    Occupant { origin, last_write } = try @occupants.get(place)
    if last_write < first_write or not is_redrawn(screen, glyph, place, first_write) { return none }

    if origin.write >= first_write {
      other = @missing.get((Place { line: own_line, column: origin.place.column }, glyph.char))
      if not (other is some(write) and write < first_write) { return place }
      last_new = place
    } else if place.line != own_line {
      return place
    }

    tried.add(place)
    place = origin.place
  }

  // Two copies came from one column, so a new one is spare.
  last_new
}

// This keeps the memory for the next frame.
fn Trails.clear(edit self) {
  @repeats.clear()
  @courses.clear()
  @adding_writes.clear()
  @missing.clear()
  @occupants.clear()
}
