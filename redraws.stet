// Finding where a frame has drawn a removed character again. That's on its own line, or as far
// above the end of the output as it was.

part of trails

// A removed character that's being looked for. `origin` is where it was seen or written, and only
// the writes from `first_write` on can have drawn it again.
data Sought { glyph: read Glyph, origin: Place, course: Course, first_write: Size }

fn Sought.is_redrawn(self, screen: Screen, place: Place) -> Bool {
  is_redrawn(screen, @glyph, place, @first_write)
}

// Returns where a character that the last frame showed has been drawn again. Its distance from the
// end is the one that it had either in that frame or when it was removed.
fn Trails.redraws_of_sighting(
  self,
  frame: FrameLog,
  screen: Screen,
  place: Place,
  sighting: Sighting,
) -> List<Place> {
  spec below = shifted(place, frame.start.output_end, screen.output_end)
  claim if not frame.slid_in_frame(below.line)
      and is_redrawn(screen, sighting.glyph, below, frame.start.next_write) {
    result.has(below)
  }

  course = @course(place, sighting.glyph, sighting.course)
  sought = Sought {
    glyph: sighting.glyph,
    origin: place,
    course,
    first_write: frame.start.next_write,
  }

  removed_at = course.removed?.output_end else frame.start.output_end
  var places = List<Place>()
  for end in [screen.output_end, frame.start.output_end, removed_at] {
    @add_redraws(edit places, frame, screen, sought, shifted(place, end, screen.output_end).line)
  }

  places
}

// Returns a sighting's redraws, but for any in the place that it was seen in.
pub fn Trails.redraws_elsewhere(
  self,
  frame: FrameLog,
  screen: Screen,
  place: Place,
  sighting: Sighting,
) -> List<Place> {
  if not frame.any_row_ever_slides and screen.output_end == frame.start.output_end { return [] }

  var places = @redraws_of_sighting(frame, screen, place, sighting)
  places.retain(target => target != place)
  places
}

// Returns where a character that this frame wrote has been drawn again since it was removed. No
// frame showed it, so it counts as having been at each distance from the end that it passed.
fn Trails.redraws_of_drawing(
  self,
  frame: FrameLog,
  screen: Screen,
  drawing: Drawing,
) -> List<Place> {
  Drawing { place, glyph, .. } = drawing
  course = @course(place, glyph, drawing.course)
  removed = course.removed else panic("it has been removed")
  sought = Sought { glyph, origin: place, course, first_write: removed.next_write }
  var places = List<Place>()
  @add_redraws(edit places, frame, screen, sought, place.line)
  for end in drawing.output_end..=removed.output_end {
    @add_redraws(edit places, frame, screen, sought, shifted(place, end, screen.output_end).line)
  }

  places
}

// Adds to a list where on one line a character has been drawn again, in its first column or in the
// one that it slid to. What was drawn there may have slid on.
fn Trails.add_redraws(
  self,
  edit places: List<Place>,
  frame: FrameLog,
  screen: Screen,
  sought: Sought,
  line: Size,
) {
  spec first = Place { line, column: sought.origin.column }
  claim every known in old places { places.has(known) }
  claim if not frame.slid_in_frame(line) and sought.is_redrawn(screen, first) { places.has(first) }

  Sought { origin, course, first_write, .. } = sought
  slid_in_frame = frame.slid_in_frame(line)
  if slid_in_frame
      and line == origin.line
      and course.back_in is some(column)
      and sought.is_redrawn(screen, Place { line, column }) {
    places.push_unique(Place { line, column })
    return
  }

  targets = [Place { line, column: origin.column }, Place { line, column: course.column }]
  for target in targets {
    if not slid_in_frame and sought.is_redrawn(screen, target) { places.push_unique(target) }

    endings = @endings.get(target) else continue
    for Ending { column, repeated_on }, write in endings {
      // A repeat stands for just one character of its own line, but a status can move down onto it.
      if repeated_on == origin.line or write < first_write { continue }

      end = Place { line, column }
      if sought.is_redrawn(screen, end) { places.push_unique(end) }
    }
  }

  if not slid_in_frame or places.any(place => place.line == line) { return }

  for target in targets {
    if @spare_copy(screen, sought, target) is some(spare) { places.push_unique(spare) }
  }
}

// Returns a copy of a removed character that has been drawn since and has slid into a place, if it
// stands for no other character of the same line. If it does, that other one may have a copy to
// spare in its own first column, as when a row is put back as it was.
//
// Say that the last frame showed "hello". This one deletes the first "l", and then writes "hello":
//
//   column          0 1 2 3 4
//   last frame      h e l l o
//   after deleting  h e l o
//   after writing   h e l l o
//
// The search for the deleted "l" begins in column 2. The letter there is a repeat of the second
// "l", which had slid into that cell, so it's taken. The loop goes on to column 3, where the second
// "l" came from. That letter is new, and the "l" that began there isn't missing, so it's the spare
// one.
fn Trails.spare_copy(self, screen: Screen, sought: Sought, target: Place) -> Place? {
  Sought { glyph, first_write, .. } = sought
  own_line = sought.origin.line
  var place = target, tried = Set<Place>(), last_new: Place? = none
  while not tried.has(place) {
    Occupant { origin, last_write } = try @occupants.get(place)
    if last_write < first_write or not sought.is_redrawn(screen, place) { return none }

    if origin.write >= first_write {
      // A new copy is spare, unless a letter that began in its column needs it.
      other = @missing.get((Place { line: own_line, column: origin.place.column }, glyph.char))
      if not (other is some(write) and write < first_write) { return place }
      last_new = place
    } else if place.line != own_line {
      // It repeats a character of another line, and a status can move down onto that.
      return place
    }

    tried.add(place)
    place = origin.place
  }

  // Two copies came from one column, so a new one is spare.
  last_new
}

// Whether a frame drew a visible character that wasn't a repeat, and then took it from its cell.
pub fn Trails.has_left_its_cell(self, frame: FrameLog, screen: Screen, drawing: Drawing) -> Bool {
  Drawing { place, glyph, course, .. } = drawing
  if course.removed is none or not glyph.is_visible() or @is_repeat(drawing) { return false }

  removed = @course(place, glyph, course).removed else panic("it has been removed")
  frame.slid_in_frame(place.line)
    or not has_same_letter(screen.lines[place.line], place.column, glyph, removed.next_write)
}

// Whether such a character has been drawn again, or was itself a redraw of one that the last frame
// showed.
pub fn Trails.has_other_copy(self, frame: FrameLog, screen: Screen, drawing: Drawing) -> Bool {
  Drawing { place, glyph, course, .. } = drawing
  if @has_removed(frame, screen, glyph, place, place.line, (_, _) => true) { return true }
  if not @redraws_of_drawing(frame, screen, drawing).is_empty() { return true }

  removed = @course(place, glyph, course).removed else panic("it has been removed")
  for end in drawing.output_end..=min(removed.output_end, place.line + frame.start.output_end) {
    // It's new text if it was printed below a copy that was left standing.
    above = shifted(place, end, frame.start.output_end)
    if @has_removed(frame, screen, glyph, above, place.line, (origin, before) => {
      before.course.removed is some(made_way)
        and (made_way.next_write <= glyph.write
          or not @redraws_elsewhere(frame, screen, origin, before).is_empty())
    }) {
      return true
    }
  }

  false
}

// Whether this frame has removed a character that reads as one on a given line and passes a test,
// which the last frame showed in a place or which slid there. One that a repeat has brought back to
// that line doesn't count.
fn Trails.has_removed(
  self,
  frame: FrameLog,
  screen: Screen,
  glyph: Glyph,
  place: Place,
  line: Size,
  is_wanted: fn(Place, Sighting) -> Bool,
) -> Bool {
  seen = frame.seen.get(place.line - frame.first_line) else return false
  (first, end) = if screen.lines[place.line].has_ever_slid {
    (0, seen.size)
  } else {
    (place.column, place.column + 1)
  }

  for column in first..min(end, seen.size) {
    :showing(sighting) = seen[column] else continue
    if sighting.course.removed is none or not sighting.glyph.reads_as(glyph) { continue }

    origin = Place { line: place.line, column }
    course = @course(origin, sighting.glyph, sighting.course)
    if (column == place.column or course.column == place.column)
        and (course.back_in is none or place.line != line)
        and is_wanted(origin, Sighting { ..sighting, course }) {
      return true
    }
  }

  false
}

// Returns the place that's as far above a new end of the output as another was above the old one.
pub fn shifted(place: Place, old_end: Size, new_end: Size) -> Place {
  Place { line: place.line + new_end - old_end, column: place.column }
}

pub fn is_redrawn(screen: Screen, glyph: Glyph, place: Place, first_write: Size) -> Bool {
  screen.lines[place.line].glyph(place.column) is some(current)
    and current.write >= first_write
    and current.reads_as(glyph)
}

// Whether a cell has a character's letter, either still standing or drawn again. Older text that
// slid in doesn't count, even if it's the same letter.
fn has_same_letter(row: Line, column: Size, glyph: Glyph, first_write: Size) -> Bool {
  row.glyph(column) is some(current)
    and current.reads_as(glyph)
    and (not row.has_ever_slid or current.write >= first_write)
}

// Like `has_same_letter`, but if the row slid in this frame, the letter has to be a redraw of this
// character and not of another.
pub fn Trails.has_same_character(
  self,
  frame: FrameLog,
  screen: Screen,
  place: Place,
  sighting: Sighting,
) -> Bool {
  has_same_letter(screen.lines[place.line], place.column, sighting.glyph, frame.start.next_write)
    and (not frame.slid_in_frame(place.line)
      or @redraws_of_sighting(frame, screen, place, sighting).has(place))
}

// Like `has_same_character`, but a bar that's wiped doesn't count. Flickers go by this one, and
// losses by the other.
pub fn Trails.shows_same_character(
  self,
  frame: FrameLog,
  screen: Screen,
  place: Place,
  sighting: Sighting,
) -> Bool {
  @has_same_character(frame, screen, place, sighting)
    and not is_wiped(screen, place, sighting.glyph)
}

// A bar has no other text, so it goes blank when it loses its color.
pub fn is_wiped(screen: Screen, place: Place, glyph: Glyph) -> Bool {
  glyph.is_of_bar and screen.lines[place.line].visible_glyph(place.column) is none
}
