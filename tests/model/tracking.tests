// The model of where each character went in a frame, on which those of vanished text and flickers
// are built.

import inspector { Place }
import ./terminal { Ink, Model, Removal, Vacancy }

// Whether a character has been drawn in a place, since some number of writes had been finished.
fn Model.has_redrawn(self, ink: Ink, place: Place, writes: Int) -> Bool {
  @holds(Ink { ..ink, place }) and @cells[place].write >= writes
}

// Returns the column that a character of this frame or the last has slid to, or was removed from.
fn Model.last_column(self, ink: Ink) -> Size {
  @removal(ink)?.column else @find(ink)?.place.column else panic("it's standing or was removed")
}

// On a row that slid, a letter that's drawn in the cell that it was taken from is a repeat of it.
fn Model.repeated(self, ink: Ink) -> Vacancy? {
  if @slid.has(ink.place.line) { @filled.get(ink.id()) } else { none }
}

fn Model.original(self, ink: Ink) -> Ink {
  if @repeated(ink) is some(vacancy) { @original(vacancy.ink) } else { ink }
}

// Returns a character and then its repeats.
fn Model.copies(self, ink: Ink) -> List<Ink> {
  var copies: List<Ink> = [@original(ink)]
  for (later, _) in @drawn {
    if @repeated(later)?.ink == copies[copies.size - 1] { copies.push(later) }
  }

  copies
}

fn Model.last_removal(self, ink: Ink) -> Removal? {
  @copies(ink).filter_map(each => @removal(each)).last()
}

// Returns where a removed character's last repeat is, if that's still standing.
fn Model.back_in(self, ink: Ink) -> Place? {
  copies = @copies(ink)
  if copies.size > 1 { @find(copies[copies.size - 1])?.place } else { none }
}

fn Model.adds_text(self, write: Int) -> Bool {
  @drawn.any(
    ((ink, _)) => ink.write == write
      and ink.is_visible()
      and @slid.has(ink.place.line)
      and @repeated(ink) is none
  )
}

// Returns where a removed character has been drawn again, given the ends that the output had while
// it stood.
fn Model.redraws(self, ink: Ink, ends: [Int], writes: Int) -> List<Place> {
  lines = Set.of(([@end] + ends).map(end => @follow(ink.place, end).line))
  lines.keys().flat_map(line => @redraws_on(ink, line, writes))
}

// That's where its repeat is, or else in its first or last column, or wherever what was drawn in
// one of those has slid to.
fn Model.redraws_on(self, ink: Ink, line: Size, writes: Int) -> List<Place> {
  if @back_in(ink) is some(place) and place.line == line and @has_redrawn(ink, place, writes) {
    return [place]
  }

  last_column = @last_removal(ink)?.column else panic("it was removed")
  cells = Set.of([ink.place.column, last_column]).keys().map(column => Place { line, column })
  var places: List<Place> = if @slid.has(line) { [] } else { copy cells }
  for (later, _) in @drawn {
    if later.write < writes
        or not @slid.has(later.place.line)
        or not cells.has(Place { ..later.place, line }) {
      continue
    }

    // Only a status from another line can move onto a repeat, unless slid text was just redrawn.
    if @repeated(later) is none
        or (later.place.line != ink.place.line
          and (@original(later).place == later.place or @adds_text(later.write))) {
      places.extend(@endings[later.id()].filter(place => place.line == line))
    }
  }

  places.retain(place => @has_redrawn(ink, place, writes))
  if places.is_empty() and @slid.has(line) {
    places = cells.filter_map(cell => @spare_copy(ink, cell, writes, []))
  }

  Set.of(places).keys()
}

// Returns a copy that has been drawn since some number of writes, and stands for no other character
// of the same line. It's in a cell, or else in the first column of what that cell stands for.
fn Model.spare_copy(self, ink: Ink, cell: Place, writes: Int, tried: [Ink]) -> Place? {
  if tried.any(found => found.place == cell) {
    return tried.last_where(found => @original(found).write >= writes)?.place
  }

  if not @has_redrawn(ink, cell, writes) { return none }

  found = @cells[cell]
  copies = @copies(try @known.first_where(first => first.id() == found.id()))
  is_drawn_since = copies.any(
    each => each.write >= writes
      and (@repeated(each)?.by_write != each.write or @adds_text(each.write))
  )
  if not is_drawn_since { return none }

  original = copies[0]
  is_taken = if original.write < writes {
    cell.line == ink.place.line
  } else {
    @known.any(
      other => other.place == Place { ..original.place, line: ink.place.line }
        and other.letter == ink.letter
        and other.write < writes
        and other.is_visible()
        and @repeated(other) is none
        and @removal(other) is not none
        and @back_in(other) is none
    )
  }

  if is_taken { @spare_copy(ink, original.place, writes, tried + [found]) } else { cell }
}

// Returns where a character that was written in this frame is when the frame ends.
fn Model.last_places(self, ink: Ink, first_end: Int) -> List<Place> {
  if @removal(ink) is none { return [Place { ..ink.place, column: @last_column(ink) }] }

  removal = @last_removal(ink) else panic("it was removed")
  @redraws(ink, List.filled_by(removal.end - first_end + 1, n => first_end + n), removal.writes)
}

// Fills in a frame's `endings`. Where a character ends only depends on those that were
// written after it.
pub fn finished(frame: Model) -> Model {
  var model = frame
  for (ink, end) in frame.drawn.reversed() { model.endings[ink.id()] = model.last_places(ink, end) }
  model
}

// Returns where a character that the frame before showed is in this one.
pub fn places_of(model: Model, previous: Model, ink: Ink) -> List<Place> {
  removal =
    model.last_removal(ink) else return [Place { ..ink.place, column: model.last_column(ink) }]
  model.redraws(ink, [previous.end, removal.end], previous.writes)
}

pub fn other_places_of(model: Model, previous: Model, ink: Ink) -> List<Place> {
  places_of(model, previous, ink).filter(place => place != ink.place)
}

// Whether a frame drew a character that was new, and didn't have it any more when it ended.
pub fn has_dropped(model: Model, previous: Model, ink: Ink, first_end: Int) -> Bool {
  if model.removal(ink) is none or model.repeated(ink) is not none { return false }

  removal = model.last_removal(ink) else panic("it was removed")
  var places = List<Place>()
  for end in first_end..=removal.end { places.push(model.follow(ink.place, end)) }

  is_back = not model.endings[ink.id()].is_empty()
  is_repeat = previous.visible_inks().any(seen => {
    earlier = model.last_removal(seen) else return false
    if model.back_in(seen)?.line == ink.place.line { return false }

    has_made_way =
      earlier.writes <= ink.write or not other_places_of(model, previous, seen).is_empty()
    seen.text().starts_with(ink.text())
      and [seen.place, Place { ..seen.place, column: earlier.column }].any(
        place => place == ink.place
          or (has_made_way and places.has(model.follow(place, previous.end)))
      )
  })

  ink.is_visible() and not is_back and not is_repeat
}
