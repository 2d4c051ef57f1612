// The model of `flickers`.

import inspector { Flicker, Place }
import ./terminal { Ink, Model }
import ./tracking { other_places_of, places_of }

// Whether a person would still see a character in a place. A bar is only seen by its color.
fn Model.keeps(self, previous: Model, ink: Ink, place: Place) -> Bool {
  places_of(self, previous, ink).has(place) and not (ink.is_of_bar and @is_blank(place))
}

fn Model.has_moved(self, previous: Model, ink: Ink) -> Bool {
  other_places_of(self, previous, ink).any(place => @keeps(previous, ink, place))
}

fn Model.has_moved_to(self, previous: Model, place: Place) -> Bool {
  previous.visible_inks().any(ink => other_places_of(self, previous, ink).has(place))
}

// The frame in which a character went blank, and whether it had left its own line too.
data Gap { from: Int, has_left: Bool }

// Looks back from a visible character for a gap that it ends, either in its own cell or in the one
// that's as far above the end in each frame.
fn gap_before(frames: [Model], index: Int, ink: Ink, follows_end: Bool) -> Gap? {
  model = frames[index]
  var from = index, cell = ink.place
  loop {
    earlier = try frames.get(from - 1)
    if follows_end {
      if model.end - ink.place.line > earlier.end { return none }
      cell = earlier.follow(ink.place, model.end)
    }

    if not earlier.is_blank(cell) { break }
    from -= 1
  }

  before = try frames[from - 1].visible(cell)
  has_left = not frames[from].keeps(frames[from - 1], before, cell)
  has_gone = frames[from].removal(before) is not none
    and not frames[from].has_moved(frames[from - 1], before)
    and (has_left or (follows_end and frames[from].end > frames[from - 1].end))
  is_back = model.holds(Ink { ..before, place: ink.place })
    and not model.has_moved_to(frames[index - 1], ink.place)
    and (not follows_end or ink.write >= frames[index - 1].writes)

  if from < index and has_gone and is_back { Gap { from, has_left } } else { none }
}

pub fn expected_flickers(frames: [Model], limit: Int) -> List<Flicker> {
  var expected = List<Flicker>()
  for index, model in frames {
    // The characters that have just come back, by their line and the frame in which they went.
    var returns = Map<(Int, Int), List<(Ink, Gap)>>()
    for ink in model.visible_inks() {
      gaps = [false, true].filter_map(follows_end => gap_before(frames, index, ink, follows_end))
      if gaps.first_where(gap => index - gap.from < limit) is some(gap) {
        returns.get_or_insert((ink.place.line, gap.from), []).push((ink, gap))
      }
    }

    for (line, from), found in returns {
      if not found.any(((_, gap)) => gap.has_left) { continue }

      place = found[0].0.place
      text = model.text(line, place.column, found[found.size - 1].0.end())
      expected.push(Flicker { text, place, from: from * 1ms, until: index * 1ms })
    }
  }

  expected
}
