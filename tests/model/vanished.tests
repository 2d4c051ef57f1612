// The model of `vanished`.

import inspector { Place }
import ./terminal { Model }
import ./tracking { has_dropped, places_of }

// Returns the first of the frames that have shown a character without a break, up to a given one.
fn shown_since(frames: [Model], last: Int, place: Place) -> Int {
  if last == 0 { return 0 }

  sources = frames[last - 1].visible_inks()
    .filter(ink => places_of(frames[last], frames[last - 1], ink).has(place))

  sources.map(ink => shown_since(frames, last - 1, ink.place)).min() else last
}

// A write is lost in the first frame that lacks one of its characters, if that character had been
// on show for less than the limit and no later write had taken it over.
// Each loss is a write's number, a place, and the frames in which the character appeared and went.
pub fn expected_losses(frames: [Model], limit: Int) -> List<(Int, Place, Int, Int)> {
  var losses = List<(Int, Place, Int, Int)>()
  for index, model in frames {
    previous = frames.get(index - 1) else Model { columns: model.columns, rows: model.rows }
    for (ink, end) in model.drawn {
      if has_dropped(model, previous, ink, end) {
        losses.push((ink.write, ink.place, index, index))
      }
    }

    for ink in previous.visible_inks() {
      if places_of(model, previous, ink).is_empty() {
        losses.push((ink.write, ink.place, shown_since(frames, index - 1, ink.place), index))
      }
    }
  }

  losses.retain(loss => loss.3 - loss.2 < limit)
  losses.sort_by(loss => loss.0)
  losses.dedup_by(loss => loss.0)
  losses
}
