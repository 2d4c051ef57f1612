// The blank cells in which a status may come back. They go by their distance above the end of the
// output, so they move down as a log grows.

import ./line { Glyph }

// What a cell had, and when that went. `has_left` is false if the character was still on its own
// line then, as it is when a log line happens to have the same letter in that column.
pub data Gap { glyph: Glyph, went: Duration, has_left: Bool }

pub type Gaps { rows: List<List<Gap?>> = [] }

pub fn Gaps.new() -> Gaps { Gaps {} }

pub spec fn Gaps.get(self, distance: Int, column: Size) -> Gap? {
  try (try @rows.get(distance)).get(column)
}

pub fn Gaps.open(edit self, distance: Size, column: Size, take gap: Gap) {
  claim every other: Int {
    every at: Size {
      @get(other, at)
        == if other == distance and at == column { old gap } else { (old self).get(other, at) }
    }
  }

  @rows.grow_to(distance + 1, [])
  @rows[distance].grow_to(column + 1, none)
  @rows[distance][column] = gap
}

// Returns the gap that a cell had, now that something can be seen in it.
pub fn Gaps.close(edit self, distance: Int, column: Size) -> Gap? {
  claim result == (old self).get(distance, column)
  claim every other: Int {
    every at: Size {
      @get(other, at)
        == if other == distance and at == column { none } else { (old self).get(other, at) }
    }
  }

  edit row = try @rows.get(distance)
  edit cell = try row.get(column)
  cell.take()
}
