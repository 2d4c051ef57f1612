// Follows leftovers from frame to frame, since most are covered up again before a program ends.

import ./line { Place }
import ./screen { Leftover, Screen }

// A leftover, and when it stood. `until` is none if it was still there when the recording ended.
pub data StaleTail { leftover: Leftover, from: Duration, until: Duration? }

pub type TailLog {
  pub readonly at_least: Duration,
  pub readonly tails: List<StaleTail> = [],
  // The index of each tail that's on the screen, by where it ends. Later writes often cover more of
  // a tail's front, which doesn't make it a new one.
  standing: Map<Place, Size> = Map(),
  // The lines before this one were in the scrollback at the last frame, so they can't have changed.
  pub readonly first_line: Size = 0,
}
  claim are_standing(@standing, @tails)

spec fn are_standing(indexes: Map<Place, Size>, tails: [StaleTail]) -> Bool {
  every end, index in indexes {
    index < tails.size and tails[index].until is none and ends_at(tails[index].leftover, end)
  }
}

spec fn ends_at(leftover: Leftover, end: Place) -> Bool {
  leftover.place.line == end.line and leftover.end_column == end.column
}

// Whether a tail that stood at a moment is on a cell's line, and goes on as far as that cell.
pub spec fn reaches(tails: [StaleTail], line: Int, column: Int, moment: Duration) -> Bool {
  any tail in tails {
    tail.leftover.place.line == line
      and column < tail.leftover.end_column
      and tail.from <= moment
      and (if tail.until is some(until) { moment < until })
  }
}

// A frame can only add leftovers of its screen, put one in place of a young tail, or end a tail.
spec fn follows(
  before: [StaleTail],
  after: [StaleTail],
  time: Duration,
  screen: Screen,
  at_least: Duration,
) -> Bool {
  before.size <= after.size and every index, tail in after {
    if before.get(index) is some(earlier) {
      tail.from == earlier.from
        and tail.leftover.place.line == earlier.leftover.place.line
        and tail.leftover.end_column == earlier.leftover.end_column
        and (tail.until == earlier.until or (earlier.until is none and tail.until == time))
        and (tail.leftover == earlier.leftover
          or (time - tail.from < at_least and screen.is_leftover(tail.leftover)))
    } else {
      tail.from == time and tail.until is none and screen.is_leftover(tail.leftover)
    }
  }
}

pub fn TailLog.new(at_least: Duration) -> TailLog { TailLog { at_least } }

pub fn TailLog.see_frame(edit self, time: Duration, screen: Screen) {
  claim @at_least == old @at_least and @first_line == screen.scrollback_size()
  claim follows(old @tails, @tails, time, screen, @at_least)
  claim every line in old @first_line..screen.lines.size {
    every column in 0..screen.columns {
      if screen.shows_stale(line, column) {
        any tail in @tails {
          tail.leftover.place.line == line
            and column < tail.leftover.end_column
            and tail.until is none
        }
      }
    }
  }

  var ended = replace(edit @standing, Map())
  leftovers = screen.leftovers_from(@first_line)

  // The index of each leftover's tail.
  spec var kept = List<Int>()
  for count, leftover in leftovers {
    invariant follows(old @tails, @tails, time, screen, @at_least)
    invariant are_standing(@standing, @tails) and are_standing(ended, @tails)
    invariant every _, index in ended { index < (old @tails).size and not kept.has(index) }
    invariant every _, index in @standing { kept.has(index) }
    invariant kept.size == count
    invariant every done, index in kept {
      0 <= index < @tails.size
        and @tails[index].until is none
        and @tails[index].leftover.place.line == leftovers[done].place.line
        and @tails[index].leftover.end_column == leftovers[done].end_column
    }

    end = Place { line: leftover.place.line, column: leftover.end_column }
    var index = @tails.size
    if ended.get(end) is some(known) and @tails[known].leftover.text.ends_with(leftover.text) {
      index = known
      _ = ended.swap_remove(end)

      // What was covered this soon is only a redraw in progress.
      if time - @tails[index].from < @at_least { @tails[index].leftover = leftover }
    } else {
      @tails.push(StaleTail { leftover, from: time, until: none })
    }

    spec kept += [index]
    if end.line >= screen.scrollback_size() { @standing[end] = index }
  }

  for _, index in ended {
    invariant follows(old @tails, @tails, time, screen, @at_least)
    invariant are_standing(@standing, @tails)
    invariant every done, other in kept {
      0 <= other < @tails.size
        and @tails[other].until is none
        and @tails[other].leftover.place.line == leftovers[done].place.line
        and @tails[other].leftover.end_column == leftovers[done].end_column
    }

    @tails[index].until = time
  }

  @first_line = screen.scrollback_size()
}

pub fn TailLog.report(self) -> List<StaleTail> {
  @tails.filter(tail => if tail.until is some(until) {
    until - tail.from >= @at_least
  } else {
    true
  })
}
