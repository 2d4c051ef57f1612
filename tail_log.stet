// Follows leftovers from frame to frame, since most are covered up again before a program ends.

import ./line { Place }
import ./screen { Leftover, Screen }

// A leftover, and when it stood. `until` is none if it was still there when the recording ended.
pub data StaleTail { leftover: Leftover, from: Duration, until: Duration? }

pub type TailLog {
  at_least: Duration,
  tails: List<StaleTail> = [],
  // The index of each tail that's on the screen, by where it ends. Later writes often cover more of
  // a tail's front, which doesn't make it a new one.
  standing: Map<Place, Size> = Map(),
  // The lines before this one were in the scrollback at the last frame, so they can't have changed.
  first_line: Size = 0,
}

pub fn TailLog.new(at_least: Duration) -> TailLog { TailLog { at_least } }

pub fn TailLog.see_frame(edit self, time: Duration, screen: Screen) {
  var ended = replace(edit @standing, Map())
  for leftover in screen.leftovers_from(@first_line) {
    end = Place { line: leftover.place.line, column: leftover.end_column }
    var index = @tails.size
    if ended.get(end) is some(known) and @tails[known].leftover.text.ends_with(leftover.text) {
      index = known
      _ = ended.swap_remove(end)

      // What was covered this soon is only a redraw in progress.
      if time - @tails[index].from < @at_least { @tails[index].leftover = leftover }
    } else {
      @tails.push(StaleTail { leftover, from: time, until: none })
    }

    if end.line >= screen.scrollback_size() { @standing[end] = index }
  }

  for _, index in ended { @tails[index].until = time }
  @first_line = screen.scrollback_size()
}

pub fn TailLog.report(self) -> List<StaleTail> {
  @tails.filter(tail => if tail.until is some(until) {
    until - tail.from >= @at_least
  } else {
    true
  })
}
