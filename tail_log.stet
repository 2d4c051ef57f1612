// Follows leftovers from frame to frame, since most are covered up again before a program ends.
// Each character has its own age, so a tail doesn't start again when other parts of it come and go.

import ./line { Glyph, Place, Slide }
import ./screen { Leftover, Screen, Span }

// A leftover, from when it became one until the last of the characters that went stale at that time
// had gone. `until` is none if one was still there when the recording ended.
pub data StaleTail { leftover: Leftover, from: Duration, until: Duration? }

// A visible stale character, and since when its cell has shown it as one, whichever writes drew it.
// `tail` is the index of its tail, once it's old enough to have one.
data Stale { place: Place, char: Char, since: Duration, tail: Size? }

pub type TailLog {
  pub readonly at_least: Duration,
  pub readonly tails: List<StaleTail> = [],
  // The stale characters that were on the screen in the last frame, in reading order.
  standing: List<Stale> = [],
  // For each line that has slid since then, where those characters have got to.
  slid_in_frame: Map<Size, List<Stale>> = Map(),
  // Every line that has ever slid. On those, a character may have left its tail's columns.
  pub readonly ever_slid: ProofOnly<List<Size>> = proof_only([]),
  // The number of the first write since then.
  next_write: Size = 0,
  // The lines before this one were in the scrollback at the last frame, so they can't have changed.
  pub readonly first_line: Size = 0,
}

pub fn TailLog.new(at_least: Duration) -> TailLog { TailLog { at_least } }

// Takes in a screen whose cursor's row has just slid.
pub fn TailLog.see_slide(edit self, screen: Screen, slide: Slide) {
  claim every time: Duration {
    if (old self).is_ready_for(time) { @is_ready_for(time) }
  }

  claim @ever_slid == old @ever_slid + [screen.cursor_line()]

  line = screen.cursor_line()
  @ever_slid = proof_only(@ever_slid + [line])
  before = @slid_in_frame.swap_remove(line) else @standing.filter(stale => stale.place.line == line)
  var after = List<Stale>()
  for stale in before {
    invariant every time: Duration {
      if (old self).is_ready_for(time) {
        every moved in after {
          moved.place.line == line and @tracks(moved, time) and @is_settled(moved, time)
        }
      }
    }

    column = slide.new_column(stale.place.column, screen.cursor.column) else continue
    if screen.lines[line].visible_glyph(column)?.char == stale.char {
      after.push(Stale { ..stale, place: Place { line, column } })
    }
  }

  @slid_in_frame[line] = after
}

// Takes in a screen that's shown from `time` until `next`, or for good if that's none.
pub fn TailLog.see_frame(edit self, time: Duration, next: Duration?, screen: Screen) {
  proved require @is_ready_for(time) and @first_line <= screen.scrollback_size()
  proved require if next is some(end) { time < end }
  claim @at_least == old @at_least and @first_line == screen.scrollback_size()
  claim if next is some(end) { @is_ready_for(end) }
  claim follows(old @tails, @tails, time, screen, @at_least)
  claim if @at_least <= 0s {
    every line in screen.scrollback_size()..screen.lines.size {
      every column in 0..screen.columns {
        if screen.shows_stale(line, column) {
          any tail in @tails {
            is_open_over(tail, line, column, @ever_slid.has(line)) and tail.from <= time
          }
        }
      }
    }
  }

  var standing = List<Stale>()
  for line in @first_line..screen.lines.size {
    // The lines only add tails. None is ended until they've all been seen.
    invariant @is_ready_for(time) and adds_leftovers(old @tails, @tails, time, screen, @at_least)
    invariant every stale in standing {
      @tracks(stale, time)
        and (if stale.place.line >= screen.scrollback_size() { @is_settled(stale, next) })
    }

    invariant every done in old @first_line..line {
      every column in 0..screen.columns {
        if screen.shows_stale(done, column) { has_place(standing, done, column) }
      }
    }

    // What has scrolled off stays as it is for good.
    until = if line < screen.scrollback_size() { none } else { next }
    standing.append(@see_line(time, until, screen, line))
  }

  @end_tails(time, standing)
  @first_line = screen.scrollback_size()
  standing.retain(stale => stale.place.line >= @first_line)
  @standing = standing
  @slid_in_frame.clear()
  @next_write = screen.writes.size
}

// Returns a line's stale characters, and lists the tails of those that are old enough by `next`.
fn TailLog.see_line(
  edit self,
  time: Duration,
  next: Duration?,
  screen: Screen,
  line: Size,
) -> List<Stale> {
  proved require @is_ready_for(time) and line < screen.lines.size
  proved require if next is some(end) { time < end }
  claim adds_leftovers(old @tails, @tails, time, screen, @at_least)
  claim every stale in result {
    stale.place.line == line and @tracks(stale, time) and @is_settled(stale, next)
  }

  claim every column in 0..screen.columns {
    if screen.shows_stale(line, column) { has_place(result, line, column) }
  }

  var row = List<Stale>()
  spans = screen.stale_spans(line)
  for index, span in spans {
    invariant every column in 0..screen.columns {
      if screen.shows_stale(line, column)
          and spans[..index].any(done => done.first <= column <= done.last) {
        has_place(row, line, column)
      }
    }

    var stretch = @with_ages(time, screen, line, span)
    @list_tails(edit stretch, proof_only(time), next, screen, line)
    row.append(stretch)
  }

  row
}

// Returns the visible characters of a leftover, with what's known of them from the last frame.
fn TailLog.with_ages(self, time: Duration, screen: Screen, line: Size, span: Span) -> List<Stale> {
  proved require @is_ready_for(time) and screen.is_stale_span(line, span)
  claim is_stretch(result, screen, line)
  claim every stale in result { @tracks(stale, time) and @is_current(stale, time) }
  claim every column in span.first..span.last + 1 {
    if screen.shows_stale(line, column) { has_place(result, line, column) }
  }

  var stretch = List<Stale>()
  var at = @standing.partition_point(stale => stale.place < Place { line, column: span.first })
  for column in span.first..span.last + 1 {
    invariant every stale in stretch {
      span.first <= stale.place.column < column
        and @tracks(stale, time)
        and @is_current(stale, time)
    }

    place = Place { line, column }
    glyph = screen.lines[line].visible_glyph(column) else continue
    char = glyph.char
    while @standing.get(at) is some(passed) and passed.place < place { at += 1 }

    if @earlier(place, glyph, at) is some(known) {
      stretch.push(Stale { place, char, since: known.since, tail: known.tail })
    } else {
      stretch.push(Stale { place, char, since: time, tail: none })
    }
  }

  stretch
}

// Returns the stale character that one carries on from. `at` is where its place is in `standing`.
fn TailLog.earlier(self, place: Place, glyph: Glyph, at: Size) -> Stale? {
  if @slid_in_frame.get(place.line) is some(row) {
    if row.get(row.partition_point(stale => stale.place < place)) is some(known)
        and known.place == place
        and known.char == glyph.char {
      return known
    }

    // Text that has slid here isn't the text that was here, drawn again.
    if glyph.write < @next_write { return none }
  }

  known = try @standing.get(at)
  if known.place == place and known.char == glyph.char { known } else { none }
}

// Gives a tail to each character of a leftover that will be old enough by `next`. A tail takes in
// its neighbors that are at least as old.
fn TailLog.list_tails(
  edit self,
  edit stretch: List<Stale>,
  time: ProofOnly<Duration>,
  next: Duration?,
  screen: Screen,
  line: Size,
) {
  proved require is_stretch(stretch, screen, line)
  proved require if next is some(end) { time < end }
  proved require every stale in stretch { @tracks(stale, time) and @is_current(stale, time) }
  claim adds_leftovers(old @tails, @tails, time, screen, @at_least)
  claim has_same_ages(old stretch, stretch)
  claim every stale in stretch { @tracks(stale, time) and @is_settled(stale, next) }

  for index in 0..stretch.size {
    invariant every other, stale in stretch {
      @tracks(stale, time)
        and (@is_settled(stale, next)
          or (other >= index and stale.tail is none and @is_current(stale, time)))
    }

    from = stretch[index].since
    if stretch[index].tail is not none or (next is some(end) and end - from < @at_least) {
      continue
    }

    var first = index, last = index
    while first > 0 and stretch[first - 1].since <= from { first -= 1 }
    while last + 1 < stretch.size and stretch[last + 1].since <= from { last += 1 }

    span = Span { first: stretch[first].place.column, last: stretch[last].place.column }
    @tails.push(StaleTail { leftover: screen.leftover(line, span), from, until: none })
    for other in index..last + 1 {
      if stretch[other].since == from { stretch[other].tail = @tails.size - 1 }
    }
  }
}

// Ends each tail that has none of its own characters among those that are standing now.
fn TailLog.end_tails(edit self, time: Duration, standing: [Stale]) {
  proved require @is_ready_for(time)
  claim @tails.size == old @tails.size
  claim every index, tail in @tails { is_same_or_ended((old @tails)[index], tail, time, @at_least) }
  claim every stale in standing {
    if stale.tail is some(index) and index < @tails.size { @tails[index] == (old @tails)[index] }
  }

  var kept = Set<Size>()
  for count, stale in standing {
    invariant every done in standing[..count] {
      if done.tail is some(index) { kept.has(index) }
    }

    if stale.tail is some(index) { kept.add(index) }
  }

  for stale in @standing {
    if stale.tail is some(index) and not kept.has(index) { @tails[index].until = time }
  }
}

pub fn TailLog.report(self) -> List<StaleTail> {
  @tails.sorted_by(tail => (tail.from, tail.leftover.place))
}

// The claims above are written in terms of these definitions.

// Whether a cell is in a tail that stood at a moment. If its line has ever slid, so may the tail
// have.
pub spec fn reaches(
  tails: [StaleTail],
  line: Int,
  column: Int,
  moment: Duration,
  has_ever_slid: Bool,
) -> Bool {
  any tail in tails {
    tail.leftover.place.line == line
      and (has_ever_slid or tail.leftover.place.column <= column < tail.leftover.end_column)
      and tail.from <= moment
      and (if tail.until is some(until) { moment < until })
  }
}

spec fn is_open_over(tail: StaleTail, line: Int, column: Int, has_ever_slid: Bool) -> Bool {
  tail.until is none
    and tail.leftover.place.line == line
    and (has_ever_slid or tail.leftover.place.column <= column < tail.leftover.end_column)
}

spec fn has_place(characters: [Stale], line: Int, column: Int) -> Bool {
  any stale in characters { stale.place.line == line and stale.place.column == column }
}

// Whether some characters are in order within one leftover.
spec fn is_stretch(stretch: [Stale], screen: Screen, line: Size) -> Bool {
  every last, stale in stretch {
    stale.place.line == line and every first in 0..last + 1 {
      screen.is_stale_span(line, Span {
        first: stretch[first].place.column,
        last: stale.place.column,
      })
    }
  }
}

spec fn has_same_ages(before: [Stale], after: [Stale]) -> Bool {
  before.size == after.size and every index, stale in after {
    stale.place == before[index].place and stale.since == before[index].since
  }
}

// Whether a character had gone stale by a time, and is in the tail that it names.
spec fn TailLog.tracks(self, stale: Stale, time: Duration) -> Bool {
  0s <= stale.since <= time
    and if stale.tail is some(index) {
      index < @tails.size
        and @tails[index].from == stale.since
        and is_open_over(
          @tails[index],
          stale.place.line,
          stale.place.column,
          @ever_slid.has(stale.place.line),
        )
    } else {
      true
    }
}

// Whether a character has a tail exactly if it's old enough by a time, where none is forever.
spec fn TailLog.is_settled(self, stale: Stale, time: Duration?) -> Bool {
  (stale.tail is none) == (time is some(end) and end - stale.since < @at_least)
}

// The same, but a character that has just gone stale may still be waiting for its tail.
spec fn TailLog.is_current(self, stale: Stale, time: Duration) -> Bool {
  @is_settled(stale, time) or (stale.since == time and stale.tail is none)
}

pub spec fn TailLog.is_ready_for(self, time: Duration) -> Bool {
  time >= 0s
    and every stale in @standing { @tracks(stale, time) and @is_settled(stale, time) }
    and every line, row in @slid_in_frame {
      every stale in row {
        stale.place.line == line and @tracks(stale, time) and @is_settled(stale, time)
      }
    }
}

// A frame can only end tails that are old enough, and add leftovers of its screen.
spec fn follows(
  before: [StaleTail],
  after: [StaleTail],
  time: Duration,
  screen: Screen,
  at_least: Duration,
) -> Bool {
  before.size <= after.size and every index, tail in after {
    if before.get(index) is some(earlier) {
      is_same_or_ended(earlier, tail, time, at_least)
    } else {
      is_new(tail, time, screen, at_least)
    }
  }
}

spec fn adds_leftovers(
  before: [StaleTail],
  after: [StaleTail],
  time: Duration,
  screen: Screen,
  at_least: Duration,
) -> Bool {
  before.size <= after.size and every index, tail in after {
    if before.get(index) is some(earlier) {
      tail == earlier
    } else {
      is_new(tail, time, screen, at_least)
    }
  }
}

spec fn is_same_or_ended(
  earlier: StaleTail,
  tail: StaleTail,
  time: Duration,
  at_least: Duration,
) -> Bool {
  tail.leftover == earlier.leftover
    and tail.from == earlier.from
    and (tail.until == earlier.until
      or (earlier.until is none and tail.until == time and time - tail.from >= at_least))
}

spec fn is_new(tail: StaleTail, time: Duration, screen: Screen, at_least: Duration) -> Bool {
  tail.until is none
    and screen.is_leftover(tail.leftover)
    and (tail.from == time or (tail.from < time and time - tail.from < at_least))
}
