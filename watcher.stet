// Watches each cell from frame to frame as a person would, to find text that was gone too soon,
// and text that flickered. A character is in the same place if it's drawn again on its own line, or
// as far above the end of the output as it was, as a status line under a log is. Text that
// slides along its row takes its place with it.
//
// A `FrameLog` records what each frame did, and `Trails` works out where each character went. This
// module judges which of them were lost, and which flickered.

import ./frame_log { Course, Drawing, FrameLog, Memory, Progress, Sighting, has_same_write }
import ./gaps { Gap, Gaps }
import ./inspector { Recording }
import ./line { Glyph, Line, Place, Slide }
import ./screen { Bounds, Screen, Write }
import ./trails { Trails, is_redrawn, is_wiped, shifted }

// A write of which some part was overwritten or erased too soon to be read. `place` is that of the
// first such character, and the times are equal if it never lasted to the end of a frame.
pub data Vanished { write: Write, place: Place, appeared: Duration, vanished: Duration }

// A stretch of one row whose first and last characters went blank at `from`, and came back at
// `until`. `place` is where the first came back.
pub data Flicker { text: Text, place: Place, from: Duration, until: Duration }

// What a frame did with a character that was on show. Text that moved or slid away leaves no gap.
type Fate = stayed | moved | gone

// When a character that has just come back went blank, and whether it had left its own line.
data Blink { went: Duration, has_left: Bool }

// The first and last columns of a row that have just come back. It's only a flicker if one of them
// had left its own line.
data Comeback { first: Size, last: Size, has_left: Bool = false }

pub type Watcher {
  pub readonly limit: Duration,
  // The recording that's being watched, and the time of its last frame so far.
  pub readonly source: ProofOnly<Recording>,
  last_frame: ProofOnly<Duration> = proof_only(-1s),
  frame: FrameLog,
  gaps: Gaps = Gaps.new(),
  trails: Trails = Trails.new(),
  // The places to which this frame has moved characters, and since when those have been on show.
  arrivals: Map<Place, Duration> = Map(),
  // The first loss of each write, by its number.
  losses: Map<Size, Vanished> = Map(),
  pub readonly flickers: List<Flicker> = [],
}
  claim every _, loss in @losses {
    @source.really_vanished(loss) and loss.vanished - loss.appeared < @limit
  }
  claim every flicker in @flickers {
    @source.really_flickered(flicker.place, flicker.from, flicker.until)
      and flicker.until - flicker.from < @limit
  }

  claim every method { identical(@source, old @source) and @limit == old @limit }

pub fn Watcher.new(
  limit: Duration,
  any_row_ever_slides: Bool,
  source: ProofOnly<Recording>,
) -> Watcher {
  Watcher { limit, source, frame: FrameLog.new(any_row_ever_slides) }
}

// Notes what the latest step took away, given how far the output had got before it.
pub fn Watcher.see_removals(edit self, screen: Screen, touched: Bounds, before: Progress) {
  claim every time: Duration {
    if (old self).is_ready_for(time) { @is_ready_for(time) }
  }

  claim @end_line() == (old self).end_line()

  @frame.see_removals(screen, touched, before)
}

pub fn Watcher.see_slide(edit self, screen: Screen, slide: Slide, step: ProofOnly<Size>) {
  proved require step < @source.steps.size and @source.screen_after(step + 1) == screen
  proved require @source.steps[step].action is :slide(_) and @is_ready_for(@source.steps[step].time)
  claim @is_ready_for(@source.steps[step].time) and @end_line() == (old self).end_line()

  @frame.see_slide(screen, slide)
}

// Notes what the screen's latest write drew, since it may be gone by the end of the frame.
pub fn Watcher.see_write(edit self, screen: Screen, touched: Bounds, step: ProofOnly<Size>) {
  proved require step < @source.steps.size and @source.screen_after(step + 1) == screen
  proved require @is_ready_for(@source.steps[step].time)
  claim @is_ready_for(@source.steps[step].time) and @end_line() == (old self).end_line()

  @frame.see_write(screen, touched)
}

pub fn Watcher.see_frame(edit self, time: Duration, screen: Screen) {
  proved require @source.seen_at(time) == screen and @is_ready_for(time)
  proved require @end_line() <= screen.lines.size
  claim @end_line() <= screen.lines.size
  claim @last_frame == time and @frame.drawn.is_empty() and @remembers(0, @frame.seen.size, time)
  claim @frame.lines_slid_in_frame.is_empty()
  claim @arrivals.is_empty() and @frame.start == Progress.of(screen) and @has_true_gaps(time)

  while @frame.first_line + @frame.seen.size < screen.lines.size { @frame.seen.push_back([]) }

  @trails.trace(@frame, screen)
  for index in 0..@frame.drawn.size {
    if @has_dropped(screen, @frame.drawn[index]) {
      Drawing { place, glyph, course, .. } = @frame.drawn[index]
      @lose(screen, place, Sighting { glyph, since: time, course }, time)
    }
  }

  for line in @frame.first_line..screen.lines.size {
    invariant @remembers(0, line - @frame.first_line, time)
    invariant @remembers(line - @frame.first_line, @frame.seen.size, @last_frame)

    // The gaps and arrivals that one line leaves for the next are true.
    invariant @is_watching(time, screen)

    @see_line(time, screen, line)
  }

  @arrivals.clear()
  @last_frame = proof_only(time)
  @frame.begin_after(screen)
}

// Whether a frame drew a new character, and ended without it. One that was only drawn again has the
// age of the one before it, which `see_line` judges.
fn Watcher.has_dropped(self, screen: Screen, drawing: Drawing) -> Bool {
  if not @trails.has_left_its_cell(@frame, screen, drawing) { return false }

  // A write is only reported once, so this spares the rest of its characters the search below.
  if @limit <= 0s or @losses.has(drawing.glyph.write) { return false }

  not @trails.has_other_copy(@frame, screen, drawing)
}

fn Watcher.arrive(edit self, places: [Place], since: Duration) {
  claim identical(self, Watcher { ..old self, arrivals: @arrivals })
  claim every place, earliest in @arrivals {
    earliest <= since or (old @arrivals).get(place) == earliest
  }

  for place in places {
    edit earliest = @arrivals.get_or_insert(place, since)
    earliest = min(earliest, since)
  }
}

// Text can slide to the left, so its age has to get there before any of the row is judged.
fn Watcher.send_ages(edit self, screen: Screen, line: Size, seen: [Memory]) {
  for column, memory in seen {
    :showing(before) = memory else continue
    if before.course.removed is not none {
      @arrive(
        @trails.redraws_elsewhere(@frame, screen, Place { line, column }, before),
        before.since,
      )
    } else if before.course.column != column {
      @arrive([Place { line, column: before.course.column }], before.since)
    }
  }
}

// Judges each cell of a line. Text only moves down, so the lines above have to have been seen
// first. For speed, the helpers that run for every cell are `inline`, and only this edits a cell's
// memory.
fn Watcher.see_line(edit self, time: Duration, screen: Screen, line: Size) {
  proved require @is_watching(time, screen)
  proved require @frame.first_line <= line < @end_line()
    and @remembers(line - @frame.first_line, line - @frame.first_line + 1, @last_frame)
  claim @is_watching(time, screen)
  claim @frame.seen.size == old @frame.seen.size
    and @remembers(line - @frame.first_line, line - @frame.first_line + 1, time)
  claim every index in 0..@frame.seen.size {
    index == line - @frame.first_line or identical(@frame.seen[index], (old @frame.seen)[index])
  }

  row = screen.lines[line]
  var seen = replace(edit @frame.seen[line - @frame.first_line], [])
  seen.grow_to(row.cells.size, :nothing)
  if row.has_ever_slid { @send_ages(screen, line, seen) }

  // What has just come back, by when it went blank.
  var comebacks = Map<Duration, Comeback>()
  for column, edit memory in seen {
    invariant every other, known in seen {
      is_true(
        known,
        @source,
        Place { line, column: other },
        if other < column { time } else { @last_frame },
      )
    }

    invariant @is_watching(time, screen)
    invariant every went, span in comebacks {
      time - went < @limit
        and span.first <= column
        and (@source.came_back(Place { line, column: span.first }, went, time, true)
          or @source.came_back(Place { line, column: span.first }, went, time, false))
        and if span.has_left {
          @source.really_flickered(Place { line, column: span.first }, went, time)
        }
    }

    place = Place { line, column }
    if memory is :showing(before) {
      match @judge(time, screen, row, place, before) {
        :stayed => {}
        :moved => memory = :nothing
        :gone => memory = :blanked(before.glyph, time)
      }
    }

    if row.visible_glyph(column) is some(glyph) {
      // A character has the age of the oldest that it carries on from, here or in another cell.
      var since = if memory is :showing(before) { before.since } else { time }
      gap = @gaps.close(screen.output_end - line, column)
      if @arrivals.get(place) is some(earlier) {
        since = min(since, earlier)
      } else if @blink(time, screen, place, glyph, memory, gap) is some(blink) {
        add_comeback(edit comebacks, blink, column)
      }

      memory = :showing(Sighting { glyph, since, course: Course { column } })
    } else if row.first_column(column) < column and row.visible_glyph(column - 1) is not none {
      // The second half of a wide character isn't a gap.
      memory = :nothing
      _ = @gaps.close(screen.output_end - line, column)
    } else if memory is :showing(_) {
      // A space that has lost its highlight didn't leave, but there's no more of it to follow.
      memory = :nothing
    }
  }

  @frame.seen[line - @frame.first_line] = seen
  @report_flickers(time, row, line, comebacks)
}

// Returns what has become of a character that the last frame showed in a row, and follows it if it
// was removed.
inline fn Watcher.judge(
  edit self,
  time: Duration,
  screen: Screen,
  row: Line,
  place: Place,
  before: Sighting,
) -> Fate {
  proved require @is_watching(time, screen)
    and is_true(:showing(before), @source, place, @last_frame)
  proved require place.line < screen.lines.size and identical(row, screen.lines[place.line])
  claim @is_watching(time, screen)
  claim if result is :gone { @source.took(place, before.glyph, @last_frame, time, true) }

  if row.has_ever_slid and before.course.removed is none {
    return if before.course.column == place.column { :stayed } else { :moved }
  }

  if not @trails.shows_same_character(@frame, screen, place, before) {
    return if @follow(time, screen, place, before) { :moved } else { :gone }
  }

  // Text that's still on its own line can only be on another too if the output has grown.
  if screen.output_end > @frame.start.output_end
      and not has_same_write(row, place.column, before.glyph) {
    _ = @follow(time, screen, place, before)
  }

  :stayed
}

// Judges a character that the last frame showed and this one removed, and returns whether a person
// can now see it in another place.
fn Watcher.follow(
  edit self,
  time: Duration,
  screen: Screen,
  place: Place,
  before: Sighting,
) -> Bool {
  proved require @is_watching(time, screen)
  proved require is_true(:showing(before), @source, place, @last_frame)
  proved require not @trails.shows_same_character(@frame, screen, place, before)
    or (screen.output_end > @frame.start.output_end
      and not has_same_write(screen.lines[place.line], place.column, before.glyph))
  claim @is_watching(time, screen)
  claim if not result and not @trails.shows_same_character(@frame, screen, place, before) {
    @source.took(place, before.glyph, @last_frame, time, true)
  }

  targets = @trails.redraws_elsewhere(@frame, screen, place, before)
  if targets.is_empty() and not @trails.has_same_character(@frame, screen, place, before) {
    @lose(screen, place, before, time)
  }

  @arrive(targets, before.since)
  if targets.any(target => not is_wiped(screen, target, before.glyph)) { return true }

  cell = shifted(place, @frame.start.output_end, screen.output_end)
  if screen.lines[cell.line].visible_glyph(cell.column) is none {
    has_left = not @trails.shows_same_character(@frame, screen, place, before)
    prove @source.took(place, before.glyph, @last_frame, time, has_left)
    prove @source.end_at(time) == screen.output_end
      and @source.end_at(@last_frame) == @frame.start.output_end
    prove @source.went_blank_above_end(
      screen.output_end - cell.line,
      cell.column,
      before.glyph,
      time,
      has_left,
    )
    gap = Gap { glyph: before.glyph, went: time, has_left }
    @gaps.open(screen.output_end - cell.line, cell.column, gap)
  }

  false
}

// Returns any short gap that a visible character has just ended. One that its own cell remembers
// comes before `gap`, which is as far above the end.
inline fn Watcher.blink(
  self,
  time: Duration,
  screen: Screen,
  place: Place,
  glyph: Glyph,
  memory: Memory,
  gap: Gap?,
) -> Blink? {
  proved require @source.seen_at(time) == screen and @source.showed(place, glyph, time)
  proved require if memory is :blanked(before, went) and went < time {
    @source.went_blank(place, before, went)
  }

  proved require if gap is some(known) {
    is_true_gap(known, @source, screen.output_end - place.line, place.column, time)
  }

  claim if result is some(Blink { went, has_left }) {
    time - went < @limit and @source.came_back(place, went, time, has_left)
  }

  if memory is :blanked(before, went) and 0s < time - went < @limit and glyph.reads_as(before) {
    return Blink { went, has_left: true }
  }

  if gap is some(Gap { glyph: before, went, has_left })
      and time - went < @limit
      and is_redrawn(screen, before, place, @frame.start.next_write) {
    return Blink { went, has_left }
  }

  none
}

fn add_comeback(edit comebacks: Map<Duration, Comeback>, blink: Blink, column: Size) {
  edit comeback = comebacks.get_or_insert(blink.went, Comeback { first: column, last: column })
  comeback.last = column
  if blink.has_left { comeback.has_left = true }
}

fn Watcher.report_flickers(
  edit self,
  time: Duration,
  row: Line,
  line: Size,
  comebacks: Map<Duration, Comeback>,
) {
  proved require every went, span in comebacks {
    time - went < @limit
      and if span.has_left {
        @source.really_flickered(Place { line, column: span.first }, went, time)
      }
  }

  for from, Comeback { first, last, has_left } in comebacks {
    if not has_left { continue }

    place = Place { line, column: first }
    @flickers.push(Flicker { text: row.text(first, last + 1), place, from, until: time })
  }
}

fn Watcher.lose(edit self, screen: Screen, place: Place, sighting: Sighting, time: Duration) {
  proved require if sighting.since == time {
    @source.drew(place, sighting.glyph, time) and @source.lacked(place, sighting.glyph, time, time)
  } else {
    sighting.since <= @last_frame
      and @source.is_just_before(@last_frame, time)
      and @source.showed(place, sighting.glyph, @last_frame)
      and @source.lacked(place, sighting.glyph, @last_frame, time)
      and not @source.moved_down(place, sighting.glyph, @last_frame, time)
  }

  number = sighting.glyph.write
  if time - sighting.since < @limit and not @losses.has(number) {
    write = screen.writes[number]
    @losses[number] = Vanished { write, place, appeared: sighting.since, vanished: time }
  }
}

pub fn Watcher.vanished(self) -> List<Vanished> {
  claim every loss in result {
    @source.really_vanished(loss) and loss.vanished - loss.appeared < @limit
  }

  @losses.values().sorted_by(loss => loss.write.number)
}

// The claims above are written in terms of these definitions.

pub spec fn Watcher.end_line(self) -> Int { @frame.first_line + @frame.seen.size }

// Whether all that it remembers is from an earlier frame, and all that was drawn is from this one.
pub spec fn Watcher.is_ready_for(self, time: Duration) -> Bool {
  @comes_before(time)
    and @remembers(0, @frame.seen.size, @last_frame)
    and @has_true_gaps(@last_frame)
    and @arrivals.is_empty()
    and every drawing in @frame.drawn {
      if drawing.glyph.is_visible() { @source.drew(drawing.place, drawing.glyph, time) }
    }
}

// Whether it's part of the way through a frame.
spec fn Watcher.is_watching(self, time: Duration, screen: Screen) -> Bool {
  @source.seen_at(time) == screen
    and @comes_before(time)
    and @has_true_gaps(time)
    and every _, since in @arrivals { since <= time }
}

spec fn Watcher.comes_before(self, time: Duration) -> Bool {
  @source.is_just_before(@last_frame, time)
    and @source.seen_at(@last_frame) is some(shown)
    and @frame.start == Progress.of(shown)
    and every line in @frame.lines_slid_in_frame { @source.slid_in_frame(line, time) }
}

spec fn Watcher.has_true_gaps(self, time: Duration) -> Bool {
  every distance: Int {
    every column: Size {
      if @gaps.get(distance, column) is some(gap) {
        is_true_gap(gap, @source, distance, column, time)
      }
    }
  }
}

spec fn is_true_gap(
  gap: Gap,
  source: Recording,
  distance: Int,
  column: Size,
  time: Duration,
) -> Bool {
  gap.went <= time
    and source.went_blank_above_end(distance, column, gap.glyph, gap.went, gap.has_left)
}

spec fn Watcher.remembers(self, start: Int, end: Int, time: Duration) -> Bool {
  every index in max(start, 0)..min(end, @frame.seen.size) {
    Size.of(@frame.first_line + index) is some(line)
      and is_true_row(@frame.seen[index], @source, line, time)
  }
}

spec fn is_true_row(row: [Memory], source: Recording, line: Size, time: Duration) -> Bool {
  opaque
  every column, memory in row { is_true(memory, source, Place { line, column }, time) }
}

spec fn is_true(memory: Memory, source: Recording, place: Place, time: Duration) -> Bool {
  match memory {
    :nothing => true
    :showing(sighting) => sighting.since <= time and source.showed(place, sighting.glyph, time)
    :blanked(glyph, went) => went <= time and source.went_blank(place, glyph, went)
  }
}
