// Plays timed text and cursor commands onto a virtual screen, so that a test can assert what a
// person saw.

pub module

part moments

import unicode
import ./decoder { Decoder }
import ./frame_log { Progress }
import ./line { Glyph }
import ./screen { Lookout }
import ./steps { Action, Step }
import ./style
import ./tail_log { TailLog }
import ./watcher { Watcher }

pub type Box = screen.Box
pub type Character = screen.Character
pub type Color = style.Color
pub type Erasure = screen.Erasure
pub type Expectation = screen.Expectation
pub type Extent = screen.Extent
pub type Flicker = watcher.Flicker
pub type Leftover = screen.Leftover
pub type Mismatch = screen.Mismatch
pub type Move = screen.Move
pub type Place = line.Place
pub type Position = screen.Position
pub type RawOptions = decoder.RawOptions
pub type Refusal = steps.Refusal
pub type Region = screen.Region
pub type Screen = screen.Screen
pub type Skipped = decoder.Skipped
pub type StaleTail = tail_log.StaleTail
pub type Style = style.Style
pub type Vanished = watcher.Vanished
pub type Write = screen.Write

// The width function for most terminals, in which East Asian characters and emoji take two columns.
pub fn standard_width(char: Char) -> Int { unicode.char_width(char) }

// All that a program sent to its terminal. Times count from the start of the recording, and never
// go back. Commands with the same time make one frame, of which a person only sees the result.
pub type Recording {
  width_of: fn(Char) -> Int,
  decoder: Decoder,
  internal readonly steps: List<Step>,
  // The screen after the last command.
  pub readonly screen: Screen,
}
  claim is_in_order(@steps)
  claim replay(@screen.columns, @screen.rows, @steps) == @screen
  // A command that's refused changes nothing, and that includes any command that's added later.
  claim every method {
    if fails { identical(self, old self) }
  }

  // The other commands leave raw output waiting.
  claim every method except [feed] { identical(@decoder, old @decoder) }

// `width_of` gives the columns that a character takes: 1, 2, or 0 to join the character before it.
// The options only apply to `feed`.
pub fn Recording.new(
  columns: Extent,
  rows: Extent,
  take width_of: fn(Char) -> Int,
  options: RawOptions = RawOptions {},
) -> Recording {
  Recording {
    width_of,
    decoder: Decoder.new(options),
    steps: [],
    screen: Screen.new(columns, rows),
  }
}

// Plays a chunk of a program's raw output, just as it was read. If it ends inside a character, a
// sequence or a synchronized update, that part waits for the chunk that finishes it.
pub fn Recording.feed(edit self, time: Duration, chunk: [u8]) fails Refusal {
  claim if time < (old self).latest() { fails }

  // All that a chunk plays is in one frame, so no frame has half of an update.
  claim if succeeds {
    added = @steps[(old @steps).size..]
    @steps == old @steps + added
      and not added.is_empty()
      and added.all(step => step.time == time)
      and steps.has_whole_updates(added.map(step => step.action))
  }

  // The time comes first, since the decoder keeps any chunk that it accepts.
  @check_time(time)
  actions = @decoder.decode(time, chunk, @screen.columns, @width_of)
  @play(time, if actions.is_empty() { [:nothing] } else { actions })
}

// Whether some of the raw output is still waiting for a later chunk.
pub fn Recording.is_waiting(self) -> Bool { @decoder.is_waiting() }

// Returns the sequences that `skip_unplayable` has skipped, in order.
pub fn Recording.skipped(self) -> List<Skipped> { @decoder.skipped }

// Plays text. A newline, carriage return, tab or backspace in it moves the cursor, and each stretch
// between those is a write of its own.
pub fn Recording.write(edit self, time: Duration, text: Str) fails Refusal {
  claim fails
    == (time < (old self).latest() or not steps.can_play(text, old @screen.columns, old @width_of))
  claim if succeeds {
    added = @steps[(old @steps).size..]
    @steps == old @steps + added
      and not added.is_empty()
      and added.all(step => step.time == time)
      and steps.spells(added.map(step => step.action), text)
  }

  @play(time, steps.actions_of(text, @screen.columns, @width_of))
}

pub fn Recording.move(edit self, time: Duration, move: Move) fails Refusal {
  claim fails == (time < (old self).latest())
  claim if succeeds { @steps == old @steps + [Step { time, action: :move(move) }] }

  @play(time, [:move(move)])
}

pub fn Recording.erase(edit self, time: Duration, erasure: Erasure) fails Refusal {
  claim fails == (time < (old self).latest())
  claim if succeeds {
    @steps == old @steps + [Step { time, action: :erase(erasure) }]
  }

  @play(time, [:erase(erasure)])
}

// Opens blank cells at the cursor. The rest of the row slides right, and what passes the edge is
// lost.
pub fn Recording.insert_cells(edit self, time: Duration, count: Size) fails Refusal {
  claim fails == (time < (old self).latest())
  claim if succeeds {
    @steps == old @steps + [Step { time, action: :slide(:insert(count)) }]
  }

  @play(time, [:slide(:insert(count))])
}

// Removes cells at the cursor. The rest of the row slides left, and blank cells come in at the
// edge.
pub fn Recording.delete_cells(edit self, time: Duration, count: Size) fails Refusal {
  claim fails == (time < (old self).latest())
  claim if succeeds {
    @steps == old @steps + [Step { time, action: :slide(:delete(count)) }]
  }

  @play(time, [:slide(:delete(count))])
}

// Sets the whole style of the text that's written from now on.
pub fn Recording.set_style(edit self, time: Duration, new_style: Style) fails Refusal {
  claim fails == (time < (old self).latest())
  claim if succeeds {
    @steps == old @steps + [Step { time, action: :set_style(new_style) }]
  }

  @play(time, [:set_style(new_style)])
}

fn Recording.play(edit self, time: Duration, take actions: List<Action>) fails Refusal {
  claim fails == (time < (old self).latest())
  claim if succeeds {
    @steps == old @steps + (old actions).map(action => Step { time, action })
  }

  @check_time(time)
  for index, action in take actions {
    invariant @steps == old @steps + (old actions)[..index].map(done => Step { time, action: done })
    invariant is_in_order(@steps) and @latest() <= time
    invariant replay(@screen.columns, @screen.rows, @steps) == @screen

    step = Step { time, action }
    step.apply(edit @screen)
    @steps.push(step)
  }
}

fn Recording.check_time(self, time: Duration) fails Refusal {
  latest = @steps.last()?.time else 0s
  if time < latest { fail :time_went_back(latest) }
}

// Returns the screen after every command up to and including a time. It replays those commands.
pub fn Recording.screen_at(self, time: Duration) -> Screen {
  claim @seen_at(time) == result

  var replayed = @blank_screen()
  for index, step in @steps {
    invariant @screen_after(index) == replayed
    invariant every done in @steps[..index] { done.time <= time }

    if step.time > time {
      proof moment_is_prefix(@steps, index, time)
      break
    }

    step.apply(edit replayed)
  }

  replayed
}

// Calls `visit` with the screen at time 0, and at each later time that has a command.
pub fn Recording.each_frame<E>(self, visit: fn(Duration, Screen) fails E) fails E {
  claim before show_frame(moment, shown, _) { @seen_at(moment) == shown }
  claim if succeeds {
    every step in @steps { show_frame(time: step.time) called }
  }

  var replayed = @blank_screen(), time = 0s
  for index, step in @steps {
    invariant @screen_after(index) == replayed
    invariant every done in @steps[..index] {
      done.time == time or show_frame(time: done.time) called
    }

    if step.time > time {
      proof moment_is_prefix(@steps, index, time)
      show_frame(time, replayed, visit)
    }

    time = step.time
    step.apply(edit replayed)
  }

  proof moment_is_prefix(@steps, @steps.size, time)
  show_frame(time, replayed, visit)
}

// A claim can name the calls of a function, but not those of a parameter.
fn show_frame<E>(time: Duration, shown: Screen, visit: fn(Duration, Screen) fails E) fails E {
  visit(time, shown)
}

// A stretch of time. `until` is none if it hadn't ended when the recording did.
pub data Period { from: Duration, until: Duration? }

// Returns the periods in which a region met an expectation, so an empty list means that it never
// did.
pub fn Recording.periods(self, region: Region, expected: Expectation) -> List<Period> {
  var periods = List<Period>(), start: Duration? = none
  var lookout = Lookout.new(region, expected)
  @each_frame((time, shown) => {
    if lookout.is_met(shown) {
      start = start else time
    } else if start.take() is some(from) {
      periods.push(Period { from, until: time })
    }
  })

  if start is some(from) { periods.push(Period { from, until: none }) }
  periods
}

// Returns the leftovers that ever stood for at least a given time, in the order that they appeared.
// A program that redraws a line in pieces leaves a tail between them, so allow for that.
pub fn Recording.stale_tails(self, at_least: Duration = 0s) -> List<StaleTail> {
  claim every tail in result { @was_left_over(tail, at_least) }
  claim every tail in result {
    if tail.until is some(until) { until - tail.from >= at_least }
  }

  // Unless it's asked to leave out brief tails, it misses none that was on the screen.
  claim if at_least <= 0s {
    every step in @steps { @has_all_tails(result, step.time) }
  }

  var log = TailLog.new(at_least), replayed = @blank_screen()
  for index, step in @steps {
    invariant @screen_after(index) == replayed
    invariant log.at_least == at_least and log.first_line <= replayed.scrollback_size()
    invariant every line in log.ever_slid {
      index > 0 and @has_ever_slid(line, @steps[index - 1].time)
    }

    invariant every tail in log.tails { @was_left_over(tail, at_least) }
    invariant if @steps.get(index) is some(next) { log.is_ready_for(next.time) }
    invariant every tail in log.tails {
      if tail.until is some(until) { until - tail.from >= at_least }
    }

    invariant every done in @steps[..index] {
      if at_least <= 0s and @steps.get(index)?.time != done.time {
        @has_all_tails(log.tails, done.time)
      }
    }

    step.apply(edit replayed)
    prove @screen_after(index + 1) == replayed
    if step.action is :slide(slide) { log.see_slide(replayed, slide) }
    if @ends_frame(index) {
      proof moment_is_prefix(@steps, index + 1, step.time)
      prove @seen_at(step.time) == replayed
      log.see_frame(step.time, @steps.get(index + 1)?.time, replayed)
      prove if at_least <= 0s { @has_all_tails(log.tails, step.time) }
      prove every done in @steps[..index] {
        if at_least <= 0s and done.time < step.time { @has_all_tails(log.tails, done.time) }
      }
    }
  }

  log.report()
}

// Returns each write that lost a character which had been on show for less than `sooner_than`, in
// the order that they were written. Text that slides or scrolls away isn't lost, and nor is text
// that's drawn again, either on its own line or as far above the end of the output as it was.
pub fn Recording.vanished(self, sooner_than: Duration) -> List<Vanished> {
  claim every loss in result {
    @really_vanished(loss) and loss.vanished - loss.appeared < sooner_than
  }

  @watch(sooner_than).vanished()
}

// Returns the text that went blank for less than `shorter_than` and then came back in the same
// place, in the order that it came back. Erasing and redrawing within one frame doesn't flicker.
pub fn Recording.flickers(self, shorter_than: Duration) -> List<Flicker> {
  claim every flicker in result {
    @really_flickered(flicker.place, flicker.from, flicker.until)
      and flicker.until - flicker.from < shorter_than
  }

  @watch(shorter_than).flickers
}

fn Recording.watch(self, limit: Duration) -> Watcher {
  claim identical(result.source, self) and result.limit == limit

  any_row_ever_slides = @steps.any(step => step.action is :slide(_))
  var viewer = Watcher.new(limit, any_row_ever_slides, proof_only(self)), replayed = @blank_screen()
  proof moment_is_prefix(@steps, 0, -1s)
  for index, step in @steps {
    invariant @screen_after(index) == replayed
    invariant viewer.end_line() <= replayed.lines.size
    invariant if @steps.get(index) is some(next) { viewer.is_ready_for(next.time) }

    start = Place { line: replayed.cursor_line(), column: replayed.cursor.column }
    before = Progress.of(replayed)
    step.apply(edit replayed)
    prove @screen_after(index + 1) == replayed
    if step.action is :write(_, _) {
      touched = replayed.written_from(start)
      viewer.see_removals(replayed, touched, before)
      viewer.see_write(replayed, touched, proof_only(index))
    } else if step.action is :erase(erasure) {
      viewer.see_removals(replayed, replayed.erased_by(erasure), before)
    } else if step.action is :slide(slide) {
      viewer.see_slide(replayed, slide, proof_only(index))
    }

    if @ends_frame(index) {
      proof moment_is_prefix(@steps, index + 1, step.time)
      viewer.see_frame(step.time, replayed)
    }
  }

  viewer
}

fn Recording.ends_frame(self, index: Size) -> Bool {
  @steps.get(index + 1)?.time != @steps[index].time
}

fn Recording.blank_screen(self) -> Screen { Screen.new(@screen.columns, @screen.rows) }
