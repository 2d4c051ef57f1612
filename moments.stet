// What a recording showed at each moment. The claims on a recording are written in these terms.

part of inspector

// The screen at a moment is a blank one with every step up to that time played onto it, and no
// other.
internal spec fn Recording.seen_at(self, time: Duration) -> Screen? {
  replay(@screen.columns, @screen.rows, @steps.filter(step => step.time <= time))
}

internal spec fn Recording.screen_after(self, count: Int) -> Screen? {
  replay(@screen.columns, @screen.rows, @steps[..count.clamp(0, @steps.size)])
}

// This is none only if playing the steps would panic.
spec fn replay(columns: Extent, rows: Extent, played: [Step]) -> Screen? {
  last = played.last() else return Screen.new(columns, rows)
  after_step(try replay(columns, rows, played[..played.size - 1]), last)
}

// A claim can't call a function that edits its argument, so it calls this.
fn after_step(before: Screen, step: Step) -> Screen? {
  var after = copy before
  step.apply(edit after)
  after
}

// Whether a tail was a leftover of the screen when it appeared, or before it reached a given age.
spec fn Recording.was_left_over(self, tail: StaleTail, age: Duration) -> Bool {
  any moment: Duration {
    (moment == tail.from or (tail.from < moment and moment - tail.from < age))
      and @seen_at(moment) is some(shown)
      and shown.is_leftover(tail.leftover)
  }
}

// Whether each stale character on the screen at a moment has a tail that was standing then.
spec fn Recording.has_all_tails(self, tails: [StaleTail], moment: Duration) -> Bool {
  @seen_at(moment) is some(shown) and every line in shown.scrollback_size()..shown.lines.size {
    every column in 0..shown.columns {
      if shown.shows_stale(line, column) {
        tail_log.reaches(tails, line, column, moment, @has_ever_slid(line, moment))
      }
    }
  }
}

// Whether cells had been inserted or deleted in a line at any time up to a moment.
spec fn Recording.has_ever_slid(self, line: Int, moment: Duration) -> Bool {
  any index, step in @steps {
    step.action is :slide(_)
      and step.time <= moment
      and @screen_after(index + 1)?.cursor_line() == line
  }
}

// Whether cells were inserted or deleted in a line in the frame at a time.
internal spec fn Recording.slid_in_frame(self, line: Int, time: Duration) -> Bool {
  any index, step in @steps {
    step.action is :slide(_)
      and step.time == time
      and @screen_after(index + 1)?.cursor_line() == line
  }
}

// Whether a visible character of the write was in its place, and then wasn't. A place doesn't move
// when the screen scrolls, so neither that nor drawing the text again can meet this.
internal spec fn Recording.really_vanished(self, loss: Vanished) -> Bool {
  any glyph: Glyph {
    glyph.write == loss.write.number
      and if loss.appeared == loss.vanished {
        @drew(loss.place, glyph, loss.vanished)
          and @lacked(loss.place, glyph, loss.vanished, loss.vanished)
      } else {
        any moment: Duration {
          loss.appeared <= moment
            and @is_just_before(moment, loss.vanished)
            and @showed(loss.place, glyph, moment)
            and @lacked(loss.place, glyph, moment, loss.vanished)
            and not @moved_down(loss.place, glyph, moment, loss.vanished)
        }
      }
  }
}

// Whether a flicker's first character came back after a gap, and it or one after it had really
// left.
internal spec fn Recording.really_flickered(
  self,
  place: Place,
  from: Duration,
  until: Duration,
) -> Bool {
  (@came_back(place, from, until, true) or @came_back(place, from, until, false))
    and any column: Size {
      column >= place.column and @came_back(Place { line: place.line, column }, from, until, true)
    }
}

// Whether a character is back in a cell that it left blank, going by its line or by the end.
internal spec fn Recording.came_back(
  self,
  place: Place,
  from: Duration,
  until: Duration,
  has_left: Bool,
) -> Bool {
  opaque
  from < until and @visible_at(place, until) is some(back) and any glyph: Glyph {
    is_same_text(back, glyph)
      and (@went_blank(place, glyph, from)
        or @went_blank_above_end(@end_at(until) - place.line, place.column, glyph, from, has_left))
  }
}

internal spec fn Recording.went_blank(self, place: Place, glyph: Glyph, time: Duration) -> Bool {
  @visible_at(place, time) is none
    and any moment: Duration { @took(place, glyph, moment, time, true) }
}

internal spec fn Recording.went_blank_above_end(
  self,
  distance: Int,
  column: Size,
  glyph: Glyph,
  time: Duration,
  has_left: Bool,
) -> Bool {
  opaque
  Size.of(@end_at(time) - distance) is some(line)
    and @visible_at(Place { line, column }, time) is none
    and any moment: Duration {
      Size.of(@end_at(moment) - distance) is some(origin)
        and @took(Place { line: origin, column }, glyph, moment, time, has_left)
    }
}

// Whether a frame took a character that was on show just before it, and didn't move it down. If it
// hasn't left its line, it was written over there. A bar's space can go by just losing its color.
internal spec fn Recording.took(
  self,
  place: Place,
  glyph: Glyph,
  moment: Duration,
  time: Duration,
  has_left: Bool,
) -> Bool {
  is_gone = @lacked(place, glyph, moment, time)
    or (not has_left
      and @seen_at(time) is some(shown)
      and shown.glyph_at(place.line, place.column)?.write != glyph.write)

  @is_just_before(moment, time)
    and @showed(place, glyph, moment)
    and (glyph.is_of_bar or (is_gone and not @moved_down(place, glyph, moment, time)))
}

// Whether a character has been drawn again since a moment, as far above the end as it was then.
// If that row has just slid, the letter there may be another one.
internal spec fn Recording.moved_down(
  self,
  place: Place,
  glyph: Glyph,
  moment: Duration,
  time: Duration,
) -> Bool {
  @seen_at(moment) is some(earlier)
    and @seen_at(time) is some(later)
    and later.glyph_at(later.output_end - (earlier.output_end - place.line), place.column)
      is some(found)
    and found.write >= earlier.writes.size
    and is_same_text(found, glyph)
    and not @slid_in_frame(later.output_end - (earlier.output_end - place.line), time)
}

// Whether no frame comes between a moment and a later time.
internal spec fn Recording.is_just_before(self, moment: Duration, time: Duration) -> Bool {
  moment < time and every step in @steps { step.time <= moment or step.time >= time }
}

internal spec fn Recording.end_at(self, moment: Duration) -> Int {
  @seen_at(moment)?.output_end else 0
}

internal spec fn Recording.showed(self, place: Place, glyph: Glyph, moment: Duration) -> Bool {
  @visible_at(place, moment) == glyph
}

// Whether a character was visible just after one of a frame's steps, even if nobody saw it.
internal spec fn Recording.drew(self, place: Place, glyph: Glyph, time: Duration) -> Bool {
  any index, step in @steps {
    step.time == time
      and @screen_after(index + 1) is some(shown)
      and visible_on(shown, place) == glyph
  }
}

// Whether a place didn't have some text at a time. If its row has ever slid, the same letter only
// counts if it has been written since a given moment, and the row didn't slide in that very frame.
internal spec fn Recording.lacked(
  self,
  place: Place,
  glyph: Glyph,
  moment: Duration,
  time: Duration,
) -> Bool {
  @seen_at(moment) is some(earlier)
    and @seen_at(time) is some(shown)
    and not (shown.glyph_at(place.line, place.column) is some(found)
      and is_same_text(found, glyph)
      and not @slid_in_frame(place.line, time)
      and (not shown.lines[place.line].has_ever_slid or found.write >= earlier.writes.size))
}

spec fn Recording.visible_at(self, place: Place, moment: Duration) -> Glyph? {
  visible_on(try @seen_at(moment), place)
}

spec fn visible_on(shown: Screen, place: Place) -> Glyph? {
  if shown.glyph_at(place.line, place.column) is some(glyph) and glyph.is_visible() {
    glyph
  } else {
    none
  }
}

// A character is the same text in any style, from any write, and with more accents.
spec fn is_same_text(later: Glyph, earlier: Glyph) -> Bool {
  later.char == earlier.char and accents_of(later).starts_with(accents_of(earlier))
}

spec fn accents_of(glyph: Glyph) -> [Char] {
  glyph.marks.char_list().filter(mark => not unicode.is_default_ignorable(mark))
}

spec fn Recording.latest(self) -> Duration { @steps.last()?.time else 0s }

spec fn is_in_order(played: [Step]) -> Bool {
  every index, step in played {
    step.time >= 0s and every earlier in 0..index { played[earlier].time <= step.time }
  }
}

// Since the steps are in order, those up to a moment are the first few.
proof fn moment_is_prefix(played: [Step], count: Int, time: Duration) {
  require is_in_order(played), 0 <= count <= played.size
  require count == 0 or played[count - 1].time <= time
  require count == played.size or played[count].time > time
  claim played.filter(step => step.time <= time) == played[..count]
}
