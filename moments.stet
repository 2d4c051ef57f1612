// What a recording showed at each moment. The claims on a recording are written in these terms.

part of inspector

// The screen at a moment is a blank one with every step up to that time played onto it, and no
// other.
internal spec fn Recording.seen_at(self, time: Duration) -> Screen? {
  replay(@screen.columns, @screen.rows, @steps.filter(step => step.time <= time))
}

internal spec fn Recording.screen_after(self, count: Int) -> Screen? {
  replay(@screen.columns, @screen.rows, @steps[..count.clamp(0, @steps.size)])
}

// This is none only if playing the steps would panic.
spec fn replay(columns: Extent, rows: Extent, played: [Step]) -> Screen? {
  last = played.last() else return Screen.new(columns, rows)
  after_step(try replay(columns, rows, played[..played.size - 1]), last)
}

// A claim can't call a function that edits its argument, so it calls this.
fn after_step(before: Screen, step: Step) -> Screen? {
  var after = copy before
  step.apply(edit after)
  after
}

// Whether a tail was a leftover of the screen when it appeared, or before it reached a given age.
spec fn Recording.was_left_over(self, tail: StaleTail, age: Duration) -> Bool {
  any moment: Duration {
    (moment == tail.from or (tail.from < moment and moment - tail.from < age))
      and @seen_at(moment) is some(shown)
      and shown.is_leftover(tail.leftover)
  }
}

// Whether each stale character on the screen at a moment has a tail that was standing then.
spec fn Recording.has_all_tails(self, tails: [StaleTail], moment: Duration) -> Bool {
  @seen_at(moment) is some(shown) and every line in shown.scrollback_size()..shown.lines.size {
    every column in 0..shown.columns {
      if shown.shows_stale(line, column) { tail_log.reaches(tails, line, column, moment) }
    }
  }
}

// Whether a visible character of the write was in its place, and then wasn't. A place doesn't move
// when the screen scrolls, so neither that nor drawing the text again can meet this.
internal spec fn Recording.really_vanished(self, loss: Vanished) -> Bool {
  any glyph: Glyph {
    glyph.write == loss.write.number
      and @lacked(loss.place, glyph, loss.vanished)
      and if loss.appeared == loss.vanished {
        @drew(loss.place, glyph, loss.vanished)
      } else {
        any moment: Duration {
          loss.appeared <= moment < loss.vanished and @showed(loss.place, glyph, moment)
        }
      }
  }
}

// Whether a character that had been on show left its cell blank, and was later back in it.
internal spec fn Recording.really_flickered(
  self,
  place: Place,
  from: Duration,
  until: Duration,
) -> Bool {
  from < until and @visible_at(place, until) is some(back) and any glyph: Glyph {
    @went_blank(place, glyph, from) and is_same_text(back, glyph)
  }
}

internal spec fn Recording.went_blank(self, place: Place, glyph: Glyph, time: Duration) -> Bool {
  (glyph.is_of_bar or @lacked(place, glyph, time))
    and @visible_at(place, time) is none
    and any moment: Duration { moment < time and @showed(place, glyph, moment) }
}

internal spec fn Recording.showed(self, place: Place, glyph: Glyph, moment: Duration) -> Bool {
  @visible_at(place, moment) == glyph
}

// Whether a character was visible just after one of a frame's steps, even if nobody saw it.
internal spec fn Recording.drew(self, place: Place, glyph: Glyph, time: Duration) -> Bool {
  any index, step in @steps {
    step.time == time
      and @screen_after(index + 1) is some(shown)
      and visible_on(shown, place) == glyph
  }
}

internal spec fn Recording.lacked(self, place: Place, glyph: Glyph, moment: Duration) -> Bool {
  @seen_at(moment) is some(shown)
    and not (shown.glyph_at(place.line, place.column) is some(found) and is_same_text(found, glyph))
}

spec fn Recording.visible_at(self, place: Place, moment: Duration) -> Glyph? {
  visible_on(try @seen_at(moment), place)
}

spec fn visible_on(shown: Screen, place: Place) -> Glyph? {
  if shown.glyph_at(place.line, place.column) is some(glyph) and glyph.is_visible() {
    glyph
  } else {
    none
  }
}

// A character is the same text in any style, from any write, and with more accents.
spec fn is_same_text(later: Glyph, earlier: Glyph) -> Bool {
  later.char == earlier.char and accents_of(later).starts_with(accents_of(earlier))
}

spec fn accents_of(glyph: Glyph) -> [Char] {
  glyph.marks.char_list().filter(mark => not unicode.is_default_ignorable(mark))
}

spec fn Recording.latest(self) -> Duration { @steps.last()?.time else 0s }

spec fn is_in_order(played: [Step]) -> Bool {
  every index, step in played {
    step.time >= 0s and every earlier in 0..index { played[earlier].time <= step.time }
  }
}

// Since the steps are in order, those up to a moment are the first few.
proof fn moment_is_prefix(played: [Step], count: Int, time: Duration) {
  require is_in_order(played), 0 <= count <= played.size
  require count == 0 or played[count - 1].time <= time
  require count == played.size or played[count].time > time
  claim played.filter(step => step.time <= time) == played[..count]
}
