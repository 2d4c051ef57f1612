// What a recording showed at each moment. The claims on a recording are written in these terms.

part of inspector

// The screen at a moment is a blank one with every step up to that time played onto it, and no
// other.
spec fn Recording.seen_at(self, time: Duration) -> Screen? {
  replay(@screen.columns, @screen.rows, @steps.filter(step => step.time <= time))
}

spec fn Recording.screen_after(self, count: Int) -> Screen? {
  replay(@screen.columns, @screen.rows, @steps[..count.clamp(0, @steps.size)])
}

// This is none only if playing the steps would panic.
spec fn replay(columns: Extent, rows: Extent, played: [Step]) -> Screen? {
  last = played.last() else return Screen.new(columns, rows)
  after_step(try replay(columns, rows, played[..played.size - 1]), last)
}

// A claim can't call a function that edits its argument, so it calls this.
fn after_step(before: Screen, step: Step) -> Screen? {
  var after = copy before
  step.apply(edit after)
  after
}

// Whether a tail was a leftover of the screen when it appeared, or before it reached a given age.
spec fn Recording.was_left_over(self, tail: StaleTail, age: Duration) -> Bool {
  any moment: Duration {
    (moment == tail.from or (tail.from < moment and moment - tail.from < age))
      and @seen_at(moment) is some(shown)
      and shown.is_leftover(tail.leftover)
  }
}

// Whether each stale character on the screen at a moment has a tail that was standing then.
spec fn Recording.has_all_tails(self, tails: [StaleTail], moment: Duration) -> Bool {
  @seen_at(moment) is some(shown) and every line in shown.scrollback_size()..shown.lines.size {
    every column in 0..shown.columns {
      if shown.shows_stale(line, column) { tail_log.reaches(tails, line, column, moment) }
    }
  }
}

spec fn Recording.latest(self) -> Duration { @steps.last()?.time else 0s }

spec fn is_in_order(played: [Step]) -> Bool {
  every index, step in played {
    step.time >= 0s and every earlier in 0..index { played[earlier].time <= step.time }
  }
}

// Since the steps are in order, those up to a moment are the first few.
proof fn moment_is_prefix(played: [Step], count: Int, time: Duration) {
  require is_in_order(played), 0 <= count <= played.size
  require count == 0 or played[count - 1].time <= time
  require count == played.size or played[count].time > time
  claim played.filter(step => step.time <= time) == played[..count]
}
