// The model of `leftovers` and `stale_tails`.

import inspector { Place }
import ./terminal { Ink, Model }

// A leftover, with the numbers of its writes.
pub data Tail { text: Text, place: Place, end: Int, write: Int, replaced_by: Int }

fn Ink.replaced_by(self) -> Int? { @beginnings.filter_map(start => start.replaced_by).first() }

// Returns the runs of stale characters that a test lets in, from one visible character to another.
fn Model.stale_runs(self, is_let_in: fn(Ink) -> Bool) -> List<List<Ink>> {
  var runs = List<List<Ink>>()
  for line in 0..@top + @rows {
    inks = @inks_in(line, 0, @columns)
    for run in inks.split_where(
      ink => ink.replaced_by() is none or (ink.is_visible() and not is_let_in(ink))
    ) {
      runs.push(run.filter(ink => ink.is_visible()))
    }
  }

  runs.filter(run => not run.is_empty())
}

fn Model.tail(self, run: [Ink]) -> Tail {
  first = run[0]
  end = run[run.size - 1].end()
  Tail {
    text: @text(first.place.line, first.place.column, end),
    place: first.place,
    end,
    write: first.write,
    replaced_by: first.replaced_by() else panic("a run has only stale characters"),
  }
}

pub fn expected_leftovers(model: Model) -> List<Tail> {
  model.stale_runs(_ => true).map(run => model.tail(run))
}

pub fn is_stale(model: Model, place: Place) -> Bool {
  model.visible(place) is some(ink) and ink.replaced_by() is not none
}

// Returns a character's place in each frame in which it has been stale without a break, up to a
// given one.
fn stale_path(frames: [Model], last: Int, place: Place) -> List<Place> {
  if not is_stale(frames[last], place) { return [] }

  previous = frames.get(last - 1) else return [place]
  ink = frames[last].cells[place]
  var sources = List<Place>()
  if frames[last].carried.get(place) is some(seen) { sources.push(seen.place) }
  if ink.write >= previous.writes { sources.push(place) }
  source = sources.first_where(
    at => is_stale(previous, at) and previous.cells[at].letter == ink.letter
  ) else return [place]
  stale_path(frames, last - 1, source) + [place]
}

// Whether a frame has a character that went stale in an earlier one, and was part of a run at some
// age.
fn has_rest_of(frames: [Model], last: Int, run: [Ink], from: Int, aged: Int) -> Bool {
  frames[last].inks_in(run[0].place.line, 0, frames[last].columns).any(ink => {
    path = stale_path(frames, last, ink.place)
    path.size == last - from + 1 and run.any(member => member.place == path[aged - from])
  })
}

// Returns each tail, and the frames in which it began and ended. It looks ahead from each frame,
// for what has become of the characters that went stale in it.
pub fn expected_tails(frames: [Model], at_least: Int) -> List<(Tail, Int, Int?)> {
  var expected = List<(Tail, Int, Int?)>()
  for from in 0..frames.size {
    aged = min(from + max(at_least, 1), frames.size) - 1
    for run in frames[aged].stale_runs(
      ink => stale_path(frames, aged, ink.place).size > aged - from
    ) {
      var until = aged
      while until < frames.size and has_rest_of(frames, until, run, from, aged) { until += 1 }

      if until > aged {
        expected.push(
          (frames[aged].tail(run), from, if until < frames.size { until } else { none })
        )
      }
    }
  }

  expected
}
