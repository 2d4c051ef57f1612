// Compares each of a recording's answers with the model's.

import inspector { Box, Expectation, Leftover, Place, Position, Recording, Style }
import ./commands { Command, play }
import ./flickers { expected_flickers }
import ./leftovers { Tail, expected_leftovers, expected_tails, is_stale }
import ./periods { box_text, expected_periods }
import ./terminal { Look, Model }
import ./vanished { expected_losses }

pub fn compare(columns: Int, rows: Int, commands: [Command], limit: Int) {
  (recording, frames) = play(columns, rows, commands)
  compare_cells(recording, frames)
  compare_joins(recording, frames)
  compare_leftovers(recording, frames)
  check_no_tail_is_missed(recording, frames, limit)
  compare_stale_tails(recording, frames, limit)
  compare_periods(recording, frames, Box { top: 0, left: 0, rows, columns })
  compare_periods(recording, frames, Box { top: rows / 2, left: 1, rows: 1, columns: columns / 2 })
  compare_vanished(recording, frames, limit)
  compare_flickers(recording, frames, limit)
}

fn compare_cells(recording: Recording, frames: [Model]) {
  for index, model in frames {
    shown = recording.screen_at(index * 1ms)
    expect shown.scrollback_size() == model.top
    expect shown.cursor == Position { row: model.cursor().0, column: model.cursor().1 }
    for line in 0..model.top + model.rows {
      for column in 0..model.columns {
        found = shown.character(line - model.top, column)
        expect found.map(c => (c.text, c.write.number, c.place, c.style, c.is_wide))
          == model.cells.get(Place { line, column })
            .map(ink => (ink.text(), ink.write, ink.place, ink.look.style, ink.letter == :sun))
      }
    }
  }
}

// A search finds a full row and the next, with no newline between them, just if they're joined.
pub fn compare_joins(recording: Recording, frames: [Model]) {
  for index, model in frames {
    shown = recording.screen_at(index * 1ms)
    for top in 0..model.rows - 1 {
      line = model.top + top
      upper = model.text(line, 0, model.columns)
      lower = model.text(line + 1, 0, model.columns).trim_end_chars(" ")
      if model.is_blank(Place { line, column: model.columns - 1 }) or lower.is_empty() { continue }

      both = Box { top, left: 0, rows: 2, columns: model.columns }
      expect shown.meets(:box(both), :contains(upper + lower)) == model.overflowed.has(line)
    }
  }
}

fn tail_of(found: Leftover) -> Tail {
  Tail {
    text: found.text,
    place: found.place,
    end: found.end_column,
    write: found.write.number,
    replaced_by: found.replaced_by.number,
  }
}

fn compare_leftovers(recording: Recording, frames: [Model]) {
  for index, model in frames {
    expect recording.screen_at(index * 1ms).leftovers().map(tail_of) == expected_leftovers(model)
  }
}

fn slides_during(frames: [Model], line: Int) -> Bool { frames.any(model => model.slid.has(line)) }

// However tails are told apart, a character that stays stale for long enough has to be in one. It's
// in that tail's columns unless its line has slid since the tail began.
fn check_no_tail_is_missed(recording: Recording, frames: [Model], at_least: Int) {
  tails = recording.stale_tails(at_least * 1ms)
  for from, model in frames {
    until = min(from + max(at_least, 1), frames.size)
    for ink in model.visible_inks() {
      stays = not slides_during(frames[from + 1..until], ink.place.line)
        and frames[from..until].all(
          later => is_stale(later, ink.place) and later.visible(ink.place)?.text() == ink.text()
        )
      if stays
          or frames[from..until].all(
            later => later.find(ink) is some(found) and is_stale(later, found.place)
          ) {
        expect tails.any(
          tail => tail.leftover.place.line == ink.place.line
            and tail.from <= from * 1ms
            and until * 1ms <= (tail.until else 1h)
            and (tail.leftover.place.column <= ink.place.column < tail.leftover.end_column
              or slides_during(frames[tail.from.ms() + 1..until], ink.place.line))
        )
      }
    }
  }
}

fn compare_stale_tails(recording: Recording, frames: [Model], at_least: Int) {
  expect expected_tails(frames, at_least) == recording.stale_tails(at_least * 1ms)
    .map(tail => (tail_of(tail.leftover), tail.from.ms(), tail.until?.ms()))
}

fn compare_periods(recording: Recording, frames: [Model], box: Box) {
  expectations: List<Expectation> = [
    :reads(box_text(frames[frames.size / 2], box)),
    :contains("a"),
    :lacks("日"),
    :blank,
    :styled(Style {}),
    :styled(Look.lined.style),
  ]

  for expected in expectations {
    expect recording.periods(:box(box), expected) == expected_periods(frames, box, expected)
  }
}

pub fn compare_vanished(recording: Recording, frames: [Model], limit: Int) {
  expect expected_losses(frames, limit) == recording.vanished(limit * 1ms)
    .map(loss => (Int(loss.write.number), loss.place, loss.appeared.ms(), loss.vanished.ms()))
}

pub fn compare_flickers(recording: Recording, frames: [Model], limit: Int) {
  expect recording.flickers(limit * 1ms) == expected_flickers(frames, limit)
}
