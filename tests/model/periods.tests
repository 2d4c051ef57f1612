// The model of the expectations on a box, and of `periods`.

import inspector { Box, Expectation, Period }
import ./terminal { Ink, Model }

pub fn box_text(model: Model, box: Box) -> Text {
  List
    .filled_by(
      box.rows,
      row => model.text(model.top + box.top + row, box.left, box.left + box.columns),
    )
    .map(row => Text(row.trim_end_chars(" ")))
    .join("\n")
    .trim_end_chars("\n")
}

fn Model.meets(self, box: Box, expected: Expectation) -> Bool {
  var seen = List<Ink>()
  for line in @top + box.top..@top + box.top + box.rows {
    seen.extend(@inks_in(line, box.left, box.left + box.columns).filter(ink => ink.is_visible()))
  }

  match expected {
    :reads(text) => box_text(self, box) == text
    // The texts that are asked for have one character, so they can't cross a wrap.
    :contains(text) => seen.any(ink => ink.text().starts_with(text))
    :lacks(text) => not seen.any(ink => ink.text().starts_with(text))
    :blank => seen.is_empty()
    :styled(style) => not seen.is_empty() and seen.all(ink => ink.look.style == style)
  }
}

pub fn expected_periods(frames: [Model], box: Box, expected: Expectation) -> List<Period> {
  met = frames.map(model => model.meets(box, expected))
  var periods = List<Period>()
  for from in 0..met.size {
    if met[from] and met.get(from - 1) != true {
      until = met[from..].find(false).map(length => (from + length) * 1ms)
      periods.push(Period { from: from * 1ms, until })
    }
  }

  periods
}
