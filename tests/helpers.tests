// The helpers that several test files share, for making a recording and for reading its reports.

import inspector { RawOptions, Recording, Style, standard_width }

pub const skipping = RawOptions { skip_unplayable: true }

// Plays each text at its time, on a screen of 20 columns and 2 rows.
pub fn played(script: [(Duration, Str)]) -> Recording {
  var recording = Recording.new(20, 2, standard_width)
  for (time, text) in script { recording.write(time, text) }
  recording
}

// Returns the raw output that a text stands for, in which ␛ is the escape byte and ␇ the bell.
pub fn raw(text: Str) -> List<u8> {
  text.replace("␛", "\u{1b}").replace("␇", "\u{7}").into_bytes()
}

// Feeds a first chunk at 0ms, to a screen of 20 columns and 4 rows.
pub fn fed(text: Str, options: RawOptions = RawOptions {}) -> Recording {
  var recording = Recording.new(20, 4, standard_width, options)
  recording.feed(0ms, raw(text))
  recording
}

// Like `fed`, but each | in the text begins another chunk, which is fed at the next of the times.
pub fn edited(chunks: Str, times: [Duration] = [20ms, 40ms]) -> Recording {
  texts = chunks.split('|').list()
  var recording = fed(texts[0])
  for index, text in texts[1..] { recording.feed(times[index], raw(text)) }
  recording
}

pub fn style_at(recording: Recording, row: Int, column: Int) -> Style? {
  recording.screen.character(row, column)?.style
}

// Returns each write's text and time.
pub fn writes(recording: Recording) -> List<(Text, Duration)> {
  recording.screen.writes.map(write => (write.text, write.time))
}

// Returns each stale tail's text and column, and when it began and ended.
pub fn tails(
  recording: Recording,
  at_least: Duration = 0s,
) -> List<(Text, Size, Duration, Duration?)> {
  recording.stale_tails(at_least)
    .map(tail => (tail.leftover.text, tail.leftover.place.column, tail.from, tail.until))
}

// Describes the text that vanished. "#2 'ok' 1:0 500-520" means that write 2, whose text is "ok",
// lost the character in line 1 and column 0, which was on show from 500ms until 520ms.
pub fn losses(recording: Recording, sooner_than: Duration = 100ms) -> Text {
  recording.vanished(sooner_than)
    .map(loss => {
      write = "#{loss.write.number} '{loss.write.text}'"
      "{write} {loss.place.line}:{loss.place.column} {loss.appeared.ms()}-{loss.vanished.ms()}"
    })
    .join(", ")
}

// Whether all three reports are empty.
pub fn is_quiet(recording: Recording) -> Bool {
  recording.stale_tails().is_empty()
    and recording.vanished(100ms).is_empty()
    and recording.flickers(100ms).is_empty()
}
