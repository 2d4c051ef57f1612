// Helpers for tests of what happens over time.

import inspector { RawOptions, Recording, standard_width }

// Plays each text at its time, on a screen of 20 columns and 2 rows.
pub fn played(script: [(Duration, Str)]) -> Recording {
  var recording = Recording.new(20, 2, standard_width)
  for (time, text) in script { recording.write(time, text) }
  recording
}

// Returns the raw output that a text stands for, in which ␛ is the escape byte and ␇ the bell.
pub fn raw(text: Str) -> List<u8> {
  text.replace("␛", "\u{1b}").replace("␇", "\u{7}").into_bytes()
}

// Feeds a first chunk at 0ms, to a screen of 20 columns and 4 rows.
pub fn fed(text: Str, options: RawOptions = RawOptions {}) -> Recording {
  var recording = Recording.new(20, 4, standard_width, options)
  recording.feed(0ms, raw(text))
  recording
}
