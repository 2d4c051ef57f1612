// Helpers for tests of what happens over time.

import inspector { Recording, standard_width }

// Plays each text at its time, on a screen of 20 columns and 2 rows.
pub fn played(script: [(Duration, Str)]) -> Recording {
  var recording = Recording.new(20, 2, standard_width)
  for (time, text) in script { recording.write(time, text) }
  recording
}
