import ./helpers { played, tails }

test "a tail that's covered up before the end is still reported" {
  recording = played([(0s, "10 files"), (1s, "\r9 files"), (2s, "\rAll copied")])
  expect recording.screen.leftovers().is_empty()
  expect tails(recording) == [("s", 7, 1s, 2s)]
  expect tails(recording, at_least: 1s).size == 1 and tails(recording, at_least: 1001ms).is_empty()
}

test "a tail that never outlasts its frame wasn't seen" {
  expect tails(played([(0s, "10 files"), (1s, "\r9 files"), (1s, " ")])).is_empty()
}

test "a tail stays the same one while its front is covered" {
  recording = played([(0s, "Downloading"), (10ms, "\r9%"), (20ms, "\r10%"), (900ms, "\r100%")])
  expect tails(recording) == [("wnloading", 2, 10ms, none)]
  expect tails(recording, at_least: 100ms) == [("nloading", 3, 10ms, none)]
}

test "a tail that scrolls away never ends, even if it went in its first frame" {
  recording = played([(0s, "long\rok"), (1s, "\n\nshort\rx\n\n\n"), (2s, "end")])
  expect tails(recording) == [("ng", 2, 0s, none), ("hort", 1, 1s, none)]
}

test "a new tail that ends where the last one did is reported too" {
  recording = played([(0s, "long\rok"), (1s, "\rmore\rno")])
  expect tails(recording) == [("ng", 2, 0s, 1s), ("re", 2, 1s, none)]
}

test "a tail keeps its age while the text in front of it grows and shrinks" {
  var recording = played([(0s, "Connecting to mirror")])
  for step in 1..=200 {
    recording.write(step * 50ms, ["\r9 MB/s", "\r10 MB/s"][step % 2])
  }

  recording.erase(10.05s, :line)
  expect tails(recording, at_least: 200ms) == [("ing to mirror", 7, 50ms, 10.05s)]
}

test "a tail keeps its age while its end or its middle goes" {
  var recording = played([(0s, "Connecting to mirror\rOK")])
  recording.move(60ms, :to_column(13))
  recording.erase(60ms, :to_line_end)
  recording.move(120ms, :to_column(5))
  recording.write(120ms, "!")
  recording.erase(180ms, :line)
  expect tails(recording, at_least: 100ms) == [("nnecting to", 2, 0s, 180ms)]
  expect tails(recording, at_least: 150ms) == [("nne", 2, 0s, 180ms), ("ting to", 6, 0s, 180ms)]
}
