import inspector { Recording }
import ./timed { played }

fn tails(recording: Recording, at_least: Duration = 0s) -> List<(Text, Duration, Duration?)> {
  recording.stale_tails(at_least).map(tail => (tail.leftover.text, tail.from, tail.until))
}

test "a tail that's covered up before the end is still reported" {
  recording = played([(0s, "10 files"), (1s, "\r9 files"), (2s, "\rAll copied")])
  expect recording.screen.leftovers().is_empty()
  expect tails(recording) == [("s", 1s, 2s)]
  expect tails(recording, at_least: 1s).size == 1 and tails(recording, at_least: 1001ms).is_empty()
}

test "a tail that never outlasts its frame wasn't seen" {
  expect tails(played([(0s, "10 files"), (1s, "\r9 files"), (1s, " ")])).is_empty()
}

test "a tail stays the same one while its front is covered" {
  recording = played([(0s, "Downloading"), (10ms, "\r9%"), (20ms, "\r10%"), (900ms, "\r100%")])
  expect tails(recording) == [("wnloading", 10ms, none)]
  expect tails(recording, at_least: 100ms) == [("nloading", 10ms, none)]
}

test "a tail that scrolls away never ends, even if it went in its first frame" {
  recording = played([(0s, "long\rok"), (1s, "\n\nshort\rx\n\n\n"), (2s, "end")])
  expect tails(recording) == [("ng", 0s, none), ("hort", 1s, none)]
}

test "a new tail that ends where the last one did is reported too" {
  recording = played([(0s, "long\rok"), (1s, "\rmore\rno")])
  expect tails(recording) == [("ng", 0s, 1s), ("re", 1s, none)]
}
