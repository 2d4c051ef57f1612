// Leftovers on rows that slide.

import ./helpers { fed, raw, tails }

// Returns each leftover, and the write that it blames.
fn blamed(output: Str) -> Text {
  fed(output).screen.leftovers().map(found => "{found.text} by {found.replaced_by.text}").join("|")
}

test blamed {
  // A beginning slides with its text.
  "world\r␛[6@hello "               => ""
  "world\r␛[2@␛[3GW"                => "orld by W"
  "  world\r␛[2PW"                  => "orld by W"
  "  world\r␛[2P␛[3GR"              => ""
  // A deleted one counts as erased, whatever slides into its cell.
  "abcdef\r␛[2P"                    => ""
  "abcdef␛[3GX\r␛[2P"               => ""
  "Downloading\r␛[4PDone"           => "ing by Done"
  "world\r␛[P␛[@W"                  => ""
  // What's left over stays so.
  "Downloading\rDone\r␛[2@"         => "loading by Done"
  "Downloading\rDone\r␛[4P"         => "loading by Done"
  "Downloading\rDone\r␛[4P␛[@␛[2GL" => "oading by L"
}

// The line begins in column 2, and wraps after the "j".
fn blamed_after_wrap(output: Str) -> Text { blamed("  23456789abcdefghijKL␛[H{output}") }

test blamed_after_wrap {
  "␛[3@new"       => ""
  "␛[@␛[4GX␛[K"   => "KL by X"
  "␛[2PX␛[K"      => "KL by X"
  "␛[3GX␛[H␛[99P" => "KL by X"
  "␛[99@new"      => ""
  "␛[99@␛[20GX"   => "KL by X"
}

test "a tail that slides is the same tail, and keeps its age" {
  var recording = fed("Downloading\rDone")
  for time in [40ms, 80ms, 120ms] { recording.feed(time, raw("\r␛[@")) }
  recording.feed(160ms, raw("␛[9P"))
  recording.feed(200ms, raw("␛[9P"))
  expect tails(recording, 0ms) == [("loading", 4, 0ms, 200ms)]
  expect tails(recording, 100ms) == [("loading", 6, 0ms, 200ms)]
}

test "a tail that's deleted and drawn again within a frame keeps its age" {
  var recording = fed("Downloading\rDone")
  recording.feed(40ms, raw("\r␛[{each("99P", "2P", "2@␛[K")}Downloading\rDone"))
  expect tails(recording, 0ms) == [("loading", 4, 0ms, none)]
}
