// What inserting and deleting do to the cells and the cursor.

import inspector { Position }
import ./helpers { fed }

// Each of these plays its command in column 2.
fn after_inserting(text: Str, count: Size) -> Text {
  var recording = fed("{text}␛[1;3H")
  recording.insert_cells(0ms, count)
  expect recording.screen.cursor == Position { row: 0, column: 2 }
  recording.screen.text()
}

fn after_deleting(text: Str, count: Size) -> Text {
  var recording = fed("{text}␛[1;3H")
  recording.delete_cells(0ms, count)
  expect recording.screen.cursor == Position { row: 0, column: 2 }
  recording.screen.text()
}

test after_inserting {
  "abcdef", 2                => "ab  cdef"
  "abcdef", 0                => "abcdef"
  "abcdef", 17               => "ab                 c"
  "abcdef", 1 << 48          => "ab"
  "a", 2                     => "a"
  "abc\r\ndef", 1            => "ab c\ndef"
  "ab日e\u{301}", 1          => "ab 日e\u{301}"
  "a日b", 1                  => "a   b"
  "a日b", 0                  => "a日b"
  "0123456789abcdefgh日K", 1 => "01 23456789abcdefgh\nK"
}

test after_deleting {
  "abcdef", 2       => "abef"
  "abcdef", 0       => "abcdef"
  "abcdef", 4       => "ab"
  "abcdef", 1 << 48 => "ab"
  "a", 2            => "a"
  "abc\r\ndef", 1   => "ab\ndef"
  "a日b", 1         => "a b"
  "a日b", 0         => "a日b"
  "ab日c", 1        => "ab c"
  "a日本b", 2       => "a  b"
}
