// Modes, and the sequences that do nothing.

import inspector { Position, Style }
import ./helpers { fed, raw, skipping, tails }

test "each moment's screen says whether the cursor is hidden" {
  var recording = fed("␛[?25l␛[1;32mDownloading 100%␛[0m")
  recording.feed(20ms, "\rDone")
  recording.feed(500ms, raw("␛[K␛[?25h\r\n"))
  expect not recording.screen_at(-1ms).is_cursor_hidden

  early = recording.screen_at(10ms)
  expect early.text(:row(0)) == "Downloading 100%" and early.is_cursor_hidden
  expect early.meets(:row(0), :styled(Style { bold: true, foreground: :palette(2) }))

  last = recording.screen
  expect last.text() == "Done" and last.meets(:screen, :styled(Style {}))
  expect not last.is_cursor_hidden and last.cursor == Position { row: 1, column: 0 }
  expect tails(recording) == [("loading 100%", 4, 20ms, 500ms)]
}

test "a link's text shows, and one sequence may set several modes" {
  shown = fed("␛]0;title␇␛]8;;file:a␛\\link␛]8;;␛\\␛[?2004;25l␛[6n␛(B").screen
  expect shown.text() == "link" and shown.is_cursor_hidden
}

test "these do nothing, and don't even end the wait to wrap" {
  sequences = each(
    "␛]2;地図␇␛]11;?␛\\␛]133;A␇␛[22;0;0t␛[23;0t",
    "␛[5n␛[?6n␛[c␛[>0c␛[=c␛[>q␛[?2026$p␛[4$p␛[18t␛[?u␛[?4m␛[?2;1S␛Z␛P$qm␛\\␛P+q544e␛\\",
    "␛[5 q␛[ q␛[?12h␛[?12l␛[?0c",
    "␛[?1h␛=␛>␛[>4;2m␛[>1u␛[<u␛[=1;1u␛[2h␛[?1034h",
    "␛[?1000;1002;1003;1006h␛[?1015l␛[?1001s␛[?1001r␛[?1004h␛[?2004h␛[?2004l",
    "␛(B␛)B␛%G␛[?7h␛[4l␛[20l␛[?5l␛[?25h␛[3J",
  )
  start = "␛[3;2H␛7␛[H␛[1m" + "a".repeat(20)
  recording = fed(start + sequences)
  expect recording.screen == fed(start).screen and not recording.is_waiting()
}

test "asking for what isn't so, or for a reset that moves the cursor, can't be played" {
  sequence = each(
    "␛[?7l",
    "␛[4h",
    "␛[20h",
    "␛[?5h",
    "␛[?6l",
    "␛[?3l",
    "␛[?47h",
    "␛[?1049l",
    "␛[25l",
    "␛[?h",
    "␛[?25s",
    "␛[1;9s",
    "␛[8;9;9t",
    "␛[?2;3;9S",
    "␛[!p",
    "␛)0",
    "␛%@",
    "␛ 7",
  )
  expect fed(sequence) fails :unplayable_sequence(_)
}

test "if one mode can't be played, none in its sequence is" {
  expect fed("␛[?25;1049l") fails :unplayable_sequence(`\x1b[?25;1049l`)
  expect not fed("␛[?25;1049l", skipping).screen.is_cursor_hidden
}
