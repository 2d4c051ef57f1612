// Vanished text on a row that's drawn again in a frame where it slides.

import inspector { Recording }
import ./timed { fed, raw }

// Feeds some chunks at 0ms and then at some later times. A bar divides each from the next.
fn edited(chunks: Str, times: [Duration]) -> Recording {
  var recording = fed("")
  for index, chunk in chunks.split('|').list() {
    recording.feed(if index == 0 { 0ms } else { times[index - 1] }, raw(chunk))
  }

  recording
}

// Returns each loss's write, line and column, and when it appeared and vanished.
fn losses(recording: Recording, limit: Duration = 100ms) -> Text {
  recording.vanished(limit)
    .map(loss => {
      place = "{loss.place.line}:{loss.place.column}"
      "#{loss.write.number} {place} {loss.appeared.ms()}-{loss.vanished.ms()}"
    })
    .join(", ")
}

test "a new character doesn't take the age of one that's drawn again and slides away" {
  recording = edited(" 0|\r00\r␛[@|\r␛[K", [500ms, 520ms])
  expect recording.vanished(100ms).map(loss => loss.write.text) == ["00"]
  expect losses(recording) == "#1 0:1 500-520"
}

test "a character that's drawn again and then deleted has vanished" {
  time = each(20ms, 200ms)
  recording = edited("hello|\rhello␛[3G␛[P", [time])
  expect recording.screen.text() == "helo"
  expect losses(recording) == if time == 20ms { "#0 0:2 0-20" } else { "" }
}

test "old text keeps its age through several redraws and a slide" {
  recording = edited("Working|\rWorking\r␛[@\r Working\rDone␛[K", [500ms])
  expect recording.screen.text() == "Done"
  expect recording.stale_tails().is_empty() and recording.flickers(100ms).is_empty()
  expect losses(recording) == ""
  expect losses(recording, 1s) == "#0 0:0 0-500"
}

fn lost_soon(chunks: Str) -> Text { losses(edited(chunks, [20ms])) }

test lost_soon {
  "hello|␛[3G␛[P\rhelo"                      => "#0 0:2 0-20"
  "hello|␛[3G␛[P\rhelo!"                     => "#0 0:2 0-20"
  "hello|\r␛[Khello␛[3G␛[P"                  => "#0 0:2 0-20"
  "hello|\r␛[Klog\r\nhello␛[3G␛[P"           => "#0 0:2 0-20"
  "hello|\r␛[Klog\r\nhello␛[3G␛[P\rhelo"     => "#0 0:2 0-20"
  "hello\rhello␛[3G␛[P"                      => "#0 0:2 0-0"
  "hello␛[3G␛[P\rhelo"                       => "#0 0:2 0-0"
  // Text that's put back as it was hasn't vanished.
  "hello|␛[3G␛[P\rhello"                     => ""
  "hello␛[3G␛[P\rhello"                      => ""
  "hello|\r␛[K hello\r␛[P"                   => ""
  "hello|\r␛[Klog\r\n hello\r␛[P"            => ""
  "aa|\r␛[@aa␛[K"                            => ""
  // Nor has a status whose two rows share a letter.
  "ab\r\nac|␛[H␛[Jlog\r\nab\r␛[@\r\nac"      => ""
  "ab\r\nac|\r␛[@␛[Hlog\r\n␛[Kab\r␛[@\r\nac" => ""
}

fn lost_later(chunks: Str) -> Text { losses(edited(chunks, [500ms, 520ms])) }

test lost_later {
  "0|\r␛[@00|\r␛[K"                => "#1 0:0 500-520"
  " 0|\r␛[Klog\r\n00\r␛[@|\r␛[K"   => "#2 1:1 500-520"
  "hello|␛[3G␛[P\rhello|\r␛[K"     => ""
  "ok|\r␛[Klog\r\nok\r␛[@ ok\r␛[K" => ""
  // A log line that shares a letter with the status doesn't take its age away.
  "ok|\r␛[@ out\r\n ok|\r␛[K"      => ""
}
