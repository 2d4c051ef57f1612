// Vanished text on a row that's drawn again in a frame where it slides.

import inspector { Place, Recording, standard_width }
import random
import ./helpers { edited, is_quiet, losses, raw }

test "a new character doesn't take the age of one that's drawn again and slides away" {
  recording = edited(" 0|\r00\r␛[@|\r␛[K", [500ms, 520ms])
  expect losses(recording) == "#1 '00' 0:1 500-520"
}

test "a character that's drawn again and then deleted has vanished" {
  time = each(20ms, 200ms)
  recording = edited("hello|\rhello␛[3G␛[P", [time])
  expect recording.screen.text() == "helo"
  expect losses(recording) == if time == 20ms { "#0 'hello' 0:2 0-20" } else { "" }
}

test "old text keeps its age through several redraws and a slide" {
  recording = edited("Working|\rWorking\r␛[@\r Working\rDone␛[K", [500ms])
  expect recording.screen.text() == "Done"
  expect recording.stale_tails().is_empty() and recording.flickers(100ms).is_empty()
  expect losses(recording) == ""
  expect losses(recording, 1s) == "#0 'Working' 0:0 0-500"
}

fn lost_soon(chunks: Str) -> Text { losses(edited(chunks, [20ms])) }

test lost_soon {
  "hello|␛[3G␛[P\rhelo"                      => "#0 'hello' 0:2 0-20"
  "hello|␛[3G␛[P\rhelo!"                     => "#0 'hello' 0:2 0-20"
  "hello|\r␛[Khello␛[3G␛[P"                  => "#0 'hello' 0:2 0-20"
  "hello|\r␛[Klog\r\nhello␛[3G␛[P"           => "#0 'hello' 0:2 0-20"
  "hello|\r␛[Klog\r\nhello␛[3G␛[P\rhelo"     => "#0 'hello' 0:2 0-20"
  "hello\rhello␛[3G␛[P"                      => "#0 'hello' 0:2 0-0"
  "hello␛[3G␛[P\rhelo"                       => "#0 'hello' 0:2 0-0"
  // Text that's put back as it was hasn't vanished.
  "hello|␛[3G␛[P\rhello"                     => ""
  "hello␛[3G␛[P\rhello"                      => ""
  "hello|\r␛[K hello\r␛[P"                   => ""
  "hello|\r␛[Klog\r\n hello\r␛[P"            => ""
  "aa|\r␛[@aa␛[K"                            => ""
  // Nor has a status whose two rows share a letter.
  "ab\r\nac|␛[H␛[Jlog\r\nab\r␛[@\r\nac"      => ""
  "ab\r\nac|\r␛[@␛[Hlog\r\n␛[Kab\r␛[@\r\nac" => ""
}

fn lost_later(chunks: Str) -> Text { losses(edited(chunks, [500ms, 520ms])) }

test lost_later {
  "0|\r␛[@00|\r␛[K"                => "#1 '00' 0:0 500-520"
  " 0|\r␛[Klog\r\n00\r␛[@|\r␛[K"   => "#2 '00' 1:1 500-520"
  "hello|␛[3G␛[P\rhello|\r␛[K"     => ""
  "ok|\r␛[Klog\r\nok\r␛[@ ok\r␛[K" => ""
  // A letter with another accent is other text.
  "e\u{301}|\re\u{300}\r␛[@␛[K"    => "#1 'e\u{300}' 0:0 500-500"
  // A log line that shares a letter with the status doesn't take its age away.
  "ok|\r␛[@ out\r\n ok|\r␛[K"      => ""
}

test "a status keeps its age below a log line with the same text, on a row that slid" {
  recording = edited("ok|\r␛[@␛[Pok\r\nok|\r␛[K", [500ms, 520ms])
  expect recording.screen.text() == "ok" and is_quiet(recording)

  // Without the log line, the first "ok" is left standing, so the second is new text.
  expect lost_later("ok|\r␛[@␛[P\r\nok|\r␛[K") == "#1 'ok' 1:0 500-520"
}

type Edit =
  | write(Size, Text)
  | erase(Size, Size)
  | insert(Size, Size)
  | delete(Size, Size)
  // This erases the row, prints a line of a log there and goes on to the next.
  | log
  | next_frame
  // This writes the row's text over itself.
  | redraw

const columns = 6

fn any_letters(edit rng: random.Rng, count: Int) -> Text {
  List.filled_by(count, _ => Text(["a", "a", "b"][rng.below(3)])).join("")
}

// Returns some edits of one row, of which at least one makes it slide.
fn any_edits(edit rng: random.Rng, longest_write: Int, has_redraws: Bool) -> List<Edit> {
  var edits = List<Edit>()
  count = 1 + rng.below(8)
  surely_slides = rng.below(count)
  for index in 0..=count {
    if has_redraws and rng.below(3) == 0 { edits.push(:redraw) }
    if index == count { break }

    column = rng.below(columns)
    size = 1 + rng.below(min(longest_write, columns - column))
    edits.push(match rng.below(if index == surely_slides { 2 } else { 8 }) {
      0 => :insert(column / 2, 1 + rng.below(2))
      1 => :delete(column / 2, 1 + rng.below(2))
      2 => :erase(column, 1 + rng.below(3))
      else => :write(column, any_letters(edit rng, size))
    })
  }

  edits
}

// Returns where and when each loss was, if no write has more than a given number of letters.
fn losses_after(edits: [Edit], longest_write: Int) -> List<(Place, Duration, Duration)> {
  var recording = Recording.new(columns, 1, standard_width), time = 0ms
  for step in edits {
    match step {
      :write(column, text) => recording.feed(time, raw("␛[{column + 1}G{text}"))
      :erase(column, count) => recording.feed(time, raw("␛[{column + 1}G␛[{count}X"))
      :insert(column, count) => recording.feed(time, raw("␛[{column + 1}G␛[{count}@"))
      :delete(column, count) => recording.feed(time, raw("␛[{column + 1}G␛[{count}P"))
      :log => recording.feed(time, raw("\r␛[K#\r\n"))
      :next_frame => time += 20ms
      :redraw => {
        text = recording.screen.text()
        recording.feed(time, "\r")
        for letters in text.bytes.chunks(longest_write) { recording.feed(time, letters) }
      }
    }
  }

  recording.vanished(1h).map(loss => (loss.place, loss.appeared, loss.vanished)).sorted()
}

// A write is only reported once, so a redraw in one write changes which of the later losses are
// listed. It's only tried in the last frame, and the others are drawn a letter at a time.
test "drawing a row again in a frame where it slides neither hides a loss nor invents one" (
  seed: u64,
) {
  var rng = random.new(seed)
  for _ in 0..40 {
    longest_write = [1, columns][rng.below(2)]
    var edits = List<Edit>()
    for frames_left in reverse 0..4 {
      has_redraws = longest_write == 1 or frames_left == 0
      edits.extend(any_edits(edit rng, longest_write, has_redraws))
      if rng.below(4) == 0 {
        edits.extend([Edit.log] + any_edits(edit rng, longest_write, has_redraws))
      }

      edits.push(:next_frame)
    }

    expect losses_after(edits, longest_write)
      == losses_after(edits.filter(step => step is not :redraw), longest_write)
  }
}

test "whatever a frame does first, it loses no old text if it ends by drawing that afresh" (
  seed: u64,
) {
  var rng = random.new(seed)
  for _ in 0..40 {
    text = any_letters(edit rng, 1 + rng.below(columns))
    wipe: Edit = if rng.below(2) == 0 { :log } else { :erase(0, columns) }
    edits = [Edit.write(0, text), :next_frame]
      + any_edits(edit rng, columns, true)
      + [wipe, :write(0, text)]
    expect losses_after(edits, columns).all(((_, appeared, _)) => appeared > 0ms)
  }
}
