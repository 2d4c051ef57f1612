// Inspects a downloader with three faults that its raw output hides.

import inspector { Recording, Style, standard_width }

fn record_download() -> Recording {
  var recording = Recording.new(40, 4, standard_width)
  recording.write(0ms, "Fetching 地図.zip\n")
  recording.write(0ms, "[##------] 25%, 9 seconds left")

  // The bar is cleared a moment before it's drawn again.
  recording.erase(500ms, :line)
  recording.write(530ms, "\r[####----] 50%, 6 seconds left")

  // The next update wipes out a warning.
  recording.write(990ms, "\nwarning: disk nearly full")
  recording.move(1s, :up(1))
  recording.write(1s, "\r[######--] 75%, 3 seconds left")
  recording.erase(1s, :to_screen_end)

  // The last message is shorter than the bar.
  recording.set_style(1.5s, Style { foreground: :palette(2), bold: true })
  recording.write(1.5s, "\rSaved to disk.\n")
  recording
}

fn main() {
  recording = record_download()
  recording.screen_at(750ms).check(:row(1), :contains("50%"))
  Console.print("{recording.screen.text()}\n")

  for flicker in recording.flickers(100ms) {
    gap = flicker.until - flicker.from
    Console.print("{flicker.from}: \"{flicker.text}\" flickered for {gap}")
  }

  for loss in recording.vanished(100ms) {
    life = loss.vanished - loss.appeared
    Console.print("{loss.appeared}: \"{loss.write.text}\" vanished after {life}")
  }

  for tail in recording.stale_tails() {
    cause = tail.leftover.replaced_by.text
    Console.print("{tail.from}: \"{tail.leftover.text}\" was left over by \"{cause}\"")
  }
}
