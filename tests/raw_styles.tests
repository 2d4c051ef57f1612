// The sequences that change, save and restore the style.

import inspector { Style }
import ./helpers { fed, raw, skipping, style_at }

fn style_of(parameters: Str) -> Style? { style_at(fed("␛[{parameters}mx"), 0, 0) }

test "each attribute and each end of the 16 colors can be set" {
  expect style_of("1") == Style { bold: true }
  expect style_of("2") == Style { dim: true }
  expect style_of("3") == Style { italic: true }
  expect style_of("4") == Style { underline: true }
  expect style_of("4:3") == Style { underline: true }
  expect style_of("21") == Style { underline: true }
  expect style_of("7") == Style { inverse: true }
  expect style_of("9") == Style { strikethrough: true }
  expect style_of("1;31;;3") == Style { italic: true }
  expect style_of("30;47") == Style { foreground: :palette(0), background: :palette(7) }
  expect style_of("37;40") == Style { foreground: :palette(7), background: :palette(0) }
  expect style_of("90;107") == Style { foreground: :palette(8), background: :palette(15) }
  expect style_of("97;100") == Style { foreground: :palette(15), background: :palette(8) }
}

test "each attribute is turned off by itself" {
  all = "1;2;3;4;7;9;31;42"
  before = style_of(all) else panic("nothing was written")
  expect style_of("{all};22") == Style { ..before, bold: false, dim: false }
  expect style_of("{all};23") == Style { ..before, italic: false }
  expect style_of("{all};24") == Style { ..before, underline: false }
  expect style_of("{all};4:0") == Style { ..before, underline: false }
  expect style_of("{all};27") == Style { ..before, inverse: false }
  expect style_of("{all};29") == Style { ..before, strikethrough: false }
  expect style_of("{all};39") == Style { ..before, foreground: :default }
  expect style_of("{all};49") == Style { ..before, background: :default }
  expect style_of("{all};0") == Style {} and style_of("{all}m␛[") == Style {}
}

test "a color's numbers aren't taken for attributes, however it's written" {
  palette = each(";5;8", ":5:8", ";5:8")
  rgb = each(
    ";2;8;0;255",
    ";2;8;;255",
    ":2:8:0:255",
    ":2::8:0:255",
    ":2:1:8:0:255:1",
    ";2::8:0:255",
  )
  expect style_of("38{palette};48{rgb};3")
    == Style { foreground: :palette(8), background: :rgb(8, 0, 255), italic: true }
  expect style_of("3;48{palette};38{rgb}")
    == Style { foreground: :rgb(8, 0, 255), background: :palette(8), italic: true }
  expect style_of("58{palette};58{rgb};3") == Style { italic: true }
}

test "attributes that we lack do nothing, and nor does a color that isn't one" {
  parameters = each(
    "5",
    "6",
    "25",
    "28",
    "53",
    "59",
    "11",
    "98",
    "99999999999999999999",
    "38",
    "38;5",
    "38;2;1;2",
    "38;5;256",
    "38;2;1;2;256",
    "38;7",
    "38:5",
    "38:2:1:2",
  )
  expect style_of("31;{parameters}") == Style { foreground: :palette(1) }
}

test "hidden text can't be played, and its whole sequence is skipped" {
  expect fed("␛[1;8mx") fails :unplayable_sequence(`\x1b[1;8m`)
  expect style_at(fed("␛[1;8mx", skipping), 0, 0) == Style {}
}

test "a sequence changes the style that a command set, and erased cells have none" {
  var recording = fed("␛[1")
  recording.set_style(0ms, Style { background: :palette(4) })
  recording.feed(0ms, raw("ma␛[J"))
  expect style_at(recording, 0, 0) == Style { background: :palette(4), bold: true }
  expect recording.screen.character(0, 1) is none and recording.screen.meets(:row(1), :blank)
}

test "the position and the style are saved and restored together" {
  (save, restore) = (each("␛7", "␛[s"), each("␛8", "␛[u"))
  recording = fed("␛[1;2;38;5;208ma␛[22;48:2::1:2:3mb{save}␛[0;5;58;5;1;94m␛[2;3Hc{restore}d")
  expect recording.screen.text() == "abd\n  c"
  expect style_at(recording, 0, 0) == Style { bold: true, dim: true, foreground: :palette(208) }
  for column in [1, 2] {
    expect style_at(recording, 0, column)
      == Style { foreground: :palette(208), background: :rgb(1, 2, 3) }
  }

  expect style_at(recording, 1, 2) == Style { foreground: :palette(12) }
}

test "with nothing saved, restoring goes to the top left in the plain style" {
  expect style_at(fed("␛[1m\nab␛8c"), 0, 0) == Style {}
}

test "the moves that save and restore share the position, and leave the style alone" {
  var recording = fed("␛[1ma␛7␛[0;3mbc")
  recording.move(0ms, :restore)
  recording.write(0ms, "d")
  recording.move(0ms, :save)
  recording.feed(0ms, raw("\n␛8e"))
  expect recording.screen.text() == "ade"
  expect style_at(recording, 0, 1) == Style { italic: true }
  expect style_at(recording, 0, 2) == Style { bold: true }
}
