// Makes a line in which 日 and 本 are wide.
fn line_of(text: Str) -> Line {
  var line = Line.new()
  for char in text.chars {
    line.put(line.cells.size, Glyph { char, write: 0 }, char is '日' | '本')
  }

  line
}

fn after_put(text: Str, column: Size, char: Char) -> Text {
  var line = line_of(text)
  line.put(column, Glyph { char, write: 1 }, char == '語')
  line.text(0, 20)
}

test after_put {
  "abc", 1, 'x'    => "axc"
  "a", 3, 'x'      => "a  x"
  "abc", 0, '語'   => "語c"
  "日本", 0, 'x'   => "x 本"
  "日本", 1, 'x'   => " x本"
  "日本a", 1, '語' => " 語 a"
  "日本", 2, '語'  => "日語"
}

fn after_erase(text: Str, start: Size, end: Size) -> Text {
  var line = line_of(text)
  line.erase(start, end)
  line.text(0, 20)
}

test after_erase {
  "abcd", 1, 3  => "a  d"
  "abcd", 2, 9  => "ab"
  "abcd", 7, 9  => "abcd"
  "日本a", 1, 3 => "    a"
  "日本a", 1, 1 => "日本a"
  "a日", 2, 3   => "a"
}

test "a mark joins the character that covers its column, and is dropped if there's none" {
  var line = line_of("e日")
  for column in [0, 2, 3] { line.add_mark(column, '\u{301}') }
  expect line.text(0, 20) == "e\u{301}日\u{301}"
}

test "a wide character is read whole from either of its columns" {
  expect line_of("日本").text(0, 1) == "日"
  expect line_of("日本").text(1, 4) == "日本"
}

fn is_space_visible(style: Style) -> Bool { Glyph { char: ' ', write: 0, style }.is_visible() }

test is_space_visible {
  Style {}                            => false
  Style { bold: true }                => false
  Style { dim: true, italic: true }   => false
  Style { foreground: :palette(2) }   => false
  Style { background: :palette(2) }   => true
  Style { background: :rgb(0, 0, 0) } => true
  Style { underline: true }           => true
  Style { strikethrough: true }       => true
  Style { inverse: true }             => true
}

test "any kind of space is invisible, unless it has an accent" {
  expect not Glyph { char: each(' ', '\u{a0}', '\u{3000}'), write: 0 }.is_visible()
  expect Glyph { char: ' ', marks: "\u{301}", write: 0 }.is_visible()
}
