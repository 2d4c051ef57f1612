import unicode

fn Screen.type_in(edit self, text: Str) {
  @write(0s, text, text.char_list().map(char => Width(unicode.char_width(char))))
}

// Returns the scrollback and the rows, with a bar between each and the next.
fn Screen.picture(self) -> Text { @lines.map(line => line.text(0, @columns)).join("|") }

fn after_writing(text: Str) -> Text {
  var screen = Screen.new(4, 2)
  screen.type_in(text)
  screen.picture()
}

test after_writing {
  "ab"           => "ab|"
  "abcde"        => "abcd|e"
  "abcdefgh"     => "abcd|efgh"
  "abcdefghi"    => "abcd|efgh|i"
  "ab日c"        => "ab日|c"
  "abc日"        => "abc|日"
  "abcd\u{301}e" => "abcd\u{301}|e"
  "ab日\u{301}"  => "ab日\u{301}|"
  "\u{301}a"     => "a|"
}

test "each character remembers its write and style, even in the scrollback" {
  var screen = Screen.new(4, 1)
  screen.type_in("a")
  screen.set_style(Style { bold: true })
  screen.type_in("日bc")

  expect screen.scrollback_size() == 1
  expect screen.character(-1, 0)?.write.text == "a"
  expect screen.character(-1, 2) == Character {
    text: "日",
    place: Place { line: 0, column: 1 },
    is_wide: true,
    style: Style { bold: true },
    write: Write { number: 1, time: 0s, text: "日bc" },
  }

  expect screen.character(0, 0)?.place == Place { line: 1, column: 0 }
  expect screen.character(0, 1) is none
}

test "an accent that's written later belongs to the write of its letter" {
  var screen = Screen.new(4, 1)
  screen.type_in("e")
  screen.type_in("\u{301}")
  expect screen.character(0, 0) is some(letter)
    and letter.text == "e\u{301}"
    and letter.write.number == 0
}

fn at(row: Size, column: Size) -> Position { Position { row, column } }

fn cursor_after(move: Move) -> Position {
  var screen = Screen.new(12, 4)
  screen.move(:to(at(1, 3)))
  screen.move(move)
  screen.cursor
}

test cursor_after {
  :to(at(2, 5))   => at(2, 5)
  :to(at(99, 99)) => at(3, 11)
  :to_column(0)   => at(1, 0)
  :up(1)          => at(0, 3)
  :up(9)          => at(0, 3)
  :down(9)        => at(3, 3)
  :left(2)        => at(1, 1)
  :left(9)        => at(1, 0)
  :right(99)      => at(1, 11)
  :tab            => at(1, 8)
  :new_line       => at(2, 0)
  :line_feed      => at(2, 3)
  :save           => at(1, 3)
  :restore        => at(0, 0)
}

fn after_full_row(move: Move) -> Text {
  var screen = Screen.new(4, 1)
  screen.type_in("abcd")
  screen.move(move)
  screen.type_in("x")
  screen.picture()
}

test after_full_row {
  :new_line     => "abcd|x"
  :line_feed    => "abcd|   x"
  :to_column(0) => "xbcd"
  :left(1)      => "abxd"
  :down(1)      => "abcx"
  :tab          => "abcd|x"
  :save         => "abcd|x"
}

test "a saved position is a row of the screen, whatever has scrolled since" {
  var screen = Screen.new(4, 2)
  screen.type_in("ab")
  screen.move(:save)
  screen.type_in("cdefghi")
  screen.move(:restore)
  screen.type_in("x")
  expect screen.picture() == "abcd|efxh|i"
}

fn after_erasing(erasure: Erasure) -> Text {
  var screen = Screen.new(4, 3)
  screen.type_in("old.abcdefghijkl")
  screen.move(:to(at(1, 1)))
  screen.erase(erasure)
  screen.picture()
}

test after_erasing {
  :cells(0)        => "old.|abcd|efgh|ijkl"
  :cells(2)        => "old.|abcd|e  h|ijkl"
  :cells(99)       => "old.|abcd|e|ijkl"
  :to_line_end     => "old.|abcd|e|ijkl"
  :to_line_start   => "old.|abcd|  gh|ijkl"
  :line            => "old.|abcd||ijkl"
  :to_screen_end   => "old.|abcd|e|"
  :to_screen_start => "old.||  gh|ijkl"
  :screen          => "old.|||"
}

test "erasing to the end of a full row takes its last character, as xterm does" {
  var screen = Screen.new(4, 1)
  screen.type_in("ab日")
  screen.erase(:to_line_end)
  expect screen.picture() == "ab"
}
