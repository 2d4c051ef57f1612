import unicode

fn Screen.type_in(edit self, text: Str) {
  @write(0s, text, text.char_list().map(char => Width(unicode.char_width(char))))
}

// Returns the scrollback and the rows, with a bar between each and the next.
fn Screen.picture(self) -> Text { @lines.map(line => line.text(0, @columns)).join("|") }

fn after_writing(text: Str) -> Text {
  var screen = Screen.new(4, 2)
  screen.type_in(text)
  screen.picture()
}

test after_writing {
  "ab"           => "ab|"
  "abcde"        => "abcd|e"
  "abcdefgh"     => "abcd|efgh"
  "abcdefghi"    => "abcd|efgh|i"
  "ab日c"        => "ab日|c"
  "abc日"        => "abc|日"
  "abcd\u{301}e" => "abcd\u{301}|e"
  "ab日\u{301}"  => "ab日\u{301}|"
  "\u{301}a"     => "a|"
}

test "each character remembers its write and style, even in the scrollback" {
  var screen = Screen.new(4, 1)
  screen.type_in("a")
  screen.set_style(Style { bold: true })
  screen.type_in("日bc")

  expect screen.scrollback_size() == 1
  expect screen.character(-1, 0)?.write.text == "a"
  expect screen.character(-1, 2) == Character {
    text: "日",
    place: Place { line: 0, column: 1 },
    is_wide: true,
    style: Style { bold: true },
    write: Write { number: 1, time: 0s, text: "日bc" },
  }

  expect screen.character(0, 0)?.place == Place { line: 1, column: 0 }
  expect screen.character(0, 1) is none
}

test "an accent that's written later belongs to the write of its letter" {
  var screen = Screen.new(4, 1)
  screen.type_in("e")
  screen.type_in("\u{301}")
  expect screen.character(0, 0) is some(letter)
    and letter.text == "e\u{301}"
    and letter.write.number == 0
}
