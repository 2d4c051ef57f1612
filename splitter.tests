// Returns the pieces of some chunks, and then what's left waiting.
fn pieces_of(chunks: [[u8]]) -> Text {
  var splitter = Splitter.new(), shown = ""
  for chunk in chunks {
    split = splitter.split(chunk)
    for piece in split.pieces {
      shown.add(match piece {
        :text(bytes) => "({bytes.utf8_lossy()})"
        :control(byte) => "#{Int(byte)}"
        :sequence(bytes) => "<{bytes[1..].utf8_lossy()}>"
      })
    }

    splitter.accept(split)
  }

  shown + codec.escape_bytes(splitter.waiting)
}

test "control characters and sequences divide text" {
  expect pieces_of(["ab\r\n\u{1b}[1;2m日\u{7f}c\u{1b}7"]) == "(ab)#13#10<[1;2m>(日)#127(c)<7>"
}

test "each shape of sequence is one piece, wherever it's cut" {
  body = each(
    "7",
    "(B",
    "(P",
    " #[",
    "[m",
    "[?25;1l",
    "[38:2::1:2:3m",
    "[2 q",
    "[1?<$ p",
    "]\u{7}",
    "]0;日本 “Ü” §\u{7}",
    "]8;;a\\b\u{1b}\\",
    "]9;a\r\nb\u{9c}",
    "P+q41\u{1b}\\",
    "Xa\u{9c}",
    "^a\u{1b}\\",
    "_a\u{1b}\\",
  )
  output = "a\u{1b}{body}b"
  cut = each(0..=output.size)
  expect pieces_of([output.bytes[..cut], output.bytes[cut..]]) == "(a)<{body}>(b)"
}

test "a sequence is broken off by a byte that can't be in it" {
  start = each("", "(", "[", "[3", "[3 ", "]0;a", "]0;a\u{1b}", "Pq")
  output = "\u{1b}{start}" + each("\u{0}", "\u{18}", "\u{1a}", "\u{7f}")
  expect pieces_of(["a", output, "b"]) fails :broken_sequence(_)
}

test "the refusal has all of the sequence, up to the byte that broke it off" {
  expect pieces_of(["a\u{1b}[", "3\nb"]) fails :broken_sequence(`\x1b[3\n`)
  expect pieces_of(["\u{1b}\u{1b}[m"]) fails :broken_sequence(`\x1b\x1b`)
  expect pieces_of(["\u{1b}[ 1q"]) fails :broken_sequence(`\x1b[ 1`)
  expect pieces_of(["\u{1b}[é"]) fails :broken_sequence(`\x1b[\xc3`)
  expect pieces_of(["\u{1b}]a\u{1b}[m"]) fails :broken_sequence(`\x1b]a\x1b[`)
  expect pieces_of(["\u{1b}]a\u{9b}"]) fails :broken_sequence(`\x1b]a\xc2\x9b`)
  expect pieces_of(["\u{1b}Pa\u{7}"]) fails :broken_sequence(`\x1bPa\x07`)
}

test "only bytes that could still become a character wait" {
  expect pieces_of([['a', 0xf0], [], [0x9f], [0x98]]) == `(a)\xf0\x9f\x98`
  expect pieces_of([[0xe6], [0x97], [0xa5, 0xe6]]) == `(日)\xe6`
  expect pieces_of([[0xe6], [0xe6]]) == "(\u{fffd})\\xe6"
  expect pieces_of([[0xe0], [0x80]]) == "(\u{fffd}\u{fffd})"
  expect pieces_of([[0xe6, 0x97], "\u{1b}["]) == "(\u{fffd})\\x1b["
}
