// Checking one expectation on screen after screen. The scrollback only grows, so most of it needn't
// be read again, and nor need the expected text.

part of screen

internal type Lookout {
  region: Region,
  goal: Goal,
  // The size of the scrollback when it was last looked at.
  scrollback_size: Size = 0,
  // The lines before this one have been taken into account.
  first_line: Size = 0,
  // The answer, once the scrollback has decided it for good.
  verdict: Bool? = none,
}

// An expectation, and what the lines before `first_line` have done toward it.
type Goal =
  // The size is how much of the text those lines have matched.
  | reads(Text, Marks, Size)
  // The Bool is whether the text should be found.
  | finds(Search, Bool)
  | looks(Expectation)

internal fn Lookout.new(region: Region, take expected: Expectation) -> Lookout {
  goal: Goal = match expected {
    :reads(text) => :reads(text, marks_to_compare(text), 0)
    :contains(text) | :lacks(text) => :finds(Search.new(text), expected is :contains(_))
    :blank | :styled(_) => :looks(expected)
  }

  Lookout { region, goal }
}

// Whether the expectation is met by a recording's next screen.
internal fn Lookout.is_met(edit self, screen: Screen) -> Bool {
  var rest = screen.bounds(@region)
  if @region is :scrollback | :everything {
    if @verdict is none { @read_scrollback(screen) }
    if @verdict is some(verdict) { return verdict }
    rest.first_line = @first_line
  }

  match edit @goal {
    :reads(text, marks, matched) => screen.text_within(rest, marks) == text[matched..]
    :finds(search, is_wanted) => search.peek(screen, rest) == is_wanted
    :looks(expected) => screen.meets_within(rest, expected)
  }
}

fn Lookout.read_scrollback(edit self, screen: Screen) {
  // Empty rows are left out of a region's text until something follows them, so this goes by the
  // last row that has text.
  start = replace(edit @scrollback_size, screen.scrollback_size())
  last = start + (screen.lines[start..@scrollback_size].find_last_where(has_text) else return)
  settled = Bounds { ..screen.bounds(:scrollback), first_line: @first_line, end_line: last + 1 }

  match edit @goal {
    :reads(text, marks, matched) => {
      found = screen.text_within(settled, marks)
      if not text[matched..].starts_with(found) { @verdict = false }

      // The last row is read again, since only what follows says whether a newline does.
      matched += (found.bytes.find_last('\n') else -1) + 1
      @first_line = last
    }
    :finds(search, is_wanted) => {
      if search.read(screen, settled) { @verdict = is_wanted }
      @first_line = last + 1
    }
    :looks(expected) => {
      if not screen.meets_within(settled, expected) { @verdict = false }
      @first_line = last
    }
  }
}

fn has_text(line: Line) -> Bool {
  line.cells.any(cell => cell is :narrow(glyph) | :wide(glyph) and not glyph.char.is_space())
}
