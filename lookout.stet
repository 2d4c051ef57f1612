// Checking one expectation on screen after screen. The scrollback only grows, so most of it needn't
// be read again, and nor need the expected text.

part of screen

internal type Lookout {
  region: Region,
  goal: Goal,
  // The size of the scrollback when it was last looked at.
  scrollback_size: Size = 0,
  // The lines before this one have been taken into account.
  first_line: Size = 0,
  // The answer, once the scrollback has decided it for good.
  verdict: Bool? = none,
}

// An expectation, and what the lines before `first_line` have done toward it.
type Goal =
  | whole_text(Reading)
  | some_text(Finding)
  // This is `:blank` or `:styled`, which only ask which styles can be seen.
  | styles(Expectation)

// The text that a region should read as, and how much of it those lines have matched.
data Reading { text: Text, marks: Marks, bytes_matched: Size = 0 }

fn Reading.unmatched(self) -> Str { @text[@bytes_matched..] }

data Finding { search: Search, should_be_found: Bool }

internal fn Lookout.new(region: Region, take expected: Expectation) -> Lookout {
  goal: Goal = match expected {
    :reads(text) => :whole_text(Reading { text, marks: marks_to_compare(text) })
    :contains(text) => :some_text(Finding { search: Search.new(text), should_be_found: true })
    :lacks(text) => :some_text(Finding { search: Search.new(text), should_be_found: false })
    :blank | :styled(_) => :styles(expected)
  }

  Lookout { region, goal }
}

// Whether the expectation is met by a recording's next screen.
internal fn Lookout.is_met(edit self, screen: Screen) -> Bool {
  var rest = screen.bounds(@region)
  if @region is :scrollback | :everything {
    if @verdict is none { @read_scrollback(screen) }
    if @verdict is some(verdict) { return verdict }
    rest.first_line = @first_line
  }

  match edit @goal {
    :whole_text(reading) => screen.text_within(rest, reading.marks) == reading.unmatched()
    :some_text(finding) => finding.search.peek(screen, rest) == finding.should_be_found
    :styles(expected) => screen.meets_within(rest, expected)
  }
}

fn Lookout.read_scrollback(edit self, screen: Screen) {
  // Empty rows are left out of a region's text until something follows them, so this goes by the
  // last row that has text.
  start = replace(edit @scrollback_size, screen.scrollback_size())
  last = start + (screen.lines[start..@scrollback_size].find_last_where(has_text) else return)
  settled = Bounds { ..screen.bounds(:scrollback), first_line: @first_line, end_line: last + 1 }

  match edit @goal {
    :whole_text(reading) => {
      found = screen.text_within(settled, reading.marks)
      if not reading.unmatched().starts_with(found) { @verdict = false }

      // The last row is read again, since only what follows says whether a newline does.
      reading.bytes_matched += (found.bytes.find_last('\n') else -1) + 1
      @first_line = last
    }
    :some_text(finding) => {
      if finding.search.read(screen, settled) { @verdict = finding.should_be_found }
      @first_line = last + 1
    }
    :styles(expected) => {
      if not screen.meets_within(settled, expected) { @verdict = false }

      // The last row is read again, since `:styled` needs something visible, and the rows after
      // it may all be blank.
      @first_line = last
    }
  }
}

fn has_text(line: Line) -> Bool {
  line.cells.any(cell => cell is :narrow(glyph) | :wide(glyph) and not glyph.char.is_space())
}
