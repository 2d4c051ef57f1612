// Checking one expectation on screen after screen. The scrollback only grows, so most of it needn't
// be read again.

part of screen

internal type Lookout {
  region: Region,
  expected: Expectation,
  // The size of the scrollback when it was last looked at.
  scrollback_size: Size = 0,
  // The lines before this one can't make any more difference.
  first_line: Size = 0,
  // The answer, once the scrollback has decided it for good.
  verdict: Bool? = none,
}

internal fn Lookout.new(region: Region, take expected: Expectation) -> Lookout {
  Lookout { region, expected }
}

// Whether the expectation is met by a recording's next screen.
internal fn Lookout.is_met(edit self, screen: Screen) -> Bool {
  if @region is not (:scrollback | :everything) { return screen.meets(@region, @expected) }
  if @verdict is none { @read_scrollback(screen) }

  @verdict else screen.meets_within(
    Bounds { ..screen.bounds(@region), first_line: @first_line },
    @expected,
  )
}

fn Lookout.read_scrollback(edit self, screen: Screen) {
  // Empty rows are left out of a region's text until something follows them, so this goes by the
  // last row that has text.
  start = replace(edit @scrollback_size, screen.scrollback_size())
  last = start + (screen.lines[start..@scrollback_size].find_last_where(has_text) else return)
  settled = Bounds { ..screen.bounds(:scrollback), first_line: @first_line, end_line: last + 1 }

  match @expected {
    :reads(text) => if last > text.count("\n") { @verdict = false }
    :contains(text) | :lacks(text) => {
      if screen.contains(settled, text) { @verdict = @expected is :contains(_) }

      // Every row adds at least a byte to what's searched, so a match can't begin further back.
      @first_line = max(last - text.size, 0)
    }
    :blank | :styled(_) => {
      if not screen.meets_within(settled, @expected) { @verdict = false }
      @first_line = last
    }
  }
}

fn has_text(line: Line) -> Bool {
  line.cells.any(cell => cell is :narrow(glyph) | :wide(glyph) and not glyph.char.is_space())
}
