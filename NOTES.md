# Notes

## Open questions about the spec
None.

## Rules that must always hold
1. Every visible character traces to exactly one write, and that write really contained it.
2. A wide character is never left half on the screen.
3. Text is called a leftover only when a later write replaced the beginning of its line and left
   the rest standing.
4. The screen at a moment shows all that was played up to that moment, and nothing played later.
5. Text is said to have vanished or flickered only if it really left its place. Drawing the same
   text again, or scrolling it away, is neither. A bar that's wiped has left, for flickers alone.
6. A command that is refused changes nothing.
7. An ignorable character of no width never changes whether text without any is found.
8. A status line that's drawn again under the log within the frame is never said to have vanished or
   flickered.
9. Text that went too soon, and is in neither its own line nor its place above the end, is always
   reported.

## Other rules that a user would notice
- Control characters count as cursor moves, and each stretch of text between them is a write of its
  own. So `"Downloading\rDone"` in one call leaves a leftover.
- Once text has wrapped, "its line" is both the row that it's on and the line that wrapped onto that
  row. Replacing either beginning makes a leftover.
- A spinner that redraws only the first character of its line has its label reported as a leftover.
- A highlighted space doesn't vanish when a plain one replaces it, since it's the same text in a new
  style.
- An accent is part of its letter. So one that's written later traces to the letter's write, which
  didn't contain it.
- The blank Braille pattern counts as visible, and not as a space.
- The tester passes the limit for what vanished "almost immediately".
- A line begins at its first visible character, as it stood when the text was written. So replacing
  only its indentation makes no leftover, and nor does writing in the middle of it.
- A wrapped line carries on through moves along its row that don't go left. Any other move begins a
  new line, even if the edge stops it, and so do the erasures `:screen` and `:to_screen_start`.
- A leftover blames the last write over its row's beginning, or else the last over its wrapped line's.
  A write over either half of a wide character counts.
- Erasing a line's beginning makes no leftover until a later write covers that cell. Erasing that
  write doesn't end the leftover.
- A space is visible only if it's underlined, struck through or inverse, or has a background color
  or an accent. A zero-width space, a joiner or anything else that Unicode calls ignorable isn't one.
- `\n` also returns to column 0. Tab stops are 8 columns apart, and the bell does nothing.
- After the last column is written, the cursor waits on it until more text wraps, as in xterm. So
  erasing to the end of a full row takes its last character. A move or an erasure ends the wait, apart
  from a tab or saving the cursor.
- A wide character that doesn't fit in the row wraps, and leaves the last cell as it was. Writing
  over or erasing either half removes both, and a region that touches either half reads all of it.
- Widths are by code point, so a joined emoji takes the sum of its parts. A character of no width
  joins the one before the cursor and belongs to that one's write. It's dropped if there's none.
- A write that's empty, or only rings the bell, still takes the recording up to its time.
- Moves stop at the edges, and only a newline, a line feed or a wrap scrolls. Saving the cursor keeps
  just its position, and restoring it with nothing saved goes to the top left.
- Erased cells have no style. The scrollback has no limit, and is never erased.
- `:contains` and `:lacks` see across a wrap if the region has whole rows. The rows stay joined until
  the first one's end is erased, even if they're written over.
- `:styled` isn't met by a region with nothing visible in it.
- Text that's overwritten within its own frame has vanished after no time. A write is reported once,
  at its first loss. A new style or an added accent doesn't make a character vanish.
- If the output grows in a frame before a character is removed, the character is back if it's as far
  above the end as it was either in the last frame or when it was removed. One that no frame showed
  has to be drawn again after it's removed, at any distance that it had.
- A character that's drawn again both on its own line and above the end keeps its age in both. One
  that carries on from two others has the age of the older.
- A character flickers only if nothing could be seen in its first cell during the gap. Its cell
  above the end is at the distance that it was last seen at. If it ends a gap both there and on its own
  line, it's reported once, for its own line.
- A status that's drawn again on its own line doesn't flicker when it's later printed below too. But a
  letter that a log line happens to share with a blinking status is part of that flicker.
- A bar is a write with nothing but spaces, leaving aside ignorable characters of no width. The write
  that wipes it may have other text.
- Each stale character has its own age, which drawing it again within a frame doesn't restart. A tail
  begins when characters go stale, and lasts until the last of those has gone. Its text is what was
  left of them at the age that was asked for, along with any older stale text that they adjoin.
