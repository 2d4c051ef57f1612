# Notes

## Open questions about the spec
1. Should a status keep its age below a log line that has the same text, if that row slid in the frame?
   The log line is then the row's text over itself, so rules 8 and 18 clash. For now rule 8 wins: it
   keeps its age, as on any other row.

## Rules that must always hold
1. Every visible character traces to exactly one write, and that write really contained it.
2. A wide character is never left half on the screen.
3. Text is called a leftover only when a later write replaced the beginning of its line and left
   the rest standing.
4. The screen at a moment shows all that was played up to that moment, and nothing played later.
5. Text is said to have vanished or flickered only if it really left its place. Drawing the same
   text again, sliding it or scrolling it away is neither. A bar that's wiped has left, for flickers
   alone.
6. A command that is refused changes nothing, and that includes what was waiting.
7. An ignorable character of no width never changes whether text without any is found.
8. A status line that's drawn again under the log within the frame is never said to have vanished or
   flickered.
9. Text that went too soon, and is in neither its own line nor its place above the end, is always
   reported.
10. However raw output that's accepted is cut into chunks, the last screen and scrollback have the same
    text, styles and cursor.
11. No part of an escape sequence is ever shown as text.
12. Raw output gives the same screens and reports as the commands that it stands for.
13. No frame shows half of a synchronized update.
14. Inserting or deleting changes no other row, and doesn't move the cursor.
15. A character that slides keeps its text, its style and its write.
16. A sequence is only played if it's spelled as a terminal would accept it.
17. Plain spaces at the end of a wrapped line never defeat a search across its wrap.
18. Writing a row's text over itself, in a frame where it slides, neither hides a loss nor invents one.

## Other rules that a user would notice
- Control characters count as cursor moves, and each stretch of text between them is a write of its
  own. So `"Downloading\rDone"` in one call leaves a leftover.
- Once text has wrapped, "its line" is both the row that it's on and the line that wrapped onto that
  row. Replacing either beginning makes a leftover.
- A spinner that redraws only the first character of its line has its label reported as a leftover.
- A highlighted space doesn't vanish when a plain one replaces it, since it's the same text in a new
  style.
- An accent is part of its letter. So one that's written later traces to the letter's write, which
  didn't contain it.
- The blank Braille pattern counts as visible, and not as a space.
- The tester passes the limit for what vanished "almost immediately".
- A line begins at its first visible character, as it stood when the text was written. So replacing
  only its indentation makes no leftover, and nor does writing in the middle of it.
- A wrapped line carries on through moves along its row that don't go left. Any other move begins a
  new line, even if the edge stops it, and so do the erasures `:screen` and `:to_screen_start`.
- A leftover blames the last write over its row's beginning, or else the last over its wrapped line's.
  A write over either half of a wide character counts.
- Erasing a line's beginning makes no leftover until a later write covers that cell. Erasing that
  write doesn't end the leftover.
- A space is visible only if it's underlined, struck through or inverse, or has a background color
  or an accent. A zero-width space, a joiner or anything else that Unicode calls ignorable isn't one.
- In a `write`, `\n` also returns to column 0. Tab stops are 8 columns apart, and the bell does nothing.
- After the last column is written, the cursor waits on it until more text wraps, as in xterm. So
  erasing to the end of a full row takes its last character. A move, an erasure, an insertion or a
  deletion ends the wait, even with a count of 0, apart from a tab or saving the cursor.
- A wide character that doesn't fit in the row wraps, and leaves the last cell as it was. Writing
  over or erasing either half removes both, and a region that touches either half reads all of it.
- Widths are by code point, so a joined emoji takes the sum of its parts. A character of no width
  joins the one before the cursor and belongs to that one's write. It's dropped if there's none.
- A write that's empty, or only rings the bell, still takes the recording up to its time.
- Moves stop at the edges, and only a newline, a line feed or a wrap scrolls. The move `:save` keeps
  just the cursor's position, and restoring it with nothing saved goes to the top left.
- Erased cells have no style. The scrollback has no limit, and is never erased.
- A search may leave out the spaces at the end of a line in any style, just as `text` does.
- For a newline to part a full row from the next, any number of returns may come before it, and so may
  erasures, insertions, saving the cursor, or a tab that can't move it. More text may not.
- `:styled` isn't met by a region with nothing visible in it.
- Text that's overwritten within its own frame has vanished after no time. A write is reported once,
  at its first loss. A new style or an added accent doesn't make a character vanish.
- If the output grows in a frame before a character is removed, the character is back if it's as far
  above the end as it was either in the last frame or when it was removed. One that no frame showed
  has to be drawn again after it's removed, at any distance that it had.
- A character that's drawn again both on its own line and above the end keeps its age in both. One
  that carries on from two others has the age of the older.
- A character flickers only if nothing could be seen in its first cell during the gap. Its cell
  above the end is at the distance that it was last seen at. If it ends a gap both there and on its own
  line, it's reported once, for its own line.
- A status that's drawn again on its own line doesn't flicker when it's later printed below too. But a
  letter that a log line happens to share with a blinking status is part of that flicker.
- A bar is a write with nothing but spaces, leaving aside ignorable characters of no width. The write
  that wipes it may have other text.
- Each stale character has its own age, which drawing it again within a frame doesn't restart. A tail
  begins when characters go stale, and lasts until the last of those has gone. Its text is what was
  left of them at the age that was asked for, along with any older stale text that they adjoin.
- A wide character goes whole if cells are inserted between its halves, or if either half is deleted
  or pushed off.
- A deleted character has vanished even if the same letter slides into its cell, as when "hello" becomes
  "helo".
- Once a line's first character is deleted or pushed off, the line begins in the cell where that was
  lost: the cursor's, or the row's last. Writing over that cell makes a leftover.
- A line's beginning slides with its cell, even for the rows that it wrapped onto. So text that's
  inserted in front of it replaces nothing, and sliding neither makes nor ends a leftover.
- A stale character keeps its age and its tail as it slides. A tail's place is where it stood at the age
  that was asked for.
- A character that slides and is removed in one frame can be drawn again in either column: the one that
  it was last seen or written in, or the one that it had slid to. If it isn't, it's reported in the first.
  What's drawn again may slide on.
- In a frame where a row slides, a letter that's drawn in the cell that it was last taken from is that same
  character. If it's then lost, the write that's reported is the one that the frame began with, or else the
  first to draw it.
- Such a letter stands for no other character of its row, unless the row has been put back as it was.
  So after an "l" of "hello" is deleted, writing "hello" in that frame loses nothing. But writing "hel" and
  then "lo" loses the "l", since "hel" only put text over itself.
- A gap stays in its column when the row slides. Text from an earlier frame that slides into it ends it
  without a flicker.
- ESC 7 and `:save` share one saved position. ESC 8 restores the style that ESC 7 last saved, or the
  plain one if there's none.
- Text that's cut across chunks is a write for each chunk, even inside a synchronized update.
- A chunk that plays nothing still takes the recording up to its time.
- A command that's given during a synchronized update is played at once, so it comes before all of
  the update. Updates don't nest: the first CSI ?2026l ends one.
- A sequence is played or skipped whole. So CSI 1;8m doesn't turn bold on, and CSI ?1049;25l doesn't
  hide the cursor. Skipping never lets a control character through.
- Double and curly underlines are underlines. A color that's cut short or has a number over 255 does
  nothing, and an empty number in one is 0.
- A number or a marker after an intermediate byte breaks a sequence off, so CSI $?p is never skipped.
- A move, an erasure, an insertion or a deletion ignores any extra numbers. CSI J and K can't be played
  with a number that xterm doesn't define.
- A title or another string can hold backspace to carriage return, as ECMA-48 says, and any other control
  character breaks it off. In any other sequence they all do, even NUL and DEL.
- A reset for which xterm also moves the cursor can't be played, though it asks for what's always so.
  That covers CSI r, CSI ?6l and leaving the alternate screen.
- A sequence that's skipped inside a synchronized update has the time of the chunk that finishes the
  sequence, so it's listed even if the update never ends.
- Strings other than OSC end only at ST, and can't be played unless they're queries. ST is ESC \ or
  U+009C.
