# Notes

## Rules that must always hold

### The screen
1. Every visible character traces to exactly one write, and that write really contained it.
2. A wide character is never left half on the screen.
3. The screen at a moment shows all that was played up to that moment, and nothing played later.
4. Inserting or deleting changes no other row, and doesn't move the cursor. A character that slides keeps
   its text, its style and its write.
5. A command that is refused changes nothing, and that includes what was waiting.

### Raw output
6. Raw output gives the same screens and reports as the commands that it stands for.
7. However raw output that's accepted is cut into chunks, the last screen and scrollback have the same
   text, styles and cursor.
8. No part of an escape sequence is ever shown as text, and a sequence is only played if it's spelled as a
   terminal would accept it.
9. No frame shows half of a synchronized update.

### Searching
10. An ignorable character of no width never changes whether text without any is found.
11. Plain spaces at the end of a wrapped line never defeat a search across its wrap.

### The reports
12. Text is called a leftover only when a later write replaced the beginning of its line and left the rest
    standing.
13. Text is said to have vanished or flickered only if it really left its place. Drawing the same text
    again, sliding it or scrolling it away is neither, and nor is drawing a status line again under the log
    within the frame. A bar that's wiped has left, for flickers alone.
14. Text that went too soon, and is in neither its own line nor its place above the end, is always
    reported.
15. Writing a row's text over itself, in a frame where it slides, neither hides a loss nor invents one. But
    if that text is a log line, and the same status is drawn below it, the status keeps its age.

## Other rules that a user would notice

### Writes and time
- In a `write`, as in a chunk, each stretch of text between control characters is a write of its own. So
  `"Downloading\rDone"` in one call leaves a leftover.
- Text that's cut across chunks is a write for each chunk, even inside a synchronized update.
- A write or a chunk that plays nothing, such as an empty one or a bell, still takes the recording up to
  its time.

### Characters
- Widths are by code point, so a joined emoji takes the sum of its parts.
- A character of no width, such as an accent, joins the one before the cursor, and is dropped if there's
  none. It traces to that one's write, even if it came in a later write.
- A wide character that doesn't fit in the row skips the last cell and wraps.
- A wide character goes whole if either half is written over, erased, deleted or pushed off, or if cells are
  inserted between its halves. A region that touches either half reads all of it.
- A space is visible only if it's underlined, struck through or inverse, or has a background color or an
  accent. A zero-width space, a joiner or anything else that Unicode calls ignorable isn't an accent. The
  blank Braille pattern isn't a space, so it's visible.

### Moving and erasing
- In a `write`, `\n` also returns to column 0. Tab stops are 8 columns apart.
- Moves stop at the edges, and only a newline, a line feed or a wrap scrolls. The scrollback has no limit.
- After the last column is written, the cursor waits on it until more text wraps, as in xterm. A move, an
  erasure, an insertion or a deletion ends the wait, even with a count of 0, apart from a tab or saving the
  cursor.
- ESC 7 and `:save` share one saved position, but only ESC 7 saves the style and only ESC 8 restores it. Until
  they're saved, the position is the top left and the style is the plain one.
- Erased cells have no style.

### Escape sequences
- A sequence is played or skipped whole. So CSI 1;8m doesn't turn bold on, and CSI ?1049;25l doesn't hide
  the cursor. Skipping never lets a control character through.
- A move, an erasure, an insertion or a deletion ignores any extra numbers. CSI J and K can't be played
  with a number that xterm doesn't define.
- Double and curly underlines are underlines. A color that's cut short or has a number over 255 does
  nothing, and an empty number in one is 0.
- A reset for which xterm also moves the cursor can't be played, though it asks for what's always so.
  That covers CSI r, CSI ?6l and leaving the alternate screen.
- A number or a marker after an intermediate byte breaks a sequence off, so CSI $?p is never skipped. So
  does any control character, even NUL or DEL, except that a title or another string can hold backspace to
  carriage return, as ECMA-48 says.
- Strings other than OSC end only at ST, and can't be played unless they're queries. ST is ESC \ or U+009C.

### Synchronized updates
- Updates don't nest: the first CSI ?2026l ends one.
- A command that's given during an update is played at once, so it comes before all of the update.
- A sequence that's skipped inside an update has the time of the chunk that finishes the sequence, so it's
  listed even if the update never ends.

### Expectations
- The spaces at the end of a line that `text` and a search leave out may be in any style.
- For a newline to part a full row from the next, any number of returns may come before it, and so may
  erasures, insertions, saving the cursor, or a tab that can't move it. More text may not.
- `:styled` isn't met by a region with nothing visible in it.

### Leftovers and stale tails
- A write over either half of a wide character replaces a beginning that's there.
- A wrapped line carries on through moves along its row that don't go left. Any other move begins a new
  line, even if the edge stops it, and so do the erasures `:screen` and `:to_screen_start`.
- If a line's first character is erased, deleted or pushed off, the line begins in the cell where that was
  lost: its own, the cursor's or the row's last. There's no leftover until a later write covers that cell,
  and erasing that write doesn't end the leftover.
- Each stale character has its own age, which neither sliding nor drawing it again within a frame restarts.
- A tail begins when characters go stale, and lasts until the last of those has gone, wherever they slide.
  Its text and place are those of what was left of them at the age that was asked for, along with any older
  stale text that they adjoin.

### Vanished text
- Text that's overwritten within its own frame has vanished after no time. A write is reported once, at its
  first loss.
- A new style or an added accent doesn't make a character vanish, so a highlighted space doesn't when a
  plain one replaces it.
- If the output grows in a frame before a character is removed, the character is back if it's as far above
  the end as it was either in the last frame or when it was removed. One that no frame showed has to be
  drawn again after it's removed, at any distance that it had.
- A character that's drawn again both on its own line and above the end keeps its age in both. One that
  carries on from two others has the age of the older.

### Vanished text on a row that slides
- A deleted character has vanished even if the same letter slides into its cell, as when "hello" becomes
  "helo".
- A character that slides and is removed in one frame can be drawn again in either column: the one that it
  was last seen or written in, or the one that it had slid to. If it isn't, it's reported in the first.
  What's drawn again may slide on.
- In a frame where a row slides, a letter that's drawn in the cell that it was last taken from is that same
  character. If it's then lost, the write that's reported is the one that the frame began with, or else the
  first to draw it.
- Such a letter stands for no other character of its row, unless the row has been put back as it was. So
  after an "l" of "hello" is deleted, writing "hello" in that frame loses nothing. But writing "hel" and
  then "lo" loses the "l", since "hel" only put text over itself.

### Flickers
- A character flickers only if nothing could be seen in its first cell during the gap. Its cell above the
  end is at the distance that it was last seen at. If it ends a gap both there and on its own line, it's
  reported once, for its own line.
- A status that's drawn again on its own line doesn't flicker when it's later printed below too. But a
  letter that a log line happens to share with a blinking status is part of that flicker.
- A bar may have ignorable characters of no width among its spaces, and the write that wipes it may have
  other text.
- A gap stays in its column when the row slides. Text from an earlier frame that slides into it ends it
  without a flicker.
