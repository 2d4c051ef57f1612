# Reviews

## 2027-01-08, after inserting and deleting were added

What I tried, through a caller that isn't committed:
- 150 random scripts of insertions and deletions, and five recorded bash sessions that edit a line. All
  ended on the same text as tmux.
- 60,000 random recordings on tiny screens, with wide characters and accents, without a panic. Cutting
  10,000 of them at every byte changed no text. In 60,000 more, an insertion that's deleted at once
  changed no report, leaving aside those with wide characters.
- 240,000 edits of one row, compared with a model that follows each letter. That found bugs 2 and 3.
- Misspelled sequences, invalid UTF-8, the width of every code point from U+00A0, a line of 1 MB, 100,000
  lines in one frame, and long runs of sliding text.

Below, ␛ is the escape byte. Chunks are given to `feed`, on 20 columns and 4 rows unless it says otherwise.

### Bugs, worst first
1. **A misspelled sequence is played as if it were right.** Feed `a␛[25?l`, a slip for `␛[?25l`.
   - Right: it's refused, or skipped and listed, as README.md says of any other sequence. tmux leaves the
     cursor showing.
   - Seen: it's accepted, `is_cursor_hidden` is true and `skipped()` is empty, so a test passes on a
     broken program. Likewise `a␛[2026?hb` begins an update and reads "a", where tmux shows "ab".
2. **A loss is missed if the row is drawn again and slides in one frame.** Feed ` 0` at 0 ms, `\r00\r␛[@`
   at 500 ms, and `\r␛[K` at 520 ms.
   - Right: `vanished(100ms)` lists "00", since the second zero was on show for 20 ms (NOTES.md, rule 9).
     It's listed if the middle chunk is `\r 00`, which gives the same screen.
   - Seen: the list is empty. It's also empty for `hello` and then `\rhello␛[3G␛[P` at 20 ms, though
     NOTES.md's first question says that the deleted "l" has vanished, as it does without the redraw.
3. **Old text is said to have vanished at once.** Feed `Working` at 0 ms, and
   `\rWorking\r␛[@\r Working\rDone␛[K` at 500 ms.
   - Right: `vanished(100ms)` is empty. The word was on show for 500 ms, and keeps its age when it's drawn
     again or slides. The list is empty if either redraw is left out and the row is then erased.
   - Seen: " Working" is listed, at line 0 and column 1, as having appeared and vanished at 500 ms.
4. **`periods` takes minutes on rows of colored spaces,** as in a heat map. On 80 by 24, feed `␛[44m`, 70
   spaces and `␛[m\r\n` every 10 ms, and ask for `periods(:everything, :contains("error"))`.
   - Right: about 0.5 s for 15,000 rows, which is what it takes if each begins with a letter.
   - Seen: 18 s for 5,000 rows, and 197 s for 15,000, in an optimized build.
5. **Spaces that nobody can see defeat a search across a wrap.** Feed `0123456789abcdefghijKL  \r\nnext`.
   - Right: `:everything` meets `:contains("jKL\nnext")`. It does without the two spaces, and with them it
     still contains both "jKL" and "KL\nnext".
   - Seen: it isn't met.

### For the owner to decide
These follow the rules as they're written, but could hurt a user.
1. **Fixing a typo in a wrapped bash command leaves a stale tail on a screen that's right.** On 30 columns,
   feed `$ echo a long line that is going to be wrapped`, and then what bash sends for an "x" at its start,
   `␛[A\r␛[C␛[Cxecho a long line that is goi␛[1@n`. "g to be wrapped" is a tail to the end, since bash
   wrote over the second row's first cell. Deleting a letter does the same.
2. **A status under a log vanishes at each redraw once the cursor has been lower.** Feed
   `␛7␛[999;999H␛[6n␛8Working`, which asks for the screen's size, and `\r␛[Klog 1\r\nWorking` at 20 ms.
   "Working" is listed by `vanished(100ms)`. So it is after a full screen is cleared, or a status of two rows
   shrinks to one. That fits "the lowest line that the cursor has reached", but not NOTES.md's rule 8.
3. **Text that's inserted in front of a line doesn't become its beginning.** On 40 columns, feed
   `Downloading 100%`, `\r␛[6@[1/3] ` and `\rDone!!`. It reads "Done!!Downloading 100%", with no stale tail.
   The other way round, `rld`, `\r␛[2@wo` and `R` make "ld" a tail, by a write in the middle of "world".
4. **Restoring the cursor ends its wait to wrap.** `0123456789abcdefghij␛7␛[3Hx␛8K` puts "K" over "j", so a
   program that draws a status just as a row fills up loses a letter. I had no xterm to compare with.
