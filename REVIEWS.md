# Reviews

## 2027-01-08, after inserting and deleting were added

What I tried, through a caller that isn't committed:
- 150 random scripts of insertions and deletions, and five recorded bash sessions that edit a line. All
  ended on the same text as tmux.
- 60,000 random recordings on tiny screens, with wide characters and accents, without a panic. Cutting
  10,000 of them at every byte changed no text. In 60,000 more, an insertion that's deleted at once
  changed no report, leaving aside those with wide characters.
- 240,000 edits of one row, compared with a model that follows each letter. That found bugs 2 and 3.
- Misspelled sequences, invalid UTF-8, the width of every code point from U+00A0, a line of 1 MB, 100,000
  lines in one frame, and long runs of sliding text.

Below, ␛ is the escape byte. Chunks are given to `feed`, on 20 columns and 4 rows unless it says otherwise.

### Bugs, worst first
1. **A misspelled sequence is played as if it were right.** Feed `a␛[25?l`, a slip for `␛[?25l`.
   - Right: it's refused, or skipped and listed, as README.md says of any other sequence. tmux leaves the
     cursor showing.
   - Seen: it's accepted, `is_cursor_hidden` is true and `skipped()` is empty, so a test passes on a
     broken program. Likewise `a␛[2026?hb` begins an update and reads "a", where tmux shows "ab".
2. **A loss is missed if the row is drawn again and slides in one frame.** Feed ` 0` at 0 ms, `\r00\r␛[@`
   at 500 ms, and `\r␛[K` at 520 ms.
   - Right: `vanished(100ms)` lists "00", since the second zero was on show for 20 ms (NOTES.md, rule 9).
     It's listed if the middle chunk is `\r 00`, which gives the same screen.
   - Seen: the list is empty. It's also empty for `hello` and then `\rhello␛[3G␛[P` at 20 ms, though
     NOTES.md's first question says that the deleted "l" has vanished, as it does without the redraw.
3. **Old text is said to have vanished at once.** Feed `Working` at 0 ms, and
   `\rWorking\r␛[@\r Working\rDone␛[K` at 500 ms.
   - Right: `vanished(100ms)` is empty. The word was on show for 500 ms, and keeps its age when it's drawn
     again or slides. The list is empty if either redraw is left out and the row is then erased.
   - Seen: " Working" is listed, at line 0 and column 1, as having appeared and vanished at 500 ms.
4. **`periods` takes minutes on rows of colored spaces,** as in a heat map. On 80 by 24, feed `␛[44m`, 70
   spaces and `␛[m\r\n` every 10 ms, and ask for `periods(:everything, :contains("error"))`.
   - Right: about 0.5 s for 15,000 rows, which is what it takes if each begins with a letter.
   - Seen: 18 s for 5,000 rows, and 197 s for 15,000, in an optimized build.
5. **Spaces that nobody can see defeat a search across a wrap.** Feed `0123456789abcdefghijKL  \r\nnext`.
   - Right: `:everything` meets `:contains("jKL\nnext")`. It does without the two spaces, and with them it
     still contains both "jKL" and "KL\nnext".
   - Seen: it isn't met.

### For the owner to decide
These follow the rules as they're written, but could hurt a user.
1. **Fixing a typo in a wrapped bash command leaves a stale tail on a screen that's right.** On 30 columns,
   feed `$ echo a long line that is going to be wrapped`, and then what bash sends for an "x" at its start,
   `␛[A\r␛[C␛[Cxecho a long line that is goi␛[1@n`. "g to be wrapped" is a tail to the end, since bash
   wrote over the second row's first cell. Deleting a letter does the same.
2. **A status under a log vanishes at each redraw once the cursor has been lower.** Feed
   `␛7␛[999;999H␛[6n␛8Working`, which asks for the screen's size, and `\r␛[Klog 1\r\nWorking` at 20 ms.
   "Working" is listed by `vanished(100ms)`. So it is after a full screen is cleared, or a status of two rows
   shrinks to one. That fits "the lowest line that the cursor has reached", but not NOTES.md's rule 8.
3. **Text that's inserted in front of a line doesn't become its beginning.** On 40 columns, feed
   `Downloading 100%`, `\r␛[6@[1/3] ` and `\rDone!!`. It reads "Done!!Downloading 100%", with no stale tail.
   The other way round, `rld`, `\r␛[2@wo` and `R` make "ld" a tail, by a write in the middle of "world".
4. **Restoring the cursor ends its wait to wrap.** `0123456789abcdefghij␛7␛[3Hx␛8K` puts "K" over "j", so a
   program that draws a status just as a row fills up loses a letter. I had no xterm to compare with.

## 2027-01-08, a second look at the same code

What I tried, from another project that adds the package as README.md says:
- Twelve recordings of real programs, among them rich, git, less, top, node and bash's history search, and
  400 random scripts of moves and erasures. All ended on the same text as tmux, apart from top (question 1).
- 40,000 random recordings each with empty frames put in, or an insertion on a blank row before or after
  them. No report changed.
- Random one-row programs with and without a slide of the whole row. A slide in a frame of its own changed
  no tail or loss in 20,000. Where reports did differ, the shrunk cases that I read fit NOTES.md.
- Odd color sequences, wide and wrapped statuses, long expected texts, tall screens and 300,000 redraws in
  one frame.

I found no new wrong answer, and one new bug of speed. The five above still stand, as the code hasn't changed.
Chunks and ␛ are as above. Times are for an optimized build.

### Bug
1. **`periods` over `:everything` takes minutes if the expected text has many lines.** On 80 by 24, feed
   line `i` at `i` × 10 ms, as `i` in five digits, a space, 54 x's and `\r\n`.
   - With 20,000 lines, ask when `:everything` `:contains` the last 40, joined by `\n`, as a test would for a
     closing summary. Right: a second or two. It's 1.6 s for one line, and 0.6 s for all 40 over `:screen`
     on 41 rows. Seen: the right period, after 114 s. For 10 lines it's 13 s.
   - Ask when `:everything` `:reads` the whole log, as a test would for a saved copy. Right: seconds, since
     `meets` takes under 0.2 s and only the last frame can match. Seen: the right period, after 10 s for
     5,000 lines and 100 s for 15,000.
   - Every row here has text, so this isn't the input of bug 4 above.

### For the owner to decide
These follow the rules as they're written, but could hurt a user. The first four let a test pass wrongly.
1. **Erasing at a full row takes a letter, so `:lacks` can pass on what tmux shows.** Feed what
   `grep --color` sends, `0123456789abcde␛[01;31m␛[Kerror␛[m␛[K: x`. It reads "0123456789abcdeerro:\n x", and
   lacks "error". `top` loses the last column of its full rows, which tmux keeps. README.md doesn't say that
   terminals differ here.
2. **A search for text with a tab or a return can never match, and isn't refused.** After `write` of
   `FAIL\tpkg`, the screen meets `:lacks("FAIL\tpkg")`. Fed with `\r\n` after it, it meets `:lacks("pkg\r\n")`.
   Likewise `10\u{a0}MB` meets `:lacks("10 MB")`, though a no-break space looks the same as a plain one.
3. **A shorter line that only covers the indentation leaves no tail.** Feed `  5 files left`, and `\rok` at
   500 ms. It reads "ok5 files left", and all three reports are empty. Right-aligned counters end like this.
4. **A bar that's painted by erasing is never seen.** Feed `␛[41m␛[K␛[m`, and `␛[K` at 20 ms. The row is
   `:blank` throughout and nothing has vanished, though xterm would flash it red. README.md says that
   erasures mean what they do in xterm, and only NOTES.md says that erased cells have no style.
5. **Leaving bash's history search makes a tail on a screen that's right.** On 60 columns, feed
   ``(reverse-i-search)`on': echo one two``, and `\r␛[22P$ echo on\b\b\r\n` at 500 ms. It reads
   "$ echo one two", and "e two" is a tail to the end. Unlike question 1 above, this needs no wrap.
6. **A status vanishes if its last redraw ends with a newline.** Feed `Working`, and
   `\r␛[Klog\r\nWorking\r\n` at 20 ms. `vanished(100ms)` lists it, though it's still under the log. It
   doesn't if the last `\r\n` comes 1 ms later.
7. **A new tail is left out if it takes the place of one that slid away in that frame.** On 40 columns, feed
   `Downloading`, `\rDone` at 500 ms, and `\r␛[12@Downloading\rDone` at 1 s. It reads
   "Doneloading Doneloading", and `stale_tails()` has one entry. It has two if the text comes 1 ms later.
8. **One title that's cut off blocks the rest of the recording, even with skipping.** After `a␛]0;tit`, as
   from a program that's killed, `␛[mb` is refused, `hello\r\n` goes into the title, and `␛[K` is refused.
   The tester has no call to drop what's waiting, and has to feed a made-up ending.
9. **A screen that's made tall, to keep a log from scrolling, makes the reports slow.** For 10,000 of the
   lines in the bug above, `vanished(100ms)` takes 78 s on 10,000 rows, and 0.3 s on 24.
