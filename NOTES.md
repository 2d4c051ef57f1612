# Notes

## Open questions about the spec
- **What is one write?** `"Downloading\rDone"` in one call leaves a stale tail, but the spec only
  allows a leftover after "a later write". So control characters count as cursor moves, and each
  stretch of text between them is a write of its own.
- **What is "its line" once text has wrapped?** Both the row that the text is on and the line that
  wrapped onto that row count, since a person sees a stale tail when either beginning is replaced.
- **Is a spinner's label a leftover?** A spinner that redraws only the first character of its line
  meets the spec's definition, and nothing shows that it was meant, so the label is reported.
- **How soon is "almost immediately"?** The tester passes the limit.

## Rules that must always hold
1. Every visible character traces to exactly one write, and that write really contained it.
2. A wide character is never left half on the screen.
3. Text is called a leftover only when a later write replaced the beginning of its line and left
   the rest standing.
4. The screen at a moment shows all that was played up to that moment, and nothing played later.
5. Text is said to have vanished or flickered only if it really left its place. Drawing the same
   text again, or scrolling it away, is neither.
6. A command that is refused changes nothing.
