# Notes

## Open questions
- SPEC.md names no format. What it describes is POCSAG, so that's what is sent and read, with 7-bit
  text. A "slot" in SPEC.md is a POCSAG frame, which has room for two codewords. Does the company
  have numeric-only pagers too? Their 4-bit digits aren't supported.
- SPEC.md doesn't say what a recording is. Here it's a text file of 0s and 1s, and not audio.

## Rules that must always hold
1. Every address is sent in its own slot, where its pager is listening.
2. Every urgent callout goes out before any routine notice.
3. Every page goes out exactly once, with its own text, unchanged.
4. A pager gets its pages of one priority in the order they were written, so "cancel" never
   overtakes the callout that it cancels.
5. Any single flipped bit in a codeword is corrected, and two are never mistaken for a good word.
6. After an unreadable word, the text that follows is never put under the previous address.
7. A page that may have lost its end is never shown as whole.
