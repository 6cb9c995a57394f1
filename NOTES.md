# Notes

## Open questions
- SPEC.md names no format. What it describes is POCSAG, so that's what is sent and read, with 7-bit
  text. A "slot" in SPEC.md is a POCSAG frame, which has room for two codewords. Does the company
  have numeric-only pagers too? Their 4-bit digits aren't supported.
- SPEC.md doesn't say what a recording is. Here it's a text file of 0s and 1s, and not audio.
- SPEC.md lets pages be reordered, and doesn't say how far. Urgent pages for different addresses may
  overtake each other. Pages for one address and priority don't, even where that would save air.
- A dropout that covers part of a word can make an `ok` page that nobody sent, or change a text with
  exit code 0. Of 6,000 dropouts of 8 to 200 bits, 11 gave a wrong `ok` page, 2 of them with exit
  code 0. That's the limit that was agreed. Should the words on each side of an unreadable one be
  doubted too? It would catch the longer dropouts, at the cost of some good pages.
- A batch can slip and still have the right length. One bit may be lost and another gained (about one
  such batch in nine has a wrong `ok` page), or a recording of a fixed length may slip by a whole
  word, or gain enough to lose most of its only idle word. Should every page in a batch with an
  unreadable word be `unconfirmed`? That would catch many of these. Today such a word spares the others.
- After a finished transmission, random noise begins with a readable word about once in 70 times, and
  so can one or two stray bits ahead of a sync word. The last batch's good pages are then `unconfirmed`.
  Should a last idle word be enough? Then a batch that gained a whole word could pass.
- A transmission's first sync word with two flips, or any with five or under a dropout, makes its whole
  batch `no sync`. Should `decode` work out where it was from the batches around it, and show the pages?
- A recording that stops in a later transmission's preamble exits with 0, and so does one with only
  idle words. Should either fail?

## Rules that must always hold
Rules 7, 8 and 10 are about damage that can be seen. README.md and the questions above give the limits.
1. Every address is sent in its own slot, where its pager is listening, and is decoded by the slot
   that it was heard in, so a page isn't shown under a neighbor's address.
2. Every urgent callout goes out before any routine notice.
3. Every page goes out exactly once, with its own text, unchanged.
4. A pager gets its pages of one priority in the order they were written, so "cancel" never
   overtakes the callout that it cancels.
5. Every word that `encode` can send is read rightly with any one bit flipped, and two flips are
   never mistaken for a good word.
6. After an unreadable word, the text that follows is never put under the previous address.
7. A page that may have lost its end is never shown as whole.
8. A word lost to a dropout is never shown as an address or as text, and the text after it never
   goes to the address before it.
9. What `encode` sends, `decode` shows unchanged and `ok`, even with one flip in every word.
10. Only preamble, sync words and idle words go unlisted. Every unreadable word is listed, and so is
    every batch of the wrong length, even if its sync word is unreadable.

## Other rules
- Addresses 2007664 to 2007671 and 2045056 to 2045063 are refused, since their words could be taken
  for the idle word or the sync word.
- A file with a bad line, or with no pages, sends nothing. The first bad line is named.
- In a file of pages, # begins a comment only at the start of a line. A priority may be in any case,
  and the blanks around a text are dropped.
- Lines end with LF or CR LF. In either kind of file, a comment that goes on past a lone CR is refused,
  ahead of any other mistake, since it could hide a page.
- A transmission is 576 bits of preamble and then whole batches. It always ends with an idle word,
  even if that takes another batch.
- Priority isn't sent, so `decode` can't show it. It reads every function's text as 7-bit characters.
- `decode` drops NUL, ETX and EOT from the end of a text, and shows other controls as pictures, like ␊.
- A recording may hold several transmissions, and needs no preamble. Inverted bits aren't recognized.
- Bits between batches are judged 32 at a time. They're preamble if at most one in eight repeats the
  bit before, and otherwise `no sync`. A shorter last piece is also preamble if the last 32 bits are.
- A batch ends on time if a sync word with up to four flips comes next, or its last word is idle and no
  readable word follows, or the recording ends there and no idle word, or at least its first half at
  the very end, lies across the batch's own words. A dropout isn't a readable word.
  A batch with a second sync word among its words never ends on time.
- Parts of two words can spell a sync word. So a batch with a sync or idle word lying across its own
  words is `bad length` too, unless it has an idle word of its own, or comes just after a trusted
  batch or 544 bits of preamble.
- A page's REPAIRS counts its own words. The total also counts sync and idle words.
