# Notes

## Rules that must always hold
Rules 6 to 8 are about damage that can be seen. README.md gives the limits.
1. Every address is sent in its own slot, where its pager is listening, and is decoded by the slot
   that it was heard in, so a page isn't shown under a neighbor's address.
2. Every urgent callout goes out before any routine notice, and a pager gets its pages of one priority
   in the order they were written. So "cancel" never overtakes a callout of its own address and priority.
3. Every page goes out exactly once, with its own text, unchanged.
4. `plan` shows just what `encode` sends, given the same file and the same `--first`.
5. Every word that `encode` can send is read rightly with any one bit flipped, and two flips are
   never mistaken for a good word.
6. A word that's unreadable, or lost to a dropout, is never shown as an address or as text, and the text
   after it never goes to the address before it.
7. A page that may have lost its end is never shown as whole. So a batch that ends exactly where the
   recording stops is `bad length` unless its last readable word is idle.
8. `decode` leaves only preamble, sync words and idle words unlisted. Every unreadable word is listed,
   and so is every batch of the wrong length, even if its sync word is unreadable.
9. What `encode` makes of a file, `decode` shows unchanged and `ok`, and `check` passes against that
   file, even with one flip in every word.
10. `check` never passes unless every written page has its own `ok` heard page, with the same address,
    function and text, in an order that rule 2 allows.
11. Every written page and every heard page is in exactly one row of `check`'s table, and text with no
    address never counts toward any page.
12. No comment hides a page or bits behind a line break.
13. The time to decode grows only in step with a recording's length, whatever it holds.

## Other rules
- The format is POCSAG with 7-bit text, and a "slot" is a POCSAG frame, which has room for two codewords.
  The 4-bit digits of numeric-only pagers aren't supported, and nor are audio recordings.
- Pages of one priority for different addresses may overtake each other, even urgent ones. Pages for one
  address and priority don't, even where that would save air.
- `--first` puts one address's pages, with any function, ahead of the others of their priority, even if
  that takes more air. The others are ordered from where those end.
- `--first` takes only digits. Anything else is refused before the file is read, and so is a second `--first`,
  even with the same address. Digits that match no page, even if they couldn't be an address, are refused
  after any mistake in the file.
- If `--baud` is given twice, the last counts.
- Addresses 2007664 to 2007671 and 2045056 to 2045063 are refused, since their words could be taken
  for the idle word or the sync word.
- `decode` shows other senders' pages for addresses 0 to 7, and `check` lists them as `other`. With
  function 0, such an address is all 0s, so it's taken for a dropout.
- A file with a bad line, or with no pages, sends nothing. The first bad line is named.
- In a file of pages, # begins a comment only at the start of a line. A priority may be in any case,
  and the blanks around a text are dropped.
- Either kind of file is refused if it has a NUL byte anywhere, even in a comment, since it may be UTF-16.
  The first line with one is named, ahead of every other mistake in that file.
- Lines end with LF or CR LF, and are counted by their LFs. In either kind of file, a comment is refused if
  it goes on past a lone CR, or holds U+2028, U+2029, U+0085, a vertical tab or a form feed, even at its end.
  The first such line is named, ahead of any mistake but a NUL. A lone CR after a # in a page's text counts too.
- A transmission is 576 bits of preamble and then whole batches. It always ends with an idle word,
  even if that takes another batch.
- Priority isn't sent, so `decode` can't show it. It reads every function's text as 7-bit characters.
- `decode` drops NUL, ETX and EOT from the end of a text, and shows other controls as pictures, like ␊.
- A recording may hold several transmissions, and needs no preamble. Inverted bits aren't recognized.
- Bits between batches are judged 32 at a time. They're preamble if at most one in eight repeats the
  bit before, and otherwise `no sync`. A shorter last piece is also preamble if the last 32 bits are.
- A batch ends on time if a sync word with up to four flips comes next, or its last word is idle and no
  readable word follows, or the recording ends there and its last readable word is idle. A dropout
  isn't a readable word. A batch with a second sync word among its words never ends on time.
- Parts of two words can spell a sync word. So a batch with a sync or idle word lying across its own
  words is `bad length` too, unless it has an idle word of its own, or comes just after a trusted
  batch or 544 bits of preamble.
- A page's REPAIRS counts its own words. The total also counts sync and idle words.
- An unreadable word casts no doubt on the words beside it, or on the rest of its batch. So a dropout over
  part of a word can give a wrong `ok` page (11 of 6,000 dropouts of 8 to 200 bits did). So can a batch
  that slips and keeps its length: one that loses a bit and gains another (about one in nine), or the last
  in a recording of a fixed length, if it slips by whole words and its last readable one is still idle.
- A last idle word isn't enough to trust a batch. After a finished transmission, random noise begins with
  a readable word about once in 70 times, and so can one or two stray bits ahead of a sync word. The last
  batch's good pages are then `unconfirmed`.
- A lost sync word isn't worked out from the batches around it. A transmission's first with two flips, or
  any with five or under a dropout, makes its whole batch `no sync`.
- `decode` exits with 0 for a recording that stops in a later transmission's preamble, or has only idle words.
- `check` pairs pages by address and function, in two rounds: `ok` pages with the same text, and then
  `cut off` or `unconfirmed` ones with the start of it, even none or all. In each round, the unpaired written
  pages take the earliest free page that fits, urgent ones first and otherwise as written. They do so even
  if that leaves a later page `missing` where another choice wouldn't.
- Only pages from the first round can be `too early`, or make another so.
- `check` reads the pages before the recording. Whatever it refuses in a file, even that it's missing or has
  no pages, the message begins with `pages:` or `recording:`.
