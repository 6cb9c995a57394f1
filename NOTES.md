# Notes

## Rules that must always hold
Rules 6 to 8 are about damage that can be seen. README.md gives the limits.
1. Every address is sent in its own slot, where its pager is listening, and is decoded by the slot
   that it was heard in, so a page isn't shown under a neighbor's address.
2. Every urgent callout goes out before any routine notice, and a pager gets its pages of one priority
   in the order they were written. So "cancel" never overtakes a callout of its own address and priority.
3. Every page goes out exactly once, with its own text, unchanged.
4. `plan` shows just what `encode` sends, given the same file and the same `--first`.
5. Every word that `encode` can send is read rightly with any one bit flipped, and two flips are
   never mistaken for a good word.
6. A word that's unreadable, or lost to a dropout, is never shown as an address or as text, and the text
   after it never goes to the address before it.
7. A page that may have lost its end is never shown as whole. So a batch that ends exactly where the
   recording stops is `bad length` unless its last readable word is idle.
8. `decode` leaves only preamble, sync words and idle words unlisted. Every unreadable word is listed,
   and so is every batch of the wrong length, even if its sync word is unreadable.
9. What `encode` makes of a file, `decode` shows unchanged and `ok`, and `check` passes against that
   file, even with one flip in every word.
10. `check` never passes unless every written page has its own `ok` heard page, with the same address,
    function and text, in an order that rule 2 allows.
11. Every written page and every heard page is in exactly one row of `check`'s table, and text with no
    address never counts toward any page.
12. No comment hides a page or bits behind a line break.
13. The time to decode grows only in step with a recording's length, whatever it holds.

## Other rules
### Files and options
- A priority may be in any case, and the blanks around a page's text are dropped.
- Lines end with LF or CR LF, and are counted by their LFs. A byte-order mark at the start is ignored.
- A file is refused for the first of these that it has, and the first line with that mistake is named:
  1. A NUL byte anywhere, even in a comment, since the file may be UTF-16.
  2. A line break in a comment, of a kind that README.md lists. Any but a CR counts even at the comment's
     end. A lone CR counts after a # in a page's text too, though that begins no comment.
  3. A line that isn't a page, or in a recording isn't bits.
- A file with no pages is refused. Nothing is sent from a file that's refused.
- A `--first` that isn't all digits is refused before the file is read, and so is a second one, even with the
  same address. Digits that match no page, even if they couldn't be an address, are refused after any
  mistake in the file.
- `check` reads the pages before the recording. Whatever it refuses in a file, even that it's missing or has
  no pages, the message begins with `pages:` or `recording:`.

### Decoding
- A recording may hold several transmissions, and needs no preamble.
- Bits between batches are judged 32 at a time. They're preamble if at most one in eight repeats the
  bit before, and otherwise `no sync`. A shorter last piece is also preamble if the last 32 bits are.
- A batch is either trusted or doubted, and a doubted one is listed as `bad length`. It's trusted just when it
  ends on time and is in step:
  - It ends on time if a sync word with up to four flips comes next, or its last word is idle and no
    readable word follows, or the recording ends there and its last readable word is idle. A batch with a
    second sync word among its words never ends on time.
  - Parts of two words can spell a sync word. So a batch is out of step if a sync or idle word lies across its
    own words, unless it has an idle word of its own, or comes just after a trusted batch or 544 bits of
    preamble.
- Priority isn't sent, so `decode` can't show it. It reads every function's text as 7-bit characters.
- `decode` drops NUL, ETX and EOT from the end of a text, and shows other controls as pictures, like ␊.
- `decode` shows other senders' pages for addresses 0 to 7, and `check` lists them as `other`. With
  function 0, such an address is all 0s, so it's taken for a dropout.
- A page's REPAIRS counts its own words. The total also counts sync and idle words.

### Checking
- `check` pairs pages by address and function, in two rounds: `ok` pages with the same text, and then
  `cut off` or `unconfirmed` ones with the start of it, even none or all. In each round, the unpaired written
  pages take the earliest free page that fits, urgent ones first and otherwise as written. They do so even
  if that leaves a later page `missing` where another choice wouldn't. Only pages from the first round can
  be `too early`, or make another so.
