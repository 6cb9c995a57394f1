# firepager

firepager lets a fire company test its paging setup with made-up callouts. You write some pages, and it
turns them into the bits that a POCSAG transmitter sends. You record what a receiver hears, and it tells
you whether every page got through, unchanged and in a safe order.

## Run a test
Build the program, from the top of this project.

    $ stet build -o tmp/firepager

**1. Write the pages,** one on each line. This file comes with the project.

    $ cat examples/tuesday.txt
    # Made-up callouts for a test of the pagers.
    routine 1200010   Drill at 7 tonight
    urgent  1200006/1 Chimney fire, 14 Mill Rd
    routine 1200021   Hose test Saturday
    urgent  1200000/1 Engine 2 respond
    urgent  1200003/0

A page is `urgent` or `routine`, and then has a pager's address and the text to show. A page with no text
only sounds a tone. The number after a `/` is the page's *function*, by which many pagers choose their tone.

**2. Encode them** as a text file of 0s and 1s.

    $ tmp/firepager encode examples/tuesday.txt > tmp/sent

**3. Send those bits, and check what was heard.** Save the receiver's 0s and 1s in a file, which is called a
*recording*, and give `check` both the pages and that. Here `cp` stands in for a perfect radio.

    $ cp tmp/sent tmp/heard
    $ tmp/firepager check examples/tuesday.txt tmp/heard
    LINE      START  ADDRESS    PRIORITY  RESULT   STATUS  TEXT
       2  1520.0 ms  1200010/3  routine   arrived  ok      Drill at 7 tonight
       3   826.7 ms  1200006/1  urgent    arrived  ok      Chimney fire, 14 Mill Rd
       4  1226.7 ms  1200021/3  routine   arrived  ok      Hose test Saturday
       5   506.7 ms  1200000/1  urgent    arrived  ok      Engine 2 respond
       6   693.3 ms  1200003/0  urgent    arrived  ok

    PASS: 5 of 5 arrived, 0 too early, 0 damaged, 0 missing, 0 unexpected.

Here `sed` stands in for a bad one, which ruins part of one page's text and another page's address.

    $ sed '34s/^11/00/; /address 1200021/s/^01/10/' tmp/sent > tmp/heard
    $ tmp/firepager check examples/tuesday.txt tmp/heard
    LINE      START  ADDRESS    PRIORITY  RESULT   STATUS   TEXT
       2  1520.0 ms  1200010/3  routine   arrived  ok       Drill at 7 tonight
       3   826.7 ms  1200006/1  urgent    damaged  cut off  Chimney fire, 14 Mill Rd
       4          -  1200021/3  routine   missing  -        Hose test Saturday
       5   506.7 ms  1200000/1  urgent    arrived  ok       Engine 2 respond
       6   693.3 ms  1200003/0  urgent    arrived  ok

    FAIL: 3 of 5 arrived, 0 too early, 1 damaged, 1 missing, 0 unexpected.

Read the [limits](#limits) before you rely on a result.

## How pages go on the air
- A **word** is 32 bits long. It holds an address or a piece of text, and check bits by which one flipped
  bit can be repaired. A page is an address word followed by its text words, with 7 bits for each character.
- A **sync word** is a fixed word that shows a receiver where the words begin.
- A **batch** is a sync word and the 16 words after it.
- A **slot** is one of a batch's eight pairs of words, which POCSAG calls frames. To save its battery, a
  pager listens for its address in just one slot, which is the address's remainder when divided by 8. The
  text runs on through the following slots and batches.
- An **idle word** is a fixed word that's sent when there's nothing else to send, as when a page waits for
  its slot.
- A **transmission** is a **preamble** of 576 alternating bits, which wakes the pagers, and then whole
  batches. It always ends with an idle word, even if that takes another batch.

Urgent pages go out before routine ones. Within each priority, pages are reordered to waste few idle words,
but those for one address stay as they were written.

## The files
Save files as UTF-8 or ASCII, and not as UTF-16. Each command reads standard input if its last file is
left out, or for a file that's given as `-`. `check` can't read both of its files that way.

In a file of pages, an address is a number from 8 to 2097151, and a function is from `/0` to `/3`, which is
the default. A text is printable ASCII, and a line that starts with `#` is a comment. Addresses 2007664 to
2007671 and 2045056 to 2045063 are refused, since they could be taken for the idle word or the sync word.
So are 0 to 7, which could be taken for a lost signal.

In a recording, white space is ignored, and a `#` begins a comment anywhere. `encode` puts each word on a
line with a label, so that it's easy to damage one by hand.

## The commands
`plan`, `decode` and `check` work out their times at 1200 baud. For another speed, give them `--baud 512` or
the like. If you give it twice, the last one counts.

| Exit code | Meaning |
|-|-|
| 0 | All went well. |
| 1 | `check` says `FAIL`, or `decode` found no batch or listed something that isn't `ok`. |
| 2 | A file or the command line was refused. |
| 3 | The output couldn't be written. A closed pipe, as with `\| head`, gives 141 instead. |

### `check` judges a recording
The table has the written pages first, with their written text, and then any other pages that were heard.
Its STATUS column is explained under `decode`.

| Result | Meaning |
|-|-|
| arrived | It was heard `ok`, with the same address, function and text. A heard page counts only once. |
| too early | It arrived, but ahead of another that arrived and should precede it. Urgent pages precede routine ones, and pages for one address and priority come as written, whatever their functions. |
| damaged | It was only heard `cut off` or `unconfirmed`, with the start of its text, even none or all of it. |
| missing | No heard page was left that fits it. With no sync word, every page is missing. |
| repeat | An extra page that would fit a written one, whole or damaged. Transmitters often send twice. |
| unexpected | Any other extra page for an address in the file, with any function. |
| other | A page for someone else's address. |

The verdict is `PASS` just when every written page is `arrived` and nothing is `unexpected`. Noise,
unreadable words and text with no address aren't listed, and fail nothing by themselves.

### `decode` lists all that a recording holds
Use it to see why a check failed. Here `sed` flips one bit in a word, and two in another.

    $ sed '21s/^1/0/; 34s/^11/00/' tmp/sent | tmp/firepager decode
        START   AIRTIME  ADDRESS    REPAIRS  STATUS      TEXT
     506.7 ms  186.7 ms  1200000/1        1  ok          Engine 2 respond
     693.3 ms   26.7 ms  1200003/0        0  ok
     826.7 ms   53.3 ms  1200006/1        0  cut off     Ch
     880.0 ms   26.7 ms  ?                0  unreadable
     906.7 ms  213.3 ms  ?                0  no address  y fire, 14 Mill Rd
    1226.7 ms  240.0 ms  1200021/3        0  ok          Hose test Saturday
    1520.0 ms  213.3 ms  1200010/3        0  ok          Drill at 7 tonight

    5 pages heard, 4 ok, in 1840.0 ms at 1200 baud.
    1 bit repaired, 1 word unreadable.

| Status | Meaning |
|-|-|
| ok | The page was read to its end. |
| cut off | The text is this address's, but there may have been more. |
| unconfirmed | The page is in a `bad length` batch, so its address or text may be wrong. |
| no address | Text after a break, which could be anyone's. Where its characters begin is a guess. |
| unreadable | A word that couldn't be repaired. |
| bad length | A batch that wasn't seen to end on time, or whose sync word may be false. Bits may have been lost or gained. |
| no sync | Bits that are neither preamble nor in any batch that could be found. |

When the signal is lost, a recording has a stretch of only 0s or only 1s, which is called a *dropout*. So a
word that's all 0s or all 1s, or one flip from either, isn't readable. In a batch it's `unreadable`, and never
counts as a repair. After a finished transmission it's `no sync`, and the pages stay `ok`.

### `plan` shows what `encode` would send
A page's airtime runs from its address to its last text word, with any sync words between.

    $ tmp/firepager plan examples/tuesday.txt
        START   AIRTIME  ADDRESS    BATCH  SLOT  PRIORITY  TEXT
     506.7 ms  186.7 ms  1200000/1      1     0  urgent    Engine 2 respond
     693.3 ms   26.7 ms  1200003/0      1     3  urgent
     826.7 ms  293.3 ms  1200006/1      1     6  urgent    Chimney fire, 14 Mill Rd
    1226.7 ms  240.0 ms  1200021/3      2     5  routine   Hose test Saturday
    1520.0 ms  213.3 ms  1200010/3      3     2  routine   Drill at 7 tonight

    5 pages in 3 batches, 1840.0 ms on the air at 1200 baud.
    10 idle words spent waiting for slots (48 without reordering).

`plan` and `encode` take `--first ADDRESS`, a plain number with no function. That pager's pages go to the
front, whatever their functions, and the rest are fitted in after them. This can take more air, so the
figure for "without reordering" may be the smaller one. An address with no page in the file is refused, and
so is a second `--first`.

    $ tmp/firepager plan examples/tuesday.txt --first 1200006
        START   AIRTIME  ADDRESS    BATCH  SLOT  PRIORITY  TEXT
     826.7 ms  293.3 ms  1200006/1      1     6  urgent    Chimney fire, 14 Mill Rd
    1120.0 ms   26.7 ms  1200003/0      2     3  urgent
    1413.3 ms  186.7 ms  1200000/1      3     0  urgent    Engine 2 respond
    1680.0 ms  240.0 ms  1200021/3      3     5  routine   Hose test Saturday
    1973.3 ms  213.3 ms  1200010/3      4     2  routine   Drill at 7 tonight

    5 pages in 4 batches, 2293.3 ms on the air at 1200 baud.
    26 idle words spent waiting for slots (48 without reordering).

Urgent callouts still precede all routine notices. So that pager's routine pages wait for everyone's
urgent ones, and then lead the routine ones. To send one sooner, write it as `urgent`.

## Limits
**Sending**
- An urgent cancellation goes out ahead of the routine page that it cancels. If you write `routine 8 Drill at 7`
  and then `urgent 8 Cancel drill`, the pager's last message is the drill. Give both the same priority.
- Pages of one priority for different addresses may overtake each other, even if they're urgent.
- With more than 16 pages of one priority, not counting those for `--first`, the order may not be the shortest.
- No real pager has been tried. Numeric-only pagers, audio recordings and inverted bits aren't supported.

**Damage that can't be seen.** In these cases `decode` can miss a page, or show a wrong one as `ok`, and
still exit with 0. So run `check` as well.
- A word with five or more flips can look like another word, and so can one that a dropout covers only in
  part. An unreadable word casts no doubt on the rest of its batch. In a trial, 11 of 6,000 dropouts of 8 to
  200 bits gave a wrong `ok` page.
- A batch that's recorded twice can give one pager another's text as `ok`.
- The loss of exactly a batch's worth of bits leaves no trace. Nor does the loss of whole batches at either
  end of a transmission, unless that splits a page, so a recording may stop in a later transmission's
  preamble, or have only idle words.
- A batch can slip and keep its length. One that loses a bit and gains another gives a wrong `ok` page about
  once in nine times. The last batch in a recording of a fixed length can too, if it slips by whole words and
  its last readable word is still idle.

**Good pages that aren't `ok`.** `check` calls these `damaged` or `missing`.
- If a recording stops exactly at a batch's end, that batch's pages are `unconfirmed` unless its last readable
  word is idle. That can happen if it was cut from a longer transmission, or if its only closing idle word is
  unreadable.
- Noise just after a transmission makes its last batch's pages `unconfirmed` about once in 70 times. One or two
  stray bits ahead of the next sync word can do the same.
- A lost sync word isn't worked out from the batches around it, so its whole batch is `no sync`. It takes two
  flips to lose a transmission's first sync word, and five flips or a dropout to lose any other.

**The verdict**
- A page is `too early` even if the one that should precede it was sent first, and only got through on
  a second sending. So a transmitter that kept the right order can fail.
- The order of repeats isn't judged. A callout that's sent again after its cancellation passes.
- A false alarm can pass if its text or its address was lost. One with a written page's address and function
  is a `repeat` if it's cut off before its text differs.
- Checking 100,000 damaged pages for one pager takes a second or two at 80 characters each. With texts of
  1,000 characters, cut off at every possible length, it takes about 20 seconds.

## What's proved, and what's only tested
A rule that's *proved* has been shown by Stet's prover to hold for every input. One that's *only tested* has
been tried on written and generated examples. In short, these four things are proved:
1. `encode` sends every page once, with its address in its own slot, and urgent pages first.
2. What `encode` sends is decoded unchanged and passes `check`, even with a flipped bit in every word.
3. Text that follows an unreadable word is never given to the address before it.
4. `check` never passes unless every written page was heard `ok`, unchanged and in an allowed order.

The proofs cover what goes into the tables, but the tables themselves, with their times, their counts and the
verdict's line, are only tested. So is the command line. The proofs don't rule out a crash or a hang. Indexes and
arithmetic that the compiler can't prove safe are checked at run time, and so is the rule that a recording's
labels have no line break. The details follow, stage by stage.

### Reading a file
It's proved that:
- Each line in a file of pages that isn't blank or a comment becomes one page, in order and with that line's
  number, or else the file is refused.
- Neither kind of file is accepted if a comment goes on past a lone CR, or holds U+2028, U+2029, U+0085, a
  vertical tab or a form feed. An editor may show those as a new line, so they could hide a page or bits.

It's only tested that files are read, that a line's priority, address and text are read rightly, that good
lines and comments are accepted, that a NUL byte is refused, and that a refusal gives the right line and reason.

### Sending
It's proved, with or without `--first`, that:
- Every page is sent exactly once, and no routine page goes ahead of an urgent one. Each pager gets its pages
  of one priority in the order they were written.
- Each page's address goes in its own slot, as soon as that comes round, with all of its text right behind.
  The rest is idle words, and a sync word leads each batch. `encode` prints just that, with its labels.
- The urgent pages of a `--first` pager lead the urgent ones, and its routine pages lead the routine ones. A
  number that's given to `--first` is refused just when no page has that address.
- Reordering to save air never delays the end of the urgent pages, or of the last page, though a single page
  may wait longer. That's compared with sending the urgent pages as written and then the routine ones, with
  any `--first` pager moved to the front of each.

It's only tested that:
- `plan` shows what `encode` sends.
- With up to 16 pages of each priority, no allowed order has fewer idle words. The tests try every order of up
  to six pages.
- The words are really POCSAG's. A separate receiver in test/reference.py checks 25,000 pages.

### The round trip
This is about one whole transmission, with nothing before or after it. It's proved that:
- What `encode` prints reads back as the bits of the transmission.
- With up to one flip in every word, even the preamble's, the decoder finds just the pages that were sent, in
  order. Each is `ok`, with its own address, function and text.
- Those bits pass `check` against the pages that they were made from, even if some pages are alike, and with
  any `--first`.
- Two to four flips in a word of a batch make it unreadable. If it's the first sync word, its batch isn't found.

It's only tested that pages come through when a recording has several transmissions, a short preamble, or a
dropout after the end.

### Decoding
For any recording at all, it's proved that nothing is hidden:
- Every bit counts as part of a batch, as preamble or as noise. A readable sync word never begins in preamble
  or noise, and only bits that nearly all alternate count as preamble.
- Every address, piece of text, unreadable word, stretch of noise and `bad length` batch is listed, and
  nothing else is.
- A word in a batch that's all 0s or all 1s, or one flip from either, is unreadable and isn't a repair.
- `decode` exits with 0 only if it found a sync word and all that it listed is `ok`.

It's also proved how each page is put together:
- An address's lowest three bits are the slot that it was heard in, counted from its batch's sync word.
- An address is given only the text words that follow it with no break, and so nothing after an unreadable word.
- A page is `ok` just when it runs up to an idle word or an address, and neither it nor that word is in a
  `bad length` batch. Some damage can't be seen, so that doesn't prove that the page is what was sent.
- A batch that ends exactly where the recording stops is `bad length` unless its last readable word is idle.
- A page's airtime runs from the start of its address word to the end of its last word.
- A page's text never has an ASCII control character.

It's only tested that:
- A batch is `bad length` if it got shorter or longer, or if its sync word is false. NOTES.md has the rules.
- Text with no address is shown readably.
- The time to decode grows only in step with a recording's length. test/large_decode.py times contrived
  recordings of an hour or two.

### Checking
For any recording at all, it's proved that:
- `check` never passes unless every written page has its own `ok` heard page, with the same address, function
  and text. Among those heard pages, urgent ones came before routine ones, and each pager's pages of one
  priority came as written. A `repeat` may come in any order.
- It never passes if a page that was heard for an address in the file fits none of the written ones. A damaged
  page fits with only the start of a text, or none.
- Every written page and every heard page is in exactly one row, and text with no address is in none.
- Pages are paired by the two rounds in NOTES.md, and each row has the result that the table of results gives.
- The exit code is 0 just when every row is `arrived`, `repeat` or `other`.

It's only tested that `check` is quick. test/large_check.py times it on 100,000 pages for one pager.

## Working on the code
src/main.stet is the command line, and each other module in src/ says what it's for at its top.

| Job | Modules |
|-|-|
| Reading a file | text_file, and then pages or recording |
| Sending | plans, schedule, search, batches, recording |
| Decoding | framing (with bitstream, gaps and trust), receiver, findings |
| Checking | verdict, pairing, pool |
| The tables | report |
| The format itself | words, check_bits, characters |
| Proving the round trip | clear_signal, round_trip |

A module's tests are beside it, and its lemmas are in src/proofs/. The tests in src/end_to_end/ run whole
commands, and the scripts in test/ run the built program. [NOTES.md](NOTES.md) has the rules that a change
has to keep. Before you commit, run `stet prove --thorough` and `stet test --thorough --scripts`.
