# firepager

Checks a fire company's paging setup with made-up callouts. It packs pages into POCSAG batches,
urgent ones first, in an order that wastes little air. It also decodes test recordings, repairs
flipped bits, and reports each page's airtime.

Build it with `stet build -o tmp/firepager`. Each command reads a file, or else standard input.

## Plan
Write a page on each line, as in [examples/tuesday.txt](examples/tuesday.txt): `urgent` or `routine`,
an address from 8 to 2097151, and text in printable ASCII, or none for just a tone. An address may
end with a function from `/0` to `/3` (the default), by which many pagers choose their tone.

    $ tmp/firepager plan examples/tuesday.txt
        START   AIRTIME  ADDRESS    BATCH  SLOT  PRIORITY  TEXT
     506.7 ms  186.7 ms  1200000/1      1     0  urgent    Engine 2 respond
     693.3 ms   26.7 ms  1200003/0      1     3  urgent
     826.7 ms  293.3 ms  1200006/1      1     6  urgent    Chimney fire, 14 Mill Rd
    1226.7 ms  240.0 ms  1200021/3      2     5  routine   Hose test Saturday
    1520.0 ms  213.3 ms  1200010/3      3     2  routine   Drill at 7 tonight

    5 pages in 3 batches, 1840.0 ms on the air at 1200 baud.
    10 idle words spent waiting for slots (48 without reordering).

A page's airtime runs from its address to its last text word, with any sync words between. `plan`
and `decode` take `--baud 512`, or any other speed.

## Encode and decode
A recording is a text file of 0s and 1s, in which white space and `#` comments are ignored. `encode`
labels each word, so that it's easy to damage one. Here `sed` flips a bit in one word, and two in
another.

    $ tmp/firepager encode examples/tuesday.txt > tmp/recording
    $ sed '21s/^1/0/; 34s/^11/00/' tmp/recording | tmp/firepager decode
        START   AIRTIME  ADDRESS    REPAIRS  STATUS      TEXT
     506.7 ms  186.7 ms  1200000/1        1  ok          Engine 2 respond
     693.3 ms   26.7 ms  1200003/0        0  ok
     826.7 ms   53.3 ms  1200006/1        0  cut off     Ch
     880.0 ms   26.7 ms  ?                0  unreadable
     906.7 ms  213.3 ms  ?                0  no address  y fire, 14 Mill Rd
    1226.7 ms  240.0 ms  1200021/3        0  ok          Hose test Saturday
    1520.0 ms  213.3 ms  1200010/3        0  ok          Drill at 7 tonight

    5 pages heard, 4 ok, in 1840.0 ms at 1200 baud.
    1 bit repaired, 1 word unreadable.

| Status | Meaning |
|-|-|
| ok | The page was read to its end. |
| cut off | The text is this address's, but there may have been more. |
| unconfirmed | The page is in a batch of the wrong length, so its address or text may be wrong. |
| no address | Text after a break, which could be anyone's. Where its characters begin is a guess. |
| unreadable | A word that couldn't be repaired. |
| bad length | A batch that wasn't seen to end on time. Bits may have been lost or gained. |
| no sync | Bits that are neither preamble nor in any batch that could be found. |

The exit code is 1 if any line isn't `ok` or no batch is found, 2 for bad input, and 3 if the output
couldn't be written. Five or more flips in one word can look like another word, and the loss of
exactly a batch's worth of bits leaves no trace. POCSAG has no way to show either.

### Dropouts
When the signal drops out, a recording has a stretch of only 0s or only 1s. So a word that's all 0s
or all 1s, or one flip from either, isn't readable. In a batch it's `unreadable` like any other, and
never counts as a repair. After a finished transmission it's `no sync`, and the pages stay `ok`.
Addresses 0 to 7 could be taken for a dropout, so `plan` and `encode` refuse them, with any function.

A word that a dropout covers only in part can still look like another word.

## What's proved
- The schedule has every page exactly once, and no routine page ahead of an urgent one. Reordering
  never delays the end of the urgent pages, or of the last page.
- Each page is laid out in that order, with its address in its own slot, as soon as that comes round,
  and all of its text right behind. The rest is idle words, and each batch is led by a sync word.
- Packed text unpacks to the same characters, and at most two NULs.
- Every word that can be laid out in a batch is read rightly, with or without any one bit flipped, so
  none is taken for a dropout. Any two flips make it unreadable.
- The decoder accounts for every bit as a word, preamble or noise, and each address or text word that
  it finds goes into exactly one message.
- An address is given only the text words that follow it with no break. Nothing after an unreadable
  word is given to the address before it, and a page that stops at one is never `ok`.
- A word in a batch that's all 0s or all 1s, or one flip from either, is unreadable and isn't a
  repair. It's never an address or text, and nothing after it is given to the address before it.

These cover calls that return. Indexes and arithmetic that the compiler can't prove safe are checked
at run time.

## What's only tested
- A pager's pages of one priority keep their written order.
- With up to 16 pages of each priority, the search is exact, so no allowed order has fewer idle words.
  That's compared with trying every order of up to six. Longer lists may not get the best order.
- Finding the batches and words in a recording, working out an address from its slot, and noticing
  slipped bits.
- That a dropout after a transmission leaves its pages `ok`.
- Reading and writing both kinds of file, the commands that join the proved parts, the tables, and
  the airtimes. A separate receiver in test/reference.py checks 20,000 pages. No real pager has been
  tried.
