# Reviews

## 2027-01-08, at e335ad0 (after `--first`)
**No bug was found.**

### What was tried
- The 23 given cases.
- 3,000 random files of up to 70 pages, most with `--first`, against a separate encoder: the order, every
  bit, and `plan`'s times and totals. Each decoded and passed `check` with a flip in every word, sent once
  and sent twice. The order was the shortest allowed in every file of up to 11 pages, and in three more
  files of 17 with `--first`.
- 26,000 recordings that were damaged, cut short, joined late, shuffled, put inside one another or
  surrounded by noise. `check` always agreed with a separate model of its rules. A wrong page was trusted
  only under the limits in 4 below.
- Odd values for `--first` (signs, zeros, huge numbers, other scripts' digits), the order of refusals, odd
  text and line ends, links, pipes and a full disk.
- 100,000 pages, a text of 2,000,000 characters, and 10,000,000 bits of noise. Each took about a second or less.

### For the owner to decide
Each of these was seen. All follow from README.md or NOTES.md, but could hurt a user.

1. **With `--first`, the duty officer can still wait over 20 seconds.** Write `routine 1200006 Duty officer
   to station`, and urgent pages of 70 characters for 1200008 to 1200019. `plan --first 1200006 --baud 512`
   sends the officer's page last, at 23.2 s, with no warning. The ticket puts all of that pager's pages at
   the front, while SPEC.md puts urgent pages first, and the program follows SPEC.md. Is that wanted, and
   should it say so when it happens? This is the open question in NOTES.md.
2. **A second `--first` silently replaces the first.** `--first 1200006 --first 1200003` moves up only
   1200003. The earlier value isn't checked, so `--first 1200060 --first 1200003` exits with 0 too.
   Should two be refused?
3. **An urgent cancellation overtakes the routine page that it cancels.** `routine 8 Drill at 7` and then
   `urgent 8 Cancel drill` go out the other way round, so the pager's last message is the drill. SPEC.md
   asks for that order. Should `plan` warn of it?
4. **`decode` can show wrong text as `ok`, and exit with 0.** This limit was accepted earlier, and `check`
   fails all three of these edits to what `encode` makes of examples/tuesday.txt:

   | Damage | `sed` | Shown as `ok` |
   |-|-|-|
   | A dropout over part of a word | `26s/^.\{15\}/111111111111111/` | `Engine 2 respo~_` |
   | One bit lost and another gained | `22s/^.\(.\{31\}\)/\11/` | `Eng4wb 2 respond` |
   | A batch's worth of bits lost | `36,52d` | `Chimney F␓␇g`, which ends with bits of another pager's text |

   A wrong page was `ok` or `cut off` after 2 of 2,000 random dropouts, and 247 of 2,000 losses with a gain.
5. **`check` passes some wrong sendings as a `repeat`,** as its ticket asks. With one pager, each of these is `PASS`:
   - `Fire` and `Cancel` are written, and `Fire`, `Cancel`, `Fire` are heard.
   - Only `Fire` is written, but `Cancel` is sent too, and its first text word is unreadable.
   - A routine `Drill` is heard `cut off` ahead of an urgent `Fire`, and again whole after it.
6. **`check` can blame a transmitter that kept the right order,** also as its ticket asks. If `Fire` and
   `Cancel` are sent twice, and the first `Fire` loses its address, `Cancel` is `too early`.
7. **A comment can hide a page behind a Unicode line separator** (U+2028), which some editors show as a
   new line. That page isn't sent, and nothing says so. Should it be refused, as a lone CR is?

## 2027-01-08, at be381fa (a second look)
**One bug was found.** It's in a narrow case, and `decode` and `check` still exit with 1.

### Bug: one flip in the last idle word hides a gained bit, so wrong pages are `ok`
Input: a recording of a fixed length gains one bit, so its last bit falls off the end. Its only idle word
also has one flip.

    $ printf 'urgent 1200000/1 Engine 2 respond\nurgent 1200003/1 Cancel, stand down\n' > tmp/two
    $ tmp/main encode tmp/two | sed '24s/^/0/; $s/1  #/  #/; $s/^0/1/' | tmp/main decode

Right answer: the batch is `bad length`, and its pages are `unconfirmed`, as they are without the flip
(`$s/^0/1/`). SPEC.md says that any single flip is corrected. NOTES.md says that such a slip is missed if
it's by a whole word, or the batch "loses most of its only idle word", but here 31 of its bits are heard.

What it did: it lists no `bad length` or `unreadable`. Half a callout is `ok`, against rule 7, and so are
three pages that nobody sent.

       START   AIRTIME  ADDRESS    REPAIRS  STATUS   TEXT
    506.7 ms  106.7 ms  1200000/1        0  ok       Engine 2
    613.3 ms   53.3 ms  1351322/3        2  ok       ␝|
    666.7 ms  133.3 ms  1938179/0        4  ok       ␒yACance|,
    800.0 ms   53.3 ms  1990173/1        1  ok       ␛␙
    853.3 ms   80.0 ms  1702894/3        3  cut off  o␀␀/␑

`check` then calls the callout `missing` rather than `damaged`, and reports a false alarm (`unexpected`).
A flip in any of those 31 bits does it. Of 480 places where the bit can be gained, 371 gave a wrong `ok`
page with the flip, and none did without it.

### What else was tried
- 556,742 recordings of examples/tuesday.txt with one stretch lost, repeated or inserted, at every bit and
  in 88 lengths. A wrong page was trusted only for exactly 544 bits (see 4 above and 9 below).
- 12,000 recordings with 0.1% to 5% of their bits flipped. Each wrong page that was trusted came from
  a recording with five or more flips in one word.
- Addresses that spell a sync word next to an idle word, in 163,200 recordings joined late. No wrong page was `ok`.
- A second transmission with a preamble of 0 to 99 or 575 to 577 bits, and every single flip in it.
- Other senders' padding and endings, inverted bits, odd `--baud` values and file names, and closed streams.
- 21 lists of 20 to 32 pages, against an exact search. Twenty got the best order, and one had 18 idle words for 6.
- A day's recording (104 million bits) of pages, noise, silence or preamble. Each took under 2 seconds.

### More for the owner to decide
Each of these was seen. A `sed` here edits what `encode` makes of examples/tuesday.txt.

8. **A recording that stops just at a batch's end can hide one lost bit,** if no idle word follows the loss.
   `52s/^.//; 52s/  #/0  #/; 52q` shows `Hose test S` as `ok`. NOTES.md's rule for ending on time allows
   that, but its list of missed slips leaves it out.
9. **A batch that's recorded twice gives one pager another's bits,** and `decode` exits with 0. `36,52H; 52G`
   shows `Hose test Satu:Z<␙…` as `ok`. `check` fails it. README.md warns only of a batch that's lost.
10. **A cancellation for another address can overtake its callout.** `urgent 1200006 Engine 2 respond` and
    then `urgent 1200000 All crews: cancel` go out the other way round. A pager that listens to both its own
    address and a group's hears the callout last. Should there be a way to keep the written order?
11. **A slip in a page's line can send it to the wrong pager, with no warning.** With its address forgotten,
    `urgent 14 Mill Rd chimney fire` goes to pager 14. `urgent 1200010 1200011 Fire` calls only the first, and
    `urgent 1200003/0  # tone for Bob` sends the comment as its text.
12. **`check` can fail pages whose own words were all heard,** and doesn't say why:
    - The last batch's pages are `damaged` if the recording is one bit short (`$s/1  #/  #/`), or if a
      sender stops after a full batch with no idle word.
    - A ruined sync word also makes the batch *before* it `unconfirmed` (`53s/^0111110/1000001/`). So can
      one flip in a second transmission's preamble, if that has 27 bits or fewer.
    - If a sender pads with spaces, `Fire` is `missing`, and a row that looks just the same is `unexpected`.
    - With inverted bits, every page is `missing`.
13. **A UTF-16 file with CR LF and a comment is refused for a misleading reason:** "a comment has to end
    with LF or CR LF, and not with CR alone". Should it name the encoding?
14. **One made-up recording takes minutes to decode.** It's a sync word, and then 8,000 times over: 16 idle
    words less their first bit, a 0, and a sync word with its last two bits flipped. That hour of air took
    205 s, and half as much took 47 s. It isn't counted as a bug, since random slips and flips never came
    near it: an hour of those took 0.2 s.
