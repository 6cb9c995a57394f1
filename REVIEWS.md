# Reviews

## 2027-01-08, at e335ad0 (after `--first`)
**No bug was found.**

### What was tried
- The 23 given cases.
- 3,000 random files of up to 70 pages, most with `--first`, against a separate encoder: the order, every
  bit, and `plan`'s times and totals. Each decoded and passed `check` with a flip in every word, sent once
  and sent twice. The order was the shortest allowed in every file of up to 11 pages, and in three more
  files of 17 with `--first`.
- 26,000 recordings that were damaged, cut short, joined late, shuffled, put inside one another or
  surrounded by noise. `check` always agreed with a separate model of its rules. A wrong page was trusted
  only under the limits in 4 below.
- Odd values for `--first` (signs, zeros, huge numbers, other scripts' digits), the order of refusals, odd
  text and line ends, links, pipes and a full disk.
- 100,000 pages, a text of 2,000,000 characters, and 10,000,000 bits of noise. Each took about a second or less.

### For the owner to decide
Each of these was seen. All follow from README.md or NOTES.md, but could hurt a user.

1. **With `--first`, the duty officer can still wait over 20 seconds.** Write `routine 1200006 Duty officer
   to station`, and urgent pages of 70 characters for 1200008 to 1200019. `plan --first 1200006 --baud 512`
   sends the officer's page last, at 23.2 s, with no warning. The ticket puts all of that pager's pages at
   the front, while SPEC.md puts urgent pages first, and the program follows SPEC.md. Is that wanted, and
   should it say so when it happens? This is the open question in NOTES.md.
2. **A second `--first` silently replaces the first.** `--first 1200006 --first 1200003` moves up only
   1200003. The earlier value isn't checked, so `--first 1200060 --first 1200003` exits with 0 too.
   Should two be refused?
3. **An urgent cancellation overtakes the routine page that it cancels.** `routine 8 Drill at 7` and then
   `urgent 8 Cancel drill` go out the other way round, so the pager's last message is the drill. SPEC.md
   asks for that order. Should `plan` warn of it?
4. **`decode` can show wrong text as `ok`, and exit with 0.** This limit was accepted earlier, and `check`
   fails all three of these edits to what `encode` makes of examples/tuesday.txt:

   | Damage | `sed` | Shown as `ok` |
   |-|-|-|
   | A dropout over part of a word | `26s/^.\{15\}/111111111111111/` | `Engine 2 respo~_` |
   | One bit lost and another gained | `22s/^.\(.\{31\}\)/\11/` | `Eng4wb 2 respond` |
   | A batch's worth of bits lost | `36,52d` | `Chimney F␓␇g`, which ends with bits of another pager's text |

   A wrong page was `ok` or `cut off` after 2 of 2,000 random dropouts, and 247 of 2,000 losses with a gain.
5. **`check` passes some wrong sendings as a `repeat`,** as its ticket asks. With one pager, each of these is `PASS`:
   - `Fire` and `Cancel` are written, and `Fire`, `Cancel`, `Fire` are heard.
   - Only `Fire` is written, but `Cancel` is sent too, and its first text word is unreadable.
   - A routine `Drill` is heard `cut off` ahead of an urgent `Fire`, and again whole after it.
6. **`check` can blame a transmitter that kept the right order,** also as its ticket asks. If `Fire` and
   `Cancel` are sent twice, and the first `Fire` loses its address, `Cancel` is `too early`.
7. **A comment can hide a page behind a Unicode line separator** (U+2028), which some editors show as a
   new line. That page isn't sent, and nothing says so. Should it be refused, as a lone CR is?
