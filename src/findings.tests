import ./batches
import ./words
import ./pages
import ./recording { Bit }
import ./samples {
  Dropout, Flip, PartOfAWord, Samples, bits_of, pages_of, with_a_flip_per_word, with_dropouts,
}

type Slip = Int where 1 <= it <= 100

fn found(bits: [Bit]) -> List<Finding> { in_recording(framing.split(bits)) }

fn statuses(bits: [Bit]) -> List<Status> { found(bits).map(finding => finding.status) }

test "a page's airtime has a sync word inside it, but not one after it" {
  (text, word_count) = each(("", 1), ("Go", 2), ("Fire", 4))
  page = found(bits_of(pages.parse("urgent 15 {text}")))[0]
  expect page.start == 1056 and page.end == 1056 + 32 * word_count
}

test "a page whose last word went missing isn't ok" {
  bits = bits_of(pages.parse("urgent 15 Fire"))
  expect statuses(bits[..1152] + bits[1184..]) == [:unconfirmed, :bad_length]
}

test "a batch that lost a whole page is reported" {
  bits = bits_of(pages.parse("urgent 15\nurgent 10 Drill"))
  changed = bits[..1056] + bits[1088..]
  expect statuses(changed) == [:bad_length, :ok]
  expect found(changed)[0] == Finding { start: 576, end: 1088, status: :bad_length }
}

test "a batch that lost a page is reported even if its sync word is unreadable" {
  // The second batch's sync word is at bit 1120, and its only page at 1280.
  var bits = bits_of(pages.parse("urgent 12\nurgent 10\nurgent 8"))
  for at in [1120, 1130] { bits[at] ^= 1 }
  changed = bits[..1280] + bits[1312..]
  expect statuses(changed) == [:ok, :unreadable, :bad_length, :ok]
  expect found(changed)[2] == Finding { start: 1120, end: 1632, status: :bad_length }
}

test "an unreadable sync word cuts a page off too" {
  var bits = bits_of(pages.parse("urgent 15 Barn fire"))
  for at in [1120, 1130] { bits[at] ^= 1 }
  expect statuses(bits) == [:cut_off, :unreadable, :no_address]
}

test "each page is listed as it was sent, with up to one flip in each word" (
  samples: Samples<0, 8>,
  flips: [Flip; 7],
) {
  sent = pages_of(samples)
  listed = found(with_a_flip_per_word(bits_of(sent), word => flips[word % 7]))
  expect listed.size == sent.size
  for index, page in sent {
    // The page's own words, counted from the start of the preamble.
    first = batches.lay_out(sent).starts[index]
    own = List.filled_by(page.word_count(), at => 19 + (first + at) * 17 / 16)
    expect listed[index] == Finding {
      start: 32 * own[0],
      end: 32 * own[own.size - 1] + 32,
      status: :ok,
      recipient: (page.address, page.function),
      repairs: own.count(word => flips[word % 7] < 32),
      text: page.text,
    }
  }
}

test "after bits are lost or repeated, a page that's ok is one that was sent" (
  samples: Samples<0, 8>,
  place: u16,
  count: Slip,
  is_lost: Bool,
) {
  sent = pages_of(samples)
  bits = bits_of(sent)
  at = 576 + place % (bits.size - 576 - count)
  changed = if is_lost { bits[..at] + bits[at + count..] } else { bits[..at + count] + bits[at..] }
  for finding in found(changed).filter(finding => finding.status == :ok) {
    expect sent.any(
      page => finding.recipient == (page.address, page.function) and finding.text == page.text
    )
  }
}

// With two flips, it's the check bits that make a word unreadable.
test "a dropout has the same effect as any other unreadable word" (
  samples: Samples<0, 8>,
  dropouts: List<Dropout>,
) {
  once = bits_of(pages_of(samples))
  bits = once + once
  expected = found(with_dropouts(bits, dropouts, flips: 2))
  for flips in [0, 1] {
    expect found(with_dropouts(bits, dropouts, flips)) == expected
  }
}

test "a pager that's called twice isn't taken for two sync words" {
  // One bit into this address's word, there's a perfect sync word.
  file = "urgent 1022528/1 Engine 2 respond\nurgent 1200004/1 Barn fire\nurgent 1022528/1 Cancel"
  var bits = bits_of(pages.parse(file))
  for at in [576, 577] { bits[at] ^= 1 }

  trusted = found(bits).filter(finding => finding.status is :ok | :cut_off)
  expect trusted
    == [Finding { start: 1152, end: 1280, status: :ok, recipient: (1022528, 1), text: "Cancel" }]
}

test "a real batch with a false sync word in it is still trusted" {
  // These pages fill their batches, so the preamble has to vouch for the first, and that for the
  // next.
  full = bits_of(pages.parse("urgent 1022528/1 {"x".repeat(42)}\n".repeat(3)))
  expect statuses(full) == [:ok, :ok, :ok]

  // With no preamble, an idle word does.
  expect statuses(bits_of(pages.parse("urgent 1022528/1 Go"))[576..]) == [:ok]
}

test "a recording of a fixed length that gains a bit has no made-up page that's ok" {
  more = each("", "urgent 1200003/1 Cancel, stand down")  // This leaves just one idle word.
  bits = bits_of(pages.parse("urgent 1200000/1 Engine 2 respond\n{more}"))
  changed = bits[..609] + bits[608..bits.size - 1]
  expect not statuses(changed).has(:ok) and statuses(changed).has(:bad_length)
}

test "a slip ahead of an idle word is seen, even if the recording keeps its length" (
  samples: Samples<0, 8>,
  place: u16,
  count: PartOfAWord,
  filler: Bit?,
) {
  bits = bits_of(pages_of(samples))
  last_batch = bits.size - 544
  at = last_batch + 32 + place % (14 * 32 - count)
  changed = match filler {
    some(bit) => bits[..at] + bits[at + count..] + List.filled(count, bit)
    none => bits[..at + count] + bits[at..bits.size - count]
  }

  listed = found(changed).filter(finding => finding.end > last_batch).map(finding => finding.status)
  readable = changed[last_batch..].chunks(32).filter_map(heard => words.read(number_in(heard)))
  if readable.last() is some((:idle, _)) {
    // That word is ahead of the slip, which left nothing behind it that could be misread.
    expect listed.last() == :unreadable and not listed.has(:bad_length)
  } else {
    expect listed.has(:bad_length) and not listed.has(:ok) and not listed.has(:cut_off)
  }
}

fn number_in(bits: [Bit]) -> u32 {
  var number: u32 = 0
  for bit in bits { number = (number << 1) | bit }
  number
}

test "whatever slips in the batch that a recording stops with, no wrong page is trusted" (
  samples: Samples<0, 8>,
  batch: u8,
  place: u16,
  count: PartOfAWord,
  filler: Bit?,
  flips: [Flip; 7],
) {
  sent = pages_of(samples)
  bits = with_a_flip_per_word(bits_of(sent), word => flips[word % 7])

  // The recorder stops after any batch, however many bits were lost or repeated.
  end = 576 + 544 * (1 + Int(batch) % ((bits.size - 576) / 544))
  for slip in [1, count] {
    at = end - slip - place % (544 - slip)
    changed = match filler {
      some(bit) => bits[..at] + bits[at + slip..end] + List.filled(slip, bit)
      none => bits[..at + slip] + bits[at..end - slip]
    }

    for finding in found(changed) {
      texts = sent
        .filter(page => finding.recipient == (page.address, page.function))
        .map(page => page.text)
      if finding.status == :ok { expect texts.any(text => text == finding.text) }
      if finding.status == :cut_off { expect texts.any(text => text.starts_with(finding.text)) }
    }
  }
}
