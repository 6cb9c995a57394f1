import ./pages
import ./samples { PartOfAWord, Samples, bits_of, bits_of_words, pages_of }

// The first sync word is at bit 576, and the second at 1120.
fn two_batches() -> List<Bit> { bits_of(pages.parse("urgent 15 Barn fire")) }

// Shows a span as a letter, with a ! for a sync word whose batch is doubted.
fn picture(bits: [Bit]) -> Text {
  letters = split(bits).map(span => match span.content {
    :preamble => "P"
    :noise => "~"
    :unreadable => "?"
    :sync => if span.is_doubted { "!" } else { "S" }
    :idle => "."
    :address(_, _) => "A"
    :text(_) => "t"
  })

  letters.join("")
}

fn with_flips(from: Size, count: Size) -> List<Bit> {
  var bits = two_batches()
  for at in from..from + count { bits[at] ^= 1 }
  bits
}

test "an address gets its lowest bits from its slot" {
  expect split(two_batches())[16]
    == Span { start: 1056, end: 1088, content: :address(15, 3), place: 15 }
}

test "one address word is for eight neighbors, by where it's heard" {
  position = each(0..16)
  var sent = List.filled(32, words.Word.idle)
  sent[position] = words.Word.of_address(1_200_000, 1)
  expect split(bits_of_words(sent))[2 + position].content == :address(1_200_000 + position / 2, 1)
}

test "no single flip, anywhere, changes what's read" {
  for at in 0..two_batches().size {
    expect picture(with_flips(at, 1)) == "PS..............AtSttt............."
  }
}

test "a batch is found with any amount of preamble" {
  expect picture(two_batches()[each(0..40)..]) == "PS..............AtSttt............."
  expect picture(two_batches()[576..]) == "S..............AtSttt............."
}

test "a flip at the end of a preamble that was joined late isn't noise" {
  expect picture(with_flips(570, 1)[20..]) == "PS..............AtSttt............."
}

test "no single flip matters, in a preamble of any length from a word up" {
  before = each(List<Bit>(), two_batches())
  length = each(32..96)
  for at in 576 - length..576 {
    expect picture(before + with_flips(at, 1)[576 - length..]) == picture(before + two_batches())
  }
}

test "a word's length of preamble may have two flips, but with three it's noise" {
  var bits = two_batches()
  for at in [66, 70] { bits[at] ^= 1 }
  expect picture(bits).starts_with("PS")
  bits[74] ^= 1
  expect picture(bits).starts_with("P~PS")
  expect split(bits)[1] == Span { start: 64, end: 96, content: :noise }
}

test "transmissions are found among noise, and back to back" {
  noise: List<Bit> = List.filled_by(77, at => u8(at / 3 % 2))
  one = "PS..............AtSttt............."
  expect picture(two_batches() + two_batches() + noise + two_batches()) == "{one}{one}~{one}"
}

test "a damaged sync word that comes when it's due keeps its batch" {
  expect picture(with_flips(1120, each(2, 3, 4))) == "PS..............At?ttt............."
}

test "a batch whose sync word can't be found is noise" {
  expect picture(with_flips(576, 2)) == "P~Sttt............."
  expect picture(with_flips(1120, 5)) == "P!..............At~"
}

test "a batch that loses or gains any number of bits is doubted" {
  bits = two_batches()
  for count in 1..400 {
    for changed in [bits[..700] + bits[700 + count..], bits[..700 + count] + bits[700..]] {
      expect picture(changed).starts_with("P!") and picture(changed).ends_with("Sttt.............")
    }
  }
}

test "a batch that's cut short is doubted" {
  expect picture(two_batches()[..1200]) == "PS..............At!t~"
}

test "a batch that the recording stops with is trusted just if its last readable word is idle" {
  expect picture(two_batches()[..1120]) == "P!..............At"

  // Dropouts take its words, from the last one back.
  lost = each(1..=16)
  bits = two_batches()[..1664 - 32 * lost] + List.filled(32 * lost, each(Bit(0), Bit(1)))
  sync = if lost < 13 { "S" } else { "!" }
  left = "ttt.............".first_bytes(16 - lost)
  expect picture(bits) == "PS..............At{sync}{left}{"?".repeat(lost)}"
}

test "any bits at all are accounted for" (before: List<Bit>, cut: u16, after: List<Bit>) {
  bits = before + two_batches().first_items(cut % 2000) + after
  expect split(bits).sum(span => span.end - span.start) == bits.size
}

test "wherever a recording begins, no false sync word is trusted" (
  samples: Samples<0, 8>,
  word: u8,
  shift: PartOfAWord,
  cut: u16,
) {
  // Every batch gets a copy of the sync word, across the same two of its words.
  var bits = bits_of(pages_of(samples))
  decoy = 32 * (1 + Int(word) % 15) + shift
  for batch in 576..bits.size by 544 {
    for at in batch..batch + 32 { bits[at + decoy] = bits[at] }
  }

  missed = 577 + Int(cut) % (bits.size - 577)
  for span in split(bits[missed..]) {
    if span.place is not none { expect span.is_doubted or (missed + span.start) % 32 == 0 }
  }
}
