import ./characters
import ./pages { Page }
import ./recording { Bit }
import ./samples {
  BitOffset, Dropout, Samples, bits_of, pages_of, with_a_flip_per_word, with_dropouts,
}

fn heard(bits: [Bit]) -> List<Message> { gather(framing.split(bits)) }

test "every page comes through with a flip in every word" (
  samples: Samples<0, 8>,
  flips: [BitOffset; 7],
) {
  sent = pages_of(samples)
  messages = heard(with_a_flip_per_word(bits_of(sent), word => flips[word % 7]))
  expect messages.size == sent.size
  for index, page in sent {
    expect messages[index].recipient == (page.address, page.function)
    expect messages[index].payloads == characters.pack(page.text)
    expect messages[index].is_whole
  }
}

test "the text behind a lost address doesn't go to the address before" {
  // Words 19 to 21 are the first page, and word 22 is the second's address.
  var bits = bits_of(pages.parse("urgent 8 Fire\nurgent 9 Stand down"))
  for at in [22 * 32, 22 * 32 + 9] { bits[at] ^= 1 }

  expect heard(bits) == [
    Message {
      first: 2,
      end: 5,
      recipient: (8, 3),
      payloads: characters.pack("Fire"),
      is_whole: false,
    },
    Message {
      first: 6,
      end: 10,
      recipient: none,
      payloads: characters.pack("Stand down"),
      is_whole: true,
    },
  ]
}

test "a recording that ends within a page doesn't end the page" {
  bits = bits_of(pages.parse("urgent 15 Barn fire"))
  expect heard(bits[..576 + 544]).map(message => message.is_whole) == [false]
}

fn expect_only_own_text(sent: [Page], bits: [Bit]) {
  spans = framing.split(bits)
  for message in gather(spans) {
    recipient = message.recipient else continue

    // What's read behind a false sync word was never sent. It has to be doubted, and can't be
    // right.
    if spans[message.first].start % 32 != 0 {
      expect spans[message.first].is_doubted
      continue
    }

    texts = sent
      .filter(page => recipient == (page.address, page.function))
      .map(page => characters.pack(page.text))
    expect texts.any(text => text.first_items(message.payloads.size) == message.payloads)
    if message.is_whole { expect texts.has(message.payloads) }
  }
}

test "whatever words are lost, an address gets only its own text" (
  samples: Samples<0, 8>,
  losses: List<(u8, BitOffset)>,
) {
  sent = pages_of(samples)
  var bits = bits_of(sent)
  for word, offset in Map.of(losses, loss => (loss.0 % (bits.size / 32), loss.1)) {
    bits[word * 32 + offset] ^= 1
    bits[word * 32 + (offset + 11) % 32] ^= 1
  }

  expect_only_own_text(sent, bits)
}

test "wherever the signal drops out, an address gets only its own text" (
  samples: Samples<0, 8>,
  dropouts: List<Dropout>,
) {
  sent = pages_of(samples)
  for flips in [0, 1] {
    expect_only_own_text(sent, with_dropouts(bits_of(sent), dropouts, flips))
  }
}

test "an address word that's taken for a lost sync word gives only doubted messages" {
  sent = pages.parse("urgent 1022528/1\nroutine 8/0")
  dropout = Dropout { first_word: 18, words: 1, level: 0, first_flip: 0 }
  expect_only_own_text(sent, with_dropouts(bits_of(sent), [dropout], flips: 0))
}
