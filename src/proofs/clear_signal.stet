// Why a transmission is read whole, with up to one flip in each word.
part of clear_signal

// No list in a running program is longer than this, so it rules out no recording. A lemma's lists
// have no limit, and those that reach real code are proved much sooner when they're given this one.
const max_list_size = 1 << 48

spec fn with_flip(word: u32, flip: Int) -> u32 {
  claim every bit in 0..32 {
    has_bit32(result, bit) == (has_bit32(word, bit) != (flip == bit))
  }

  claim distance(word, result) <= 1

  if 0 <= flip < 32 { check_bits.flipped(word, flip) } else { word }
}

proof fn same_bits_are_equal(a: u32, b: u32) {
  require every bit in 0..32 { has_bit32(a, bit) == has_bit32(b, bit) }

  claim a == b by bits
}

proof fn a_word_is_recorded(bits: [Bit], on_air: [u32], flips: [Int], index: Size) {
  require is_recording_of(bits, on_air, flips), index < on_air.size, bits.size <= max_list_size

  claim word_at(bits, 32 * index) == with_flip(on_air[index], flips[index])

  spec heard = with_flip(on_air[index], flips[index])
  if word_at(bits, 32 * index) is some(word) {
    prove every bit in 0..32 { has_bit32(word, bit) == has_bit32(heard, bit) } by {
      prove (32 * index + 31 - bit) / 32 == index and (32 * index + 31 - bit) % 32 == 31 - bit
    }

    same_bits_are_equal(word, heard)
  }
}

spec fn is_heard_at(bits: [Bit], at: Int, word: Word) -> Bool {
  0 <= at
    and at + 32 <= bits.size <= max_list_size
    and read_word(bits, at) is some((heard, _))
    and heard == word
    and resembles_sync(bits, at, flips: 1) == (word == :sync)
}

proof fn a_word_is_heard(bits: [Bit], on_air: [u32], flips: [Int], index: Size, word: Word) {
  require is_recording_of(bits, on_air, flips), index < on_air.size, bits.size <= max_list_size
  require words.is_distinct(word), on_air[index] == word.codeword()

  claim is_heard_at(bits, 32 * index, word)

  a_word_is_recorded(bits, on_air, flips, index)
  words.a_word_survives_any_single_flip(word, flips[index].clamp(0, 31))
  words.only_the_sync_word_is_near_it(word, with_flip(on_air[index], flips[index]))
  prove sync_codeword == Word.sync.codeword()
}

// The 32 bits that begin `shift` bits into one word, and run on into the next.
spec fn straddling(first: u32, second: u32, shift: Int) -> u32 {
  require 0 < shift < 32
  claim every bit in 0..32 {
    has_bit32(result, bit)
      == if bit >= shift {
        has_bit32(first, bit - shift)
      } else {
        has_bit32(second, bit + 32 - shift)
      }
  }

  (first <<% shift) | (second >> (32 - shift))
}

proof fn no_sync_straddles_the_preamble(first: u32, second: u32, shift: Int) {
  require 0 < shift < 32, distance(0xAAAA_AAAA, first) <= 1
  require distance(0xAAAA_AAAA, second) <= 1 or distance(sync_codeword, second) <= 1

  claim distance(first, sync_codeword) > 1 by bits
  claim distance(straddling(first, second, shift), sync_codeword) > 1 by bits
}

proof fn a_word_straddles_two(bits: [Bit], at: Size, shift: Size, first: u32, second: u32) {
  require 0 < shift < 32, at + 64 <= bits.size <= max_list_size
  require word_at(bits, at) == first, word_at(bits, at + 32) == second

  claim word_at(bits, at + shift) == straddling(first, second, shift)

  if word_at(bits, at + shift) is some(word) {
    same_bits_are_equal(word, straddling(first, second, shift))
  }
}

spec fn begins_with_preamble(on_air: [u32]) -> Bool {
  on_air.size > 18
    and on_air[18] == sync_codeword
    and every index in 0..18 { on_air[index] == 0xAAAA_AAAA }
}

proof fn no_sync_begins_in_the_preamble(
  bits: [Bit],
  on_air: [u32],
  flips: [Int],
  index: Size,
  shift: Size,
) {
  require is_recording_of(bits, on_air, flips),
    begins_with_preamble(on_air),
    bits.size <= max_list_size
  require index < 18, shift < 32

  claim not resembles_sync(bits, 32 * index + shift, flips: 1)

  spec first = with_flip(on_air[index], flips[index])
  spec second = with_flip(on_air[index + 1], flips[index + 1])
  a_word_is_recorded(bits, on_air, flips, index)
  no_sync_straddles_the_preamble(first, second, max(shift, 1))
  if shift > 0 { a_word_straddles_two(bits, 32 * index, shift, first, second) }
}

proof fn a_preamble_word_alternates(bits: [Bit], on_air: [u32], flips: [Int], index: Size) {
  require is_recording_of(bits, on_air, flips), index < on_air.size, on_air[index] == 0xAAAA_AAAA

  claim alternates(bits, 32 * index, 32 * index + 32)

  prove every bit in 0..32 { has_bit32(0xAAAA_AAAA, bit) == (bit % 2 == 1) } by bits
}

spec fn has_clear_preamble(bits: [Bit]) -> Bool {
  bits.size <= max_list_size and has_no_sync(bits, 0, 576) and every at in 0..576 {
    if at % 32 == 0 { alternates(bits, at, at + 32) }
  }
}

proof fn the_preamble_is_clear(bits: [Bit], on_air: [u32], flips: [Int]) {
  require is_recording_of(bits, on_air, flips),
    begins_with_preamble(on_air),
    bits.size <= max_list_size

  claim has_clear_preamble(bits)

  prove every at in 0..576 { not resembles_sync(bits, at, flips: 1) } by {
    no_sync_begins_in_the_preamble(bits, on_air, flips, at / 32, at % 32)
  }

  prove every at in 0..576 {
    if at % 32 == 0 { alternates(bits, at, at + 32) }
  } by {
    a_preamble_word_alternates(bits, on_air, flips, at / 32)
  }
}

// Every word can be read where it was sent. What's left to show is that `split` looks there.
spec fn is_clear(bits: [Bit], sent: [Word]) -> Bool {
  sent.last() == :idle
    and sent.size % 16 == 0
    and bits.size == 576 + sent.size / 16 * 544
    and has_clear_preamble(bits)
    and every batch in 0..sent.size / 16 { is_heard_at(bits, 576 + 544 * batch, :sync) }
    and every position, word in sent {
      word != :sync and is_heard_at(bits, 544 + 32 * span_of(position), word)
    }
}

proof fn a_clear_batch_is_on_time(bits: [Bit], sent: [Word], batch: Size) {
  require is_clear(bits, sent), batch < sent.size / 16

  claim is_on_time(bits, 576 + 544 * batch)

  prove every place in 1..17 {
    not resembles_sync(bits, 576 + 544 * batch + 32 * place, flips: 1)
  } by {
    spec position = 16 * batch + place - 1
    prove span_of(position) == 1 + 17 * batch + place
  }
}

proof fn the_preamble_is_one_span(spans: [Span], bits: [Bit]) {
  require has_clear_preamble(bits), bits.size > 576, resembles_sync(bits, 576, flips: 1)
  require accounts_for(spans, bits, bits.size)

  claim spans.size > 1 and spans[0].content == :preamble and not spans[0].is_doubted
  claim spans[1].start == 576 and spans[1].place == 0 and is_in_step(bits, 576)

  prove spans[0].place is none and is_gap(spans[0], bits)
  prove spans[0].end <= 576 and spans.size > 1
  prove may_follow(spans[0], spans[1], bits)
  prove spans[0].end % 32 == 0
  prove alternates(bits, 0, 32)

  // A second gap would alternate too, and two stretches of preamble never meet.
  if spans[1].place is none { prove alternates(bits, spans[1].start, spans[1].start + 32) }
}

proof fn each_word_has_a_span(spans: [Span], bits: [Bit], sent: [Word], batch: Size, place: Size) {
  require is_clear(bits, sent), accounts_for(spans, bits, bits.size)
  require batch < sent.size / 16, place <= 16
  decreases 17 * batch + place

  spec index = 1 + 17 * batch + place
  claim index < spans.size
    and spans[index].start == 544 + 32 * index
    and spans[index].place is some(found)
    and found == place
    and not spans[index].is_doubted

  a_clear_batch_is_on_time(bits, sent, batch)
  prove is_heard_at(bits, 576 + 544 * batch, :sync)
  if place > 0 {
    each_word_has_a_span(spans, bits, sent, batch, place - 1)
  } else if batch > 0 {
    each_word_has_a_span(spans, bits, sent, batch - 1, 16)
  } else {
    the_preamble_is_one_span(spans, bits)
  }
}

proof fn each_word_is_read(spans: [Span], bits: [Bit], sent: [Word], batch: Size, place: Size) {
  require is_clear(bits, sent), accounts_for(spans, bits, bits.size)
  require batch < sent.size / 16, place <= 16

  spec index = 1 + 17 * batch + place
  spec position = 16 * batch + place - 1
  claim index < spans.size
    and spans[index].end == 576 + 32 * index
    and not spans[index].is_doubted
    and spans[index].content is not :noise | :unreadable
    and if place == 0 {
      spans[index].content == :sync
    } else {
      holds(spans[index], sent[position], position)
    }

  each_word_has_a_span(spans, bits, sent, batch, place)
  if place == 0 {
    prove is_heard_at(bits, 576 + 544 * batch, :sync)
  } else {
    prove span_of(position) == index and position % 16 == place - 1
  }
}

proof fn clear_bits_are_read_whole(spans: [Span], bits: [Bit], sent: [Word]) {
  require is_clear(bits, sent), accounts_for(spans, bits, bits.size)

  claim is_reading_of(spans, sent)

  the_preamble_is_one_span(spans, bits)
  each_word_is_read(spans, bits, sent, sent.size / 16 - 1, 16)
  prove every index in 1..spans.size {
    not spans[index].is_doubted
      and spans[index].content is not :noise | :unreadable
      and (index % 17 != 1 or spans[index].content == :sync)
  } by {
    each_word_is_read(spans, bits, sent, (index - 1) / 17, (index - 1) % 17)
  }

  prove every position, word in sent {
    span_of(position) < spans.size and holds(spans[span_of(position)], word, position)
  } by {
    each_word_is_read(spans, bits, sent, position / 16, position % 16 + 1)
  }
}
