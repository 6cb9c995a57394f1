// The first half of the round trip: `framing.split` reads every word of a transmission that has at
// most one flip in each. This module has only that proof, and the terms that it's stated in.
import ./batches
import ./bitstream { has_no_sync, read_word, resembles_sync, sync_codeword, word_at }
import ./check_bits { distance }
import ./framing { Span, accounts_for, is_gap, is_undamaged, may_follow, split }
import ./gaps { alternates }
import ./recording { Bit }
import ./trust { is_in_step, is_on_time }
import ./words { Word }

part proofs/clear_signal

// The bits are those of the words, each from its highest bit down. `flips` says which bit of each
// word is flipped, and a number that isn't from 0 to 31 leaves that word alone.
pub spec fn is_recording_of(bits: [Bit], on_air: [u32], flips: [Int]) -> Bool {
  flips.size == on_air.size and bits.size == 32 * on_air.size and every at in 0..bits.size {
    (bits[at] == 1)
      == (has_bit32(on_air[at / 32], 31 - at % 32) != (flips[at / 32] == 31 - at % 32))
  }
}

// Which span holds a position, if there's one span of preamble and no batch is lost.
pub spec fn span_of(position: Int) -> Int { 2 + position + position / 16 }

pub spec fn holds(span: Span, word: Word, position: Int) -> Bool {
  match word {
    :sync => span.content == :sync
    :idle => span.content == :idle
    :address(prefix, sent) => span.content is :address(address, function)
      and function == sent
      and address == prefix * 8 + position % 16 / 2
    :text(payload) => span.content == :text(payload)
  }
}

// The spans are a preamble, and then just these words in batches, of which none is doubted.
pub spec fn is_reading_of(spans: [Span], sent: [Word]) -> Bool {
  sent.size % 16 == 0
    and spans.size == 1 + sent.size / 16 * 17
    and spans[0].content == :preamble
    and is_undamaged(spans)
    and every index in 1..spans.size {
      if index % 17 == 1 { spans[index].content == :sync }
    }
    and every position, word in sent { holds(spans[span_of(position)], word, position) }
}

pub proof fn a_transmission_is_read_whole(
  sent: [Word],
  on_air: [u32],
  flips: [Int],
  bits: [Bit],
  spans: [Span],
) {
  require batches.can_be_sent(sent), on_air == batches.transmission(sent)
  require is_recording_of(bits, on_air, flips), spans == split(bits)

  claim is_reading_of(spans, sent)

  prove every index in 0..18 { on_air[index] == 0xAAAA_AAAA }
  prove on_air[18 + 17 * 0] == Word.sync.codeword()

  the_preamble_is_clear(bits, on_air, flips)
  prove every batch in 0..sent.size / 16 { is_heard_at(bits, 576 + 544 * batch, :sync) } by {
    a_word_is_heard(bits, on_air, flips, 18 + 17 * batch, :sync)
  }

  prove every position, word in sent { is_heard_at(bits, 544 + 32 * span_of(position), word) } by {
    a_word_is_heard(bits, on_air, flips, 18 + 17 * (position / 16) + 1 + position % 16, word)
  }

  clear_bits_are_read_whole(spans, bits, sent)
}
