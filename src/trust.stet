// Decides whether a batch is trusted or doubted. It's doubted if bits may have been lost or gained,
// or if its sync word may be false.
import ./bitstream { read_word, resembles, resembles_sync, sync_codeword, sync_tolerance }
import ./gaps { alternates }
import ./recording { Bit }
import ./words { Word, batch_bits, batch_words, word_bits }

const idle_codeword = Word.idle.codeword()

// The batch's sync word is at `start`. `follows_trusted` says that a trusted batch ends there.
pub fn is_doubted(bits: [Bit], start: Size, follows_trusted: Bool) -> Bool {
  not (ends_on_time(bits, start) and (follows_trusted or is_in_step(bits, start)))
}

// Check bits can't show that a bit was lost or gained, since a shifted codeword is often another
// codeword. And a whole lost word moves addresses into other slots. Only the batch's length tells.
fn ends_on_time(bits: [Bit], start: Size) -> Bool {
  claim result == is_on_time(bits, start)

  end = start + batch_bits
  for at in start + word_bits..end by word_bits {
    if resembles_sync(bits, at, flips: 1) { return false }
  }

  if resembles_sync(bits, end, flips: sync_tolerance) { return true }

  // A recorder that takes a fixed number of bits stops here even after a slip.
  if end == bits.size { return last_readable_word(bits, start) == :idle }

  // Otherwise the transmitter has to have stopped here, just after an idle word.
  read_word(bits, end - word_bits) is some((:idle, _)) and read_word(bits, end) is none
}

// The sync word of the batch at `start` doesn't count.
fn last_readable_word(bits: [Bit], start: Size) -> Word? {
  for place in reverse 1..1 + batch_words {
    if read_word(bits, start + place * word_bits) is some((word, _)) { return word }
  }

  none
}

// Parts of two words can spell a sync word. The batch that seems to follow it is out of step, so
// the real sync and idle words lie across its own. A real batch can seem to have those too, but
// then a preamble or an idle word vouches for it.
pub fn is_in_step(bits: [Bit], start: Size) -> Bool {
  has_idle_word(bits, start)
    or follows_preamble(bits, start)
    or not (has_stray(bits, start, sync_codeword) or has_stray(bits, start, idle_codeword))
}

fn has_idle_word(bits: [Bit], start: Size) -> Bool {
  for place in 1..=batch_words {
    if resembles(bits, start + place * word_bits, idle_codeword, flips: 1) { return true }
  }

  false
}

// Text can alternate too, but not for the length of a batch.
fn follows_preamble(bits: [Bit], start: Size) -> Bool {
  require start <= bits.size

  claim result
    == (start >= 544
      and every word in 0..17 { alternates(bits, start - 32 * word - 32, start - 32 * word) })

  if start < batch_bits { return false }
  for word in 0..1 + batch_words {
    end = start - word * word_bits
    if not gaps.is_alternating(bits, end - word_bits, end) { return false }
  }

  true
}

// The codeword begins partway through one of the words of the batch at `start`.
fn has_stray(bits: [Bit], start: Size, codeword: u32) -> Bool {
  for offset in 0..batch_bits {
    if offset % word_bits != 0 and resembles(bits, start + offset, codeword, flips: 1) {
      return true
    }
  }

  false
}

// The batch at `start` has no second sync word. Then another batch begins, or its last word is idle
// and no readable word follows, or the recording ends there and its last readable word is idle.
pub spec fn is_on_time(bits: [Bit], start: Size) -> Bool {
  end = start + 17 * 32
  if end > bits.size { return false }
  has_stopped = read_word(bits, end - 32) is some((:idle, _)) and read_word(bits, end) is none
  has_run_out = end == bits.size and any last in 1..17 {
    read_word(bits, start + 32 * last) is some((:idle, _))
      and every later in last + 1..17 { read_word(bits, start + 32 * later) is none }
  }

  (resembles_sync(bits, end, flips: 4) or has_stopped or has_run_out)
    and every place in 1..17 { not resembles_sync(bits, start + 32 * place, flips: 1) }
}
