// Sorts the bits between batches into preamble and noise. It judges a word's length at a time, so
// that a long preamble can't hide a batch that lost its sync word.
import ./recording { Bit }
import ./words { word_bits }

pub data Stretch { end: Size, is_preamble: Bool }

// The preamble or the noise that begins at `start`, in a gap that runs up to `to`.
pub fn stretch_at(bits: [Bit], start: Size, to: Size) -> Stretch {
  require start < to <= bits.size

  claim start < result.end <= to and is_uniform(bits, start, result.end, result.is_preamble)
  claim if result.end < to {
    (result.end - start) % 32 == 0 and is_like_preamble(bits, result.end, to) != result.is_preamble
  }

  is_preamble = begins_like_preamble(bits, start, to)
  var end = min(start + word_bits, to)
  while end < to and begins_like_preamble(bits, end, to) == is_preamble {
    invariant start < end <= to and (end == to or (end - start) % 32 == 0)

    end = min(end + word_bits, to)
  }

  Stretch { end, is_preamble }
}

// A few bits on their own have no room for a flip, so they're also tried with the ones before them.
fn begins_like_preamble(bits: [Bit], from: Size, to: Size) -> Bool {
  require from < to <= bits.size

  claim result == is_like_preamble(bits, from, to)

  end = min(from + word_bits, to)
  is_alternating(bits, from, end) or end >= word_bits and is_alternating(bits, end - word_bits, end)
}

// One bit in eight may repeat the one before, which allows two flips in a word's length.
pub fn is_alternating(bits: [Bit], from: Size, to: Size) -> Bool {
  require from < to <= bits.size

  claim result == alternates(bits, from, to)

  var repeats = 0
  for at in from + 1..to {
    if bits[at] == bits[at - 1] { repeats += 1 }
  }

  repeats * 8 <= to - from
}

// Each word's length of these bits is like preamble if `is_preamble`, and otherwise none is.
pub spec fn is_uniform(bits: [Bit], from: Int, to: Int, is_preamble: Bool) -> Bool {
  every at in from..to {
    if (at - from) % 32 == 0 { is_like_preamble(bits, at, to) == is_preamble }
  }
}

// The word's length from `at` alternates. If less is left, it may be judged with the bits before
// it.
pub spec fn is_like_preamble(bits: [Bit], at: Int, to: Int) -> Bool {
  end = min(at + 32, to)
  alternates(bits, at, end) or end >= 32 and alternates(bits, end - 32, end)
}

pub spec fn alternates(bits: [Bit], from: Int, to: Int) -> Bool {
  repeats_in(bits, from, to) * 8 <= to - from
}

// How many of these bits are the same as the one before.
spec fn repeats_in(bits: [Bit], from: Int, to: Int) -> Int {
  decreases to - from

  if to <= from + 1 { return 0 }
  repeats_in(bits, from, to - 1) + if bits.get(to - 1) == bits.get(to - 2) { 1 } else { 0 }
}
