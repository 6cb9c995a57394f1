// Reads a word from any bit of a recording, and looks for sync words.
import ./check_bits { distance }
import ./recording { Bit }
import ./words { Word, word_bits }

pub const sync_codeword = Word.sync.codeword()

// A sync word that's due is still recognized with this many flips, though it counts as unreadable.
// Every other codeword is at least six bits from it, so none that can be repaired is this close.
pub const sync_tolerance = 4

// Returns none if the recording ends first.
pub fn word_at(bits: [Bit], at: Size) -> u32? {
  claim (result is none) == (at + word_bits > bits.size)
  claim if result is some(word) {
    word.count_ones() == bits[at..at + 32].count(bit => bit == 1)
  }

  // The first bit to be heard is the highest.
  claim if result is some(word) {
    every bit in 0..32 { has_bit32(word, bit) == (bits[at + 31 - bit] == 1) }
  }

  if at > bits.size - word_bits { return none }
  var word: u32 = 0
  for done, bit in bits[at..at + word_bits] {
    invariant word.count_ones() == bits[at..at + done].count(each => each == 1)
    invariant every low in 0..done { has_bit32(word, low) == (bits[at + done - 1 - low] == 1) }

    word = (word << 1) | bit
  }

  word
}

// Returns a readable word, and whether it had to be repaired.
pub fn read_word(bits: [Bit], at: Size) -> (Word, Bool)? {
  claim if has_dropout_at(bits, at) { result is none }
  claim result == if word_at(bits, at) is some(heard) { words.read(heard) } else { none }

  words.read(try word_at(bits, at))
}

pub fn resembles(bits: [Bit], at: Size, codeword: u32, flips: Int) -> Bool {
  word_at(bits, at) is some(word) and distance(word, codeword) <= flips
}

pub fn resembles_sync(bits: [Bit], at: Size, flips: Int) -> Bool {
  resembles(bits, at, sync_codeword, flips)
}

// Where the next readable sync word begins, or `to` if none does before that.
pub fn find_sync(bits: [Bit], from: Size, to: Size) -> Size {
  require from <= to <= bits.size

  claim from <= result <= to and (result == to or result + word_bits <= bits.size)
  claim result == to or resembles_sync(bits, result, flips: 1)
  claim has_no_sync(bits, from, result)

  for at in from..to {
    if resembles_sync(bits, at, flips: 1) { return at }
  }

  to
}

pub spec fn has_no_sync(bits: [Bit], from: Size, to: Size) -> Bool {
  every at in from..to { not resembles_sync(bits, at, flips: 1) }
}

// The 32 bits from `start` on are all 0s or all 1s, or one flip from either.
pub spec fn has_dropout_at(bits: [Bit], start: Size) -> Bool {
  if start + 32 > bits.size { return false }
  ones = bits[start..start + 32].count(bit => bit == 1)
  ones <= 1 or ones >= 31
}

// So the word that leads a batch is never read as text, or as an address, which would have no slot.
pub proof fn no_other_word_is_taken_for_a_sync_word(bits: [Bit], at: Size) {
  require resembles_sync(bits, at, flips: sync_tolerance)

  claim read_word(bits, at) is none | some((:sync, _))

  prove sync_codeword == Word.sync.codeword()

  if word_at(bits, at) is some(heard) { words.four_flips_make_no_other_word(:sync, heard) }
}
