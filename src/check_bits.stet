// POCSAG's error-correcting code. From its highest bit down, a codeword has 21 bits of data, the 10
// check bits of a BCH(31,21) code, and a bit that makes its parity even.
part proofs/check_bits

pub type Data = u32 where it < 1 << 21
type Check = u32 where it < 1 << 10
pub type BitIndex = Int where 0 <= it < 32  // A position in a word, from its lowest bit up.

// What was read from a codeword, and whether a flipped bit had to be put right first.
pub data Reading { data: Data, is_repaired: Bool }

const generator: u32 = 0b111_0110_1001  // x^10 + x^9 + x^8 + x^6 + x^5 + x^3 + 1

// Divides the data times x^10 by the generator, as polynomials, and returns the remainder.
fn remainder(data: Data) -> Check {
  var rest: u32 = data << 10
  for shift in reverse 0..21 { rest ^= ((rest >> (shift + 10)) & 1) * (generator << shift) }
  rest
}

fn assemble(data: Data, check: Check) -> u32 {
  word = (data << 11) | (check << 1)
  word | u32(word.count_ones() & 1)
}

// Returns the codeword that carries `data`.
pub fn protect(data: Data) -> u32 {
  claim result >> 11 == data

  assemble(data, remainder(data))
}

// The number of bits in which two words differ.
pub fn distance(a: u32, b: u32) -> Int { (a ^ b).count_ones() }

pub fn flipped(word: u32, bit: BitIndex) -> u32 { word ^ (u32(1) << bit) }

fn is_codeword(word: u32) -> Bool { protect(word >> 11) == word }

// Returns none if the word is unreadable: it's more than one bit away from every codeword.
pub fn repair(heard: u32) -> Reading? {
  // A repair never changes more than one bit, and is never hidden.
  claim if result is some(reading) {
    distance(protect(reading.data), heard) == if reading.is_repaired { 1 } else { 0 }
  }

  claim if is_codeword(heard) { result == Reading { data: heard >> 11, is_repaired: false } }
  claim if result is none {
    every bit in 0..32 { not is_codeword(flipped(heard, bit)) }
  }

  if is_codeword(heard) { return Reading { data: heard >> 11, is_repaired: false } }
  for bit in 0..32 {
    invariant every tried in 0..bit { not is_codeword(flipped(heard, tried)) }

    word = flipped(heard, bit)
    if is_codeword(word) { return Reading { data: word >> 11, is_repaired: true } }
  }

  none
}

pub proof fn a_clean_word_is_read(data: Data) {
  claim repair(protect(data)) == Reading { data, is_repaired: false }
}

pub proof fn one_flip_is_corrected(data: Data, bit: BitIndex) {
  claim repair(flipped(protect(data), bit)) == Reading { data, is_repaired: true }

  spec heard = flipped(protect(data), bit)
  a_flip_is_one_bit(protect(data), bit)
  if repair(heard) is some(reading) { only_one_is_near(heard, data, reading.data) }
}

pub proof fn two_to_four_flips_are_unreadable(data: Data, heard: u32) {
  require 2 <= distance(protect(data), heard) <= 4

  claim repair(heard) is none

  if repair(heard) is some(reading) { only_one_is_near(heard, data, reading.data) }
}

// A word of all 0s is a codeword, and so is one of all 1s, so no other is within a flip of either.
pub proof fn all_0s_and_all_1s_stand_alone(heard: u32, data: Data) {
  require distance(protect(data), heard) <= 1

  claim if heard.count_ones() <= 1 { data == 0 }
  claim if heard.count_ones() >= 31 { data == 0x1F_FFFF }

  if heard.count_ones() <= 1 { only_one_is_near(heard, 0, data) }
  if heard.count_ones() >= 31 { only_one_is_near(heard, 0x1F_FFFF, data) }
}
