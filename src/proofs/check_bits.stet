part of check_bits

pub proof fn a_flip_is_one_bit(word: u32, bit: BitIndex) {
  claim distance(flipped(word, bit), word) == 1 by bits
  claim distance(word, flipped(word, bit)) == 1 by bits
  claim flipped(flipped(word, bit), bit) == word by bits
}

// Two codewords differ by a codeword, and so in at least six bits.
pub proof fn only_one_is_near(heard: u32, a: Data, b: Data) {
  require distance(protect(a), heard) <= 4, distance(protect(b), heard) <= 1

  claim a == b

  the_code_is_linear(a, b)
  a_codeword_has_six_ones(a ^ b)
  distances_add_up(protect(a), protect(b), heard)  // These two differ in at most five.
}

proof fn the_code_is_linear(a: Data, b: Data) {
  claim protect(a) ^ protect(b) == protect(a ^ b)

  remainders_are_linear(a, b)
  assembly_is_linear(a, b, remainder(a), remainder(b))
}

proof fn remainders_are_linear(a: Data, b: Data) {
  claim remainder(a) ^ remainder(b) == remainder(a ^ b) by bits
}

proof fn assembly_is_linear(a: Data, b: Data, check_a: Check, check_b: Check) {
  claim assemble(a, check_a) ^ assemble(b, check_b) == assemble(a ^ b, check_a ^ check_b) by bits
}

proof fn a_codeword_has_six_ones(data: Data) {
  claim data == 0 or protect(data).count_ones() >= 6

  the_parts_have_five_ones(data)
  assembly_keeps_ones(data, remainder(data))
}

proof fn the_parts_have_five_ones(data: Data) {
  claim data == 0 or data.count_ones() + remainder(data).count_ones() >= 5 by bits
}

proof fn assembly_keeps_ones(data: Data, check: Check) {
  claim assemble(data, check).count_ones() >= data.count_ones() + check.count_ones() by bits
  claim assemble(data, check).count_ones() != 5 by bits
}

proof fn distances_add_up(a: u32, b: u32, between: u32) {
  require distance(a, between) <= 4, distance(b, between) <= 1

  claim distance(a, b) <= 5 by bits
}
