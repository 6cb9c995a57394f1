test "the sync and idle words are the standard's" {
  expect Word.sync.codeword() == 0x7CD215D8
  expect Word.idle.codeword() == 0x7A89C197
}

test "an address word has a 0, 18 bits of the address, and the function" {
  expect Word.of_address(0b1_0010_1101_0110_1000_0111, 2).codeword() >> 11
    == 0b0_100101101011010000_10
}

test "a text word has a 1, and its payload" {
  expect Word.text(0xABCDE).codeword() >> 11 == 0x1ABCDE
}

test "the sync and idle words each reserve eight addresses" {
  first = each(2007664, 2045056)
  offset = each(-1..=8)
  expect is_reserved(first + offset) == (0 <= offset < 8)
}

test "the lowest eight addresses are reserved" {
  address = each(0..=8)
  expect is_reserved(address) == (address < 8)
}

test "another sender's word for one of those is read, unless it's all 0s" {
  word = Word.of_address(0, each(1, 2, 3))
  expect read(word.codeword()) == (word, false)
}

test "each slot has two positions in every batch" {
  expect [0, 1, 2, 3, 14, 15, 16, 17, 18].map(at => Int(slot_at(at))) == [0, 0, 1, 1, 7, 7, 0, 0, 1]
}
