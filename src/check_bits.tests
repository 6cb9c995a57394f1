test "the standard's sync and idle words are codewords" {
  word: u32 = each(0x7CD215D8, 0x7A89C197)
  expect protect(word >> 11) == word
}

// The code divides by the generator. This multiplies, as the standard defines a codeword.
test "each multiple of the generator is a codeword" (factor: Data) {
  var product: u32 = 0
  for power in [10, 9, 8, 6, 5, 3, 0] { product ^= factor << power }
  expect protect(product >> 10) == (product << 1) | u32(product.count_ones() % 2)
}

test "one flip is repaired, and two are refused" (data: Data) {
  sent = protect(data)
  expect repair(sent) == Reading { data, is_repaired: false }
  for first in 0..32 {
    heard = sent ^ (u32(1) << first)
    expect repair(heard) == Reading { data, is_repaired: true }
    for second in 0..first { expect repair(heard ^ (u32(1) << second)) is none }
  }
}
