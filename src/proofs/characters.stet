part of characters

proof fn a_character_comes_back(payloads: [Payload], text: [u8], index: Int) {
  require carries(payloads, text), every character in text { character < 128 }
  require 0 <= index, index * 7 + 7 <= payloads.size * 20, payloads.size <= 1 << 48

  claim character_at(payloads, index * 7) == u32(text.get(index) else 0)

  spec sent = u32(text.get(index) else 0)
  prove every bit in 0..7 {
    payload_bit(payloads, index * 7 + bit) == has_bit32(sent, bit)
  } by {
    prove (index * 7 + bit) / 7 == index and (index * 7 + bit) % 7 == bit
  }
}
