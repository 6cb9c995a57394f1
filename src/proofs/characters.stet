part of characters

proof fn a_character_comes_back(payloads: [Payload], text: [u8], index: Int) {
  require carries(payloads, text), every character in text { character < 128 }
  require 0 <= index, index * 7 + 7 <= payloads.size * 20

  claim character_at(payloads, index * 7) == u32(text.get(index) else 0)

  spec sent = u32(text.get(index) else 0)
  prove every bit in 0..7 {
    payload_bit(payloads, index * 7 + bit) == has_bit32(sent, bit)
  } by {
    prove (index * 7 + bit) / 7 == index and (index * 7 + bit) % 7 == bit
  }
}

proof fn a_payload_has_a_0(payloads: [Payload], text: [u8], index: Int) {
  require carries(payloads, text), every character in text { character < 0x7F }
  require 0 <= index < payloads.size

  claim payloads[index] != 0xF_FFFF

  spec first_whole = (index * 20).ceil_div(7)
  spec bit = a_0_bit(text.get(first_whole) else 0)
  spec at = first_whole * 7 + bit

  // The payload carries the 0 of its first whole character.
  prove not has_bit32(payloads[at / 20], 19 - at % 20)
}

spec fn a_0_bit(character: u8) -> Int {
  claim 0 <= result < 7
  claim if character < 0x7F { not has_bit32(character, result) }

  min((~character).trailing_zeros(), 6)
}
