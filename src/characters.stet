// Packs 7-bit characters into 20-bit payloads with no gaps, so a character can span two words. A
// character is sent from its lowest bit up, and a payload from its highest bit down.
import ./words { Payload }

part proofs/characters

const character_bits = 7
const payload_bits = 20

// How many payloads it takes to carry this many characters.
pub fn payload_count(characters: Size) -> Size {
  (characters * character_bits).ceil_div(payload_bits)
}

// The last payload is filled out with zeros.
pub fn pack(text: [u8]) -> List<Payload> {
  claim result.size == payload_count(text.size)
  claim carries(result, text)

  List.filled_by(payload_count(text.size), index => payload_at(text, index * payload_bits))
}

// Returns every whole character after the first `skipped` bits, including any padding.
pub fn unpack(payloads: [Payload], skipped: Size = 0) -> List<u8> {
  require skipped <= payloads.size * payload_bits

  count = (payloads.size * payload_bits - skipped) / character_bits
  List.filled_by(count, index => u8(character_at(payloads, skipped + index * character_bits)))
}

// The text as it's shown to people. Senders pad with NUL, ETX or EOT, which is dropped. Any other
// control character becomes its picture, such as ␛, so that a recording can't command a terminal.
pub fn readable(payloads: [Payload], skipped: Size = 0) -> Text {
  claim every byte in result.bytes { byte >= 0x20 and byte != 0x7F }

  with_pictures(without_padding(unpack(payloads, skipped)))
}

fn without_padding(text: [u8]) -> [u8] {
  claim result.size <= text.size and result == text[..result.size]
  claim result.size == 0 or text[result.size - 1] is not 0x00 | 0x03 | 0x04
  claim every at in result.size..text.size { text[at] is 0x00 | 0x03 | 0x04 }

  var end = text.size
  while end > 0 and text[end - 1] is 0x00 | 0x03 | 0x04 { end -= 1 }
  text[..end]
}

fn with_pictures(text: [u8]) -> Text {
  claim if is_printable(text) { result.bytes == text }
  claim every byte in result.bytes { byte >= 0x20 and byte != 0x7F }

  var shown = ""
  for character in text {
    shown.push_char(match character {
      0x00..=0x1F => Char.of(0x2400 + u32(character)) else panic("each control has a picture")
      0x7F => '␡'
      else => Char(character)
    })
  }

  shown
}

pub spec fn is_printable(text: [u8]) -> Bool {
  every character in text { ' ' <= character <= '~' }
}

// Text that has lost its beginning may start in the middle of a character. This guesses where the
// first whole one is, by which reading looks most like words.
pub fn readable_fragment(payloads: [Payload]) -> Text {
  require not payloads.is_empty()

  readings = List.filled_by(character_bits, skipped => readable(payloads, skipped))
  readings.min_by(text => oddness(text)) else panic("there are seven readings")
}

fn oddness(text: Str) -> Int {
  text.char_list().sum(character => match character {
    'a'..='z' | 'A'..='Z' | '0'..='9' | ' ' => 0
    '!'..='~' => 1
    else => 3
  })
}

pub proof fn unpacking_undoes_packing(text: [u8]) {
  require every character in text { character < 128 }

  // The text comes back, followed by at most two NULs.
  claim text.size <= unpack(pack(text)).size <= text.size + 2
  claim every index, character in unpack(pack(text)) { character == (text.get(index) else 0) } by {
    a_character_comes_back(pack(text), text, index)
  }
}

pub proof fn packed_text_is_shown_unchanged(text: [u8]) {
  require is_printable(text)

  claim if readable(pack(text)) returns shown { shown.bytes == text }

  unpacking_undoes_packing(text)
  prove without_padding(unpack(pack(text))).size == text.size
  prove without_padding(unpack(pack(text))) == text
}

// Each payload has room for a whole character, and only DEL is all 1s.
pub proof fn no_payload_is_all_1s(text: [u8]) {
  require every character in text { character < 0x7F }

  claim every index, payload in pack(text) { payload != 0xF_FFFF } by {
    a_payload_has_a_0(pack(text), text, index)
  }
}

spec fn carries(payloads: [Payload], text: [u8]) -> Bool {
  every at in 0..payloads.size * payload_bits {
    has_bit32(payloads[at / 20], 19 - at % 20)
      == (at / 7 < text.size and has_bit32(text[at / 7], at % 7))
  }
}

fn has_one(value: u32, bit: Int) -> Bool {
  require 0 <= bit < 32
  claim result == has_bit32(value, bit)

  (value >> bit) & 1 == 1
}

fn text_bit(text: [u8], at: Size) -> Bool {
  at / character_bits < text.size and has_one(text[at / character_bits], at % character_bits)
}

fn payload_bit(payloads: [Payload], at: Size) -> Bool {
  has_one(payloads[at / payload_bits], payload_bits - 1 - at % payload_bits)
}

fn with_bit(value: u32, bit: Int, is_set: Bool) -> u32 {
  require 0 <= bit < 32
  claim every other in 0..32 {
    has_bit32(result, other) == (has_bit32(value, other) or is_set and other == bit)
  }

  claim if value < 1 << character_bits and bit < character_bits { result < 1 << character_bits }
  claim if value < 1 << payload_bits and bit < payload_bits { result < 1 << payload_bits }

  if is_set { value | (u32(1) << bit) } else { value }
}

fn payload_at(text: [u8], start: Size) -> Payload {
  claim every bit in 0..20 { has_bit32(result, bit) == text_bit(text, start + 19 - bit) }

  var payload: u32 = 0
  for bit in 0..payload_bits {
    invariant every k in 0..20 {
      has_bit32(payload, k) == (k < bit and text_bit(text, start + 19 - k))
    }

    payload = with_bit(payload, bit, text_bit(text, start + payload_bits - 1 - bit))
  }

  payload
}

fn character_at(payloads: [Payload], start: Size) -> u32 {
  require start + character_bits <= payloads.size * payload_bits
  claim result < 128
  claim every bit in 0..7 { has_bit32(result, bit) == payload_bit(payloads, start + bit) }

  var character: u32 = 0
  for bit in 0..character_bits {
    invariant every k in 0..7 {
      has_bit32(character, k) == (k < bit and payload_bit(payloads, start + k))
    }

    character = with_bit(character, bit, payload_bit(payloads, start + bit))
  }

  character
}
