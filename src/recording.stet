// A recording is a text file of 0s and 1s. White space means nothing, and # begins a comment.
import ./batches { Layout, index_on_air }
import ./text_file
import ./words { Word, batch_words, word_bits }

part proofs/recording

pub type Bit = u8 where it <= 1

pub data NotABit { line: Int }

pub fn parse(file: [u8]) -> List<Bit> {
  claim succeeds == are_digits(symbols_in(file))
  claim if succeeds { digits_of(result) == symbols_in(file) }

  var bits = List<Bit>(), number = 0
  for line in file.split('\n') {
    invariant symbols_in(file)
      == digits_of(bits) + _rest.remaining().flat_map(each => symbols_on(each))

    number += 1
    (digits, _) = text_file.cut_comment(line, :of_bits)
    if not add_bits(edit bits, digits) { fail NotABit { line: number } }
  }

  bits
}

// Returns false if the text has anything but 0s, 1s and white space.
fn add_bits(edit bits: List<Bit>, text: [u8]) -> Bool {
  claim result == are_digits(without_space(text))
  claim if result { digits_of(bits) == digits_of(old bits) + without_space(text) }

  for digit in text {
    if digit.is_space() { continue }
    if digit is not '0' | '1' { return false }
    bits.push(digit - '0')
  }

  true
}

// All that a file has, apart from its comments and white space.
spec fn symbols_in(file: [u8]) -> List<u8> { file.parts('\n').flat_map(line => symbols_on(line)) }

spec fn symbols_on(line: [u8]) -> List<u8> { without_space(line.cut('#').0) }

spec fn without_space(text: [u8]) -> List<u8> { text.filter(byte => not byte.is_space()) }

spec fn are_digits(symbols: [u8]) -> Bool {
  every symbol in symbols { symbol is '0' | '1' }
}

spec fn digits_of(bits: [Bit]) -> List<u8> { bits.map(bit => digit_for(bit == 1)) }

spec fn digit_for(is_set: Bool) -> u8 {
  if is_set { '1' } else { '0' }
}

type Label = Text where not it.has('\n')

pub data Line { word: u32, label: Label }

// Puts a word on each line, and says what each one is, so that it's easy to damage one by hand.
pub fn lines_of(layout: Layout) -> List<Line> {
  claim result.map(line => line.word) == batches.transmission(layout.words)

  var lines = batches.transmission(layout.words).map(word => Line { word, label: "preamble" })
  for position, word in layout.words {
    index = index_on_air(position)
    if position % batch_words == 0 {
      lines[index - 1].label = "sync, batch {position / batch_words + 1}"
    }

    lines[index].label = label(word, words.slot_at(position))
  }

  lines
}

pub fn Line.bytes(self) -> List<u8> {
  claim result == spelled(self) + ['\n']

  var digits: [u8; word_bits] = ['0'; word_bits]
  for at in 0..word_bits {
    digits[at] = if (@word >> (31 - at)) & 1 == 1 { '1' } else { '0' }
  }

  concat([digits, "  # ", @label, "\n"])
}

pub spec fn file_of(lines: [Line]) -> List<u8> { lines.flat_map(line => spelled(line) + ['\n']) }

spec fn spelled(line: Line) -> List<u8> { binary(line.word) + "  # ".bytes + line.label.bytes }

spec fn binary(word: u32) -> List<u8> {
  claim result.size == 32
  claim every at in 0..32 { result[at] == digit_for(has_bit32(word, 31 - at)) }

  range_list(0, 32).map(at => digit_for(has_bit32(word, 31 - at)))
}

fn label(word: Word, slot: words.Slot) -> Text {
  match word {
    :sync => "slot {slot} sync"
    :idle => "slot {slot} idle"
    :address(prefix, function) => "slot {slot} address {words.address_in(slot, prefix)}/{function}"
    :text(_) => "slot {slot} text"
  }
}

// The file is accepted, and holds just the bits of its words, each from its highest bit down.
pub proof fn a_written_file_reads_back(lines: [Line], file: [u8]) {
  require file == file_of(lines)

  claim parse(file).size == 32 * lines.size
  claim every at, bit in parse(file) {
    (bit == 1) == has_bit32(lines[at / 32].word, 31 - at % 32)
  } by {
    prove digits_of(parse(file))[at] == digit_for(bit == 1)
  }

  only_words_count(lines)
  each_word_has_32_digits(lines)
}
