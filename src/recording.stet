// A recording is a text file of 0s and 1s. White space means nothing, and # begins a comment.
import ./batches { Layout, index_on_air }
import ./words { Word, batch_words, word_bits }

pub type Bit = u8 where it <= 1

pub data NotABit { line: Int }

pub fn parse(file: [u8]) -> List<Bit> {
  var bits = List<Bit>(), number = 0
  for line in file.split('\n') {
    number += 1
    (digits, _) = line.cut('#')
    for digit in digits {
      if digit.is_space() { continue }
      if digit is not '0' | '1' { fail NotABit { line: number } }
      bits.push(digit - '0')
    }
  }

  bits
}

// Writes a word to a line, and says what each one is, so that it's easy to damage one by hand.
pub fn write<E>(layout: Layout, add: fn([u8]) fails E) fails E {
  on_air = batches.transmission(layout.words)
  var labels: List<Text> = List.filled(on_air.size, "preamble")
  for position, word in layout.words {
    index = index_on_air(position)
    if position % batch_words == 0 {
      labels[index - 1] = "sync, batch {position / batch_words + 1}"
    }

    labels[index] = label(word, words.slot_at(position))
  }

  for index, word in on_air { add("{word.to_radix(2, word_bits)}  # {labels[index]}\n") }
}

fn label(word: Word, slot: words.Slot) -> Text {
  match word {
    :sync => "slot {slot} sync"
    :idle => "slot {slot} idle"
    :address(prefix, function) => "slot {slot} address {words.address_in(slot, prefix)}/{function}"
    :text(_) => "slot {slot} text"
  }
}
