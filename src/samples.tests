// Made-up pages for generated tests. They use few addresses, so that pages often share one.
import ./batches
import ./pages { Page, Priority }
import ./recording { Bit }
import ./words { Function }

type Pager = Int where 0 <= it < 12
type Length = Int where 0 <= it <= 60

pub data Sample { priority: Priority, pager: Pager, function: Function, length: Length }

// Each text begins with its page's number, to tell the pages apart.
pub fn pages_of(samples: [Sample]) -> List<Page> {
  List.filled_by(samples.size, index => {
    sample = samples[index]
    Page {
      priority: sample.priority,
      address: 1_234_560 + sample.pager,
      function: sample.function,
      text: "{index}:Barn-fire~".repeat(6).first_bytes(sample.length),
    }
  })
}

// The bits that go on the air for these pages, in the order given.
pub fn bits_of(sent: [Page]) -> List<Bit> {
  var bits = List<Bit>()
  for word in batches.transmission(batches.lay_out(sent).words) {
    for shift in reverse 0..32 { bits.push(u8((word >> shift) & 1)) }
  }

  bits
}

type Run = Int where 1 <= it <= 3

// A run of whole words that are stuck at one level.
pub data Dropout { first_word: u8, words: Run, level: Bit, first_flip: u8 }

// Each word that drops out also has this many of its bits flipped.
pub fn with_dropouts(take bits: List<Bit>, dropouts: [Dropout], flips: Int) -> List<Bit> {
  for dropout in dropouts {
    start = Int(dropout.first_word) * 32 % bits.size
    for at in start..min(start + dropout.words * 32, bits.size) {
      is_flipped = (at - dropout.first_flip).floor_mod(32) < flips
      bits[at] = if is_flipped { 1 - dropout.level } else { dropout.level }
    }
  }

  bits
}
