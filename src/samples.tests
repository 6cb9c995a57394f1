// Made-up pages for generated tests. Any page can be drawn, and pages often share an address.
import ./batches
import ./findings { Finding, Status }
import ./pages { Page, PagerAddress, Priority }
import ./recording { Bit }
import ./words { Function, Word }

// These are next to the reserved addresses, or have a word that's like a dropout or the preamble.
const awkward_addresses = [
  8, 15, 2007663, 2007672, 2045055, 2045064, 2097144, 2097151, 0x0A_AAAA, 0x15_5555,
]

// When they're repeated, these pack to mostly 0s, mostly 1s or alternating bits, or mean something
// in a file of pages.
const awkward_texts: List<Text> = [" ", "@", "~", "?", "U*", "*U", "#", "/0"]

type Neighbor = Int where 0 <= it < 12
type Length = Int where 0 <= it <= 60
type Printable = u8 where ' ' <= it <= '~'

type Pager = neighbor(Neighbor) | same_as_earlier(u8) | awkward(u8) | anywhere(PagerAddress)
type Wording = numbered(Length) | awkward(u8, Length) | anything(List<Printable>)

pub data Sample { priority: Priority, pager: Pager, function: Function, wording: Wording }

pub type Samples<fewest, most> = List<Sample> where fewest <= it.size <= most

pub fn pages_of(samples: [Sample]) -> List<Page> {
  var made = List<Page>()
  for index, sample in samples {
    made.push(Page {
      line: index + 1,
      priority: sample.priority,
      address: address_of(sample.pager, made),
      function: sample.function,
      text: text_of(sample.wording, index),
    })
  }

  made
}

fn address_of(pager: Pager, earlier: [Page]) -> PagerAddress {
  match pager {
    :neighbor(offset) => 1_234_560 + offset
    :same_as_earlier(_) if earlier.is_empty() => 1_234_560
    :same_as_earlier(choice) => earlier[Int(choice) % earlier.size].address
    :awkward(choice) => awkward_addresses[Int(choice) % awkward_addresses.size]
    :anywhere(address) => address
  }
}

fn text_of(wording: Wording, number: Int) -> Text {
  match wording {
    :numbered(length) => "{number}:Barn-fire~".repeat(6).first_bytes(length)
    :awkward(choice, times) => awkward_texts[Int(choice) % awkward_texts.size].repeat(times)
    :anything(characters) => characters.map(character => u8(character)).utf8_lossy()
  }
}

// Heard pages with one status, from a list such as "8/1 Barn fire; 9 Drill". Their times are all 0.
pub fn heard(status: Status, list: Str) -> List<Finding> {
  pages.parse(list.split(';').map(page => "urgent {page}").join("\n"))
    .map(page => heard_as(status, page))
}

pub fn heard_as(status: Status, page: Page) -> Finding {
  Finding { start: 0, end: 0, status, recipient: (page.address, page.function), text: page.text }
}

// The bits that go on the air for these pages, in the order given.
pub fn bits_of(sent: [Page]) -> List<Bit> { bits_of_words(batches.lay_out(sent).words) }

pub fn bits_of_words(sent: [Word]) -> List<Bit> {
  var bits = List<Bit>()
  for word in batches.transmission(sent) {
    for shift in reverse 0..32 { bits.push(u8((word >> shift) & 1)) }
  }

  bits
}

// How many of its word's bits are heard ahead of a bit.
pub type BitOffset = Int where 0 <= it < 32
pub type Flip = Int where 0 <= it <= 32  // This is a BitOffset, or 32 to leave the word alone.
pub type PartOfAWord = Int where 0 < it < 32

// `flip_in` is given each word's index, counting from the start of the preamble.
pub fn with_a_flip_per_word(take bits: List<Bit>, flip_in: fn(Int) -> Flip) -> List<Bit> {
  for word in 0..bits.size / 32 {
    flip = flip_in(word)
    if flip < 32 { bits[word * 32 + flip] ^= 1 }
  }

  bits
}

type Run = Int where 1 <= it <= 3

// A run of whole words that are stuck at one level.
pub data Dropout { first_word: u8, words: Run, level: Bit, first_flip: u8 }

// Each word that drops out also has this many of its bits flipped.
pub fn with_dropouts(take bits: List<Bit>, dropouts: [Dropout], flips: Int) -> List<Bit> {
  for dropout in dropouts {
    start = Int(dropout.first_word) * 32 % bits.size
    for at in start..min(start + dropout.words * 32, bits.size) {
      is_flipped = (at - dropout.first_flip).floor_mod(32) < flips
      bits[at] = if is_flipped { 1 - dropout.level } else { dropout.level }
    }
  }

  bits
}
