// What a codeword means, and the shape of the batches that codewords are sent in.
import ./check_bits { Data }

pub const word_bits = 32
pub const batch_words = 16  // This doesn't count the sync word that leads each batch.
pub const batch_bits = (1 + batch_words) * word_bits  // This does.

// A transmission begins with 576 alternating bits, which wake the pagers.
pub const preamble: u32 = 0xAAAA_AAAA
pub const preamble_words = 18

const sync_data: Data = 0x7CD2_15D8 >> 11
const idle_data: Data = 0x7A89_C197 >> 11
const text_flag = 1 << 20

// An address's lowest three bits are never sent. They choose its slot, and the rest is its prefix.
pub type Address = Int where 0 <= it < 1 << 21
pub type Prefix = Int where 0 <= it < 1 << 18
pub type Slot = Int where 0 <= it < 8

pub type Function = Int where 0 <= it < 4  // Many pagers choose their alert tone by this.
pub type Payload = u32 where it < 1 << 20

pub type Word = sync | idle | address(prefix: Prefix, function: Function) | text(Payload)

// The slot in which a pager listens for its address.
pub fn slot_of(address: Address) -> Slot { address % 8 }

// The slot that holds a position. Positions count codewords from the first batch on, without the
// sync words, and each slot has two.
pub fn slot_at(position: Int) -> Slot {
  require position >= 0

  position % batch_words / 2
}

// The pager that answers to a prefix in a slot.
pub fn address_in(slot: Slot, prefix: Prefix) -> Address { prefix * 8 + slot }

// These addresses share their prefix with the word of all 0s.
pub fn resembles_dropout(address: Address) -> Bool { address / 8 == 0 }

// These addresses share their prefix with a dropout, the sync word or the idle word.
pub fn is_reserved(address: Address) -> Bool {
  resembles_dropout(address) or address / 8 == sync_data / 4 or address / 8 == idle_data / 4
}

pub fn Word.of_address(address: Address, function: Function) -> Word {
  claim result is :address(prefix, sent)
    and sent == function
    and address_in(slot_of(address), prefix) == address

  :address(prefix: address / 8, function: function)
}

fn Word.data(self) -> Data {
  match self {
    :sync => sync_data
    :idle => idle_data
    :address(prefix, function) => u32(prefix * 4 + function)
    :text(payload) => text_flag + payload
  }
}

pub fn Word.from_data(data: Data) -> Word {
  claim result.data() == data

  if data == sync_data { return :sync }
  if data == idle_data { return :idle }
  if data >= text_flag { return :text(data - text_flag) }
  :address(prefix: data / 4, function: data % 4)
}

pub fn Word.codeword(self) -> u32 { check_bits.protect(@data()) }

// A lost signal leaves only 0s or only 1s. Both are codewords, so the check bits don't show it.
fn is_dropout(data: Data) -> Bool { data == 0 or data == (1 << 21) - 1 }

// Returns a readable word, and whether it had to be repaired.
pub fn read(heard: u32) -> (Word, Bool)? {
  claim if heard.count_ones() <= 1 or heard.count_ones() >= 31 { result is none }
  claim if check_bits.repair(heard) is none { result is none }

  reading = try check_bits.repair(heard)
  proof check_bits.all_0s_and_all_1s_stand_alone(heard, reading.data)
  if is_dropout(reading.data) { return none }
  (Word.from_data(reading.data), reading.is_repaired)
}

// It can't be taken for another word, or for a dropout.
pub spec fn is_distinct(word: Word) -> Bool {
  Word.from_data(word.data()) == word and not is_dropout(word.data())
}

pub proof fn a_word_survives_any_single_flip(word: Word, bit: check_bits.BitIndex) {
  require is_distinct(word)

  claim read(word.codeword()) == (word, false)
  claim read(check_bits.flipped(word.codeword(), bit)) == (word, true)

  check_bits.one_flip_is_corrected(word.data(), bit)
}

pub proof fn only_the_sync_word_is_near_it(word: Word, heard: u32) {
  require is_distinct(word), check_bits.distance(word.codeword(), heard) <= 1

  claim (check_bits.distance(heard, Word.sync.codeword()) <= 1) == (word == :sync)

  if check_bits.distance(Word.sync.codeword(), heard) <= 1 {
    check_bits.only_one_is_near(heard, word.data(), sync_data)
  }
}

pub proof fn four_flips_make_no_other_word(word: Word, heard: u32) {
  require is_distinct(word), check_bits.distance(word.codeword(), heard) <= 4

  claim if read(heard) is some((other, _)) { other == word }

  if check_bits.repair(heard) is some(reading) {
    check_bits.only_one_is_near(heard, word.data(), reading.data)
  }
}
