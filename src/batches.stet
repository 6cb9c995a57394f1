// Lays pages out in batches, in the order given, with each address in its own slot.
import ./characters
import ./check_bits { BitIndex, flipped }
import ./pages { Page }
import ./words { Slot, Word, batch_words, preamble_words, slot_at, slot_of }

// The first position, from this one on, that's in the slot.
fn next_in_slot(position: Size, slot: Slot) -> Size {
  claim position <= result < position + batch_words and slot_at(result) == slot
  claim every earlier in position..result { slot_at(earlier) != slot }

  if slot_at(position) == slot { return position }
  position + (2 * slot - position).floor_mod(batch_words)
}

pub fn start_of(page: Page, position: Size) -> Size {
  next_in_slot(position, slot_of(page.address))
}

// The position just past a page, if it goes out as soon as it can from this one on.
pub fn end_of(page: Page, position: Size) -> Size { start_of(page, position) + page.word_count() }

pub data Layout {
  words: List<Word>,   // These fill whole batches, but for their sync words.
  starts: List<Size>,  // The position of each page's address.
}

// The page's address is at `start`, in its own slot, and all of its text comes directly after.
pub spec fn is_sent_at(sent: [Word], start: Size, page: Page) -> Bool {
  payloads = characters.pack(page.text)
  start + payloads.size < sent.size
    and start % 16 / 2 == page.address % 8
    and sent[start] == Word.of_address(page.address, page.function)
    and every index, payload in payloads { sent[start + 1 + index] == :text(payload) }
}

// The words fill whole batches and end with an idle word. None can be taken for a sync word or for
// anything else.
pub spec fn can_be_sent(sent: [Word]) -> Bool {
  sent.last() == :idle
    and sent.size % 16 == 0
    and every word in sent { word != :sync and words.is_distinct(word) }
}

// The position just past the first `count` pages.
pub spec fn end_of_first(count: Int, pages: [Page], starts: [Size]) -> Int {
  if not (0 < count <= min(pages.size, starts.size)) { return 0 }
  starts[count - 1] + 1 + (pages[count - 1].text.size * 7).ceil_div(20)
}

pub spec fn is_idle(sent: [Word], from: Int, to: Int) -> Bool {
  0 <= from <= to <= sent.size and every position in from..to { sent[position] == :idle }
}

// The pages are sent in order, with only idle words between them, and at least one at the end.
pub spec fn is_padded(sent: [Word], pages: [Page], starts: [Size]) -> Bool {
  end = end_of_first(pages.size, pages, starts)
  end < sent.size
    and is_idle(sent, end, sent.size)
    and every index, start in starts { is_idle(sent, end_of_first(index, pages, starts), start) }
}

fn words_of(page: Page) -> List<Word> {
  claim result.size == page.word_count()
  claim every word in result { word != :sync and words.is_distinct(word) }

  proof characters.no_payload_is_all_1s(page.text)
  var sent: List<Word> = [Word.of_address(page.address, page.function)]
  sent + characters.pack(page.text).map(payload => Word.text(payload))
}

pub fn lay_out(pages: [Page]) -> Layout {
  claim result.starts.size == pages.size
  claim every index, page in pages { is_sent_at(result.words, result.starts[index], page) }

  // Each page goes as soon as it can after the one before, and nothing else is sent but idle words.
  claim if pages.size > 0 { result.starts[0] == start_of(pages[0], 0) }
  claim every index in 1..pages.size {
    result.starts[index]
      == start_of(pages[index], result.starts[index - 1] + pages[index - 1].word_count())
  }

  claim result.words.count(word => word != :idle) == pages.sum(page => page.word_count())
  claim is_padded(result.words, pages, result.starts)

  // The words fill whole batches, end with an idle word, and can't be taken for any others.
  claim can_be_sent(result.words)

  var sent = List<Word>(), starts = List<Size>()
  for done, page in pages {
    invariant sent.count(word => word != :idle) == pages[..done].sum(each => each.word_count())
    invariant starts.size == done and sent.size == end_of_first(done, pages, starts)

    start = start_of(page, sent.size)
    sent.grow_to(start, :idle)
    sent.append(words_of(page))
    starts.push(start)
  }

  // A pager only knows that its text is over when another word arrives, so there's always one more.
  sent.grow_to((sent.size + 1).round_up(batch_words), :idle)
  Layout { words: sent, starts }
}

// Where a position comes in the transmission, counting the preamble and the sync words.
pub fn index_on_air(position: Size) -> Size {
  preamble_words + position + position / batch_words + 1
}

// All that goes on the air: the preamble, and then each batch behind a sync word.
pub fn transmission(sent: [Word]) -> List<u32> {
  require sent.size % batch_words == 0

  claim result.size == 18 + sent.size / 16 * 17
  claim every index in 0..18 { result[index] == 0xAAAA_AAAA }
  claim every batch in 0..sent.size / 16 { result[18 + 17 * batch] == Word.sync.codeword() }
  claim every position, word in sent {
    result[18 + 17 * (position / 16) + 1 + position % 16] == word.codeword()
  }

  List.filled_by(
    preamble_words + sent.size + sent.size / batch_words,
    index => word_on_air(sent, index),
  )
}

fn word_on_air(sent: [Word], index: Size) -> u32 {
  if index < preamble_words { return words.preamble }
  batch = (index - preamble_words) / (batch_words + 1)
  offset = (index - preamble_words) % (batch_words + 1)
  word = if offset == 0 { Word.sync } else { sent[batch * batch_words + offset - 1] }
  word.codeword()
}

pub proof fn every_word_sent_survives_a_flip(pages: [Page], word: Word, bit: BitIndex) {
  require word == :sync or lay_out(pages).words.has(word)

  claim words.read(word.codeword()) == (word, false)
  claim words.read(flipped(word.codeword(), bit)) == (word, true)

  words.a_word_survives_any_single_flip(word, bit)
}
