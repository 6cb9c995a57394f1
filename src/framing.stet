// Finds the batches in a stream of bits, and gives a span to each word and each gap.
import ./bitstream {
  find_sync, has_dropout_at, has_no_sync, read_word, resembles_sync, sync_tolerance,
}
import ./gaps { Stretch }
import ./recording { Bit }
import ./trust { is_in_step, is_on_time }
import ./words { Address, Function, Payload, batch_bits, batch_words, word_bits }

part proofs/framing

pub type Content =
  | preamble
  | noise       // bits outside any batch that was found
  | unreadable  // a word in a batch
  | sync
  | idle
  | address(Address, Function)
  | text(Payload)

// How many words behind its batch's sync word a word comes. The sync word's own place is 0.
pub type Place = u8 where it <= batch_words

// A stretch of the recording, from bit `start` up to `end`.
pub data Span {
  start: Size,
  end: Size,
  content: Content,
  place: Place? = none,  // This is none between batches.
  is_repaired: Bool = false,
  is_doubted: Bool = false,  // Every word of a doubted batch has this.
}

pub fn split(bits: [Bit]) -> List<Span> {
  claim accounts_for(result, bits, bits.size)

  var spans = List<Span>(), at = 0
  while at < bits.size {
    // Each pass reads any gap, and then one batch to its end.
    invariant accounts_for(spans, bits, at) and is_between_batches(spans)

    // Past the start, `at` is the end of a batch, where the next sync word is due.
    has_due_sync = at > 0 and resembles_sync(bits, at, flips: sync_tolerance)
    start = if has_due_sync { at } else { find_sync(bits, at, bits.size) }
    add_gap(edit spans, bits, at, start)
    if start == bits.size { break }
    at = add_batch(edit spans, bits, start)
  }

  spans
}

// Adds a span for each stretch of preamble or noise between two batches.
fn add_gap(edit spans: List<Span>, bits: [Bit], from: Size, to: Size) {
  require from <= to <= bits.size
  proved require accounts_for(spans, bits, from) and is_between_batches(spans)
  proved require has_no_sync(bits, from, to)
  proved require if 0 < from < to { not resembles_sync(bits, from, flips: sync_tolerance) }

  claim accounts_for(spans, bits, to)
  claim if from == to { spans == old spans } else { spans[spans.size - 1].place is none }

  var start = from
  while start < to {
    invariant if start == from {
      spans == old spans
    } else {
      spans.last() is some(last)
        and last.place is none
        and (start == to
          or (last.end - last.start) % 32 == 0
            and (last.content == :preamble) != gaps.is_like_preamble(bits, start, to))
    }

    Stretch { end, is_preamble } = gaps.stretch_at(bits, start, to)
    spans.push(Span { start, end, content: if is_preamble { :preamble } else { :noise } })
    start = end
  }
}

// Reads the batch whose sync word is at `start`, and returns where its last word ends.
fn add_batch(edit spans: List<Span>, bits: [Bit], start: Size) -> Size {
  require start + word_bits <= bits.size
  proved require accounts_for(spans, bits, start)
  proved require resembles_sync(bits, start, flips: 1)
    or start > 0
      and is_between_batches(spans)
      and resembles_sync(bits, start, flips: sync_tolerance)
  proved require is_between_batches(spans) or spans[spans.size - 1].place is none

  claim start < result <= bits.size and accounts_for(spans, bits, result)
  claim is_between_batches(spans)

  follows_trusted = spans.last() is some(before) and is_trusted(before)
  is_doubted = trust.is_doubted(bits, start, follows_trusted)

  // The search stops at the batch's own end, or every doubted batch could read all of the rest.
  latest = min(start + batch_bits, bits.size)
  end = if is_doubted { find_sync(bits, start + word_bits, latest) } else { latest }
  count = (end - start) / word_bits
  for place in 0..count {
    invariant accounts_for(spans, bits, start + place * word_bits)
    invariant if place == 0 {
      spans == old spans
    } else {
      spans.last() is some(last)
        and last.place is some(before)
        and before == place - 1
        and last.is_doubted == is_doubted
    }

    spans.push(word_span(bits, start + place * word_bits, u8(place), is_doubted))
  }

  start + count * word_bits
}

fn word_span(bits: [Bit], start: Size, place: Place, is_doubted: Bool) -> Span {
  claim result.start == start and result.end == start + word_bits
  claim result.place == place and result.is_doubted == is_doubted
  claim is_read_rightly(result, place, bits)

  span = Span { start, end: start + word_bits, content: :unreadable, place, is_doubted }
  (word, is_repaired) = read_word(bits, start) else return span
  content: Content = match word {
    :sync => :sync
    :idle => :idle
    :address(prefix, function) =>
      :address(words.address_in(words.slot_at(Int(place) - 1), prefix), function)
    :text(payload) => :text(payload)
  }

  Span { ..span, content, is_repaired }
}

fn is_trusted(span: Span) -> Bool { span.place is not none and not span.is_doubted }

// No bit before `end` is skipped, and each span is what it's said to be.
pub spec fn accounts_for(spans: [Span], bits: [Bit], end: Int) -> Bool {
  if spans.size == 0 { return end == 0 }
  spans[0].start == 0
    and (spans[0].place is none or resembles_sync(bits, 0, flips: 1))
    and is_doubted_rightly(spans[0], false, bits)
    and spans[spans.size - 1].end == end
    and every index in 1..spans.size { may_follow(spans[index - 1], spans[index], bits) }
    and every index in 1..spans.size {
      is_doubted_rightly(spans[index], is_trusted(spans[index - 1]), bits)
    }
    and every span in spans {
      span.start < span.end <= bits.size and is_true_to(span, bits)
    }
}

// A batch's words are counted from its sync word, and go on until it ends.
pub spec fn may_follow(earlier: Span, later: Span, bits: [Bit]) -> Bool {
  earlier.end == later.start and match (earlier.place, later.place) {
    (none, none) => earlier.content != later.content and (earlier.end - earlier.start) % 32 == 0
    (none, some(place)) => place == 0 and resembles_sync(bits, later.start, flips: 1)
    (some(place), some(next)) => next == place + 1 and later.is_doubted == earlier.is_doubted
      or next == 0 and ends_batch(earlier)
    (some(_), none) => ends_batch(earlier) and not resembles_sync(bits, later.start, flips: 4)
  }
}

// A batch is trusted just when it ends on time, and it's in step or follows one that's trusted.
spec fn is_doubted_rightly(span: Span, follows_trusted: Bool, bits: [Bit]) -> Bool {
  span.place != 0
    or is_trusted(span)
      == (is_on_time(bits, span.start) and (follows_trusted or is_in_step(bits, span.start)))
}

spec fn ends_batch(span: Span) -> Bool {
  span.place is some(place) and (place == 16 or span.is_doubted)
}

spec fn is_between_batches(spans: [Span]) -> Bool {
  spans.size == 0 or ends_batch(spans[spans.size - 1])
}

spec fn is_true_to(span: Span, bits: [Bit]) -> Bool {
  place = span.place else return is_gap(span, bits)
  batch = span.start - 32 * place
  span.end == span.start + 32
    and batch >= 0
    and resembles_sync(bits, batch, flips: 4)
    and (place == 0 or not resembles_sync(bits, span.start, flips: 1))
    and (span.is_doubted or is_on_time(bits, batch))
    and is_read_rightly(span, place, bits)
}

// It's all preamble or all noise, and no readable sync word begins in it.
pub spec fn is_gap(span: Span, bits: [Bit]) -> Bool {
  span.content is :preamble | :noise
    and not (span.is_repaired or span.is_doubted)
    and has_no_sync(bits, span.start, span.end)
    and gaps.is_uniform(bits, span.start, span.end, span.content == :preamble)
}

pub spec fn is_in_timely_batch(span: Span, bits: [Bit]) -> Bool {
  span.place is some(place)
    and span.start >= 32 * place
    and is_on_time(bits, span.start - 32 * place)
}

spec fn is_read_rightly(span: Span, place: Int, bits: [Bit]) -> Bool {
  if has_dropout_at(bits, span.start) {
    return span.content == :unreadable and not span.is_repaired
  }

  (word, is_repaired) = read_word(bits, span.start) else return span.content == :unreadable
  span.is_repaired == is_repaired and match word {
    :sync => span.content == :sync
    :idle => span.content == :idle
    :address(prefix, sent) => span.content is :address(address, function)
      and function == sent
      and address / 8 == prefix
      and place - 2 * (address % 8) is 1 | 2  // These are the two places in its slot.
    :text(payload) => span.content == :text(payload)
  }
}

// If a recording stops just at a batch's end, only an idle word can show that the batch is still in
// step. So it's doubted unless that's the last of its words that could be read.
pub proof fn a_last_batch_needs_an_idle_word(bits: [Bit], spans: [Span], sync: Size) {
  require spans == split(bits), sync < spans.size
  require spans[sync].place == 0, spans[sync].start + 17 * 32 == bits.size
  require not spans[sync].is_doubted

  claim any last in sync..spans.size {
    spans[last].content == :idle
      and every later in last + 1..spans.size { spans[later].content == :unreadable }
  }

  a_trusted_batch_goes_on(spans, bits, sync, 16)
  prove spans.size == sync + 17
  spec start = spans[sync].start
  prove every index in sync..spans.size {
    (spans[index].content == :unreadable) == (read_word(bits, start + 32 * (index - sync)) is none)
  } by {
    a_trusted_batch_goes_on(spans, bits, sync, index - sync)
  }

  prove is_on_time(bits, start)
  prove any last in 1..17 {
    read_word(bits, start + 32 * last) is some((:idle, _))
      and every later in last + 1..17 { read_word(bits, start + 32 * later) is none }
  }

  if spans.find_last_where(span => span.content != :unreadable) is some(last) {
    a_trusted_batch_goes_on(spans, bits, sync, last - sync)
    prove read_word(bits, start + 32 * (last - sync)) is some((:idle, _))
    prove spans[last].content == :idle
  }
}

pub proof fn spans_are_in_order(spans: [Span], bits: [Bit]) {
  require accounts_for(spans, bits, bits.size)

  claim is_in_order(spans)
}

pub spec fn is_in_order(spans: [Span]) -> Bool {
  every later in 0..spans.size {
    every earlier in 0..later { spans[earlier].start < spans[later].start }
  }
}

pub spec fn is_undamaged(spans: [Span]) -> Bool {
  every span in spans {
    not span.is_doubted and span.content is not :noise | :unreadable
  }
}
