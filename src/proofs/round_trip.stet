// Why each page of a transmission that was read whole is gathered into one message.
part of round_trip

spec fn delivers(message: Message, page: Page) -> Bool {
  message.is_whole
    and message.recipient == (page.address, page.function)
    and message.payloads == characters.pack(page.text)
}

spec fn is_layout_of(layout: Layout, sent: [Page]) -> Bool {
  layout.starts.size == sent.size
    and batches.is_padded(layout.words, sent, layout.starts)
    and every index, page in sent { batches.is_sent_at(layout.words, layout.starts[index], page) }
}

// Between the spans of two positions, there are only sync words and the positions between them.
proof fn only_syncs_are_added(spans: [Span], sent: [Word], from: Int, to: Int, index: Int) {
  require is_reading_of(spans, sent), 0 <= from <= to <= sent.size
  require span_of(from) <= index < min(span_of(to), spans.size)

  spec position = index - 2 - (index - 1) / 17
  claim spans[index].content == :sync
    or from <= position < to
      and span_of(position) == index
      and clear_signal.holds(spans[index], sent[position], position)
}

spec fn is_quiet(spans: [Span], from: Int, to: Int) -> Bool {
  every index in max(from, 0)..min(to, spans.size) {
    spans[index].content is not :address(_, _) | :text(_)
  }
}

proof fn idle_words_are_quiet(spans: [Span], sent: [Word], from: Int, to: Int) {
  require is_reading_of(spans, sent), batches.is_idle(sent, from, to)

  claim is_quiet(spans, if from == 0 { 0 } else { span_of(from) }, span_of(to))

  prove every index in span_of(from)..min(span_of(to), spans.size) {
    spans[index].content is :sync | :idle
  } by {
    only_syncs_are_added(spans, sent, from, to, index)
  }
}

proof fn the_payloads_follow(
  spans: [Span],
  sent: [Word],
  start: Int,
  payloads: [Payload],
  count: Int,
) {
  require is_reading_of(spans, sent), 0 <= count <= payloads.size
  require 0 <= start, start + 1 + payloads.size < sent.size, sent[start] is :address(_, _)
  require every index, payload in payloads { sent[start + 1 + index] == :text(payload) }
  decreases count

  claim spans[span_of(start)..span_of(start + 1 + count)].filter_map(receiver.payload_of)
    == payloads[..count]

  if count > 0 { the_payloads_follow(spans, sent, start, payloads, count - 1) }
}

proof fn a_message_at_an_address_is_its_page(
  spans: [Span],
  sent: [Word],
  start: Size,
  end: Int,
  page: Page,
  message: Message,
) {
  require is_reading_of(spans, sent), batches.is_sent_at(sent, start, page)
  require end == start + 1 + (page.text.size * 7).ceil_div(20),
    end < sent.size,
    sent[end] is :idle | :address(_, _)
  require receiver.is_faithful(message, spans), message.first == span_of(start)

  claim message.end == span_of(end) and delivers(message, page)

  spec payloads = characters.pack(page.text)

  prove every index in span_of(start) + 1..span_of(end) {
    spans[index].content is :text(_) | :sync
  } by {
    only_syncs_are_added(spans, sent, start, end, index)
  }

  the_payloads_follow(spans, sent, start, payloads, payloads.size)
}

// After `count` messages, the next one begins at the next address, and there's none if there's
// none.
proof fn the_next_message(spans: [Span], messages: [Message], count: Size, next: Int) {
  require messages == receiver.gather(spans), count <= messages.size
  require is_quiet(spans, end_of_messages(messages, count), next),
    end_of_messages(messages, count) <= next
  require next >= spans.size or spans[next].content is :address(_, _)

  claim if next >= spans.size {
    messages.size == count
  } else {
    count < messages.size and messages[count].first == next
  }
}

spec fn end_of_messages(messages: [Message], count: Int) -> Int {
  if 0 < count <= messages.size { messages[count - 1].end } else { 0 }
}

proof fn a_page_is_a_message(
  sent: [Page],
  layout: Layout,
  spans: [Span],
  messages: [Message],
  index: Size,
) {
  require is_layout_of(layout, sent), is_reading_of(spans, layout.words)
  require messages == receiver.gather(spans), index < sent.size
  decreases index

  spec end = end_of_first(index + 1, sent, layout.starts)
  claim index < messages.size
    and delivers(messages[index], sent[index])
    and messages[index].end == span_of(end)

  spec start = layout.starts[index]
  if index > 0 {
    a_page_is_a_message(sent, layout, spans, messages, index - 1)
  }

  idle_words_are_quiet(spans, layout.words, end_of_first(index, sent, layout.starts), start)
  the_next_message(spans, messages, index, span_of(start))
  a_message_at_an_address_is_its_page(spans, layout.words, start, end, sent[index], messages[index])
}

proof fn each_page_is_a_message(sent: [Page], layout: Layout, spans: [Span], messages: [Message]) {
  require is_layout_of(layout, sent), is_reading_of(spans, layout.words)
  require messages == receiver.gather(spans)

  claim messages.size == sent.size
  claim every index, page in sent { delivers(messages[index], page) } by {
    a_page_is_a_message(sent, layout, spans, messages, index)
  }

  if sent.size > 0 {
    a_page_is_a_message(sent, layout, spans, messages, sent.size - 1)
  }

  idle_words_are_quiet(
    spans,
    layout.words,
    end_of_first(sent.size, sent, layout.starts),
    layout.words.size,
  )

  // Only idle words follow the last page, so there's no other message.
  the_next_message(spans, messages, sent.size, span_of(layout.words.size))
}

proof fn a_delivered_page_is_ok(spans: [Span], message: Message, finding: Finding, page: Page) {
  require receiver.is_faithful(message, spans)
  require framing.is_undamaged(spans),
    delivers(message, page),
    findings.shows(finding, message, spans)

  claim is_ok_copy_of(finding, page)

  characters.packed_text_is_shown_unchanged(page.text)
}
