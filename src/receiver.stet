// Gathers the words of a recording into messages, and decides whose text is whose.
import ./bitstream
import ./framing { Span }
import ./recording { Bit }
import ./words { Address, Function, Payload }

pub data Message {
  first: Size,                      // The index of its first span.
  end: Size,                        // The index of the span that stopped it.
  recipient: (Address, Function)?,  // This is none for text that follows a break.
  payloads: List<Payload>,
  is_whole: Bool,  // Its end was heard.
}

pub fn gather(spans: [Span]) -> List<Message> {
  claim every message in result { is_faithful(message, spans) }

  // Each address and text word is in a message, and in only one.
  claim every index, span in spans {
    if span.content is :address(_, _) | :text(_) {
      any message in result { message.first <= index < message.end }
    }
  }

  claim every index in 1..result.size { result[index - 1].end <= result[index].first }

  var messages = List<Message>(), at = 0
  while at < spans.size {
    // The messages so far are behind `at`, so the next can't overlap them.
    invariant every message in messages { is_faithful(message, spans) and message.end <= at }

    if spans[at].content is :address(_, _) | :text(_) {
      message = message_from(spans, at)
      at = message.end
      messages.push(message)
    } else {
      at += 1
    }
  }

  messages
}

// This carries the rule that no text crosses a loss. A lost word may have been someone else's
// address, so no message reaches across one, or is called whole when it stops at one. That goes for
// text with no address too. `findings.no_page_crosses_a_loss` follows it through to a listed page.
pub proof fn nothing_crosses_a_loss(bits: [Bit], spans: [Span], lost: Size) {
  require lost < spans.size
  require spans[lost].content is :unreadable | :noise
    or spans == framing.split(bits) and bitstream.has_dropout_at(bits, spans[lost].start)

  claim every message in gather(spans) {
    message.first > lost or message.end < lost or message.end == lost and not message.is_whole
  }
}

pub spec fn is_faithful(message: Message, spans: [Span]) -> Bool {
  if not (message.first < message.end <= spans.size) { return false }
  has_own_address = match spans[message.first].content {
    :address(address, function) => message.recipient == (address, function)
    :text(_) => message.recipient is none
    else => false
  }

  is_unbroken = every index in message.first + 1..message.end {
    spans[index].content is :text(_) | :sync
  }

  has_own_text = message.payloads == spans[message.first..message.end].filter_map(payload_of)
  is_ended = message.end < spans.size and spans[message.end].content is :idle | :address(_, _)
  goes_on = message.end < spans.size and spans[message.end].content is :text(_) | :sync
  has_own_address and is_unbroken and has_own_text and not goes_on and message.is_whole == is_ended
}

pub fn payload_of(span: Span) -> Payload? {
  if span.content is :text(payload) { payload } else { none }
}

fn message_from(spans: [Span], first: Size) -> Message {
  require first < spans.size, spans[first].content is :address(_, _) | :text(_)

  claim result.first == first and is_faithful(result, spans)

  var end = first + 1
  while end < spans.size and spans[end].content is :text(_) | :sync { end += 1 }
  Message {
    first,
    end,
    recipient: if spans[first].content is :address(address, function) {
      (address, function)
    } else {
      none
    },
    payloads: spans[first..end].filter_map(payload_of),
    is_whole: end < spans.size and spans[end].content is :idle | :address(_, _),
  }
}
