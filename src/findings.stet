// What a recording turned out to hold: its pages, how far each can be trusted, and what was lost.
import ./bitstream
import ./characters
import ./framing { Span }
import ./receiver { Message }
import ./recording { Bit }
import ./words { Address, Function }

pub table Status | text: Str {
  ok             | "ok"
  cut_off        | "cut off"      // The text is this address's, but there may have been more.
  unconfirmed    | "unconfirmed"  // It touches a doubted batch, so any of it may be wrong.
  no_address     | "no address"
  unreadable     | "unreadable"
  no_sync        | "no sync"
  bad_length     | "bad length"  // This is a doubted batch. It may have lost a whole page.
}

// A page or a loss, from bit `start` up to `end`.
pub data Finding {
  start: Size,
  end: Size,
  status: Status,
  recipient: (Address, Function)? = none,
  repairs: Size = 0,
  text: Text = "",
}

// Returns them in the order they were heard.
pub fn in_recording(spans: [Span]) -> List<Finding> {
  // Every message is listed, and so is every address and every loss.
  claim every message in receiver.gather(spans) {
    any finding in result { shows(finding, message, spans) }
  }

  claim every span in spans {
    if span.content is :address(address, function) {
      any finding in result {
        finding.start == span.start and finding.recipient == (address, function)
      }
    }
  }

  claim every span in spans {
    every status: Status {
      if is_loss(span, status) {
        any finding in result { finding.start == span.start and finding.status == status }
      }
    }
  }

  // Nothing is made up.
  claim every finding in result {
    if finding.status is :unreadable | :no_sync | :bad_length {
      finding.recipient is none and any span in spans {
        finding.start == span.start and is_loss(span, finding.status)
      }
    } else {
      any message in receiver.gather(spans) { shows(finding, message, spans) }
    }
  }

  // They're in order, and if nothing was lost, there's just one for each message.
  claim every index in 1..result.size { result[index - 1].start <= result[index].start }
  claim if framing.is_in_order(spans) and framing.is_undamaged(spans) {
    result.size == receiver.gather(spans).size
      and every index, message in receiver.gather(spans) { shows(result[index], message, spans) }
  }

  messages = receiver.gather(spans).map(message => of_message(message, spans))
  spec heard = messages
  var found = messages + spans.filter_map(of_loss) + doubted_batches(spans)
  found.sort_by(finding => finding.start)
  prove if framing.is_in_order(spans) and framing.is_undamaged(spans) { found == heard } by {
    prove spans.filter_map(of_loss).size == 0 and doubted_batches(spans).size == 0

    // The messages were in order already, so the sort leaves them alone.
    prove every index in 1..heard.size { heard[index - 1].start < heard[index].start }
    permutation_sorted(found, heard, (a, b) => a.start < b.start)
  }

  found
}

spec fn is_loss(span: Span, status: Status) -> Bool {
  match status {
    :unreadable => span.content == :unreadable
    :no_sync => span.content == :noise
    :bad_length => span.place == 0 and span.is_doubted
    :ok | :cut_off | :unconfirmed | :no_address => false
  }
}

pub spec fn shows(finding: Finding, message: Message, spans: [Span]) -> Bool {
  if not (message.first < message.end <= spans.size) { return false }
  has_its_text = message.recipient is none
    or characters.readable(message.payloads) returns _
      and finding.text == characters.readable(message.payloads)
  finding.start == spans[message.first].start
    and ends_with_last_word(finding, message, spans)
    and finding.recipient == message.recipient
    and deserves(finding.status, message, spans)
    and has_its_text
}

// Its airtime runs to the end of its last address or text word.
spec fn ends_with_last_word(finding: Finding, message: Message, spans: [Span]) -> Bool {
  any last in message.first..min(message.end, spans.size) {
    finding.end == spans[last].end
      and spans[last].content != :sync
      and every later in last + 1..min(message.end, spans.size) { spans[later].content == :sync }
  }
}

// A page is ok just when its end was heard, and no word up to that one is doubted.
spec fn deserves(status: Status, message: Message, spans: [Span]) -> Bool {
  if message.recipient is none { return status == :no_address }
  has_doubt = any index in message.first..min(message.end, spans.size) { spans[index].is_doubted }

  has_sure_end = message.is_whole and spans.get(message.end) is some(next) and not next.is_doubted
  match status {
    :ok => not has_doubt and has_sure_end
    :cut_off => not has_doubt and not message.is_whole
    :unconfirmed => has_doubt or message.is_whole and not has_sure_end
    :no_address | :unreadable | :no_sync | :bad_length => false
  }
}

fn of_message(message: Message, spans: [Span]) -> Finding {
  claim result.recipient == message.recipient
  claim if result.recipient is not none { result.text == characters.readable(message.payloads) }
  claim if result.status == :ok { message.is_whole and message.recipient is not none }
  claim result.status is :ok | :cut_off | :unconfirmed | :no_address
  claim if receiver.is_faithful(message, spans) { shows(result, message, spans) }

  // A sync word takes up a page's airtime only if the page goes on after it.
  own = spans[message.first..message.end].filter(span => span.content != :sync)
  Finding {
    start: own[0].start,
    end: own[own.size - 1].end,
    status: status_of(message, spans),
    recipient: message.recipient,
    repairs: own.count(span => span.is_repaired),
    text: match message.recipient {
      some(_) => characters.readable(message.payloads)
      none => characters.readable_fragment(message.payloads)
    },
  }
}

fn status_of(message: Message, spans: [Span]) -> Status {
  if message.recipient is none { return :no_address }

  // The word that ends a page counts too, since text may have gone missing just ahead of it.
  end = if message.is_whole { message.end + 1 } else { message.end }
  if spans[message.first..end].any(span => span.is_doubted) { return :unconfirmed }
  if message.is_whole { :ok } else { :cut_off }
}

fn of_loss(span: Span) -> Finding? {
  status: Status = match span.content {
    :unreadable => :unreadable
    :noise => :no_sync
    :preamble | :sync | :idle | :address(_, _) | :text(_) => return none
  }

  Finding { start: span.start, end: span.end, status }
}

fn doubted_batches(spans: [Span]) -> List<Finding> {
  claim every span in spans {
    if is_loss(span, :bad_length) {
      any finding in result { finding.start == span.start }
    }
  }

  claim every finding in result {
    finding.status == :bad_length
      and finding.recipient is none
      and any span in spans { finding.start == span.start and is_loss(span, :bad_length) }
  }

  var found = List<Finding>()
  for index, sync in spans {
    if sync.place != 0 or not sync.is_doubted { continue }
    rest = spans[index + 1..].first_items(words.batch_words)
    length = rest.find_where(span => span.place is none | some(0)) else rest.size
    found.push(Finding { start: sync.start, end: spans[index + length].end, status: :bad_length })
  }

  found
}

// What `receiver.nothing_crosses_a_loss` says of messages still holds of the address, the text and
// the status that are listed. A page begins at its own address word, and all of its text comes from
// before the next loss or preamble. It's only ok if its end was heard before that.
pub proof fn no_page_crosses_a_loss(
  bits: [Bit],
  spans: [Span],
  page: Finding,
  first: Size,
  lost: Size,
) {
  require spans == framing.split(bits), in_recording(spans).has(page), page.recipient is not none
  require first <= lost < spans.size, spans[first].start == page.start
  require spans[lost].content is :unreadable | :noise | :preamble
    or bitstream.has_dropout_at(bits, spans[lost].start)

  claim spans[first].content is :address(address, function)
    and page.recipient == (address, function)
  claim any end in first + 1..lost + 1 {
    spans[end].content is not :text(_) | :sync
      and page.text == characters.readable(spans[first..end].filter_map(receiver.payload_of))
  }

  claim if page.status == :ok {
    any end in first + 1..lost { spans[end].content is :idle | :address(_, _) }
  }

  framing.spans_are_in_order(spans, bits)
  if receiver.gather(spans).first_where(each => shows(page, each, spans)) is some(message) {
    prove receiver.is_faithful(message, spans) and message.first == first
    prove first + 1 <= message.end < lost + 1 and spans[message.end].content is not :text(_) | :sync
    prove identical(message.payloads, spans[first..message.end].filter_map(receiver.payload_of))
  }
}

// In any recording, a page that's ok runs unbroken up to an idle word or an address, and shows all
// of that text. Every batch that it touches, up to that word, ended on time.
pub proof fn an_ok_page_is_whole(bits: [Bit], spans: [Span], page: Finding, first: Size) {
  require spans == framing.split(bits), in_recording(spans).has(page), page.status == :ok
  require first < spans.size, spans[first].start == page.start

  claim spans[first].content is :address(address, function)
    and page.recipient == (address, function)
  claim any end in first + 1..spans.size {
    spans[end].content is :idle | :address(_, _)
      and page.text == characters.readable(spans[first..end].filter_map(receiver.payload_of))
      and every index in first + 1..end { spans[index].content is :text(_) | :sync }
      and every index in first..end + 1 { framing.is_in_timely_batch(spans[index], bits) }
  }

  framing.spans_are_in_order(spans, bits)
  if receiver.gather(spans).first_where(each => shows(page, each, spans)) is some(message) {
    prove receiver.is_faithful(message, spans) and message.first == first
    prove message.is_whole and message.end < spans.size
    prove every index in first..message.end + 1 {
      spans[index].place is not none and not spans[index].is_doubted
    }

    prove every index in first..message.end + 1 { framing.is_in_timely_batch(spans[index], bits) }
  }
}
