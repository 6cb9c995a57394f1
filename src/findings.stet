// What a recording turned out to hold: its pages, how far each can be trusted, and what was lost.
import ./characters
import ./framing { Span }
import ./receiver { Message }
import ./words { Address, Function }

pub table Status | text: Str {
  ok             | "ok"
  cut_off        | "cut off"      // The text is this address's, but there may have been more.
  unconfirmed    | "unconfirmed"  // Bits may have slipped, so the address or the text may be wrong.
  no_address     | "no address"
  unreadable     | "unreadable"
  no_sync        | "no sync"
  bad_length     | "bad length"  // This is a batch. It may have lost a whole page.
}

// A page or a loss, from bit `start` up to `end`.
pub data Finding {
  start: Size,
  end: Size,
  status: Status,
  recipient: (Address, Function)? = none,
  repairs: Size = 0,
  text: Text = "",
}

// Returns them in the order they were heard.
pub fn in_recording(spans: [Span]) -> List<Finding> {
  messages = receiver.gather(spans).map(message => of_message(message, spans))
  (messages + spans.filter_map(of_loss) + slipped_batches(spans)).sorted_by(
    finding => finding.start
  )
}

fn of_message(message: Message, spans: [Span]) -> Finding {
  claim result.recipient == message.recipient
  claim if result.recipient is not none { result.text == characters.readable(message.payloads) }
  claim if result.status == :ok { message.is_whole and message.recipient is not none }

  // A sync word takes up a page's airtime only if the page goes on after it.
  own = spans[message.first..message.end].filter(span => span.content != :sync)
  Finding {
    start: own[0].start,
    end: own[own.size - 1].end,
    status: status_of(message, spans),
    recipient: message.recipient,
    repairs: own.count(span => span.is_repaired),
    text: match message.recipient {
      some(_) => characters.readable(message.payloads)
      none => characters.readable_fragment(message.payloads)
    },
  }
}

fn status_of(message: Message, spans: [Span]) -> Status {
  if message.recipient is none { return :no_address }

  // The word that ends a page counts too, since text may have gone missing just ahead of it.
  end = if message.is_whole { message.end + 1 } else { message.end }
  if spans[message.first..end].any(span => span.may_have_slipped) { return :unconfirmed }
  if message.is_whole { :ok } else { :cut_off }
}

fn of_loss(span: Span) -> Finding? {
  status: Status = match span.content {
    :unreadable => :unreadable
    :noise => :no_sync
    :preamble | :sync | :idle | :address(_, _) | :text(_) => return none
  }

  Finding { start: span.start, end: span.end, status }
}

fn slipped_batches(spans: [Span]) -> List<Finding> {
  var found = List<Finding>()
  for index, sync in spans {
    if sync.place != 0 or not sync.may_have_slipped { continue }
    rest = spans[index + 1..].first_items(words.batch_words)
    length = rest.find_where(span => span.place is none | some(0)) else rest.size
    found.push(Finding { start: sync.start, end: spans[index + length].end, status: :bad_length })
  }

  found
}
