// The trip from `encode` to `decode` and `check`. This module has only proofs.
import ./batches { Layout, end_of_first }
import ./characters
import ./clear_signal { is_reading_of, is_recording_of, span_of }
import ./findings { Finding }
import ./framing { Span }
import ./pages { Page }
import ./pairing
import ./receiver { Message }
import ./recording { Bit }
import ./schedule
import ./verdict { Row }
import ./words { Address, Payload, Word }

part proofs/round_trip, proofs/passing

// With up to one flipped bit in every word, even the preamble's, just the pages that were sent are
// found, in order. Each is ok, and has its own address, function and text.
pub proof fn every_page_comes_through(sent: [Page], flips: [Int], bits: [Bit], found: [Finding]) {
  require is_recording_of(bits, batches.transmission(batches.lay_out(sent).words), flips)
  require found == findings.in_recording(framing.split(bits))

  claim framing.split(bits).any(span => span.content == :sync)
  claim found.size == sent.size
  claim every index, page in sent { is_ok_copy_of(found[index], page) }

  spec layout = batches.lay_out(sent)
  spec spans = framing.split(bits)
  spec messages = receiver.gather(spans)
  clear_signal.a_transmission_is_read_whole(
    layout.words,
    batches.transmission(layout.words),
    flips,
    bits,
    spans,
  )
  framing.spans_are_in_order(spans, bits)
  each_page_is_a_message(sent, layout, spans, messages)
  prove every index, page in sent { is_ok_copy_of(found[index], page) } by {
    a_delivered_page_is_ok(spans, messages[index], found[index], page)
  }
}

// Such a recording passes `check` against the pages that it was made from, whoever goes first.
pub proof fn what_is_encoded_passes(
  written: [Page],
  first: Address?,
  sent: [Page],
  flips: [Int],
  bits: [Bit],
  found: [Finding],
  judged: [Row],
) {
  require pages.are_in_file_order(written), sent == schedule.order(written, first)
  require is_recording_of(bits, batches.transmission(batches.lay_out(sent).words), flips)
  require found == findings.in_recording(framing.split(bits))
  require judged == verdict.rows(written, found)

  claim verdict.passes(judged)

  every_page_comes_through(sent, flips, bits, found)
  the_schedule_is_allowed(written, first, sent)
  an_allowed_order_passes(written, sent, found, judged)
}

// The file that `encode` prints is accepted by `decode`, and is such a recording, with no flips.
pub proof fn an_encoded_file_is_a_recording(layout: Layout, file: [u8], flips: [Int]) {
  require layout.words.size % 16 == 0, file == recording.file_of(recording.lines_of(layout))
  require flips.size == recording.lines_of(layout).size, every flip in flips { flip == -1 }

  claim is_recording_of(recording.parse(file), batches.transmission(layout.words), flips)

  recording.a_written_file_reads_back(recording.lines_of(layout), file)
}

spec fn is_ok_copy_of(finding: Finding, page: Page) -> Bool {
  finding.status == :ok
    and finding.recipient == (page.address, page.function)
    and finding.text == page.text
}
