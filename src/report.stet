// The tables that people read.
import unicode
import ./batches { index_on_air }
import ./findings { Finding }
import ./framing { Span }
import ./pages { Page }
import ./plans { Plan }
import ./verdict { Outcome, Row }
import ./words { Address, Function, batch_words, word_bits }

pub type Baud = Int where it >= 1

fn time_of(bits: Int, baud: Baud) -> Text { "{(F64(bits) * 1000.0 / F64(baud)).to_fixed(1)} ms" }

fn recipient_text(address: Address, function: Function) -> Text { "{address}/{function}" }

pub fn planned(plan: Plan, unordered_waiting: Int, baud: Baud) -> Text {
  layout = plan.layout
  var rows: List<List<Text>> = [
    ["START", "AIRTIME", "ADDRESS", "BATCH", "SLOT", "PRIORITY", "TEXT"],
  ]
  for index, page in plan.pages { rows.push(planned_row(page, layout.starts[index], baud)) }

  page_count = plan.pages.size.with_noun("page", "pages")
  batch_count = (layout.words.size / batch_words).with_noun("batch", "batches")
  total = time_of(batches.transmission(layout.words).size * word_bits, baud)
  waiting = plans.waiting_words(layout).with_noun("idle word", "idle words")
  unicode.format_table(rows, [:right, :right, :left, :right, :right])
    + "\n{page_count} in {batch_count}, {total} on the air at {baud} baud.\n"
    + "{waiting} spent waiting for slots ({unordered_waiting.with_commas()} without reordering).\n"
}

fn planned_row(page: Page, position: Size, baud: Baud) -> List<Text> {
  first = index_on_air(position)
  end = index_on_air(position + page.word_count() - 1) + 1
  [
    time_of(first * word_bits, baud),
    time_of((end - first) * word_bits, baud),
    recipient_text(page.address, page.function),
    "{position / batch_words + 1}",
    "{words.slot_at(position)}",
    page.priority.name,
    page.text,
  ]
}

pub fn decoded(found: [Finding], spans: [Span], baud: Baud) -> Text {
  require not spans.is_empty()

  var rows: List<List<Text>> = [["START", "AIRTIME", "ADDRESS", "REPAIRS", "STATUS", "TEXT"]]
  for finding in found { rows.push(decoded_row(finding, baud)) }

  page_count = found.count(finding => finding.recipient is not none).with_noun("page", "pages")
  ok_count = found.count(finding => finding.status == :ok).with_commas()
  total = time_of(spans[spans.size - 1].end, baud)
  repaired = spans.count(span => span.is_repaired).with_noun("bit", "bits")
  unreadable = spans.count(span => span.content == :unreadable).with_noun("word", "words")
  unicode.format_table(rows, [:right, :right, :left, :right])
    + "\n{page_count} heard, {ok_count} ok, in {total} at {baud} baud.\n"
    + "{repaired} repaired, {unreadable} unreadable.\n"
}

fn decoded_row(finding: Finding, baud: Baud) -> List<Text> {
  [
    time_of(finding.start, baud),
    time_of(finding.end - finding.start, baud),
    finding.recipient.map(((address, function)) => recipient_text(address, function)) else "?",
    "{finding.repairs}",
    finding.status.text,
    finding.text,
  ]
}

pub fn checked(judged: [Row], written: [Page], found: [Finding], baud: Baud) -> Text {
  var rows: List<List<Text>> = [
    ["LINE", "START", "ADDRESS", "PRIORITY", "RESULT", "STATUS", "TEXT"],
  ]
  for row in judged {
    rows.push(
      checked_row(
        row.written.map(index => written[index]),
        row.heard.map(heard => found[heard]),
        row.outcome,
        baud,
      )
    )
  }

  word = if verdict.passes(judged) { "PASS" } else { "FAIL" }
  faults = Outcome.all
    .filter(outcome => not outcome.is_good)
    .map(outcome => "{tally(judged, outcome)} {outcome.text}")
  unicode.format_table(rows, [:right, :right])
    + "\n{word}: {tally(judged, :arrived)} of {written.size.with_commas()} arrived, {faults.join(", ")}.\n"
}

fn tally(judged: [Row], outcome: Outcome) -> Text {
  judged.count(row => row.outcome == outcome).with_commas()
}

fn checked_row(page: Page?, finding: Finding?, outcome: Outcome, baud: Baud) -> List<Text> {
  (recipient, text) = match (page, finding) {
    (some(written), _) => (recipient_text(written.address, written.function), "{written.text}")
    (none, some(heard)) if heard.recipient is some((address, function)) =>
      (recipient_text(address, function), heard.text)
    else => panic("a row has a written page or a heard one")
  }

  [
    page.map(written => "{written.line}") else "-",
    finding.map(heard => time_of(heard.start, baud)) else "-",
    recipient,
    page?.priority.name else "-",
    outcome.text,
    finding?.status.text else "-",
    text,
  ]
}
