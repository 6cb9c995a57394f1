import random
import ./framing
import ./samples { Samples, bits_of, pages_of, with_a_flip_per_word }
import ./schedule

fn outcomes(file: Str, found: [Finding]) -> List<Outcome> {
  rows(pages.parse(file), found).map(row => row.outcome)
}

test "a cancellation ahead of its callout is too early, whatever its function" {
  expect outcomes("urgent 8/0 Go\nurgent 8/1 Cancel", samples.heard(:ok, "8/1 Cancel; 8/0 Go"))
    == [:arrived, :too_early]
}

test "a routine page ahead of any urgent one is too early" {
  expect outcomes(
    "routine 8 Drill\nurgent 9 Go\nurgent 10 Go",
    samples.heard(:ok, "10 Go; 8 Drill; 9 Go"),
  ) == [:too_early, :arrived, :arrived]
}

test "a page is too early if the one before it only got through on a second sending" {
  first_sending = samples.heard(:cut_off, "8 G") + samples.heard(:ok, "9 Drill")
  second_sending = samples.heard(:ok, "8 Go; 9 Drill")
  file = "urgent 8 Go\nroutine 9 Drill"
  expect outcomes(file, first_sending + second_sending) == [:arrived, :too_early, :repeat, :repeat]
}

test "a damaged page is never too early, and makes no other so" {
  file = "urgent 8 Go\nroutine 9 Drill"
  expect outcomes(file, samples.heard(:ok, "9 Drill") + samples.heard(:cut_off, "8 Go"))
    == [:damaged, :arrived]
  expect outcomes(file, samples.heard(:cut_off, "9 Drill") + samples.heard(:ok, "8 Go"))
    == [:arrived, :damaged]
}

test "a leftover page is a repeat, unexpected or someone else's" {
  expect outcomes("urgent 8 Go", samples.heard(:ok, "9 Go; 8 Go; 8/0 Go; 8 G; 8 Go"))
    == [:arrived, :other, :unexpected, :unexpected, :repeat]
}

test "what's sent passes with a flip in every word, even if each page is written twice" (
  drawn: Samples<0, 5>,
  first_flip: u8,
) {
  written =
    pages_of(drawn) + pages_of(drawn).reversed().map(page => Page { ..page, priority: :urgent })
  sent = bits_of(schedule.order(written))
  bits = with_a_flip_per_word(sent, word => (word * 7 + first_flip) % 32)
  judged = rows(written, findings.in_recording(framing.split(bits)))
  expect passes(judged) and judged.size == written.size
}

// What follows is a slow model of the rules, which shares no code with the real ones.
fn model_fits(finding: Finding, page: Page, round: Int) -> Bool {
  if finding.recipient != (page.address, page.function) { return false }
  if round == 1 { return finding.status == :ok and finding.text == page.text }
  finding.status is :cut_off | :unconfirmed and page.text.starts_with(finding.text)
}

fn model_precedes(first: Page, second: Page) -> Bool {
  if first.priority != second.priority { return first.priority == :urgent }
  first.address == second.address and first.line < second.line
}

fn model_leftover(finding: Finding, written: [Page]) -> Outcome {
  if written.any(page => model_fits(finding, page, 1) or model_fits(finding, page, 2)) {
    return :repeat
  }

  if written.any(page => finding.recipient is some((address, _)) and address == page.address) {
    :unexpected
  } else {
    :other
  }
}

fn model_rows(written: [Page], found: [Finding]) -> List<Row> {
  var table =
    List.filled_by(written.size, index => Row { written: index, heard: none, outcome: :missing })
  var free =
    List.filled_by(found.size, heard => heard).filter(heard => found[heard].recipient is not none)
  turns = List
    .filled_by(written.size, index => index)
    .sorted_by(index => written[index].priority == :routine)
  for round in 1..=2 {
    for index in turns {
      if table[index].heard is not none { continue }
      at = free.find_where(heard => model_fits(found[heard], written[index], round)) else continue
      table[index].heard = free.remove(at)
      table[index].outcome = if round == 1 { :arrived } else { :damaged }
    }
  }

  first_round = turns.filter_map(
    index => if table[index] is Row { outcome: :arrived, heard: some(heard), .. } {
      (index, heard)
    } else {
      none
    }
  )
  for (index, heard) in first_round {
    if first_round.any(
      ((other, later)) => heard < later and model_precedes(written[other], written[index])
    ) {
      table[index].outcome = :too_early
    }
  }

  table + free.map(heard => Row {
    written: none,
    heard,
    outcome: model_leftover(found[heard], written),
  })
}

// There are so few pagers and texts that pages often compete.
fn crowded_page(line: Int, edit rng: random.Rng) -> Page {
  Page {
    line,
    priority: Priority.all[rng.below(2)],
    address: [8, 8, 8, 9, 10][rng.below(5)],
    function: [0, 0, 0, 1][rng.below(4)],
    text: ["", "a", "b", "aa", "ab", "aab"][rng.below(6)],
  }
}

test "the rows are those of a slow model" (seed: u32) {
  var rng = random.new(seed)
  for _ in 0..20 {
    written = List.filled_by(rng.below(9), index => crowded_page(index + 1, edit rng))
    var found = written.filter(_ => rng.below(3) > 0).map(page => samples.heard_as(:ok, page))
    for _ in 0..rng.below(12) {
      status = findings.Status.all[rng.below(findings.Status.all.size)]
      var finding = samples.heard_as(status, crowded_page(1, edit rng))
      if status is not :ok | :cut_off | :unconfirmed { finding.recipient = none }
      found.push(finding)
    }

    rng.shuffle(edit found)
    expected = model_rows(written, found)
    expect rows(written, found) == expected
    expect passes(expected)
      == (expected.count(row => row.outcome == :arrived) == written.size
        and expected.all(row => row.outcome != :unexpected))
  }
}
