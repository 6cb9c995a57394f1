import ./framing
import ./samples { Sample, bits_of, pages_of }
import ./schedule

fn outcomes(file: Str, found: [Finding]) -> List<Outcome> {
  rows(pages.parse(file), found).map(row => row.outcome)
}

test "a cancellation ahead of its callout is too early, whatever its function" {
  expect outcomes("urgent 8/0 Go\nurgent 8/1 Cancel", samples.heard(:ok, "8/1 Cancel; 8/0 Go"))
    == [:arrived, :too_early]
}

test "a routine page ahead of any urgent one is too early" {
  expect outcomes(
    "routine 8 Drill\nurgent 9 Go\nurgent 10 Go",
    samples.heard(:ok, "10 Go; 8 Drill; 9 Go"),
  ) == [:too_early, :arrived, :arrived]
}

test "a page is too early if the one before it only got through on a second sending" {
  first_sending = samples.heard(:cut_off, "8 G") + samples.heard(:ok, "9 Drill")
  second_sending = samples.heard(:ok, "8 Go; 9 Drill")
  file = "urgent 8 Go\nroutine 9 Drill"
  expect outcomes(file, first_sending + second_sending) == [:arrived, :too_early, :repeat, :repeat]
}

test "a damaged page is never too early, and makes no other so" {
  file = "urgent 8 Go\nroutine 9 Drill"
  expect outcomes(file, samples.heard(:ok, "9 Drill") + samples.heard(:cut_off, "8 Go"))
    == [:damaged, :arrived]
  expect outcomes(file, samples.heard(:cut_off, "9 Drill") + samples.heard(:ok, "8 Go"))
    == [:arrived, :damaged]
}

test "a leftover page is a repeat, unexpected or someone else's" {
  expect outcomes("urgent 8 Go", samples.heard(:ok, "9 Go; 8 Go; 8/0 Go; 8 G; 8 Go"))
    == [:arrived, :other, :unexpected, :unexpected, :repeat]
}

type Few = List<Sample> where it.size <= 5

test "what's sent passes with a flip in every word, even if each page is written twice" (
  drawn: Few,
  first_flip: u8,
) {
  written =
    pages_of(drawn) + pages_of(drawn).reversed().map(page => Page { ..page, priority: :urgent })
  var bits = bits_of(schedule.order(written))
  for word in 0..bits.size / 32 { bits[word * 32 + (word * 7 + first_flip) % 32] ^= 1 }
  judged = rows(written, findings.in_recording(framing.split(bits)))
  expect passes(judged) and judged.size == written.size
}
