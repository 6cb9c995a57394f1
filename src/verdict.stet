// Judges a recording against the pages that were written for it.
import ./findings { Finding }
import ./pages { Page, Priority }
import ./pairing { Pairing }
import ./words { Address }

pub table Outcome | text: Str    | is_good: Bool {
  arrived         | "arrived"    | true
  too_early       | "too early"  | false
  damaged         | "damaged"    | false
  missing         | "missing"    | false
  repeat          | "repeat"     | true
  unexpected      | "unexpected" | false
  other           | "other"      | true
}

// The index of a written page, of a finding, or of both if they were paired.
pub data Row { written: Size?, heard: Size?, outcome: Outcome }

// Returns a row for each written page, and then one for each heard page that's left over.
pub fn rows(written: [Page], found: [Finding]) -> List<Row> {
  paired = pairing.pair(written, found)
  written_rows(written, found, paired.partners) + leftover_rows(written, found, paired)
}

pub fn passes(judged: [Row]) -> Bool { judged.all(row => row.outcome.is_good) }

fn written_rows(written: [Page], found: [Finding], partners: [Size?]) -> List<Row> {
  arrivals = partners.map(partner => if partner is some(heard) and found[heard].status == :ok {
    partner
  } else {
    none
  })

  is_early = early_arrivals(written, arrivals)
  List.filled_by(written.size, index => Row {
    written: index,
    heard: partners[index],
    outcome: outcome_of(partners[index] is not none, arrivals[index] is not none, is_early[index]),
  })
}

table outcome_of(is_paired: Bool, is_whole: Bool, is_early: Bool) -> Outcome {
  false | _     | _     => :missing
  true  | false | _     => :damaged
  true  | true  | true  => :too_early
  true  | true  | false => :arrived
}

// Says for each page whether it arrived before another that should precede it. `arrivals` has the
// finding of each page that was heard whole.
fn early_arrivals(written: [Page], arrivals: [Size?]) -> List<Bool> {
  last_urgent = last_urgent_arrival(written, arrivals)
  var is_early = List.filled(written.size, false), latest = Map<(Address, Priority), Size>()
  for index, page in written {
    heard = arrivals[index] else continue
    last_for_pager = max(heard, latest.get((page.address, page.priority)) else heard)
    latest[(page.address, page.priority)] = last_for_pager
    is_early[index] = heard < last_for_pager or page.priority == :routine and heard < last_urgent
  }

  is_early
}

// If there's none, this is 0, which nothing comes before.
fn last_urgent_arrival(written: [Page], arrivals: [Size?]) -> Size {
  var last: Size = 0
  for index, page in written {
    if page.priority == :urgent and arrivals[index] is some(heard) { last = max(last, heard) }
  }

  last
}

fn leftover_rows(written: [Page], found: [Finding], paired: Pairing) -> List<Row> {
  taken = Set.of(paired.partners)
  addresses = Set.of(written.map(page => Int(page.address)))
  var leftovers = List<Row>()
  for heard, finding in found {
    (address, _) = finding.recipient else continue
    if taken.has(heard) { continue }
    outcome: Outcome = if paired.repeats[heard] {
      :repeat
    } else if addresses.has(address) {
      :unexpected
    } else {
      :other
    }

    leftovers.push(Row { written: none, heard, outcome })
  }

  leftovers
}
