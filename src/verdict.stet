// Judges a recording against the pages that were written for it.
import ./findings { Finding }
import ./pages { Page, Priority }
import ./pairing { Pairing }
import ./pool
import ./words { Address }

pub table Outcome | text: Str    | is_good: Bool {
  arrived         | "arrived"    | true
  too_early       | "too early"  | false
  damaged         | "damaged"    | false
  missing         | "missing"    | false
  repeat          | "repeat"     | true
  unexpected      | "unexpected" | false
  other           | "other"      | true
}

// The index of a written page, of a finding, or of both if they were paired.
pub data Row { written: Size?, heard: Size?, outcome: Outcome }

// Returns a row for each written page, and then one for each heard page that's left over.
pub fn rows(written: [Page], found: [Finding]) -> List<Row> {
  claim lists_each_once(result, written, found)

  spec partners = partners_in(result, written.size)
  claim pairing.follows_the_rounds(partners, written, found)
  claim every index in 0..written.size {
    result[index].outcome == due_outcome(index, partners, written, found)
  }

  claim every row in result[written.size..] { is_leftover_row(row, written, found) }
  claim are_in_heard_order(result[written.size..])

  paired = pairing.pair(written, found)
  written_rows(written, found, paired.partners) + leftover_rows(written, found, paired)
}

pub fn passes(judged: [Row]) -> Bool {
  claim result == every row in judged { row.outcome is :arrived | :repeat | :other }

  judged.all(row => row.outcome.is_good)
}

// Each written page and each heard page is in one row, and nothing without an address is in any.
spec fn lists_each_once(judged: [Row], written: [Page], found: [Finding]) -> Bool {
  judged.size >= written.size
    and every index, row in judged {
      if index < written.size {
        row.written == index
      } else {
        row.written is none and row.heard is not none
      }
    }
    and every heard, finding in found {
      (finding.recipient is not none) == any row in judged { row.heard == heard }
    }
    and every index, row in judged {
      if row.heard is some(heard) {
        heard < found.size and every earlier in 0..index { judged[earlier].heard != heard }
      }
    }
}

pub spec fn partners_in(judged: [Row], count: Size) -> List<Size?> {
  judged[..min(count, judged.size)].map(row => row.heard)
}

spec fn are_in_heard_order(judged: [Row]) -> Bool {
  every later in 0..judged.size {
    every earlier in 0..later {
      judged[earlier].heard is some(first)
        and judged[later].heard is some(second)
        and first < second
    }
  }
}

pub spec fn should_precede(first: Int, second: Int, written: [Page]) -> Bool {
  if not (0 <= first < written.size and 0 <= second < written.size) { return false }
  written[first].priority == :urgent and written[second].priority == :routine
    or written[first].priority == written[second].priority
      and written[first].address == written[second].address
      and first < second
}

spec fn due_outcome(index: Int, partners: [Size?], written: [Page], found: [Finding]) -> Outcome {
  if not (0 <= index < partners.size) { return :missing }
  heard = partners[index] else return :missing
  if found.get(heard)?.status != :ok { return :damaged }
  has_overtaken = any other, partner in partners {
    should_precede(other, index, written)
      and partner is some(later)
      and heard < later
      and found.get(later)?.status == :ok
  }

  if has_overtaken { :too_early } else { :arrived }
}

spec fn is_leftover_row(row: Row, written: [Page], found: [Finding]) -> Bool {
  heard = row.heard else return false
  finding = found.get(heard) else return false
  (address, _) = finding.recipient else return false
  is_repeat = pool.fits_any(finding, written)
  is_ours = any page in written { page.address == address }
  row.written is none and match row.outcome {
    :repeat => is_repeat
    :unexpected => not is_repeat and is_ours
    :other => not is_ours
    :arrived | :too_early | :damaged | :missing => false
  }
}

fn written_rows(written: [Page], found: [Finding], partners: [Size?]) -> List<Row> {
  proved require pairing.is_one_to_one(partners, written, found)

  claim result.size == written.size
  claim every index, row in result {
    row.written == index
      and row.heard == partners[index]
      and row.outcome == due_outcome(index, partners, written, found)
  }

  arrivals = partners.map(partner => if partner is some(heard) and found[heard].status == :ok {
    partner
  } else {
    none
  })

  is_early = early_arrivals(written, arrivals)
  List.filled_by(written.size, index => Row {
    written: index,
    heard: partners[index],
    outcome: outcome_of(partners[index] is not none, arrivals[index] is not none, is_early[index]),
  })
}

table outcome_of(is_paired: Bool, is_whole: Bool, is_early: Bool) -> Outcome {
  false | _     | _     => :missing
  true  | false | _     => :damaged
  true  | true  | true  => :too_early
  true  | true  | false => :arrived
}

// Says for each page whether it arrived before another that should precede it. `arrivals` has the
// finding of each page that was heard whole.
fn early_arrivals(written: [Page], arrivals: [Size?]) -> List<Bool> {
  require arrivals.size == written.size

  claim result.size == written.size
  claim every index in 0..written.size { result[index] == overtakes(index, arrivals, written) }

  last_urgent = last_urgent_arrival(written, arrivals)
  var is_early = List.filled(written.size, false), latest = Map<(Address, Priority), Size>()
  for index, page in written {
    invariant every done in 0..index {
      if arrivals[done] is some(at) {
        latest.get((written[done].address, written[done].priority)) is some(last) and at <= last
      }
    }

    invariant every pager, last in latest {
      any done in 0..index {
        arrivals[done] == last and pager == (written[done].address, written[done].priority)
      }
    }

    heard = arrivals[index] else continue
    last_for_pager = max(heard, latest.get((page.address, page.priority)) else heard)
    latest[(page.address, page.priority)] = last_for_pager
    is_early[index] = heard < last_for_pager or page.priority == :routine and heard < last_urgent
  }

  is_early
}

spec fn overtakes(index: Int, arrivals: [Size?], written: [Page]) -> Bool {
  0 <= index < arrivals.size and arrivals[index] is some(heard) and any other, arrival in arrivals {
    should_precede(other, index, written) and arrival is some(later) and heard < later
  }
}

// If there's none, this is 0, which nothing comes before.
fn last_urgent_arrival(written: [Page], arrivals: [Size?]) -> Size {
  require arrivals.size == written.size

  claim every index, page in written {
    if page.priority == :urgent and arrivals[index] is some(heard) { heard <= result }
  }

  claim result == 0
    or any index, page in written { page.priority == :urgent and arrivals[index] == result }

  var last: Size = 0
  for index, page in written {
    if page.priority == :urgent and arrivals[index] is some(heard) { last = max(last, heard) }
  }

  last
}

fn leftover_rows(written: [Page], found: [Finding], paired: Pairing) -> List<Row> {
  proved require pairing.is_one_to_one(paired.partners, written, found)
  proved require pairing.marks_the_repeats(paired, written, found)

  claim every row in result {
    is_leftover_row(row, written, found) and not paired.partners.has(row.heard)
  }

  claim every heard, finding in found {
    if finding.recipient is not none and not paired.partners.has(heard) {
      any row in result { row.heard == heard }
    }
  }

  claim are_in_heard_order(result)

  taken = Set.of(paired.partners)
  addresses = Set.of(written.map(page => Int(page.address)))
  var leftovers = List<Row>()
  for heard, finding in found {
    (address, _) = finding.recipient else continue
    if taken.has(heard) { continue }
    outcome: Outcome = if paired.repeats[heard] {
      :repeat
    } else if addresses.has(address) {
      :unexpected
    } else {
      :other
    }

    leftovers.push(Row { written: none, heard, outcome })
  }

  leftovers
}

// A pass never hides a callout that was lost, changed or overtaken.
pub proof fn a_pass_means_every_page_arrived(
  written: [Page],
  found: [Finding],
  judged: [Row],
  index: Size,
) {
  require judged == rows(written, found), passes(judged), index < written.size

  spec page = written[index]
  claim judged[index].heard is some(heard)
    and found[heard].status == :ok
    and found[heard].recipient == (page.address, page.function)
    and found[heard].text == page.text
  claim every other, rival in written {
    judged[index].heard is some(own)
      and judged[other].heard is some(theirs)
      and (own == theirs) == (index == other)
      and (if page.priority == :urgent and rival.priority == :routine { own < theirs })
      and (if page.priority == rival.priority and page.address == rival.address and index < other {
        own < theirs
      })
  }
}

// Nor does it hide a false alarm: whatever was heard for one of our pagers is all or part of its
// own page.
pub proof fn a_pass_means_no_false_alarm(
  written: [Page],
  found: [Finding],
  heard: Size,
  ours: Page,
) {
  require passes(rows(written, found)), heard < found.size, written.has(ours)
  require found[heard].recipient is some((address, _)) and address == ours.address

  claim pool.fits_any(found[heard], written)
}
