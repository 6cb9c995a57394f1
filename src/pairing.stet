// Pairs written pages with the pages that were heard.
import ./findings { Finding }
import ./pages { Page, Priority }
import ./pool { Pool, Round, fits }

part proofs/pairing

pub data Pairing {
  partners: List<Size?>,  // For each written page, this is the index of its finding.
  repeats: List<Bool>,    // For each finding, this says whether it's left over but would fit.
}

pub fn pair(written: [Page], found: [Finding]) -> Pairing {
  claim follows_the_rounds(result.partners, written, found)
  claim marks_the_repeats(result, written, found)

  var free = Pool(found)
  var partners: List<Size?> = List.filled(written.size, none)
  choose(edit partners, edit free, written, :whole, :urgent)
  choose(edit partners, edit free, written, :whole, :routine)
  choose(edit partners, edit free, written, :partial, :urgent)
  choose(edit partners, edit free, written, :partial, :routine)
  Pairing { partners, repeats: free.repeats_of(written) }
}

pub spec fn follows_the_rounds(partners: [Size?], written: [Page], found: [Finding]) -> Bool {
  is_one_to_one(partners, written, found) and every index in 0..written.size {
    every round: Round { had_its_choice(index, round, partners, written, found) }
  }
}

pub spec fn marks_the_repeats(paired: Pairing, written: [Page], found: [Finding]) -> Bool {
  paired.repeats.size == found.size and every heard, finding in found {
    paired.repeats[heard] == (not paired.partners.has(heard) and pool.fits_any(finding, written))
  }
}

// Each partner fits its page, and no two pages have the same one.
pub spec fn is_one_to_one(partners: [Size?], written: [Page], found: [Finding]) -> Bool {
  partners.size == written.size and every index, page in written {
    if partners[index] is some(heard) {
      heard < found.size
        and (fits(found[heard], page, :whole) or fits(found[heard], page, :partial))
        and every other in 0..written.size { other == index or partners[other] != heard }
    }
  }
}

// Whatever fits the page in this round, it took that or an earlier one, unless it was already
// paired or that one went to a page that chooses before it.
pub spec fn had_its_choice(
  index: Int,
  round: Round,
  partners: [Size?],
  written: [Page],
  found: [Finding],
) -> Bool {
  if not (0 <= index < written.size and partners.size == written.size) { return false }
  page = written[index]
  every heard, finding in found {
    if fits(finding, page, round) {
      has_better = partners[index] is some(own)
        and own < found.size
        and (fits(found[own], page, round) and own <= heard
          or round == :partial and fits(found[own], page, :whole))
      has_better or any other, rival in written {
        partners[other] == heard
          and if rival.priority == page.priority {
            other < index
          } else {
            rival.priority == :urgent
          }
      }
    }
  }
}

// The unpaired pages of one priority choose in the order they were written.
fn choose(
  edit partners: List<Size?>,
  edit free: Pool,
  written: [Page],
  round: Round,
  priority: Priority,
) {
  proved require is_settled(turn_of(round, priority, 0, written.size), partners, free, written)

  claim identical(free.found, old free.found)
  claim is_settled(turn_of(round, priority, written.size, written.size), partners, free, written)

  for index, page in written {
    invariant is_settled(turn_of(round, priority, index, written.size), partners, free, written)

    if page.priority == priority and partners[index] is none {
      partners[index] = free.take_for(page, round)
    }
  }
}
