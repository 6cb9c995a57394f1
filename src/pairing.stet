// Pairs written pages with the pages that were heard.
import ./findings { Finding }
import ./pages { Page, Priority }
import ./pool { Pool, Round }

pub data Pairing {
  partners: List<Size?>,  // For each written page, this is the index of its finding.
  repeats: List<Bool>,    // For each finding, this says whether it's left over but would fit.
}

pub fn pair(written: [Page], found: [Finding]) -> Pairing {
  var free = Pool(found)
  var partners: List<Size?> = List.filled(written.size, none)
  choose(edit partners, edit free, written, :whole, :urgent)
  choose(edit partners, edit free, written, :whole, :routine)
  choose(edit partners, edit free, written, :partial, :urgent)
  choose(edit partners, edit free, written, :partial, :routine)
  Pairing { partners, repeats: free.repeats_of(written) }
}

// The unpaired pages of one priority choose in the order they were written.
fn choose(
  edit partners: List<Size?>,
  edit free: Pool,
  written: [Page],
  round: Round,
  priority: Priority,
) {
  for index, page in written {
    if page.priority == priority and partners[index] is none {
      partners[index] = free.take_for(page, round)
    }
  }
}
