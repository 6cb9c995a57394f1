// The heard pages that no written page has taken yet. They're filed by their text, so finding those
// that fit a page takes no longer when its pager has thousands of others.
import ./findings { Finding, Status }
import ./pages { Page }
import ./words { Address, Function }

// Pages that were heard whole are paired first, and then those that may be only a beginning.
pub type Round = whole | partial

pub table round_of(status: Status) -> Round? {
  :ok                      => :whole
  :cut_off or :unconfirmed => :partial
  :no_address or :unreadable or :no_sync or :bad_length => none
}

// Findings with the same key fit the same written pages.
type Key = (Round?, (Address, Function)?, [u8])

pub type Pool {
  found: [Finding],
  first_free: Map<Key, Size>,
  next_alike: List<Size?>,   // For each finding, this is the next one with the same key.
  partial_sizes: Set<Size>,  // No other beginning of a text is worth looking up.
}

fn key_of(finding: Finding) -> Key {
  (round_of(finding.status), finding.recipient, finding.text.bytes)
}

pub fn Pool.new(found: [Finding]) -> Pool {
  var first_free = Map<Key, Size>(), partial_sizes = Set<Size>()
  var next_alike: List<Size?> = List.filled(found.size, none)
  for heard, finding in reverse found {
    next_alike[heard] = first_free.put(key_of(finding), heard)
    if round_of(finding.status) == :partial { partial_sizes.add(finding.text.size) }
  }

  Pool { found, first_free, next_alike, partial_sizes }
}

// Returns the first free finding of each key that fits the page.
fn Pool.candidates(self, page: Page, round: Round) -> List<Size> {
  sizes: List<Size> = match round {
    :whole => [page.text.size]
    :partial => @partial_sizes.keys().filter(size => size <= page.text.size)
  }

  sizes.filter_map(
    size => @first_free.get((round, (page.address, page.function), page.text.bytes[..size]))
  )
}

// Takes the earliest free finding that fits the page, and returns its index.
pub fn Pool.take_for(edit self, page: Page, round: Round) -> Size? {
  heard = try @candidates(page, round).min()
  key = key_of(@found[heard])
  match @next_alike[heard] {
    some(next) => @first_free[key] = next
    none => @first_free.swap_remove(key)
  }

  heard
}

// Says for each finding whether it's free, and would fit any of these pages in either round.
pub fn Pool.repeats_of(self, written: [Page]) -> List<Bool> {
  var fitting = Set<Size>()
  for page in written {
    fitting.extend(@candidates(page, :whole))
    fitting.extend(@candidates(page, :partial))
  }

  List.filled_by(@found.size, heard => {
    @first_free.get(key_of(@found[heard])) is some(first) and first <= heard and fitting.has(first)
  })
}
