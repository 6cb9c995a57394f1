// The heard pages that no written page has taken yet. They're filed by their text, so finding those
// that fit a page takes no longer when its pager has thousands of others.
import ./findings { Finding, Status }
import ./pages { Page }
import ./words { Address, Function }

// Pages that were heard whole are paired first, and then those that may be only a beginning.
pub type Round = whole | partial

pub spec fn fits(finding: Finding, page: Page, round: Round) -> Bool {
  finding.recipient == (page.address, page.function) and match round {
    :whole => finding.status == :ok and finding.text == page.text
    :partial =>
      finding.status is :cut_off | :unconfirmed and finding.text.bytes.is_prefix_of(page.text.bytes)
  }
}

pub spec fn fits_any(finding: Finding, written: [Page]) -> Bool {
  any page in written { fits(finding, page, :whole) or fits(finding, page, :partial) }
}

table round_of(status: Status) -> Round? {
  :ok                      => :whole
  :cut_off or :unconfirmed => :partial
  :no_address or :unreadable or :no_sync or :bad_length => none
}

// Findings with the same key fit the same written pages.
type Key = (Round?, (Address, Function)?, [u8])

pub type Pool {
  pub readonly found: [Finding],
  first_free: Map<Key, Size>,
  next_alike: List<Size?>,   // For each finding, this is the next one with the same key.
  partial_sizes: Set<Size>,  // No other beginning of a text is worth looking up.
}
  claim are_under_their_keys(@first_free, @found)
  claim @next_alike.size == @found.size
  claim every heard, next in @next_alike { is_next_alike(next, heard, @found) }
  claim every finding in @found {
    if round_of(finding.status) == :partial { @partial_sizes.has(finding.text.size) }
  }

spec fn are_under_their_keys(firsts: Map<Key, Size>, found: [Finding]) -> Bool {
  every key, first in firsts { first < found.size and key_of(found[first]) == key }
}

spec fn are_alike(first: Int, second: Int, found: [Finding]) -> Bool {
  0 <= first < second < found.size and key_of(found[first]) == key_of(found[second])
}

spec fn is_next_alike(next: Size?, heard: Int, found: [Finding]) -> Bool {
  end = next else found.size
  (next is none or are_alike(heard, end, found))
    and every between in heard + 1..end { not are_alike(heard, between, found) }
}

pub spec fn Pool.is_free(self, heard: Int) -> Bool {
  0 <= heard < @found.size
    and @first_free.get(key_of(@found[heard])) is some(first)
    and first <= heard
}

fn key_of(finding: Finding) -> Key {
  (round_of(finding.status), finding.recipient, finding.text.bytes)
}

pub fn Pool.new(found: [Finding]) -> Pool {
  claim identical(result.found, found) and every heard in 0..found.size { result.is_free(heard) }

  var first_free = Map<Key, Size>(), partial_sizes = Set<Size>()
  var next_alike: List<Size?> = List.filled(found.size, none)
  for heard, finding in reverse found {
    invariant next_alike.size == found.size and are_under_their_keys(first_free, found)
    invariant every _, first in first_free { heard <= first }
    invariant every done in heard..found.size {
      first_free.get(key_of(found[done])) is some(first) and first <= done
    }

    invariant every done in heard..found.size { is_next_alike(next_alike[done], done, found) }

    next_alike[heard] = first_free.put(key_of(finding), heard)
    if round_of(finding.status) == :partial { partial_sizes.add(finding.text.size) }
  }

  Pool { found, first_free, next_alike, partial_sizes }
}

// Returns the first free finding of each key that fits the page.
fn Pool.candidates(self, page: Page, round: Round) -> List<Size> {
  claim every heard in result {
    heard < @found.size
      and fits(@found[heard], page, round)
      and @first_free.get(key_of(@found[heard])) == heard
  }

  claim every finding in @found {
    if fits(finding, page, round) and @first_free.get(key_of(finding)) is some(first) {
      result.has(first)
    }
  }

  sizes: List<Size> = match round {
    :whole => [page.text.size]
    :partial => @partial_sizes.keys().filter(size => size <= page.text.size)
  }

  sizes.filter_map(
    size => @first_free.get((round, (page.address, page.function), page.text.bytes[..size]))
  )
}

// Takes the earliest free finding that fits the page, and returns its index.
pub fn Pool.take_for(edit self, page: Page, round: Round) -> Size? {
  claim if result is some(taken) {
    (old self).is_free(taken) and fits(@found[taken], page, round)
  }

  claim every other, finding in @found {
    if (old self).is_free(other) and fits(finding, page, round) {
      result is some(taken) and taken <= other
    }
  }

  claim identical(@found, old @found)
  claim every other in 0..@found.size {
    @is_free(other) == ((old self).is_free(other) and result != other)
  }

  heard = try @candidates(page, round).min()
  key = key_of(@found[heard])
  match @next_alike[heard] {
    some(next) => @first_free[key] = next
    none => @first_free.swap_remove(key)
  }

  heard
}

// Says for each finding whether it's free, and would fit any of these pages in either round.
pub fn Pool.repeats_of(self, written: [Page]) -> List<Bool> {
  claim result.size == @found.size
  claim every heard, finding in @found {
    result[heard] == (@is_free(heard) and fits_any(finding, written))
  }

  var fitting = Set<Size>()
  for done, page in written {
    invariant every finding in @found {
      if @first_free.get(key_of(finding)) is some(first) {
        fitting.has(first) == fits_any(finding, written[..done])
      }
    }

    fitting.extend(@candidates(page, :whole))
    fitting.extend(@candidates(page, :partial))
  }

  List.filled_by(@found.size, heard => {
    @first_free.get(key_of(@found[heard])) is some(first) and first <= heard and fitting.has(first)
  })
}
