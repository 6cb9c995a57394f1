part of schedule

proof fn finish_in_two_parts(first: [Page], second: [Page], start: Int) {
  claim finish(first + second, start) == finish(second, finish(first, start))
}

proof fn sooner_is_no_worse(pages: [Page], sooner: Int, later: Int) {
  require sooner <= later

  claim finish(pages, sooner) <= finish(pages, later)
}

proof fn moving_up_keeps_a_pagers_order(pages: [Page], leader: Address, address: Address) {
  claim pages_for(address, pages_for(leader, pages))
      + pages_for(address, pages.filter(page => page.address != leader))
    == pages_for(address, pages)

  if pages.size > 0 {
    moving_up_keeps_a_pagers_order(pages[..pages.size - 1], leader, address)
  }
}

proof fn sorting_keeps_a_pagers_order(
  sorted: [(Int, Page)],
  written: [(Int, Page)],
  address: Address,
) {
  require is_permutation(sorted, written)
  require every later in 0..sorted.size {
    every earlier in 0..later { sorted[earlier].0 <= sorted[later].0 }
  }

  require every later in 0..written.size {
    every earlier in 0..later {
      if written[earlier].1.address == written[later].1.address {
        written[earlier].0 < written[later].0
      }
    }
  }

  claim pages_for(address, sorted.map(entry => entry.1))
    == pages_for(address, written.map(entry => entry.1))

  spec own_sorted = sorted.filter(entry => entry.1.address == address)
  spec own_written = written.filter(entry => entry.1.address == address)
  permutation_filter(sorted, written, entry => entry.1.address == address)
  permutation_sorted(own_sorted, own_written, (a, b) => a.0 < b.0)
  turns_are_ignored(sorted, address)
}

proof fn turns_are_ignored(entries: [(Int, Page)], address: Address) {
  claim pages_for(address, entries.map(entry => entry.1))
    == entries.filter(entry => entry.1.address == address).map(entry => entry.1)
}
