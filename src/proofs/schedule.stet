part of schedule

proof fn finish_in_two_parts(first: [Page], second: [Page]) {
  claim finish(first + second, 0) == finish(second, finish(first, 0))
}

proof fn sooner_is_no_worse(pages: [Page], sooner: Int, later: Int) {
  require sooner <= later

  claim finish(pages, sooner) <= finish(pages, later)
}

proof fn sorting_keeps_a_pagers_order(
  sorted: [(Int, Page)],
  written: [(Int, Page)],
  address: Address,
) {
  require is_permutation(sorted, written)
  require every later in 0..sorted.size {
    every earlier in 0..later { sorted[earlier].0 <= sorted[later].0 }
  }

  require every later in 0..written.size {
    every earlier in 0..later {
      if written[earlier].1.address == written[later].1.address {
        written[earlier].0 < written[later].0
      }
    }
  }

  claim pages_for(address, sorted.map(entry => entry.1))
    == pages_for(address, written.map(entry => entry.1))

  spec own_sorted = sorted.filter(entry => entry.1.address == address)
  spec own_written = written.filter(entry => entry.1.address == address)
  permutation_filter(sorted, written, entry => entry.1.address == address)
  permutation_sorted(own_sorted, own_written, (a, b) => a.0 < b.0)
  turns_are_ignored(sorted, address)
}

proof fn turns_are_ignored(entries: [(Int, Page)], address: Address) {
  claim pages_for(address, entries.map(entry => entry.1))
    == entries.filter(entry => entry.1.address == address).map(entry => entry.1)
}
