// How a file's pages go out. `plan` shows the very plan that `encode` sends.
import ./batches { Layout }
import ./pages { Page }
import ./schedule
import ./words { Address }

pub data Plan {
  pages: List<Page>,  // These are in the order that they're sent.
  layout: Layout,
}

pub fn to_send(written: [Page], first: Address?) -> Plan {
  ordered = schedule.order(written, first)
  layout = batches.lay_out(ordered)
  Plan { pages: ordered, layout }
}

// The idle words that only fill out the last batch aren't counted.
pub fn waiting_words(layout: Layout) -> Int {
  last_start = layout.starts.last() else return 0
  layout.words[..last_start].count(word => word == :idle)
}

// Reordering is measured against sending the urgent pages as written, and then the routine ones.
pub fn waiting_without_reordering(written: [Page]) -> Int {
  waiting_words(batches.lay_out(written.sorted_by(page => page.priority == :routine)))
}
