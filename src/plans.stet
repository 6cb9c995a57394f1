// How a file's pages go out. `plan` shows the very plan that `encode` sends.
import ./batches { Layout }
import ./pages { Page }
import ./schedule
import ./words { Address }

pub data Plan {
  pages: List<Page>,  // These are in the order that they're sent.
  layout: Layout,
}

pub fn to_send(written: [Page], first: Address?) -> Plan {
  in_order(schedule.order(written, first))
}

// What reordering is measured against: the urgent pages as written, and then the routine ones.
pub fn without_reordering(written: [Page]) -> Plan {
  in_order(written.sorted_by(page => page.priority == :routine))
}

fn in_order(take pages: List<Page>) -> Plan {
  layout = batches.lay_out(pages)
  Plan { pages, layout }
}
