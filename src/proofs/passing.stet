// Why each written page is paired with its own copy, even if other pages have the same text.
part of round_trip

spec fn goes_before(first: Page, second: Page) -> Bool {
  if first.priority == second.priority {
    first.line < second.line
  } else {
    first.priority == :urgent
  }
}

spec fn is_in_turn(list: [Page]) -> Bool {
  every later in 0..list.size {
    every earlier in 0..later { goes_before(list[earlier], list[later]) }
  }
}

spec fn is_allowed_order(sent: [Page], written: [Page]) -> Bool {
  pages.are_in_file_order(written)
    and every page in written { sent.has(page) }
    and every page in sent { written.has(page) }
    and every later in 0..sent.size {
      every earlier in 0..later {
        if sent[earlier].address == sent[later].address
            or sent[earlier].priority != sent[later].priority {
          goes_before(sent[earlier], sent[later])
        }
      }
    }
}

spec fn are_ok_copies(found: [Finding], sent: [Page]) -> Bool {
  found.size == sent.size and every index, page in sent { is_ok_copy_of(found[index], page) }
}

proof fn a_filter_keeps_file_order(list: [Page], keep: fn(Page) -> Bool) {
  require pages.are_in_file_order(list)

  claim pages.are_in_file_order(list.filter(keep))

  if list.size > 0 { a_filter_keeps_file_order(list[..list.size - 1], keep) }
}

proof fn a_pagers_pages_are_in_turn(sent: [Page], earlier: Int, later: Int) {
  require 0 <= earlier < later < sent.size, sent[earlier].address == sent[later].address
  require is_in_turn(schedule.pages_for(sent[later].address, sent))

  claim goes_before(sent[earlier], sent[later])
}

proof fn the_schedule_is_allowed(written: [Page], first: Address?, sent: [Page]) {
  require pages.are_in_file_order(written), sent == schedule.order(written, first)

  claim is_allowed_order(sent, written)

  spec urgent = written.filter(page => page.priority == :urgent)
  spec routine = written.filter(page => page.priority != :urgent)
  a_filter_keeps_file_order(written, page => page.priority == :urgent)
  a_filter_keeps_file_order(written, page => page.priority != :urgent)
  prove every own in sent { is_in_turn(schedule.pages_for(own.address, sent)) } by {
    a_filter_keeps_file_order(urgent, page => page.address == own.address)
    a_filter_keeps_file_order(routine, page => page.address == own.address)
    prove is_in_turn(
      schedule.pages_for(own.address, urgent) + schedule.pages_for(own.address, routine)
    )
  }

  prove every later in 0..sent.size {
    every earlier in 0..later {
      if sent[earlier].address == sent[later].address { goes_before(sent[earlier], sent[later]) }
    }
  } by {
    a_pagers_pages_are_in_turn(sent, earlier, later)
  }

  permutation_has_same_items(sent, written)
}

// The pages that choose before it took their own copies. So its copy is free, and no earlier one
// is.
proof fn a_page_takes_its_own_copy(
  written: [Page],
  sent: [Page],
  found: [Finding],
  partners: [Size?],
  index: Size,
) {
  require is_allowed_order(sent, written), are_ok_copies(found, sent), index < written.size
  require pairing.follows_the_rounds(partners, written, found)
  decreases index + if written[index].priority == :urgent { 0 } else { written.size }

  claim partners[index] is some(heard) and sent[heard] == written[index]

  prove every other, rival in written {
    if goes_before(rival, written[index]) {
      partners[other] is some(theirs) and sent[theirs] == rival
    }
  } by {
    a_page_takes_its_own_copy(written, sent, found, partners, other)
  }

  // No page ahead of it has its copy, so it took that or an earlier one for the same pager.
  if sent.find_where(page => page == written[index]) is some(own) {
    prove partners[index] is some(taken) and taken <= own
  }
}

proof fn an_allowed_order_passes(written: [Page], sent: [Page], found: [Finding], judged: [Row]) {
  require is_allowed_order(sent, written), are_ok_copies(found, sent)
  require judged == verdict.rows(written, found)

  claim every row in judged { row.outcome == :arrived }

  spec partners = verdict.partners_in(judged, written.size)
  prove every index, page in written { partners[index] is some(heard) and sent[heard] == page } by {
    a_page_takes_its_own_copy(written, sent, found, partners, index)
  }

  prove every index in 0..written.size { judged[index].outcome == :arrived }
  prove every heard in 0..sent.size { partners.has(heard) } by { prove written.has(sent[heard]) }
  prove judged.size == written.size by {
    if judged.size > written.size {
      prove judged[written.size].heard is some(extra) and partners.has(extra)
    }
  }
}
