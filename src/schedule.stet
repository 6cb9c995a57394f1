// Decides the order in which pages go out. The search only proposes a turn for each page, so
// whatever it proposes, no page is lost or repeated, and none is put ahead of an urgent one, or of
// one that was written earlier for the same address and priority.
import ./batches { end_of }
import ./pages { Page, Priority }
import ./search
import ./words { Address }

part proofs/schedule

// The pages for `first` go ahead of the others of their priority, even if that takes longer.
pub fn order(pages: [Page], first: Address? = none) -> List<Page> {
  claim is_permutation(result, pages)
  claim every later in 0..result.size {
    every earlier in 0..later {
      not (result[earlier].priority == :routine and result[later].priority == :urgent)
    }
  }

  // Each pager gets its urgent pages as they were written, and then its routine ones.
  claim every address: Address {
    pages_for(address, result)
      == pages_for(address, pages.filter(page => page.priority == :urgent))
        + pages_for(address, pages.filter(page => page.priority != :urgent))
  }

  // All that's ahead of a page for `first` is its own, or else urgent while it's routine.
  claim every later, page in result {
    every ahead in result[..later] {
      if page.address == first {
        ahead.address == first or (ahead.priority == :urgent and page.priority == :routine)
      }
    }
  }

  // Sorting out the slots never holds up the last urgent page, or the last page of all.
  spec written_urgent = moved_up(first, pages.filter(page => page.priority == :urgent))
  spec written_routine = moved_up(first, pages.filter(page => page.priority != :urgent))
  claim finish(result[..written_urgent.size], 0) <= finish(written_urgent, 0)
  claim finish(result, 0) <= finish(written_urgent + written_routine, 0)

  urgent = led_by(first, pages.filter(page => page.priority == :urgent), 0)
  routine = led_by(first, pages.filter(page => page.priority != :urgent), end_of_all(urgent, 0))
  proof finish_in_two_parts(urgent, routine, 0)
  proof sooner_is_no_worse(written_routine, finish(urgent, 0), finish(written_urgent, 0))
  urgent + routine
}

pub spec fn pages_for(address: Address, pages: [Page]) -> List<Page> {
  pages.filter(page => page.address == address)
}

// The order given, but with any pages for `first` at the front.
spec fn moved_up(first: Address?, pages: [Page]) -> List<Page> {
  address = first else return pages
  pages_for(address, pages) + pages.filter(page => page.address != address)
}

// Sends the pages for `first` as given, and fits the rest to where those end.
fn led_by(first: Address?, pages: [Page], start: Size) -> List<Page> {
  claim is_permutation(result, pages)
  claim every address: Address { pages_for(address, result) == pages_for(address, pages) }
  claim every later in 0..result.size {
    every earlier in 0..later {
      if result[later].address == first { result[earlier].address == first }
    }
  }

  claim finish(result, start) <= finish(moved_up(first, pages), start)

  leader = first else return shortened(pages, start)
  leading = pages.filter(page => page.address == leader)
  rest = shortened(pages.filter(page => page.address != leader), end_of_all(leading, start))
  proof finish_in_two_parts(leading, rest, start)
  proof finish_in_two_parts(leading, pages.filter(page => page.address != leader), start)
  prove every address: Address {
    pages_for(address, leading + rest) == pages_for(address, pages)
  } by {
    moving_up_keeps_a_pagers_order(pages, leader, address)
  }

  leading + rest
}

// Keeps the order given unless another one ends sooner.
fn shortened(pages: [Page], start: Size) -> List<Page> {
  claim is_permutation(result, pages)
  claim every address: Address { pages_for(address, result) == pages_for(address, pages) }
  claim finish(result, start) <= finish(pages, start)

  proposed = rearranged(pages, search.short_order(pages, start))
  if end_of_all(proposed, start) < end_of_all(pages, start) { proposed } else { pages }
}

fn rearranged(pages: [Page], indexes: [Size]) -> List<Page> {
  claim is_permutation(result, pages)
  claim every address: Address { pages_for(address, result) == pages_for(address, pages) }

  turns = turns_of(pages, indexes)
  var entries = List.filled_by(pages.size, index => (turns[index], pages[index]))
  spec written = entries
  entries.sort_by(entry => entry.0)
  prove every address: Address {
    pages_for(address, entries.map(entry => entry.1)) == pages_for(address, pages)
  } by {
    sorting_keeps_a_pagers_order(entries, written, address)
  }

  entries.map(entry => entry.1)
}

// Each page has the turn that was proposed, unless it would overtake another for the same address.
fn turns_of(pages: [Page], indexes: [Size]) -> List<Int> {
  claim result.size == pages.size
  claim every later in 0..pages.size {
    every earlier in 0..later {
      if pages[earlier].address == pages[later].address { result[earlier] < result[later] }
    }
  }

  var proposed = List.filled(pages.size, 0)
  for turn, index in indexes { proposed[index] = turn }

  var turns = List<Int>(), next_turns = Map<Address, Int>()
  for index, page in pages {
    invariant turns.size == index
    invariant every earlier in 0..index {
      next_turns.get(pages[earlier].address) is some(next) and turns[earlier] < next
    }

    turn = max(proposed[index], next_turns.get(page.address) else 0)
    next_turns[page.address] = turn + 1
    turns.push(turn)
  }

  turns
}

fn end_of_all(pages: [Page], start: Size) -> Size {
  claim result == finish(pages, start)

  var position = start
  for done, page in pages {
    invariant position == finish(pages[..done], start)

    position = end_of(page, position)
  }

  position
}

// The position just past the last page, if they go in this order from `start`.
spec fn finish(pages: [Page], start: Int) -> Int {
  last = pages.last() else return start
  ready = finish(pages[..pages.size - 1], start)
  into_slot = (ready - last.address % 8 * 2).floor_mod(16)
  wait = if into_slot < 2 { 0 } else { 16 - into_slot }
  ready + wait + 1 + (last.text.size * 7).ceil_div(20)
}
