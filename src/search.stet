// Looks for the order of some pages that ends soonest, and so has the fewest idle words between
// them. It ignores their priorities. Pages for one address stay in the order given.
import ./batches { end_of, start_of }
import ./pages { Page }
import ./words { slot_of }

// How many pages are searched exactly. Each one more doubles the time and the memory.
pub type ExactLimit = Int where 0 <= it <= 16

// Returns the pages' indexes, in the order to send them from position `start`. While too many
// remain for an exact search, it takes the oldest page whose slot comes round first.
pub fn short_order(pages: [Page], start: Size, exact_limit: ExactLimit = 16) -> List<Size> {
  var queues = List.filled(8, Deque<Size>())
  for index, page in pages { queues[slot_of(page.address)].push_back(index) }

  var order = List<Size>(), position = start
  while pages.size - order.size > exact_limit {
    oldest = queues.filter_map(queue => queue.first())
    next = oldest.min_by(index => start_of(pages[index], position))
      else panic("every page that remains is in a queue")
    _ = queues[slot_of(pages[next].address)].pop_front()
    order.push(next)
    position = end_of(pages[next], position)
  }

  rest = queues.flat_map(queue => queue.map(index => index)).sorted()
  order + shortest_order(rest.map(index => pages[index]), position).map(at => rest[at])
}

// The soonest that some set of the pages can end, and which of them then goes last.
data Best { end: Size, last: Size }

// A page never ends later for being ready sooner. So the best order of a set of pages is the best
// order of all but one of them, followed by that one. A set is a number with a bit for each page.
fn shortest_order(pages: [Page], start: Size) -> List<Size> {
  followers = List.filled_by(pages.size, index => followers_of(pages, index))
  var best: List<Best> = [Best { end: start, last: 0 }]
  for set in 1..(1 << pages.size) {
    var choice: Best? = none
    for last, page in pages {
      if (set >> last) & 1 == 0 or set & followers[last] != 0 { continue }
      end = end_of(page, best[set ^ (1 << last)].end)
      if choice is some(other) and other.end < end { continue }
      choice = Best { end, last }  // In a tie, the page that was written later goes later.
    }

    best.push(choice else panic("a set's latest page has no followers in it"))
  }

  var order = List<Size>(), left = best.size - 1
  while left != 0 {
    order.push(best[left].last)
    left ^= 1 << best[left].last
  }

  order.reversed()
}

// The set of pages that can't be sent before this one.
fn followers_of(pages: [Page], index: Size) -> Int {
  var set = 0
  for later in index + 1..pages.size {
    if pages[later].address == pages[index].address { set |= 1 << later }
  }

  set
}
