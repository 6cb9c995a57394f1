part of pairing

// Numbers the turns of both rounds, for `count` written pages.
spec fn turn_of(round: Round, priority: Priority, index: Int, count: Int) -> Int {
  (if round == :whole { 0 } else { 2 * count })
    + (if priority == :urgent { 0 } else { count })
    + index
}

// Just the turns before `next` have been taken, and the pool has what they left.
spec fn is_settled(next: Int, partners: [Size?], free: Pool, written: [Page]) -> Bool {
  is_one_to_one(partners, written, free.found)
    and every heard, _ in free.found { free.is_free(heard) == not partners.has(heard) }
    and every index, page in written {
      every round: Round {
        if turn_of(round, page.priority, index, written.size) < next {
          had_its_choice(index, round, partners, written, free.found)
        } else {
          not (partners[index] is some(heard) and fits(free.found[heard], page, round))
        }
      }
    }
}
