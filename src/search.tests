import ./samples { Sample, Samples, pages_of }

// A slow model of sending a page, which waits a word at a time.
pub fn model_end(page: Page, start: Int) -> Int {
  var position = start
  while position % 16 / 2 != page.address % 8 { position += 1 }
  position + 1 + (page.text.size * 7 + 19) / 20
}

// Tries every order in which no page overtakes another for the same address.
fn model_soonest(pages: [Page], start: Int) -> Int {
  var ends = List<Int>()
  for index, page in pages {
    if pages[..index].any(earlier => earlier.address == page.address) { continue }
    var rest = copy pages
    _ = rest.remove(index)
    ends.push(model_soonest(rest, model_end(page, start)))
  }

  ends.min() else start
}

test "no order of a few pages ends sooner" (samples: Samples<0, 6>, start: u8) {
  pages = pages_of(samples)
  var end = Int(start)
  for index in short_order(pages, start) { end = model_end(pages[index], end) }
  expect end == model_soonest(pages, start)
}

test "each pager gets all of its pages, in the order written" (samples: List<Sample>, start: u8) {
  pages = pages_of(samples)
  order = short_order(pages, start, exact_limit: each(0, 3, 8))
  written = List.filled_by(pages.size, index => Size(index))
  expect order.sorted_by(index => pages[index].address)
    == written.sorted_by(index => pages[index].address)
}

test "a long list that can go with no idle words does" {
  // Each page fills one slot, and the slots are listed backward.
  pages = List.filled_by(80, index => Page {
    line: index + 1,
    priority: :urgent,
    address: 879 - index,
    text: "Go",
  })

  var end = 0
  for index in short_order(pages, 0) { end = model_end(pages[index], end) }
  expect end == 160
}
