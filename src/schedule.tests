import ./pages
import ./samples { Sample, Samples, pages_of }
import ./search { model_end }

fn texts_in_order(file: Str, first: Address? = none) -> Text {
  order(pages.parse(file), first).map(page => "{page.text}").join(" ")
}

test "pages are put in the order of their slots" {
  expect texts_in_order("urgent 14 c\nurgent 10 b\nurgent 8 a") == "a b c"
}

test "a routine page doesn't use the idle words ahead of an urgent one" {
  expect texts_in_order("routine 8 drill\nurgent 15 fire") == "fire drill"
}

test "routine pages are fitted to where the urgent ones end" {
  expect texts_in_order("routine 9 c\nroutine 14 b\nurgent 12 a") == "a b c"
}

test "a cancellation doesn't overtake its callout, even to save a batch" {
  expect texts_in_order("urgent 8 go\nurgent 16 {"x".repeat(42)}").ends_with("go")
  expect texts_in_order("urgent 8 go\nurgent 8 {"x".repeat(42)}").starts_with("go")
}

test "a cancellation doesn't overtake its callout, even if that's proposed" {
  written = pages.parse("urgent 8/0 go\nurgent 9 other\nurgent 8/1 cancel\nurgent 10 first")
  expect rearranged(written, [3, 2, 1, 0]).map(page => "{page.text}").join(" ")
    == "first other go cancel"
}

test "the written order stays if no other is shorter" {
  expect texts_in_order("urgent 24 a\nurgent 8 b\nurgent 16 c") == "a b c"
}

test "each pager gets its urgent pages and then the rest, as written" (samples: Samples<0, 12>) {
  written = pages_of(samples)
  expect order(written).sorted_by(page => page.address)
    == written.sorted_by(page => (page.address, page.priority == :routine))
}

test "what the search proposes is never held back" (samples: List<Sample>, start: u8) {
  written = pages_of(samples)
  proposed = search.short_order(written, start, exact_limit: 6)
  expect rearranged(written, proposed) == proposed.map(index => written[index])
}

test "the chosen pager goes first, with every function, and without the rest of its slot" {
  file = "urgent 8 a\nurgent 22 b\nurgent 14/2 go\nurgent 14/0 cancel"
  expect texts_in_order(file) == "a go cancel b"
  expect texts_in_order(file, first: 14) == "go cancel a b"
}

test "the other pages are fitted to where the chosen pager's end" {
  expect texts_in_order("urgent 9 c\nurgent 14 b\nurgent 12 a", first: 12) == "a b c"
}

test "the other pages stay as written if no other order is shorter" {
  expect texts_in_order("urgent 24 b\nurgent 8 c\nurgent 15 a\nurgent 16 d", first: 15) == "a b c d"
}

test "the chosen pager's routine pages wait for every urgent one, and then lead the rest" {
  file = "routine 10 drill\nroutine 14 swap\nurgent 8 tanker\n"
  expect texts_in_order(file, first: 14) == "tanker swap drill"
  expect texts_in_order("{file}urgent 14 fire", first: 14) == "fire tanker swap drill"
}

test "with no other urgent page, all of the chosen pager's pages go first" {
  expect texts_in_order("routine 9 drill\nroutine 14 swap\nurgent 14 fire", first: 14)
    == "fire swap drill"
}

// What follows is a slow model of the rules, which shares no code with the real ones.
fn model_precedes(page: Page, other: Page, first: Address) -> Bool {
  if page.priority != other.priority { return page.priority == :urgent }
  if page.address == other.address { return page.line < other.line }
  page.address == first
}

// Tries every order that the rules allow.
fn model_soonest(left: [Page], first: Address, start: Int) -> Int {
  left
      .filter(page => not left.any(other => model_precedes(other, page, first)))
      .map(
        page => model_soonest(left.filter(other => other != page), first, model_end(page, start))
      )
      .min()
    else start
}

test "whichever pager goes first, the order is allowed, and none ends sooner" (
  samples: Samples<1, 6>,
) {
  written = pages_of(samples)
  for chosen in written {
    sent = order(written, chosen.address)
    expect sent.sorted_by(page => page.line) == written
    var end = 0
    for index, page in sent {
      expect not sent[index..].any(later => model_precedes(later, page, chosen.address))
      end = model_end(page, end)
    }

    expect end == model_soonest(written, chosen.address, 0)
  }
}
