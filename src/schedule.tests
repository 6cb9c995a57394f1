import ./pages
import ./samples { Sample, pages_of }

type Few = List<Sample> where it.size <= 12

fn texts_in_order(file: Str) -> Text {
  order(pages.parse(file)).map(page => "{page.text}").join(" ")
}

test "pages are put in the order of their slots" {
  expect texts_in_order("urgent 14 c\nurgent 10 b\nurgent 8 a") == "a b c"
}

test "a routine page doesn't use the idle words ahead of an urgent one" {
  expect texts_in_order("routine 8 drill\nurgent 15 fire") == "fire drill"
}

test "routine pages are fitted to where the urgent ones end" {
  expect texts_in_order("routine 9 c\nroutine 14 b\nurgent 12 a") == "a b c"
}

test "a cancellation doesn't overtake its callout, even to save a batch" {
  expect texts_in_order("urgent 8 go\nurgent 16 {"x".repeat(42)}").ends_with("go")
  expect texts_in_order("urgent 8 go\nurgent 8 {"x".repeat(42)}").starts_with("go")
}

test "a cancellation doesn't overtake its callout, even if that's proposed" {
  written = pages.parse("urgent 8/0 go\nurgent 9 other\nurgent 8/1 cancel\nurgent 10 first")
  expect rearranged(written, [3, 2, 1, 0]).map(page => "{page.text}").join(" ")
    == "first other go cancel"
}

test "the written order stays if no other is shorter" {
  expect texts_in_order("urgent 24 a\nurgent 8 b\nurgent 16 c") == "a b c"
}

test "each pager gets its urgent pages and then the rest, as written" (samples: Few) {
  written = pages_of(samples)
  expect order(written).sorted_by(page => page.address)
    == written.sorted_by(page => (page.address, page.priority == :routine))
}

test "what the search proposes is never held back" (samples: List<Sample>, start: u8) {
  written = pages_of(samples)
  proposed = search.short_order(written, start, exact_limit: 6)
  expect rearranged(written, proposed) == proposed.map(index => written[index])
}
