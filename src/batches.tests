import ./pages
import ./samples { Sample, pages_of }

// Shows each address as A, each text word as t, and each idle word as a dot.
fn picture(file: Str) -> Text {
  lay_out(pages.parse(file)).words
    .map(word => match word {
      :address(_, _) => "A"
      :text(_) => "t"
      :idle => "."
      :sync => "S"
    })
    .join("")
}

test "an address waits for its slot" { expect picture("urgent 11 Fire") == "......Att......." }

test "an address can take the second position in its slot" {
  expect picture("urgent 8 Fire\nurgent 9 Go") == "AttAt..........."
}

test "a slot that has passed comes round in the next batch" {
  expect picture("urgent 8\nurgent 16\nurgent 24") == "AA.............." + "A..............."
}

test "text runs on into the next batch" {
  expect picture("urgent 15 Barn fire") == "..............At" + "ttt............."
}

test "text that fills its batch is ended by an idle batch" {
  expect picture("urgent 15 Go") == "..............At" + "................"
}

test "a pager that listens only in its slot hears each of its pages" (samples: List<Sample>) {
  sent = pages_of(samples)
  on_air = transmission(lay_out(sent).words)
  for page in sent {
    var alerts = 0
    for batch in on_air[18..].chunks(17) {
      expect batch[0] == 0x7CD215D8
      first = 1 + 2 * (page.address % 8)
      alerts += batch[first..first + 2].count(word => word >> 13 == page.address >> 3)
    }

    expect alerts == sent.count(other => other.address == page.address)
  }
}
