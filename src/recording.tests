import ./samples { Sample, bits_of, pages_of }

test "only the 0s and 1s outside comments count" {
  expect parse("10 1\t# batch 1\r\n\n# 0101\n00") == [1, 0, 1, 0, 0]
}

test "anything else is refused" { expect parse("10\n1O1") fails NotABit { line: 2 } }

test "a written recording holds just the bits of the transmission" (samples: List<Sample>) {
  sent = pages_of(samples)
  file = lines_of(batches.lay_out(sent)).flat_map(line => line.bytes())
  expect parse(file) == bits_of(sent)
}
