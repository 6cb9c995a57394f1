type Ascii = u8 where it < 128

test "characters go lowest bit first, and run on into the next word" {
  // A is 1000001, B is 1000010 and C is 1000011.
  expect pack("ABC") == [0b1000001_0100001_110000, 0b1_0000000_0000000_00000]
}

test "twenty characters fill seven words exactly" {
  expect [0, 1, 2, 3, 20, 21].map(size => Int(pack("x".repeat(size)).size)) == [0, 1, 1, 2, 7, 8]
}

test "text comes back with at most two NULs of padding" (characters: List<Ascii>) {
  text = characters.map(character => u8(character))
  padding = unpack(pack(text)).strip_prefix(text).map(rest => copy rest) else panic("it changed")
  expect padding.size <= 2 and padding.all(byte => byte == 0)
}

test "text can be picked up after a lost word" {
  // The second word begins with the last bit of the third character.
  expect unpack(pack("Chimney fire, Elm Rd")[1..], skipped: 1) == "mney fire, Elm Rd".bytes
}

test "padding is dropped, and other controls are shown as pictures" {
  expect readable(pack("a\u{1B}[2J\n\u{0}b\u{7F}\u{3}\u{4}")) == "a␛[2J␊␀b␡"
}

test "a fragment is read from its first whole character" {
  text =
    each("Chimney fire at 14 Mill Rd, Engine 2 respond", "BARN FIRE, ROUTE 9. ALL UNITS RESPOND")
  lost = each(0..8)
  expect readable_fragment(pack(text)[lost..]) == text[(lost * 20).ceil_div(7)..]
}
