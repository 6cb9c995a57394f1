// Why a trusted batch has all of its words.
part of framing

proof fn a_trusted_batch_goes_on(spans: [Span], bits: [Bit], sync: Size, place: Size) {
  require accounts_for(spans, bits, bits.size), sync < spans.size, place <= 16
  require spans[sync].place == 0, not spans[sync].is_doubted
  decreases place

  claim sync + place < spans.size
    and spans[sync + place].start == spans[sync].start + 32 * place
    and spans[sync + place].place is some(found)
    and found == place
    and not spans[sync + place].is_doubted

  if place > 0 { a_trusted_batch_goes_on(spans, bits, sync, place - 1) }
}
