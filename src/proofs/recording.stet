part of recording

spec fn all_binary(lines: [Line]) -> List<u8> { lines.flat_map(line => binary(line.word)) }

proof fn only_its_word_counts(line: Line) {
  claim not spelled(line).has('\n') and symbols_on(spelled(line)) == binary(line.word)

  spec digits = binary(line.word)
  prove spelled(line)[34] == '#' and every at in 0..34 { spelled(line)[at] != '#' }
  prove spelled(line).cut('#').0 == digits + [' ', ' ']
  filter_all(digits, byte => not byte.is_space())
  prove without_space(digits + [' ', ' ']) == digits
}

proof fn only_words_count(lines: [Line]) {
  claim symbols_in(file_of(lines)) == all_binary(lines)

  if lines.size > 0 {
    only_words_count(lines[1..])
    only_its_word_counts(lines[0])
    prove file_of(lines) == spelled(lines[0]) + ['\n'] + file_of(lines[1..])
    prove all_binary(lines) == binary(lines[0].word) + all_binary(lines[1..])
  }
}

proof fn each_word_has_32_digits(lines: [Line]) {
  claim all_binary(lines).size == 32 * lines.size
  claim every at, digit in all_binary(lines) {
    digit == digit_for(has_bit32(lines[at / 32].word, 31 - at % 32))
  }

  if lines.last() is some(last) { each_word_has_32_digits(lines[..lines.size - 1]) }
}
