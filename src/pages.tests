test "a file has pages, comments and blank lines" {
  expect parse("# Tuesday\r\nURGENT\t1234567/0   Fire at  #4 Mill Rd \r\n\n  routine 0000008") == [
    Page { line: 2, priority: :urgent, address: 1234567, function: 0, text: "Fire at  #4 Mill Rd" },
    Page { line: 4, priority: :routine, address: 8, function: 3, text: "" },
  ]
}

test "the lowest and highest addresses are accepted" {
  expect parse("urgent 8\nurgent 2097151").map(page => Int(page.address)) == [8, 2097151]
}

table Mistake   | line: Str                             | problem: Problem {
  no_priority   | "12 Fire"                             | :bad_priority
  misspelled    | "urgnet 12 Fire"                      | :bad_priority
  no_address    | "urgent"                              | :bad_address
  negative      | "urgent -1 Fire"                      | :bad_address
  too_high      | "urgent 2097152 Fire"                 | :bad_address
  huge          | "urgent 99999999999999999999999 Fire" | :bad_address
  idle_address  | "urgent 2007664 Fire"                 | :reserved_address
  sync_address  | "urgent 2045063/2 Fire"               | :reserved_address
  zero_address  | "urgent 0 Fire"                       | :dropout_address
  no_function   | "urgent 12/ Fire"                     | :bad_function
  high_function | "urgent 12/4 Fire"                    | :bad_function
  accent        | "urgent 12 Café fire"                 | :bad_text
  tab           | "urgent 12 Barn\tfire"                | :bad_text
}

test "a mistake is reported with its line" {
  mistake = each(Mistake.all)
  _ = parse("routine 9 Drill\n\n{mistake.line}\n") catch e {
    expect e == BadLine { number: 3, problem: mistake.problem }
    return
  }

  panic("it was accepted")
}

test "any bytes as text are kept exactly, or refused" (bytes: List<u8>) {
  text = concat(["<", bytes.filter(byte => byte != '\n'), ">"])
  file = concat(["urgent 13 ", text])
  if text.all(byte => 32 <= byte <= 126) {
    expect parse(file)[0].text.bytes == text
  } else {
    expect parse(file) fails BadLine { number: 1, problem: :bad_text }
  }
}

test "the range that's given for a bad address is the range that's accepted" {
  [lowest, highest] = Problem.bad_address.message.words().filter_map(word => word.to_int())
    else panic("the message gives a range")
  for address in [lowest, highest] { expect parse("urgent {address}")[0].address == address }
  for address in [lowest - 1, highest + 1] { expect parse("urgent {address}") fails BadLine { .. } }
}
