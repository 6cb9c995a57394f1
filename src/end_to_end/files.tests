// What the commands accept and refuse in a file's text.
import server/scenarios { CommandResult, run_command }
import ../pages
import ./tool { lone_return_message, recording_of, refusal, two_pages, with_tool }

const nul_message = "there's a NUL byte, so the file may be UTF-16, and should be saved as UTF-8"

fn break_message(name: Str) -> Text {
  "a comment can't hold {name}, which an editor may show as a new line"
}

const line_breaks: List<(Text, Text)> = [
  ("\u{2028}", "a line separator (U+2028)"),
  ("\u{2029}", "a paragraph separator (U+2029)"),
  ("\u{85}", "a next-line character (U+0085)"),
  ("\u{B}", "a vertical tab"),
  ("\u{C}", "a form feed"),
]

// Any characters but NUL, and those that can end a line.
fn on_one_line(characters: [Char]) -> Text {
  characters
    .filter(character => Int(character) is not 0 | 0x0A..=0x0D | 0x85 | 0x2028 | 0x2029)
    .map(character => "{character}")
    .join("")
}

// Parts of a file, good or bad. The mark is the one that begins UTF-16.
type Piece = page | bits | comment | lone_return | line_break | newline | nul | mark | byte(u8)

fn bytes_of(piece: Piece) -> List<u8> {
  match piece {
    :page => copy "urgent 8 Fire\n".bytes
    :bits => copy "0110\n".bytes
    :comment => copy "# Tuesday".bytes
    :lone_return => copy "#\rx\n".bytes
    :line_break => copy "#\u{2028}\n".bytes
    :newline => copy "\r\n".bytes
    :nul => [0]
    :mark => [0xFF, 0xFE]
    :byte(byte) => [byte]
  }
}

test "standard input is read, with or without a byte-order mark" with scenarios {
  with_tool(() => {
    input = "{each("", "\u{FEFF}")}routine 8 Drill\r\nurgent 1234567/1 Barn fire"
    expect run_command(each("encode", "encode -"), input: input) == run_command("encode pages")
  })
}

test "plan takes any case, blanks and line ends, and a # in a page's text" with scenarios {
  file = "\u{FEFF}# Tuesday\r\nRoutine\t1200010   Drill at  7 \r\n\r\n"
    + "URGENT 1200006/1 Fire at #4 Mill Rd\r\n  urgent 1200003/0"
  expected = """
        START   AIRTIME  ADDRESS    BATCH  SLOT  PRIORITY  TEXT
     666.7 ms   26.7 ms  1200003/0      1     3  urgent
     826.7 ms  240.0 ms  1200006/1      1     6  urgent    Fire at #4 Mill Rd
    1066.7 ms  133.3 ms  1200010/3      2     2  routine   Drill at  7

    3 pages in 2 batches, 1386.7 ms on the air at 1200 baud.
    11 idle words spent waiting for slots (27 without reordering).

    """
  with_tool(() => {
    scenarios.write_file("pages.txt", file)
    expect run_command("plan pages.txt") == CommandResult { stdout: expected }
  })
}

test "nothing is printed for bad input" with scenarios {
  with_tool(() => {
    expect run_command("encode missing") == refusal("\"missing\": no such file or folder")
    expect run_command("encode", input: "# none\n") == refusal("there are no pages to send")
    expect run_command("encode", input: "urgent 8 Go\nsoon 9 Go")
      == refusal("line 2: a page begins with urgent or routine")
  })
}

test "the first bad line is named" with scenarios {
  input = "urgent 2007663 Fire\nurgent 2007664/0 Fire\nurgent 8/4 Fire\n"
  with_tool(() => {
    expect run_command("encode", input: input)
      == refusal("line 2: that address is reserved for the sync or idle word")
  })
}

test "addresses that could be taken for a dropout are refused" with scenarios {
  input = "urgent 8/0 Barn fire\nroutine {each(0, 7)}{each("", "/0", "/1", "/2", "/3")} Drill\n"
  with_tool(() => {
    expect run_command(each("plan", "encode"), input: input)
      == refusal("line 2: addresses 0 to 7 are reserved, since they could be taken for a dropout")
  })
}

test "a comment may have accents and the like" with scenarios {
  expected = """
       START  AIRTIME  ADDRESS    BATCH  SLOT  PRIORITY  TEXT
    506.7 ms  80.0 ms  1200000/3      1     0  urgent    Drill

    1 page in 1 batch, 933.3 ms on the air at 1200 baud.
    0 idle words spent waiting for slots (0 without reordering).

    """
  with_tool(() => {
    expect run_command("plan", input: "# Zoë’s list … Ņ €5\r\nurgent 1200000 Drill\r\n")
      == CommandResult { stdout: expected }

    // Windows-1252 writes its ellipsis as the byte 0x85.
    scenarios.write_file("pages", concat(["# list ", [0x85], "\nurgent 1200000 Drill"]))
    expect run_command("plan pages") == CommandResult { stdout: expected }
  })
}

test "a comment that ends with CR alone doesn't swallow a callout" with scenarios {
  with_tool(() => {
    expect run_command(each("plan", "encode"), input: "routine 9 Drill\n# Tuesday\rurgent 8 Fire\n")
      == refusal("line 2: {lone_return_message}")
  })
}

test "however a comment ends, what follows it is read, or the file is refused" with scenarios {
  (ending, is_accepted) = each(
    ("\n", true),
    ("\r\n", true),
    ("\r \r\n", true),
    ("\n\r", true),
    ("\r", false),
    ("\r\r ", false),
  )
  comment = each("#", "  # Tuesday", "# one # two")
  command = each("plan", "encode", "decode")
  with_tool(() => {
    part = if command == "decode" { run_command("encode pages").stdout } else { two_pages }
    expected = if is_accepted {
      run_command(command, input: part + part)
    } else {
      refusal("line {part.lines().size + 1}: {lone_return_message}")
    }

    expect run_command(command, input: "{part}{comment}{ending}{part}") == expected
  })
}

test "a lone CR counts after a # in a page's text, ahead of an earlier mistake" with scenarios {
  with_tool(() => {
    expect run_command("plan", input: "soon 9 Go\nurgent 8 Fire #4\rurgent 9 Go\n")
      == refusal("line 2: {lone_return_message}")
  })
}

test "a line separator in a comment doesn't hide a callout" with scenarios {
  input = "urgent 1200000 Drill\n# café\n# note\u{2028}urgent 1200003 Fire\n"
  with_tool(() => {
    expect run_command(each("plan", "encode"), input: input)
      == refusal("line 3: {break_message("a line separator (U+2028)")}")
  })
}

test "a form feed in a comment doesn't hide a sync word" with scenarios {
  heard = "{recording_of("preamble*18").trim()}  # preamble\u{C}{recording_of("sync idle*16")}"
  with_tool(() => {
    expect run_command("check pages", input: heard)
      == refusal("recording: line 18: {break_message("a form feed")}")
  })
}

test "a comment is refused just when it holds a line break" (before: List<Char>, after: List<Char>)
    with scenarios {
  // These share bytes with the line breaks.
  head = "#{on_one_line(before)}Ņ…‧₨{on_one_line(after)}"
  with_tool(() => {
    for command, rest in Map.of_pairs([("plan", two_pages), ("decode", "10")]) {
      for lead in ["", "\u{FEFF}", " \t\u{C}", "\n\r\n"] {
        expect run_command(command, input: "{lead}{head}\n{rest}")
          == run_command(command, input: rest)
        for (line_break, name) in line_breaks {
          expect run_command(command, input: "{lead}{head}{line_break}{on_one_line(after)}\n{rest}")
            == refusal("line {lead.count("\n") + 1}: {break_message(name)}")
        }
      }
    }
  })
}

test "a line break is refused even at a comment's end, and ranks with a lone CR" with scenarios {
  (line_break, name) = each(line_breaks)
  command = each("plan", "encode", "decode")
  with_tool(() => {
    ending = each("", "\n", "\r\n")
    expect run_command(command, input: "soon\n#{line_break}{ending}")
      == refusal("line 2: {break_message(name)}")
    expect run_command(command, input: "#{line_break}\n#\rx")
      == refusal("line 1: {break_message(name)}")
    expect run_command(command, input: "#\rx\n#{line_break}")
      == refusal("line 1: {lone_return_message}")
  })
}

test "a # begins a comment anywhere in a recording, but not in a page's text" with scenarios {
  (line_break, name) = each(line_breaks)
  with_tool(() => {
    expect run_command("decode", input: "10 #4{line_break}10")
      == refusal("line 1: {break_message(name)}")
    expect run_command("plan", input: "urgent 8 Fire at #4{line_break}urgent 9 Go")
      == refusal("line 1: {pages.Problem.bad_text.message}")

    // A form feed is still white space outside a comment.
    expect run_command("plan", input: "urgent 8 Fire at #4\u{C}")
      == run_command("plan", input: "urgent 8 Fire at #4")
  })
}

test "a UTF-16 file is refused for the true reason" with scenarios {
  with_tool(() => {
    input = "# Tuesday\r\nurgent 1200000 Fire\r\n".char_list().map(each => "{each}\u{0}").join("")
    expect run_command(each("plan", "decode"), input: input) == refusal("line 1: {nul_message}")
  })
}

test "the first NUL is named, whatever else a file has" (before: List<Piece>, after: List<Piece>)
    with scenarios {
  head = before.flat_map(bytes_of).filter(byte => byte != 0)
  message = "line {head.count(byte => byte == '\n') + 1}: {nul_message}"
  with_tool(() => {
    scenarios.write_file("odd", concat([head, [0], after.flat_map(bytes_of)]))
    for command in ["plan", "encode --first 9", "decode"] {
      expect run_command("{command} odd") == refusal(message)
    }

    expect run_command("check odd odd") == refusal("pages: {message}")
    expect run_command("check pages odd") == refusal("recording: {message}")
  })
}
