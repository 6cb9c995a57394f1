// These tests run the real main on a simulated machine.
import server/scenarios { CommandResult, run_command }
import ./samples { Sample, pages_of }

type Few = List<Sample> where 1 <= it.size <= 8

const two_pages = "routine 8 Drill\nurgent 1234567/1 Barn fire\n"

fn with_tool(scene: fn()) {
  scenarios.run(main, autostart: false, files: [("pages", two_pages)], scene)
}

fn refusal(message: Str) -> CommandResult {
  CommandResult { exit_code: 2, stderr: "firepager: {message}\n" }
}

test "encode prints a labeled word on each line" with scenarios {
  with_tool(() => {
    printed = run_command("encode pages").stdout
    lines = printed.lines()
    expect lines.size == 18 + 3 * 17
    expect lines[17] == "10101010101010101010101010101010  # preamble"
    expect lines[18] == "01111100110100100001010111011000  # sync, batch 1"
    expect lines[19] == "01111010100010011100000110010111  # slot 0 idle"
    expect lines[33].starts_with("010010110101101000001")
    expect lines[33].ends_with("# slot 7 address 1234567/1")
    expect lines[34].ends_with("# slot 7 text")
    expect lines[35].ends_with("# sync, batch 2")
    expect lines[53].ends_with("# slot 0 address 8/3")
  })
}

test "standard input is read, with or without a byte-order mark" with scenarios {
  with_tool(() => {
    input = "{each("", "\u{FEFF}")}routine 8 Drill\r\nurgent 1234567/1 Barn fire"
    expect run_command(each("encode", "encode -"), input: input) == run_command("encode pages")
  })
}

test "nothing is printed for bad input" with scenarios {
  with_tool(() => {
    expect run_command("encode missing") == refusal("\"missing\": no such file or folder")
    expect run_command("encode", input: "# none\n") == refusal("there are no pages to send")
    expect run_command("encode", input: "urgent 8 Go\nsoon 9 Go")
      == refusal("line 2: a page begins with urgent or routine")
  })
}

test "plan shows the order, the airtime and what reordering saved" with scenarios {
  // At 3200 baud a word takes 10 ms. The first page has five words, and a sync word among them.
  expected = """
       START  AIRTIME  ADDRESS    BATCH  SLOT  PRIORITY  TEXT
    330.0 ms  60.0 ms  1234567/1      1     7  urgent    Barn fire
    400.0 ms  10.0 ms  10/3           2     2  routine
    530.0 ms  30.0 ms  8/3            3     0  routine   Drill

    3 pages in 3 batches, 690.0 ms on the air at 3200 baud.
    26 idle words spent waiting for slots (28 without reordering).

    """
  with_tool(() => {
    expect run_command("plan --baud 3200", input: "{two_pages}routine 10")
      == CommandResult { stdout: expected }
  })
}

test "the speed is 1200 baud unless another is given" with scenarios {
  with_tool(() => {
    expect run_command("plan pages").stdout.contains("1840.0 ms on the air at 1200 baud")
    expect run_command("plan pages --baud 0").exit_code == 2
  })
}

// The rows of a table, without its heading or its summary.
fn rows_of(printed: Str) -> List<Str> { copy printed.cut_text("\n\n").0.lines()[1..] }

test "decode shows what was written, at the times in the plan" (samples: Few) with scenarios {
  written = pages_of(samples)
  file =
    written.map(page => "{page.priority} {page.address}/{page.function} {page.text}\n").join("")
  sent = schedule.order(written.map(page => Page { ..page, text: page.text.trim() }))
  with_tool(() => {
    planned = run_command("plan", input: file)
    decoded = run_command("decode", input: run_command("encode", input: file).stdout)
    expect planned.exit_code == 0 and decoded.exit_code == 0
    (planned_rows, decoded_rows) = (rows_of(planned.stdout), rows_of(decoded.stdout))
    expect planned_rows.size == sent.size and decoded_rows.size == sent.size
    for index, page in sent {
      times = planned_rows[index].words().list()[..4].join(" ")
      (columns, text) = decoded_rows[index].cut_text("ok")
      expect columns.words().list().join(" ") == "{times} {page.address}/{page.function} 0"
      expect text?.trim() == page.text
    }
  })
}

// Encodes the two pages, and flips the first bits of some of the recording's lines.
fn damaged(flips: [(Size, Size)]) -> Text {
  var lines = run_command("encode pages").stdout.lines().map(line => copy line.bytes)
  for (line, count) in flips {
    for column in 0..count { lines[line][column] ^= 1 }
  }

  lines.map(line => line.utf8_lossy()).join("\n")
}

test "decode repairs single flips, and reports each page's airtime" with scenarios {
  expected = """
       START  AIRTIME  ADDRESS    REPAIRS  STATUS  TEXT
    330.0 ms  60.0 ms  1234567/1        2  ok      Barn fire
    530.0 ms  30.0 ms  8/3              0  ok      Drill

    2 pages heard, 2 ok, in 690.0 ms at 3200 baud.
    3 bits repaired, 0 words unreadable.

    """
  with_tool(() => {
    expect run_command("decode --baud 3200", input: damaged([(18, 1), (33, 1), (37, 1)]))
      == CommandResult { stdout: expected }
  })
}

test "decode gives no address to the text after an unreadable word" with scenarios {
  expected = """
       START  AIRTIME  ADDRESS    REPAIRS  STATUS      TEXT
    330.0 ms  10.0 ms  1234567/1        0  cut off
    340.0 ms  10.0 ms  ?                0  unreadable
    360.0 ms  30.0 ms  ?                0  no address  n fire
    530.0 ms  30.0 ms  8/3              0  ok          Drill

    2 pages heard, 1 ok, in 690.0 ms at 3200 baud.
    0 bits repaired, 1 word unreadable.

    """
  with_tool(() => {
    expect run_command("decode --baud 3200", input: damaged([(34, 2)]))
      == CommandResult { exit_code: 1, stdout: expected }
  })
}

test "a recording with no batch in it doesn't pass" with scenarios {
  message = "firepager: the recording has no sync word, so no batch was found\n"
  with_tool(() => {
    expect run_command("decode", input: each("", "10", "0", "1").repeat(600))
      == CommandResult { exit_code: 1, stderr: message }
    expect run_command("decode pages")
      == refusal("line 1: a recording has only 0s, 1s and # comments")
  })
}

const callout = "urgent 1200000/1 Engine 2 respond\n"
const cancellation = "urgent 1200003/1 Cancel, stand down\n"

// Encodes the pages, and puts other words on some of the recording's lines.
fn overwritten(file: Str, changes: [(Size, u32)]) -> Text {
  var lines = run_command("encode", input: file).stdout.lines().map(line => "{line}")
  for (line, word) in changes { lines[line] = word.to_radix(2, 32) }
  lines.join("\n")
}

test "a dropout over an address doesn't join two pages" with scenarios {
  expected = """
       START   AIRTIME  ADDRESS    REPAIRS  STATUS      TEXT
    506.7 ms  186.7 ms  1200000/1        0  cut off     Engine 2 respond
    693.3 ms   26.7 ms  ?                0  unreadable
    720.0 ms  186.7 ms  ?                0  no address  Cancel, stand down

    1 page heard, 0 ok, in 933.3 ms at 1200 baud.
    0 bits repaired, 1 word unreadable.

    """
  with_tool(() => {
    input = overwritten(callout + cancellation, [(26, 0xFFFF_FFFF)])
    expect run_command("decode", input: input) == CommandResult { exit_code: 1, stdout: expected }
  })
}

test "a dropout in a text doesn't begin a page" with scenarios {
  expected = """
        START   AIRTIME  ADDRESS    REPAIRS  STATUS      TEXT
     826.7 ms  160.0 ms  1200006/1        0  cut off     Chimney fir
     986.7 ms   26.7 ms  ?                0  unreadable
    1013.3 ms  106.7 ms  ?                0  no address  4 Mill Rd

    1 page heard, 0 ok, in 1386.7 ms at 1200 baud.
    0 bits repaired, 1 word unreadable.

    """
  with_tool(() => {
    input = overwritten("urgent 1200006/1 Chimney fire, 14 Mill Rd", [(37, 0)])
    expect run_command("decode", input: input) == CommandResult { exit_code: 1, stdout: expected }
  })
}

test "a dropout with a flipped bit isn't repaired" with scenarios {
  expected = """
       START   AIRTIME  ADDRESS    REPAIRS  STATUS      TEXT
    506.7 ms  106.7 ms  1200000/1        1  cut off     Engine 2
    613.3 ms   26.7 ms  ?                0  unreadable
    640.0 ms   53.3 ms  ?                0  no address  pond
    693.3 ms  213.3 ms  1200003/1        0  cut off     Cancel, stand down
    906.7 ms   26.7 ms  ?                0  unreadable

    2 pages heard, 0 ok, in 933.3 ms at 1200 baud.
    1 bit repaired, 2 words unreadable.

    """
  with_tool(() => {
    // Line 20 keeps its own word, with one flip.
    input =
      overwritten(callout + cancellation, [(20, 0xD177_CCAE), (23, 0x7FFF_FFFF), (34, 1 << 20)])
    expect run_command("decode", input: input) == CommandResult { exit_code: 1, stdout: expected }
  })
}

test "a dropout among idle words is listed, and spares the page" with scenarios {
  expected = """
       START   AIRTIME  ADDRESS    REPAIRS  STATUS      TEXT
    506.7 ms  186.7 ms  1200000/1        0  ok          Engine 2 respond
    773.3 ms   26.7 ms  ?                0  unreadable
    800.0 ms   26.7 ms  ?                0  unreadable
    853.3 ms   26.7 ms  ?                0  unreadable

    1 page heard, 1 ok, in 933.3 ms at 1200 baud.
    0 bits repaired, 3 words unreadable.

    """
  with_tool(() => {
    input = overwritten(callout, [(29, 0), (30, 0), (32, 0xFFFF_FFFF)])
    expect run_command("decode", input: input) == CommandResult { exit_code: 1, stdout: expected }
  })
}

test "a dropout after a transmission leaves its pages ok" with scenarios {
  expected = """
       START   AIRTIME  ADDRESS    REPAIRS  STATUS   TEXT
    506.7 ms  186.7 ms  1200000/1        0  ok       Engine 2 respond
    933.3 ms   53.3 ms  ?                0  no sync

    1 page heard, 1 ok, in 986.7 ms at 1200 baud.
    0 bits repaired, 0 words unreadable.

    """
  with_tool(() => {
    input = run_command("encode", input: callout).stdout + each("0", "1").repeat(64)
    expect run_command("decode", input: input) == CommandResult { exit_code: 1, stdout: expected }
  })
}

test "words that are mostly 0s or mostly 1s are still repaired" with scenarios {
  expected = """
       START   AIRTIME  ADDRESS  REPAIRS  STATUS  TEXT
    506.7 ms  133.3 ms  8/0            2  ok      ~~~~~~???

    1 page heard, 1 ok, in 933.3 ms at 1200 baud.
    2 bits repaired, 0 words unreadable.

    """
  with_tool(() => {
    // These are the words that were sent, each with one flip.
    input = overwritten("urgent 8/0 ~~~~~~???", [(19, 0x0000_06EC), (20, 0xBF7E_F909)])
    expect run_command("decode", input: input) == CommandResult { stdout: expected }
  })
}

test "addresses that could be taken for a dropout are refused" with scenarios {
  input = "urgent 8/0 Barn fire\nroutine {each(0, 7)}{each("", "/0", "/1", "/2", "/3")} Drill\n"
  with_tool(() => {
    expect run_command(each("plan", "encode"), input: input)
      == refusal("line 2: addresses 0 to 7 are reserved, since they could be taken for a dropout")
  })
}

const lone_return_message = "a comment has to end with LF or CR LF, and not with CR alone"

test "a comment that ends with CR alone doesn't swallow a callout" with scenarios {
  with_tool(() => {
    expect run_command(each("plan", "encode"), input: "routine 9 Drill\n# Tuesday\rurgent 8 Fire\n")
      == refusal("line 2: {lone_return_message}")
  })
}

test "however a comment ends, what follows it is read, or the file is refused" with scenarios {
  (ending, is_accepted) = each(
    ("\n", true),
    ("\r\n", true),
    ("\r \r\n", true),
    ("\n\r", true),
    ("\r", false),
    ("\r\r ", false),
  )
  comment = each("#", "  # Tuesday", "# one # two")
  command = each("plan", "encode", "decode")
  with_tool(() => {
    part = if command == "decode" { run_command("encode pages").stdout } else { two_pages }
    expected = if is_accepted {
      run_command(command, input: part + part)
    } else {
      refusal("line {part.lines().size + 1}: {lone_return_message}")
    }

    expect run_command(command, input: "{part}{comment}{ending}{part}") == expected
  })
}

test "check lists the pages as written, whichever file is standard input" with scenarios {
  expected = """
    LINE     START  ADDRESS    PRIORITY  RESULT   STATUS  TEXT
       1  530.0 ms  8/3        routine   arrived  ok      Drill
       2  330.0 ms  1234567/1  urgent    arrived  ok      Barn fire

    PASS: 2 of 2 arrived, 0 too early, 0 damaged, 0 missing, 0 unexpected.

    """
  with_tool(() => {
    sent = run_command("encode pages").stdout
    scenarios.write_file("heard", sent)
    (files, input) =
      each(("pages heard", ""), ("pages", sent[..]), ("pages -", sent[..]), ("- heard", two_pages))
    expect run_command("check {files} --baud 3200", input: input)
      == CommandResult { stdout: expected }
  })
}

test "check can't read both files from standard input" with scenarios {
  with_tool(() => {
    expect run_command(each("check -", "check - -"), input: two_pages)
      == refusal("the pages and the recording can't both be standard input")
  })
}

test "check says which file it refuses, and looks at the pages first" with scenarios {
  with_tool(() => {
    expect run_command("check - pages", input: "\nsoon 9 Go")
      == refusal("pages: line 2: a page begins with urgent or routine")
    expect run_command("check - pages", input: "#\rurgent 9")
      == refusal("pages: line 1: {lone_return_message}")
    expect run_command("check - missing") == refusal("pages: there are no pages to send")
    expect run_command("check missing pages")
      == refusal("pages: \"missing\": no such file or folder")
    expect run_command("check pages", input: "10\n1x")
      == refusal("recording: line 2: a recording has only 0s, 1s and # comments")
    expect run_command("check pages", input: "#\r10")
      == refusal("recording: line 1: {lone_return_message}")
    expect run_command("check pages missing")
      == refusal("recording: \"missing\": no such file or folder")
  })
}

test "every page is missing from an empty recording" with scenarios {
  expected = """
    LINE  START  ADDRESS    PRIORITY  RESULT   STATUS  TEXT
       1      -  8/3        routine   missing  -       Drill
       2      -  1234567/1  urgent    missing  -       Barn fire

    FAIL: 0 of 2 arrived, 0 too early, 0 damaged, 2 missing, 0 unexpected.

    """
  with_tool(() => {
    expect run_command("check pages") == CommandResult { exit_code: 1, stdout: expected }
  })
}
