// What `decode` shows of a recording, whole or damaged.
import server/scenarios { CommandResult, run_command }
import ./tool { callout, cancellation, recording_of, refusal, two_pages, with_tool }

const no_batch_message = "firepager: the recording has no sync word, so no batch was found\n"

// A word has this many of its first bits flipped, or another word takes its place.
type Damage = flips(Size) | becomes(u32)

// Encodes the pages, and damages the words on some of the recording's lines.
fn damaged(file: Str, changes: [(Size, Damage)]) -> Text {
  var lines = run_command("encode", input: file).stdout.lines().map(line => copy line.bytes)
  for (line, damage) in changes {
    match damage {
      :flips(count) => for column in 0..count { lines[line][column] ^= 1 }
      :becomes(word) => lines[line] = word.to_radix(2, 32).into_bytes()
    }
  }

  lines.map(line => line.utf8_lossy()).join("\n")
}

test "decode repairs single flips, and reports each page's airtime" with scenarios {
  expected = """
       START  AIRTIME  ADDRESS    REPAIRS  STATUS  TEXT
    330.0 ms  60.0 ms  1234567/1        2  ok      Barn fire
    530.0 ms  30.0 ms  8/3              0  ok      Drill

    2 pages heard, 2 ok, in 690.0 ms at 3200 baud.
    3 bits repaired, 0 words unreadable.

    """
  with_tool(() => {
    input = damaged(two_pages, [(18, :flips(1)), (33, :flips(1)), (37, :flips(1))])
    expect run_command("decode --baud 3200", input: input) == CommandResult { stdout: expected }
  })
}

test "decode shows another sender's controls and low addresses" with scenarios {
  heard = """
    preamble*3 AAAAAA2A preamble*14 7CD215D9 C93E0D1F B1969BCD E9A8B56F A6ED8386 ACA5F2EA 810006CA
    idle*4 00001376 8537E926 FB8229D4 C00004DC idle 7A89C1B7
    """
  expected = """
        START   AIRTIME  ADDRESS    REPAIRS  STATUS  TEXT
    1187.5 ms  375.0 ms  1200000/1        2  ok      Fire␊Elm St
    1812.5 ms  250.0 ms  5/2              0  ok      Plow 4

    2 pages heard, 2 ok, in 2187.5 ms at 512 baud.
    4 bits repaired, 0 words unreadable.

    """
  with_tool(() => {
    expect run_command("decode --baud 512", input: recording_of(heard))
      == CommandResult { stdout: expected }
  })
}

test "words that are mostly 0s or mostly 1s are still repaired" with scenarios {
  expected = """
       START   AIRTIME  ADDRESS  REPAIRS  STATUS  TEXT
    506.7 ms  133.3 ms  8/0            2  ok      ~~~~~~???

    1 page heard, 1 ok, in 933.3 ms at 1200 baud.
    2 bits repaired, 0 words unreadable.

    """
  with_tool(() => {
    // These are the words that were sent, each with one flip.
    input =
      damaged("urgent 8/0 ~~~~~~???", [(19, :becomes(0x0000_06EC)), (20, :becomes(0xBF7E_F909))])
    expect run_command("decode", input: input) == CommandResult { stdout: expected }
  })
}

test "decode gives no address to the text after an unreadable word" with scenarios {
  expected = """
       START  AIRTIME  ADDRESS    REPAIRS  STATUS      TEXT
    330.0 ms  10.0 ms  1234567/1        0  cut off
    340.0 ms  10.0 ms  ?                0  unreadable
    360.0 ms  30.0 ms  ?                0  no address  n fire
    530.0 ms  30.0 ms  8/3              0  ok          Drill

    2 pages heard, 1 ok, in 690.0 ms at 3200 baud.
    0 bits repaired, 1 word unreadable.

    """
  with_tool(() => {
    expect run_command("decode --baud 3200", input: damaged(two_pages, [(34, :flips(2))]))
      == CommandResult { exit_code: 1, stdout: expected }
  })
}

test "a dropout over an address doesn't join two pages" with scenarios {
  expected = """
       START   AIRTIME  ADDRESS    REPAIRS  STATUS      TEXT
    506.7 ms  186.7 ms  1200000/1        0  cut off     Engine 2 respond
    693.3 ms   26.7 ms  ?                0  unreadable
    720.0 ms  186.7 ms  ?                0  no address  Cancel, stand down

    1 page heard, 0 ok, in 933.3 ms at 1200 baud.
    0 bits repaired, 1 word unreadable.

    """
  with_tool(() => {
    input = damaged(callout + cancellation, [(26, :becomes(0xFFFF_FFFF))])
    expect run_command("decode", input: input) == CommandResult { exit_code: 1, stdout: expected }
  })
}

test "a dropout in a text doesn't begin a page" with scenarios {
  expected = """
        START   AIRTIME  ADDRESS    REPAIRS  STATUS      TEXT
     826.7 ms  160.0 ms  1200006/1        0  cut off     Chimney fir
     986.7 ms   26.7 ms  ?                0  unreadable
    1013.3 ms  106.7 ms  ?                0  no address  4 Mill Rd

    1 page heard, 0 ok, in 1386.7 ms at 1200 baud.
    0 bits repaired, 1 word unreadable.

    """
  with_tool(() => {
    input = damaged("urgent 1200006/1 Chimney fire, 14 Mill Rd", [(37, :becomes(0))])
    expect run_command("decode", input: input) == CommandResult { exit_code: 1, stdout: expected }
  })
}

test "a dropout with a flipped bit isn't repaired" with scenarios {
  expected = """
       START   AIRTIME  ADDRESS    REPAIRS  STATUS       TEXT
    480.0 ms  453.3 ms  ?                0  bad length
    506.7 ms  106.7 ms  1200000/1        1  unconfirmed  Engine 2
    613.3 ms   26.7 ms  ?                0  unreadable
    640.0 ms   53.3 ms  ?                0  no address   pond
    693.3 ms  213.3 ms  1200003/1        0  unconfirmed  Cancel, stand down
    906.7 ms   26.7 ms  ?                0  unreadable

    2 pages heard, 0 ok, in 933.3 ms at 1200 baud.
    1 bit repaired, 2 words unreadable.

    """
  with_tool(() => {
    // Line 20 keeps its own word, with one flip. Line 34 was the batch's only idle word.
    input = damaged(callout + cancellation, [
      (20, :becomes(0xD177_CCAE)),
      (23, :becomes(0x7FFF_FFFF)),
      (34, :becomes(1 << 20)),
    ])
    expect run_command("decode", input: input) == CommandResult { exit_code: 1, stdout: expected }
  })
}

test "a dropout among idle words is listed, and spares the page" with scenarios {
  expected = """
       START   AIRTIME  ADDRESS    REPAIRS  STATUS      TEXT
    506.7 ms  186.7 ms  1200000/1        0  ok          Engine 2 respond
    773.3 ms   26.7 ms  ?                0  unreadable
    800.0 ms   26.7 ms  ?                0  unreadable
    853.3 ms   26.7 ms  ?                0  unreadable

    1 page heard, 1 ok, in 933.3 ms at 1200 baud.
    0 bits repaired, 3 words unreadable.

    """
  with_tool(() => {
    input = damaged(callout, [(29, :becomes(0)), (30, :becomes(0)), (32, :becomes(0xFFFF_FFFF))])
    expect run_command("decode", input: input) == CommandResult { exit_code: 1, stdout: expected }
  })
}

test "a dropout after a transmission leaves its pages ok" with scenarios {
  expected = """
       START   AIRTIME  ADDRESS    REPAIRS  STATUS   TEXT
    506.7 ms  186.7 ms  1200000/1        0  ok       Engine 2 respond
    933.3 ms   53.3 ms  ?                0  no sync

    1 page heard, 1 ok, in 986.7 ms at 1200 baud.
    0 bits repaired, 0 words unreadable.

    """
  with_tool(() => {
    input = run_command("encode", input: callout).stdout + each("0", "1").repeat(64)
    expect run_command("decode", input: input) == CommandResult { exit_code: 1, stdout: expected }
  })
}

test "a recording that stops at a batch's end doesn't hide a lost bit" with scenarios {
  // The last word lost its first bit, and reads as an address.
  heard = """
    preamble*18 sync 493E0D1F D177CEAE E5BBA0B5 E093022E A4F4F791 B87F6AFE EC9804CD 493E03CC
    idle*4 493E0D1F E1172931 EDBBA377 F3C13361 sync B969EA18 99A054A7 98B02AD9 B32CDB18 9B049191
    C9800105 idle*4 493E5D62 89F79E98 E9822D15 F4F39472 F059657B 32F5D6A4
    """
  expected = """
        START   AIRTIME  ADDRESS    REPAIRS  STATUS       TEXT
     506.7 ms  186.7 ms  1200000/1        0  ok           Engine 2 respond
     693.3 ms   26.7 ms  1200003/0        0  ok
     826.7 ms  293.3 ms  1200006/1        0  unconfirmed  Chimney fire, 14 Mill Rd
     933.3 ms  453.3 ms  ?                0  bad length
    1226.7 ms  133.3 ms  1200021/3        0  unconfirmed  Hose test S
    1360.0 ms   26.7 ms  834935/2         1  unconfirmed

    5 pages heard, 2 ok, in 1386.7 ms at 1200 baud.
    1 bit repaired, 0 words unreadable.

    """
  with_tool(() => {
    expect run_command("decode", input: recording_of(heard))
      == CommandResult { exit_code: 1, stdout: expected }
  })
}

test "a slip that leaves nothing readable after an idle word spares the page" with scenarios {
  heard = """
    preamble*18 sync 493E0D1F D177CEAE E5BBA0B5 E093022E A4F4F791 B87F6AFE EC9804CD idle*7
    F513832E*2
    """
  expected = """
       START   AIRTIME  ADDRESS    REPAIRS  STATUS      TEXT
    506.7 ms  186.7 ms  1200000/1        0  ok          Engine 2 respond
    880.0 ms   26.7 ms  ?                0  unreadable
    906.7 ms   26.7 ms  ?                0  unreadable

    1 page heard, 1 ok, in 933.3 ms at 1200 baud.
    0 bits repaired, 2 words unreadable.

    """
  with_tool(() => {
    expect run_command("decode", input: recording_of(heard))
      == CommandResult { exit_code: 1, stdout: expected }
  })
}

test "a recording with no batch in it doesn't pass" with scenarios {
  with_tool(() => {
    expect run_command("decode", input: each("", "10", "0", "1").repeat(600))
      == CommandResult { exit_code: 1, stderr: no_batch_message }
    expect run_command("decode pages")
      == refusal("line 1: a recording has only 0s, 1s and # comments")
  })
}

test "no batch is found in inverted bits" with scenarios {
  heard = "55555555*18 832DEA27 B6C1F2E0 4E696432 167FFF21 85763E68*13"
  with_tool(() => {
    expect run_command("decode", input: recording_of(heard))
      == CommandResult { exit_code: 1, stderr: no_batch_message }
  })
}
