// What `check` says of a recording and its pages.
import server/scenarios { CommandResult, run_command }
import ../pages
import ./tool {
  callout, cancellation, lone_return_message, recording_of, refusal, two_pages, with_tool,
}

const tuesday = """
  # Made-up callouts for a test of the pagers.
  routine 1200010   Drill at 7 tonight
  urgent  1200006/1 Chimney fire, 14 Mill Rd
  routine 1200021   Hose test Saturday
  urgent  1200000/1 Engine 2 respond
  urgent  1200003/0
  """

fn expect_verdict(file: Str, heard: Str, exit_code: u8, expected: Str, options: Str = "") {
  with_tool(() => {
    scenarios.write_file("pages", file)
    scenarios.write_file("heard", recording_of(heard))
    expect run_command("check pages heard {options}")
      == CommandResult { exit_code, stdout: expected }
  })
}

test "check lists the pages as written, whichever file is standard input" with scenarios {
  expected = """
    LINE     START  ADDRESS    PRIORITY  RESULT   STATUS  TEXT
       1  530.0 ms  8/3        routine   arrived  ok      Drill
       2  330.0 ms  1234567/1  urgent    arrived  ok      Barn fire

    PASS: 2 of 2 arrived, 0 too early, 0 damaged, 0 missing, 0 unexpected.

    """
  with_tool(() => {
    sent = run_command("encode pages").stdout
    scenarios.write_file("heard", sent)
    (files, input) =
      each(("pages heard", ""), ("pages", sent[..]), ("pages -", sent[..]), ("- heard", two_pages))
    expect run_command("check {files} --baud 3200", input: input)
      == CommandResult { stdout: expected }
  })
}

test "hiss, a flip in every word and a dropout at the end fail nothing" with scenarios {
  heard = """
    7AF027BC 3E2434E3 BE6521CC preamble*18 7CD214D8 493E0D0F D176CEAE E5BBA035 6093022E B4F4F791
    F87F6AFE ED9804CD 493E23CC 7A89C1D7 FA89C197 7A89C195 7B89C197 413E0D1F E1172930 FDBBA377
    F3C33361 7CD255D8 B969EA58 99B054A7 98B02ADB B32CDB1A 9B049193 C9800104 7B89C197 7A89E197
    7289C197 7A89C195 493E1D62 99F79E98 69822D15 F4F3D472 F019657B 997AAB52 7CD255D8 BC9C3F55
    9E0406E3 7A89C195 7E89C197 493E38C5 914F243E CD9F03BB D0CB8201 AEE08C1E B7B773F6 AF98A611
    AE0800BC 7A8DC197 FA89C197 7889C197 7A89C193 00000000*2
    """
  expected = """
    LINE      START  ADDRESS    PRIORITY  RESULT   STATUS  TEXT
       2  1600.0 ms  1200010/3  routine   arrived  ok      Drill at 7 tonight
       3   906.7 ms  1200006/1  urgent    arrived  ok      Chimney fire, 14 Mill Rd
       4  1306.7 ms  1200021/3  routine   arrived  ok      Hose test Saturday
       5   586.7 ms  1200000/1  urgent    arrived  ok      Engine 2 respond
       6   773.3 ms  1200003/0  urgent    arrived  ok

    PASS: 5 of 5 arrived, 0 too early, 0 damaged, 0 missing, 0 unexpected.

    """
  expect_verdict(tuesday, heard, 0, expected)
}

test "a second sending and someone else's page fail nothing" with scenarios {
  file = """
    urgent 1200000/1 Barn fire
    urgent 1200003/1 Tanker 1 respond
    """
  heard = """
    preamble*18 sync 493E0D1F A1869BD6 DD82601B F2D3D35B B0000136 idle 493E0D1F 9586ED91 F5D34C84
    E093045F A4F4F791 B87F6AFE EC9804CD idle*3 preamble*18 sync 493E0D1F A1869BD6 DDB2601B
    F2D3D35B B0000136 idle 493E0D1F 9586ED91 F5D34C84 E0A3045F A4F4F791 B87F6AFE EC9804CD idle
    21DFFB47 8537E926 sync FB8229D4 C00004DC idle*14
    """
  expected = """
    LINE      START  ADDRESS    PRIORITY  RESULT   STATUS   TEXT
       1   506.7 ms  1200000/1  urgent    arrived  ok       Barn fire
       2  1600.0 ms  1200003/1  urgent    arrived  ok       Tanker 1 respond
       -   666.7 ms  1200003/1  -         repeat   cut off  Tanke
       -  1440.0 ms  1200000/1  -         repeat   cut off  Ba
       -  1813.3 ms  555007/3   -         other    ok       Plow 4

    PASS: 2 of 2 arrived, 0 too early, 0 damaged, 0 missing, 0 unexpected.

    """
  expect_verdict(file, heard, 0, expected)
}

test "check tells damaged pages from missing ones" with scenarios {
  heard = """
    preamble*18 sync 493E0D1F D177CEAE E5BBA0B5 E093022E A4F4F791 B87F6AFE EC9804CD 493E03CC
    idle*4 493E0D1F E1172931 ED8BA377 F3C13361 sync B969EA18 99A054A7 98B02AD9 B32CDB18 9B049191
    C9800105 idle*4 490E5D62 89F79E98 E9822D15 F4F39472 F059657B 997AEB52 sync 9C9C3F55 9E0006E3
    idle*2 493E3885 914F2C3E CD9B03BB D0CB8281 AEC08C1E BFB773F6 AF98B611 AE0000BC idle*2
    1111010100010011100000110010111 idle
    """
  expected = """
    LINE      START  ADDRESS    PRIORITY  RESULT   STATUS       TEXT
       2  1520.0 ms  1200010/3  routine   damaged  unconfirmed  Drill at 7 tonight
       3   826.7 ms  1200006/1  urgent    damaged  cut off      Chimney fire, 14 Mill Rd
       4          -  1200021/3  routine   missing  -            Hose test Saturday
       5   506.7 ms  1200000/1  urgent    arrived  ok           Engine 2 respond
       6   693.3 ms  1200003/0  urgent    arrived  ok

    FAIL: 2 of 5 arrived, 0 too early, 2 damaged, 1 missing, 0 unexpected.

    """
  expect_verdict(tuesday, heard, 1, expected)
}

test "text with no address counts for no page, and one tone counts for just one" with scenarios {
  file = """
    urgent 1200000/1 Barn fire, 3 Elm St
    urgent 1200000/1 Cancel barn fire

    routine 1200003/0
    urgent 1200003/0
    """
  heard = """
    preamble*18 sync 490E0D1F A1869BD6 DD82601B F2D3D35B B340B383 B02A2766 EED82C6B CA5C0185
    idle*8 sync 493E0D1F E186EEF2 F1D3324F E0A1C2C4 B4EEC342 93396912 9E980262 493E03CC idle*8
    """
  expected = """
    LINE      START  ADDRESS    PRIORITY  RESULT   STATUS   TEXT
       1          -  1200000/1  urgent    missing  -        Barn fire, 3 Elm St
       2   960.0 ms  1200000/1  urgent    damaged  cut off  Cancel barn fire
       4          -  1200003/0  routine   missing  -
       5  1146.7 ms  1200003/0  urgent    arrived  ok

    FAIL: 1 of 4 arrived, 0 too early, 1 damaged, 2 missing, 0 unexpected.

    """
  expect_verdict(file, heard, 1, expected)
}

test "a flip in the only idle word doesn't hide a gained bit" with scenarios {
  // A 0 was put in ahead of the fifth word, so the last bit fell off the end.
  heard = """
    preamble*18 sync 493E0D1F D177CEAE E5BBA0B5 E093022E 0 A4F4F791 B87F6AFE EC9804CD 493E0D1F
    E186EEF2 F1D3324F E681606E F2F0DB68 D9304443 CFDF7088 F600074F 1111101010001001110000011001011
    """
  expected = """
    LINE     START  ADDRESS    PRIORITY  RESULT   STATUS       TEXT
       1  506.7 ms  1200000/1  urgent    damaged  unconfirmed  Engine 2 respond
       2         -  1200003/1  urgent    missing  -            Cancel, stand down
       -  613.3 ms  1351322/3  -         other    unconfirmed  ␝|
       -  666.7 ms  1938179/0  -         other    unconfirmed  ␒yACance|,\u{20}
       -  800.0 ms  1990173/1  -         other    unconfirmed  ␛␙
       -  853.3 ms  1702894/3  -         other    unconfirmed  o␀␀/␑

    FAIL: 0 of 2 arrived, 0 too early, 1 damaged, 1 missing, 0 unexpected.

    """
  expect_verdict(callout + cancellation, heard, 1, expected)
}

test "check finds the pages that came too early" with scenarios {
  file = """
    urgent 1200002/1 Barn fire
    urgent 1200002/2 Cancel
    urgent 1200005/1 Tanker 1
    routine 1200008 Drill at 7
    routine 1200015 Hose test
    """
  heard = """
    preamble*18 sync 493E3885 914F2C3E CD9B03BB D0CB8281 AEC004D8 idle*5 493E0D1F 9586ED91
    F5D34C84 E0A3045F idle*2 sync idle*4 493E10BA E186EEF2 F1D3324F E0000507 idle*8 sync idle*4
    493E0D1F A1869BD6 DD82601B F2D3D35B B0000136 idle*5 493E3885 89F79E98 sync E9822D15 F4F39472
    F0000283 idle*13
    """
  expected = """
    LINE      START  ADDRESS    PRIORITY  RESULT     STATUS  TEXT
       1  3562.5 ms  1200002/1  urgent    arrived    ok      Barn fire
       2  2500.0 ms  1200002/2  urgent    too early  ok      Cancel
       3  1812.5 ms  1200005/1  urgent    arrived    ok      Tanker 1
       4  1187.5 ms  1200008/3  routine   too early  ok      Drill at 7
       5  4187.5 ms  1200015/3  routine   arrived    ok      Hose test

    FAIL: 3 of 5 arrived, 2 too early, 0 damaged, 0 missing, 0 unexpected.

    """
  expect_verdict(file, heard, 1, expected, "--baud 512")
}

test "an ok page with the wrong text or function is unexpected" with scenarios {
  file = """
    urgent 1200000/1 Fire at 14 Mill Rd
    urgent 1200004/1 Engine 2
    routine 1200014 Drill
    """
  heard = """
    preamble*18 sync 493E0D1F B1969BCD E982833F E5C147B8 E2C00226 idle*3 493E10BA D177CEAE
    E5BBA0B5 E093022E idle*2 493E3885 914F2C3E sync CD9B03BB idle*15
    """
  expected = """
    LINE     START  ADDRESS    PRIORITY  RESULT      STATUS  TEXT
       1         -  1200000/1  urgent    missing     -       Fire at 14 Mill Rd
       2         -  1200004/1  urgent    missing     -       Engine 2
       3         -  1200014/3  routine   missing     -       Drill
       -  506.7 ms  1200000/1  -         unexpected  ok      Fire at 14
       -  720.0 ms  1200004/2  -         unexpected  ok      Engine 2
       -  880.0 ms  1200015/3  -         other       ok      Drill

    FAIL: 0 of 3 arrived, 0 too early, 0 damaged, 3 missing, 2 unexpected.

    """
  expect_verdict(file, heard, 1, expected)
}

test "every page is missing from an empty recording" with scenarios {
  expected = """
    LINE  START  ADDRESS    PRIORITY  RESULT   STATUS  TEXT
       1      -  8/3        routine   missing  -       Drill
       2      -  1234567/1  urgent    missing  -       Barn fire

    FAIL: 0 of 2 arrived, 0 too early, 0 damaged, 2 missing, 0 unexpected.

    """
  with_tool(() => {
    expect run_command("check pages") == CommandResult { exit_code: 1, stdout: expected }
  })
}

test "with no sync word, every page is missing" with scenarios {
  file = """
    urgent 8/0 Barn fire
    """
  heard = """
    preamble*4 00000000*2
    """
  expected = """
    LINE  START  ADDRESS  PRIORITY  RESULT   STATUS  TEXT
       1      -  8/0      urgent    missing  -       Barn fire

    FAIL: 0 of 1 arrived, 0 too early, 0 damaged, 1 missing, 0 unexpected.

    """
  expect_verdict(file, heard, 1, expected)
}

test "check can't read both files from standard input" with scenarios {
  with_tool(() => {
    expect run_command(each("check -", "check - -"), input: two_pages)
      == refusal("the pages and the recording can't both be standard input")
  })
}

test "check says which file it refuses, and looks at the pages first" with scenarios {
  with_tool(() => {
    expect run_command("check - pages", input: "\nsoon 9 Go")
      == refusal("pages: line 2: a page begins with urgent or routine")
    expect run_command("check - pages", input: "#\rurgent 9")
      == refusal("pages: line 1: {lone_return_message}")
    expect run_command("check - missing") == refusal("pages: there are no pages to send")
    expect run_command("check missing pages")
      == refusal("pages: \"missing\": no such file or folder")
    expect run_command("check pages", input: "10\n1x")
      == refusal("recording: line 2: a recording has only 0s, 1s and # comments")
    expect run_command("check pages", input: "#\r10")
      == refusal("recording: line 1: {lone_return_message}")
    expect run_command("check pages missing")
      == refusal("recording: \"missing\": no such file or folder")
  })
}

test "a reserved address is refused ahead of a bad recording" with scenarios {
  with_tool(() => {
    scenarios.write_file("pages", "urgent 8/0 Barn fire\nroutine 7 Drill\n")
    expect run_command("check pages", input: "10x1\n")
      == refusal("pages: line 2: {pages.Problem.dropout_address.message}")
  })
}
