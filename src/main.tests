// These tests run the real main on a simulated machine.
import server/scenarios { CommandResult, run_command }

fn with_tool(scene: fn()) {
  files = [("pages", "routine 8 Drill\nurgent 1234567/1 Barn fire\n")]
  scenarios.run(main, autostart: false, files: files.map(x => (x.0, x.1.bytes)), scene)
}

fn refusal(message: Str) -> CommandResult {
  CommandResult { exit_code: 2, stderr: "firepager: {message}\n" }
}

test "encode prints a labeled word on each line" with scenarios {
  with_tool(() => {
    printed = run_command("encode pages").stdout
    lines = printed.lines()
    expect lines.size == 18 + 3 * 17
    expect lines[17] == "10101010101010101010101010101010  # preamble"
    expect lines[18] == "01111100110100100001010111011000  # sync, batch 1"
    expect lines[19] == "01111010100010011100000110010111  # slot 0 idle"
    expect lines[33].starts_with("010010110101101000001")
    expect lines[33].ends_with("# slot 7 address 1234567/1")
    expect lines[34].ends_with("# slot 7 text")
    expect lines[35].ends_with("# sync, batch 2")
    expect lines[53].ends_with("# slot 0 address 8/3")
  })
}

test "standard input is read, with or without a byte-order mark" with scenarios {
  with_tool(() => {
    input = "{each("", "\u{FEFF}")}routine 8 Drill\r\nurgent 1234567/1 Barn fire"
    expect run_command(each("encode", "encode -"), input: input) == run_command("encode pages")
  })
}

test "nothing is printed for bad input" with scenarios {
  with_tool(() => {
    expect run_command("encode missing") == refusal("\"missing\": no such file or folder")
    expect run_command("encode", input: "# none\n") == refusal("there are no pages to send")
    expect run_command("encode", input: "urgent 8 Go\nsoon 9 Go")
      == refusal("line 2: a page begins with urgent or routine")
  })
}
