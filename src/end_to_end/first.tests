// How `--first` puts one pager ahead, and when it's refused.
import server/scenarios { CommandResult, run_command }
import ../samples { Samples, pages_of }
import ./tool {
  callout, cancellation, file_of, lone_return_message, recording_of, refusal, rows_of, two_pages,
  with_tool,
}

const repeated_first_message = "--first: can only be given once (see --help)"

type Repeats = List<(u8, Bool)> where 2 <= it.size <= 5

// Each row's start, airtime, address and text, without the other columns that precede the text.
fn shared_columns(printed: Str, others: Size) -> List<Text> {
  rows_of(printed).map(row => {
    cells = row.words().list()
    "{cells[..5].join(" ")} {cells[5 + others..].join(" ")}"
  })
}

test "--first puts a pager ahead, even if that takes longer" with scenarios {
  file = """
    urgent 1200006/1 Chimney fire, 14 Mill Rd
    urgent 1200000/1 Engine 2 respond
    urgent 1200003/0
    """
  expected = """
        START   AIRTIME  ADDRESS    BATCH  SLOT  PRIORITY  TEXT
     826.7 ms  293.3 ms  1200006/1      1     6  urgent    Chimney fire, 14 Mill Rd
    1120.0 ms   26.7 ms  1200003/0      2     3  urgent
    1413.3 ms  186.7 ms  1200000/1      3     0  urgent    Engine 2 respond

    3 pages in 3 batches, 1840.0 ms on the air at 1200 baud.
    21 idle words spent waiting for slots (22 without reordering).

    """
  with_tool(() => {
    expect run_command("plan --first 1200006", input: file) == CommandResult { stdout: expected }
  })
}

test "--first can take more air than no reordering at all" with scenarios {
  file = "routine 1200002/3 Hose test\nroutine 1200006/3 Duty swap\nurgent 1200000/1 Barn fire\n"
  expected = """
        START   AIRTIME  ADDRESS    BATCH  SLOT  PRIORITY  TEXT
    1187.5 ms  312.5 ms  1200000/1      1     0  urgent    Barn fire
    1937.5 ms  375.0 ms  1200006/3      1     6  routine   Duty swap
    2500.0 ms  312.5 ms  1200002/3      2     2  routine   Hose test

    3 pages in 2 batches, 3250.0 ms on the air at 512 baud.
    10 idle words spent waiting for slots (2 without reordering).

    """
  with_tool(() => {
    expect run_command("plan --first 1200006 --baud 2400 --baud 512", input: file)
      == CommandResult { stdout: expected }
  })
}

test "--first covers every function, and no other address in the slot" with scenarios {
  file = """
    routine 1200010/3 Drill at 7 tonight
    urgent 1200021/1 Barn fire
    urgent 1200013/1 Barn fire, Elm St
    urgent 1200000/1 Tanker 1
    urgent 1200013/2 CANCEL
    routine 1200022/3 Hose test
    """
  expected = """
        START   AIRTIME  ADDRESS    BATCH  SLOT  PRIORITY  TEXT
    1812.5 ms  500.0 ms  1200013/1      1     5  urgent    Barn fire, Elm St
    2875.0 ms  250.0 ms  1200013/2      2     5  urgent    CANCEL
    3312.5 ms  250.0 ms  1200000/1      3     0  urgent    Tanker 1
    3937.5 ms  312.5 ms  1200021/1      3     5  urgent    Barn fire
    4625.0 ms  500.0 ms  1200010/3      4     2  routine   Drill at 7 tonight
    5125.0 ms  375.0 ms  1200022/3      4     6  routine   Hose test

    6 pages in 5 batches, 6437.5 ms on the air at 512 baud.
    32 idle words spent waiting for slots (32 without reordering).

    """
  with_tool(() => {
    expect run_command("plan --first 1200013 --baud 512", input: file)
      == CommandResult { stdout: expected }
  })
}

test "--first leads a file of routine pages" with scenarios {
  file = """
    routine 1200000/3 Radio test
    routine 1200002/3 Hose test
    routine 1200004/3 Duty swap
    routine 1200007/3 Dues
    """
  expected = """
        START   AIRTIME  ADDRESS    BATCH  SLOT  PRIORITY  TEXT
     720.0 ms  133.3 ms  1200004/3      1     4  routine   Duty swap
     960.0 ms  133.3 ms  1200000/3      2     0  routine   Radio test
    1093.3 ms  133.3 ms  1200002/3      2     2  routine   Hose test
    1333.3 ms  106.7 ms  1200007/3      2     7  routine   Dues

    4 pages in 3 batches, 1840.0 ms on the air at 1200 baud.
    15 idle words spent waiting for slots (15 without reordering).

    """
  with_tool(() => {
    expect run_command("plan --first 1200004", input: file) == CommandResult { stdout: expected }
  })
}

test "encode sends the chosen pager first" with scenarios {
  expected = recording_of(
    "preamble*18 sync idle*12 0000283F F1F601FA idle*2 sync 000026EC B1969BCD E98000DE idle*13"
  )
  with_tool(() => {
    sent = run_command("encode --first 14", input: "urgent 8/0 Fire\nurgent 14/1 Go\n")
    lines = sent.stdout.lines()
    expect sent.exit_code == 0 and lines.map(line => "{line[..32]}\n").join("") == expected
    expect lines[31].ends_with("# slot 6 address 14/1")
    expect lines[36].ends_with("# slot 0 address 8/0")
  })
}

test "--first doesn't put a routine page ahead of an urgent one" with scenarios {
  with_tool(() => {
    command = each("plan", "encode")
    expect run_command("{command} pages --first 8") == run_command("{command} pages")
  })
}

test "with --first, what's sent is as planned, and passes check" (
  samples: Samples<1, 8>,
  choice: u8,
) with scenarios {
  written = pages_of(samples)
  option = "--first {written[Int(choice) % written.size].address}"
  with_tool(() => {
    scenarios.write_file("pages", file_of(written))
    planned = run_command("plan pages {option}").stdout
    sent = run_command("encode pages {option}").stdout
    heard = run_command("decode", input: sent).stdout
    expect rows_of(planned).size == written.size
    expect shared_columns(planned, others: 3) == shared_columns(heard, others: 2)
    expect run_command("check pages", input: sent).exit_code == 0

    // The figure for "without reordering" is the last thing in parentheses.
    expect planned.cut_last('(').1 == run_command("plan pages").stdout.cut_last('(').1
  })
}

test "--first reads leading zeros as a file does" with scenarios {
  input = "urgent 8 Fire\nurgent 014 Go\n"
  with_tool(() => {
    expect rows_of(run_command("plan --first 0014", input: input).stdout)[0].ends_with("Go")
  })
}

test "--first takes only a plain number" with scenarios {
  value = each("1234567/1", "8/", "+8", "-8", "8.0", "0x8", "1_234_567", "8,9", "chief", "")
  with_tool(() => {
    expect run_command("{each("plan", "encode")} pages --first={value}")
      == refusal("--first: has to be a plain number, with no function (see --help)")
  })
}

test "--first is refused if the file has no page for it" with scenarios {
  // 16 shares a slot with 8, and the last two would be 8 if they wrapped around.
  number = each("1200060", "16", "0", "2007664", "2097160", "18446744073709551624")
  with_tool(() => {
    expect run_command("{each("plan", "encode")} pages --first {number}")
      == refusal("there is no page for {number}")
  })
}

test "a mistake in the file is reported ahead of a pager with no page" with scenarios {
  command = "{each("plan", "encode")} --first {each("1200006", "7", "9".repeat(30))}"
  with_tool(() => {
    expect run_command(command, input: "urgent 1200000 Engine 2\nurgnet 1200006 Chimney fire\n")
      == refusal("line 2: a page begins with urgent or routine")
    expect run_command(command, input: "#\rurgent 9") == refusal("line 1: {lone_return_message}")
    expect run_command(command) == refusal("there are no pages to send")
    expect run_command("{command} missing") == refusal("\"missing\": no such file or folder")
  })
}

test "only plan and encode take --first, and the help shows it" with scenarios {
  with_tool(() => {
    for command in ["decode", "check pages"] {
      expect run_command("{command} --first 8") == refusal("unknown option --first (see --help)")
    }

    for command in ["--help", "plan --help", "encode --help"] {
      expect run_command(command).stdout.contains("--first ADDRESS")
    }
  })
}

test "a second --first doesn't cancel the first" with scenarios {
  with_tool(() => {
    expect run_command("encode --first 1200003 --first 1200000", input: callout + cancellation)
      == refusal(repeated_first_message)
    expect run_command("plan --first x --first 1200003", input: callout + cancellation)
      == refusal(repeated_first_message)
  })
}

test "however --first is repeated, it's refused before the file is read" (uses_of_it: Repeats)
    with scenarios {
  values = ["8", "08", "1234567", "1200060", "x"]
  given = uses_of_it.map(((choice, is_joined)) => {
    "--first{if is_joined { "=" } else { " " }}{values[Int(choice) % values.size]}"
  })

  with_tool(() => {
    for command in ["plan", "encode"] {
      for file in ["pages", "missing", "-"] {
        ran = run_command("{command} {given[0]} {file} {given[1..].join(" ")}", input: "soon")
        expect ran.exit_code == 2 and ran.stdout == ""
        expect ran.stderr.starts_with("firepager: --first: ")
      }
    }
  })
}

test "a file that's named --first isn't a repeat" with scenarios {
  with_tool(() => {
    scenarios.write_file("--first", two_pages)
    expect run_command("plan --first 8 -- --first") == run_command("plan --first 8 pages")
  })
}
