// What `plan` shows and `encode` prints, and that they agree.
import server/scenarios { CommandResult, run_command }
import ../pages { Page }
import ../samples { Samples, pages_of }
import ../schedule
import ./tool { file_of, rows_of, two_pages, with_tool }

test "plan shows the order, the airtime and what reordering saved" with scenarios {
  // At 3200 baud a word takes 10 ms. The first page has five words, and a sync word among them.
  expected = """
       START  AIRTIME  ADDRESS    BATCH  SLOT  PRIORITY  TEXT
    330.0 ms  60.0 ms  1234567/1      1     7  urgent    Barn fire
    400.0 ms  10.0 ms  10/3           2     2  routine
    530.0 ms  30.0 ms  8/3            3     0  routine   Drill

    3 pages in 3 batches, 690.0 ms on the air at 3200 baud.
    26 idle words spent waiting for slots (28 without reordering).

    """
  with_tool(() => {
    expect run_command("plan --baud 3200", input: "{two_pages}routine 10")
      == CommandResult { stdout: expected }
  })
}

test "the speed is 1200 baud unless another is given" with scenarios {
  with_tool(() => {
    expect run_command("plan pages").stdout.contains("1840.0 ms on the air at 1200 baud")
    expect run_command("plan pages --baud 0").exit_code == 2
  })
}

test "if --baud is repeated, the last one counts" with scenarios {
  with_tool(() => {
    expect run_command("plan pages --baud 2400 --baud 512") == run_command("plan pages --baud 512")
  })
}

test "encode prints a labeled word on each line" with scenarios {
  with_tool(() => {
    printed = run_command("encode pages").stdout
    lines = printed.lines()
    expect lines.size == 18 + 3 * 17
    expect lines[17] == "10101010101010101010101010101010  # preamble"
    expect lines[18] == "01111100110100100001010111011000  # sync, batch 1"
    expect lines[19] == "01111010100010011100000110010111  # slot 0 idle"
    expect lines[33].starts_with("010010110101101000001")
    expect lines[33].ends_with("# slot 7 address 1234567/1")
    expect lines[34].ends_with("# slot 7 text")
    expect lines[35].ends_with("# sync, batch 2")
    expect lines[53].ends_with("# slot 0 address 8/3")
  })
}

test "encode ends a full batch with an idle one" with scenarios {
  (sync, idle) = ("01111100110100100001010111011000", "01111010100010011100000110010111")
  idle_slots = List.filled_by(8, slot => "{idle}  # slot {slot} idle\n".repeat(2))
  expected = "10101010101010101010101010101010  # preamble\n".repeat(18)
    + "{sync}  # sync, batch 1\n{idle_slots[..7].join("")}"
    + "00000000000000000011101101001001  # slot 7 address 15/3\n"
    + "11110001111101100000000111111010  # slot 7 text\n"
    + "{sync}  # sync, batch 2\n{idle_slots.join("")}"
  with_tool(() => {
    expect run_command("encode", input: "urgent 15 Go\n") == CommandResult { stdout: expected }
  })
}

test "decode shows what was written, at the times in the plan" (samples: Samples<1, 8>)
    with scenarios {
  written = pages_of(samples)
  file = file_of(written)
  sent = schedule.order(written.map(page => Page { ..page, text: page.text.trim() }))
  with_tool(() => {
    planned = run_command("plan", input: file)
    decoded = run_command("decode", input: run_command("encode", input: file).stdout)
    expect planned.exit_code == 0 and decoded.exit_code == 0
    (planned_rows, decoded_rows) = (rows_of(planned.stdout), rows_of(decoded.stdout))
    expect planned_rows.size == sent.size and decoded_rows.size == sent.size
    for index, page in sent {
      times = planned_rows[index].words().list()[..4].join(" ")
      (columns, text) = decoded_rows[index].cut_text("ok")
      expect columns.words().list().join(" ") == "{times} {page.address}/{page.function} 0"
      expect text?.trim() == page.text
    }
  })
}
