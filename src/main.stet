// The command line. This is the only module that reads or prints.
import cli
import io
import system
import ./batches
import ./findings
import ./framing
import ./pages { Page }
import ./plans
import ./recording
import ./report { Baud }
import ./schedule
import ./text_file
import ./verdict
import ./words { Address }

// Packs fire callouts into POCSAG pager batches, and decodes recordings of them.
// A file of pages has lines such as: urgent 1234567 Chimney fire, 14 Mill Rd
// With no FILE or RECORDING, it reads standard input.
// To put one pager ahead of the others, give plan and encode --first ADDRESS.
type Command =
  | plan(file: cli.FileOrDash?, Timing, Ordering)  // show when each page in a file would go out
  | encode(file: cli.FileOrDash?, Ordering)  // print a file of pages as a recording of 0s and 1s
  // list a recording's pages; exit with 1 if any is in doubt
  | decode(file: cli.FileOrDash?, Timing)
  // compare a recording with its pages; exit with 1 if it fails
  | check(pages: cli.FileOrDash, recording: cli.FileOrDash?, Timing)

data Timing {
  baud: Baud = 1200,  // bits a second, usually 512, 1200 or 2400
}

data Ordering {
  first: PlainNumber?,  // send this pager's pages ahead of the others of their priority
}

type PlainNumber = Text where is_plain_number(it), "has to be a plain number, with no function"

fn is_plain_number(text: Str) -> Bool {
  not text.is_empty() and text.bytes.all(byte => byte.is_digit())
}

Command is cli.Cli
Ordering is cli.Cli { first as "--first ADDRESS" }

const damaged_code: u8 = 1
const bad_input_code: u8 = 2
const lost_output_code: u8 = 3

type BadInput { message: Text }

fn bad_line(number: Int, reason: Str) -> BadInput {
  BadInput { message: "line {number}: {reason}" }
}

fn read(file: cli.FileOrDash?, kind: text_file.Kind) -> List<u8> {
  saved = io.reader_or_stdin(file?.path()).read_all() catch e { fail BadInput { message: "{e}" } }
  text_file.contents_of(saved, kind) catch e { fail bad_line(e.number, e.problem.message()) }
}

fn read_pages(file: cli.FileOrDash?) -> List<Page> {
  claim if succeeds {
    any read(_, _) returned contents {
      result == pages.parse(contents) and text_file.hides_nothing(contents, :of_pages)
    }
  }

  contents = read(file, :of_pages)
  written = pages.parse(contents) catch e { fail bad_line(e.number, e.problem.message) }
  if written.is_empty() { fail BadInput { message: "there are no pages to send" } }
  written
}

// The address that --first names, if it was given.
fn first_address(ordering: Ordering, written: [Page]) -> Address? {
  claim if ordering.first is some(typed) {
    succeeds == written.any(each => each.address == typed.parse_digits(10))
      and if succeeds { result == typed.parse_digits(10) }
  } else {
    succeeds and result is none
  }

  digits = try ordering.first
  number = digits.parse_digits(10)
  page = written.first_where(page => page.address == number)
    else fail BadInput { message: "there is no page for {digits}" }
  page.address
}

fn plan(file: cli.FileOrDash?, baud: Baud, ordering: Ordering) -> u8 {
  written = read_pages(file)
  planned = plans.to_send(written, first_address(ordering, written))
  text = report.planned(planned, plans.waiting_without_reordering(written), baud)
  io.with_stdout(add => add(text))
  0
}

fn encode(file: cli.FileOrDash?, ordering: Ordering) -> u8 {
  claim if succeeds {
    result == 0 and any read_pages(_) returned given {
      sent = schedule.order(given, first_address(ordering, given))
      io.printed() == recording.file_of(recording.lines_of(batches.lay_out(sent)))
    }
  }

  written = read_pages(file)
  planned = plans.to_send(written, first_address(ordering, written))
  print_lines(recording.lines_of(planned.layout))
  0
}

fn print_lines(lines: [recording.Line]) {
  claim if succeeds { io.printed() == recording.file_of(lines) }

  io.with_stdout(add => for line in lines { add(line.bytes()) })
}

fn read_bits(file: cli.FileOrDash?) -> List<recording.Bit> {
  claim if succeeds {
    any read(_, _) returned contents {
      result == recording.parse(contents) and text_file.hides_nothing(contents, :of_bits)
    }
  }

  contents = read(file, :of_bits)
  recording.parse(contents) catch e {
    fail bad_line(e.line, "a recording has only 0s, 1s and # comments")
  }
}

fn decode(file: cli.FileOrDash?, baud: Baud) -> u8 {
  // It prints all that was found, and exits with 0 just when there's a batch and all of that is ok.
  claim if succeeds {
    any read_bits(_) returned bits {
      heard = framing.split(bits)
      if heard.any(span => span.content == :sync) {
        listed = findings.in_recording(heard)
        io.printed() == report.decoded(listed, heard, baud).bytes
          and result == if listed.all(finding => finding.status == :ok) { 0 } else { 1 }
      } else {
        result == 1
      }
    }
  }

  spans = framing.split(read_bits(file))
  if not spans.any(span => span.content == :sync) {
    return io.report(
      damaged_code,
      "firepager: the recording has no sync word, so no batch was found",
    )
  }

  found = findings.in_recording(spans)
  io.with_stdout(add => add(report.decoded(found, spans, baud)))
  if found.all(finding => finding.status == :ok) { 0 } else { damaged_code }
}

fn check(pages_file: cli.FileOrDash, recording_file: cli.FileOrDash?, baud: Baud) -> u8 {
  // It prints the rows for the two files, and exits with 0 just when they pass.
  claim if succeeds {
    any read_pages(_) returned sent {
      any read_bits(_) returned recorded {
        listed = findings.in_recording(framing.split(recorded))
        rows = verdict.rows(sent, listed)
        io.printed() == report.checked(rows, sent, listed, baud).bytes
          and result == if verdict.passes(rows) { 0 } else { 1 }
      }
    }
  }

  if pages_file.path() is none and recording_file?.path() is none {
    fail BadInput { message: "the pages and the recording can't both be standard input" }
  }

  written = read_pages(pages_file) catch e { fail BadInput { message: "pages: {e.message}" } }
  bits = read_bits(recording_file) catch e { fail BadInput { message: "recording: {e.message}" } }
  found = findings.in_recording(framing.split(bits))
  judged = verdict.rows(written, found)
  io.with_stdout(add => add(report.checked(judged, written, found, baud)))
  if verdict.passes(judged) { 0 } else { damaged_code }
}

fn run(command: Command) -> u8 {
  match command {
    :plan(file, timing, ordering) => plan(file, timing.baud, ordering)
    :encode(file, ordering) => encode(file, ordering)
    :decode(file, timing) => decode(file, timing.baud)
    :check(pages_file, recording_file, timing) => check(pages_file, recording_file, timing.baud)
  }
}

// cli.read keeps a repeated option's last value, and its reject_repeats would cover --baud too.
fn is_first_repeated() -> Bool {
  arguments = Env.args()
  options_end = arguments.find_where(argument => argument == "--") else arguments.size
  arguments[..options_end].count(argument => argument.cut('=').0 == "--first") > 1
}

fn main() -> u8 {
  command = cli.read<Command>("firepager") catch e { return cli.report(e) }
  if is_first_repeated() {
    return cli.report(cli.invalid("firepager", "--first: can only be given once"))
  }

  run(command) catch e {
    match e {
      BadInput(bad) => io.report(bad_input_code, "firepager: {system.unquoted_line(bad.message)}")
      io.Error(reason) => io.report(lost_output_code, "firepager: output was lost: {reason}")
    }
  }
}
