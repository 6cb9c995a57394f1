// The tests in this folder run the real main on a simulated machine. These are the helpers that
// more than one file of them uses.
import server/scenarios { CommandResult }
import ../main
import ../pages { Page }

pub const two_pages = "routine 8 Drill\nurgent 1234567/1 Barn fire\n"
pub const callout = "urgent 1200000/1 Engine 2 respond\n"
pub const cancellation = "urgent 1200003/1 Cancel, stand down\n"

pub const lone_return_message = "a comment has to end with LF or CR LF, and not with CR alone"

// The machine has one file, named pages, which holds `two_pages`.
pub fn with_tool(scene: fn()) {
  scenarios.run(main.main, autostart: false, files: [("pages", two_pages)], scene)
}

pub fn refusal(message: Str) -> CommandResult {
  CommandResult { exit_code: 2, stderr: "firepager: {message}\n" }
}

// Spells out a recording. Each word is named, in hex or given as bits, and `idle*3` is three of
// them.
pub fn recording_of(short: Str) -> Text {
  short.words()
    .map(item => {
      (word, times) = item.cut('*')
      hex = word
        .replace("preamble", "AAAAAAAA")
        .replace("sync", "7CD215D8")
        .replace("idle", "7A89C197")
      bits = if hex.size == 8 and hex.parse_digits(16) is some(value) {
        value.to_radix(2, 32)
      } else {
        hex
      }

      "{bits}\n".repeat(times?.to_int() else 1)
    })
    .join("")
}

pub fn file_of(written: [Page]) -> Text {
  written.map(page => "{page.priority} {page.address}/{page.function} {page.text}\n").join("")
}

// The rows of a table, without its heading or its summary.
pub fn rows_of(printed: Str) -> List<Str> { copy printed.cut_text("\n\n").0.lines()[1..] }
