// The rules for the text of either kind of file: how it's encoded, and what a comment is.

pub type Kind = of_pages | of_bits

pub table LineBreak   | text: Str  | title: Str {
  line_separator      | "\u{2028}" | "a line separator (U+2028)"
  paragraph_separator | "\u{2029}" | "a paragraph separator (U+2029)"
  next_line           | "\u{85}"   | "a next-line character (U+0085)"
  vertical_tab        | "\u{B}"    | "a vertical tab"
  form_feed           | "\u{C}"    | "a form feed"
}

pub type Problem = nul | lone_return | line_break(LineBreak)

pub fn Problem.message(self) -> Text {
  match self {
    :nul => "there's a NUL byte, so the file may be UTF-16, and should be saved as UTF-8"
    :lone_return => "a comment has to end with LF or CR LF, and not with CR alone"
    :line_break(found) =>
      "a comment can't hold {found.title}, which an editor may show as a new line"
  }
}

pub data BadLine { number: Int, problem: Problem }

const byte_order_mark = "\u{FEFF}"  // Some editors begin a file with this.

// Returns the text of a file as it was saved, without any byte-order mark.
pub fn contents_of(saved: [u8], kind: Kind) -> [u8] {
  claim if succeeds { hides_nothing(result, kind) }

  check_encoding(saved)
  contents = saved.strip_prefix(byte_order_mark) else saved
  check_comments(contents, kind)
  contents
}

// Returns what a line says, and any comment after its #. In a recording, a # begins a comment
// anywhere. In a file of pages it has to start the line, and anywhere else it's part of a page.
pub fn cut_comment(line: [u8], kind: Kind) -> ([u8], [u8]?) {
  if kind == :of_pages and not line.trim().starts_with("#") { return (line, none) }
  line.cut('#')
}

// UTF-16 has a NUL in every ASCII character, which would make any other reason for refusing it
// false.
fn check_encoding(saved: [u8]) {
  at = saved.find(0) else return
  fail BadLine { number: saved[..at].count(byte => byte == '\n') + 1, problem: :nul }
}

// A comment runs up to an LF. After any other line break, an editor may show the rest as a line of
// its own.
fn check_comments(contents: [u8], kind: Kind) {
  claim if succeeds { hides_nothing(contents, kind) }

  var number = 0
  for line in contents.split('\n') {
    number += 1
    if break_in(line, kind) is some(problem) { fail BadLine { number, problem } }
  }
}

fn break_in(line: [u8], kind: Kind) -> Problem? {
  claim if result is none { has_no_hidden_line(line, kind) }

  after_hash = try line.cut('#').1
  if is_plain(after_hash) { return none }  // Most are, and this is quicker than the searches below.

  // A lone CR counts after any #, even one in a page's text, which begins no comment.
  if after_hash.trim_end().has('\r') { return :lone_return }

  // The other breaks count only in a comment. In a page's text, they're left to `pages.parse`.
  comment = try cut_comment(line, kind).1
  :line_break(try LineBreak.all.first_where(each => comment.contains(each.text)))
}

fn is_plain(text: [u8]) -> Bool {
  claim if result { has_no_break(text) }

  text.all(byte => byte is ' '..='~')
}

// In a file of pages, this line is neither blank nor a comment.
pub spec fn has_page(line: [u8]) -> Bool { line.trim().first() is some(first) and first != '#' }

// No editor would show any part of a comment as a line of its own.
pub spec fn hides_nothing(contents: [u8], kind: Kind) -> Bool {
  every line in contents.parts('\n') { has_no_hidden_line(line, kind) }
}

spec fn has_no_hidden_line(line: [u8], kind: Kind) -> Bool {
  if kind == :of_pages and has_page(line) { return true }
  comment = line.cut('#').1 else return true
  has_no_break(comment)
}

spec fn has_no_break(comment: [u8]) -> Bool {
  not comment.trim_end().has('\r')
    and every mark in ["\u{2028}", "\u{2029}", "\u{85}", "\u{B}", "\u{C}"] {
      not comment.contains(mark)
    }
}
