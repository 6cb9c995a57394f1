// The pages to send, and the file that lists them, one to a line:
//
//     urgent 1234567/2 Chimney fire, 14 Mill Rd
import ./characters
import ./text_file { has_page }
import ./words { Address, Function }

pub type Priority = urgent | routine

pub type PagerAddress = Address where not words.is_reserved(it)
pub type PageText = Text where every byte in it.bytes { ' ' <= byte <= '~' }

const default_function: Function = 3  // By convention, this one means a text page.

pub data Page {
  line: Int,  // Where it's written in its file, counting from 1, with any blanks and comments.
  priority: Priority,
  address: PagerAddress,
  function: Function = default_function,
  text: PageText,  // A page with no text only sounds the tone.
}

// A page is sent as its address word, and then its text words.
pub fn Page.word_count(self) -> Int { 1 + characters.payload_count(@text.size) }

pub table Problem  | message: Str {
  bad_priority     | "a page begins with urgent or routine"
  bad_address      | "the address has to be a number from 8 to 2097151"
  reserved_address | "that address is reserved for the sync or idle word"
  dropout_address  | "addresses 0 to 7 are reserved, since they could be taken for a dropout"
  bad_function     | "the function after the / has to be 0, 1, 2 or 3"
  bad_text         | "the text has to be printable ASCII, with no tabs, accents or curly quotes"
}

pub data BadLine { number: Int, problem: Problem }

const blank = ascii_set(" \t")

// Returns the first word, and what follows the blanks after it.
fn cut_word(line: [u8]) -> ([u8], [u8]) {
  end = line.find_in(blank) else line.size
  (line[..end], line[line.skip(end, blank)..])
}

fn parse_address(digits: [u8]) -> PagerAddress {
  number = digits.parse_digits(10) else fail Problem.bad_address
  address = Address.of(number) else fail Problem.bad_address
  if words.resembles_dropout(address) { fail Problem.dropout_address }
  PagerAddress.of(address) else fail Problem.reserved_address
}

fn parse_function(digits: [u8]) -> Function {
  number = digits.parse_digits(10) else fail Problem.bad_function
  Function.of(number) else fail Problem.bad_function
}

fn parse_text(bytes: [u8]) -> PageText {
  text = bytes.utf8() else fail Problem.bad_text
  PageText.of(text) else fail Problem.bad_text
}

fn parse_page(line: [u8], number: Int) -> Page {
  (name, rest) = cut_word(line)
  (recipient, text) = cut_word(rest)
  (address, function) = recipient.cut('/')
  Page {
    line: number,
    priority: Priority.from_name(name.lower_ascii().utf8_lossy()) else fail Problem.bad_priority,
    address: parse_address(address),
    function: if function is some(digits) { parse_function(digits) } else { default_function },
    text: parse_text(text),
  }
}

// Skips blank lines and comments.
pub fn parse(file: [u8]) -> List<Page> {
  // There's a page for each of the other lines.
  claim if succeeds {
    every index, line in file.parts('\n') {
      if has_page(line) {
        any page in result { page.line == index + 1 }
      }
    }
  }

  // Each page is what its own line says, and they're in the same order.
  claim if succeeds {
    are_in_file_order(result) and every page in result { is_on_its_line(page, file) }
  }

  // A file is only refused for a mistake in the line that's named.
  claim if fails BadLine { number: named, .. } {
    file.parts('\n').get(named - 1) is some(line)
      and has_page(line)
      and not (parse_page(line.trim(), named) returns _)
  }

  var pages = List<Page>(), number = 0
  for untrimmed in file.split('\n') {
    invariant 0 <= number <= file.parts('\n').size
    invariant _rest.remaining() == file.parts('\n')[number..]
    invariant are_in_file_order(pages) and every page in pages { page.line <= number }
    invariant every page in pages { is_on_its_line(page, file) }

    number += 1
    line = text_file.cut_comment(untrimmed, :of_pages).0.trim()
    if line.is_empty() { continue }
    page = parse_page(line, number) catch problem { fail BadLine { number, problem } }
    pages.push(page)
  }

  pages
}

spec fn is_on_its_line(page: Page, file: [u8]) -> Bool {
  opaque

  file.parts('\n').get(page.line - 1) is some(line)
    and has_page(line)
    and parse_page(line.trim(), page.line) returns parsed
    and page == parsed
}

pub spec fn are_in_file_order(pages: [Page]) -> Bool {
  every later in 0..pages.size {
    every earlier in 0..later { pages[earlier].line < pages[later].line }
  }
}
