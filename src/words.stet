// Reads the words of one line of a map or a trace.

// Something in the input that the user has to mend.
pub data Mistake { message: Text }

pub type Words { rest: Str }

const spaces = ascii_set(" \t\r")

pub fn Words.new(line: [u8]) -> Words {
  text = line[..line.find_or_end('#')].utf8() else fail Mistake { message: "the line isn't UTF-8" }
  Words { rest: text }
}

pub fn Words.next(edit self) -> Str? {
  trimmed = @rest.trim_start_chars(spaces)
  end = trimmed.find_in_or_end(spaces)
  @rest = trimmed[end..]
  if end == 0 { none } else { trimmed[..end] }
}

pub fn Words.name(edit self) -> Str { @next() else fail Mistake { message: "expected a name" } }

// Reads a number in decimal, or in hex after 0x. `what` describes it in a message.
pub fn Words.number(edit self, what: Str) -> Size {
  word = @next() else fail Mistake { message: "expected {what}" }
  number = if word.strip_prefix("0x") is some(hex) {
    hex.parse_digits(16)
  } else {
    word.parse_digits(10)
  }

  if number is some(n) and Size.of(n) is some(size) { return size }
  fail Mistake { message: "expected {what} from 0 to 2^56, but found \"{word}\"" }
}

// Reads the keyword if it's next.
pub fn Words.accept(edit self, keyword: Str) -> Bool {
  before = @rest
  if @next() is some(word) and word == keyword { return true }
  @rest = before
  false
}

// Reads a keyword and its number, such as "size 16".
pub fn Words.labeled(edit self, keyword: Str) -> Size {
  if not @accept(keyword) { fail Mistake { message: "expected \"{keyword}\"" } }
  @number("a number")
}

pub fn Words.finish(edit self) {
  if @next() is some(word) { fail Mistake { message: "didn't expect \"{word}\"" } }
}

// Calls `read` with the first word and the rest of each line that isn't blank, and adds the line's
// number to any mistake. `read` has to use every word.
pub fn for_each_line(text: [u8], read_line: fn(Str, edit Words) fails Mistake) {
  var line_number = 0
  for line in text.split('\n') {
    line_number += 1
    {
      var words = Words(line)
      if words.next() is some(first) {
        read_line(first, edit words)
        words.finish()
      }
    } catch e {
      fail Mistake { message: "line {line_number}: {e.message}" }
    }
  }
}
