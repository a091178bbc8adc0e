// Reads the words of one line of a map or a trace.

// Something in the input that the user has to mend.
pub data Mistake { message: Text }

pub type Words { rest: Str }
  claim not @rest.has('#') and not @rest.has('\n')

const spaces = ascii_set(" \t\r")

pub fn Words.new(line: [u8]) -> Words {
  proved require not line.has('\n')
  claim if is_plain(line) { succeeds and result.remaining() == words_of(line) }

  text = line[..line.find_or_end('#')].utf8() else fail Mistake { message: "the line isn't UTF-8" }
  Words { rest: text }
}

pub fn Words.next(edit self) -> Str? {
  spec words = (old self).remaining()
  claim match result {
    some(word) =>
      words.size > 0 and word == words[0] and @remaining() == words[1..] and is_word(word)
    none => words.is_empty() and @remaining().is_empty()
  }

  trimmed = @rest.trim_start_chars(spaces)
  end = trimmed.find_in_or_end(spaces)
  @rest = trimmed[end..]
  if end == 0 { none } else { trimmed[..end] }
}

pub fn Words.name(edit self) -> Str {
  spec words = (old self).remaining()
  claim succeeds == (words.size > 0)
  claim if succeeds {
    result == words[0] and is_word(result) and @remaining() == words[1..]
  }

  @next() else fail Mistake { message: "expected a name" }
}

// Reads a number in decimal, or in hex after 0x. `what` describes it in a message.
pub fn Words.number(edit self, what: Str) -> Size {
  spec words = (old self).remaining()
  claim succeeds == (words.size > 0 and number_in(words[0]) is not none)
  claim if succeeds { number_in(words[0]) == result and @remaining() == words[1..] }

  word = @next() else fail Mistake { message: "expected {what}" }
  number = if word.strip_prefix("0x") is some(hex) {
    hex.parse_digits(16)
  } else {
    word.parse_digits(10)
  }

  if number is some(n) and Size.of(n) is some(size) { return size }
  fail Mistake { message: "expected {what} from 0 to 2^56, but found \"{word}\"" }
}

// Reads the keyword if it's next.
pub fn Words.accept(edit self, keyword: Str) -> Bool {
  spec words = (old self).remaining()
  claim result == (words.size > 0 and words[0] == keyword)
  claim @remaining() == if result { words[1..] } else { words }

  before = @rest
  if @next() is some(word) and word == keyword { return true }
  @rest = before
  false
}

// Reads a keyword and its number, such as "size 16".
pub fn Words.labeled(edit self, keyword: Str) -> Size {
  spec words = (old self).remaining()
  claim succeeds == (words.size > 1 and words[0] == keyword and number_in(words[1]) is not none)
  claim if succeeds { number_in(words[1]) == result and @remaining() == words[2..] }

  if not @accept(keyword) { fail Mistake { message: "expected \"{keyword}\"" } }
  @number("a number")
}

pub fn Words.finish(edit self) {
  claim succeeds == (old self).remaining().is_empty()

  if @next() is some(word) { fail Mistake { message: "didn't expect \"{word}\"" } }
}

// Calls `read_rest` with the line's first word and the others, unless it's blank, and adds the
// line's number to any mistake. `read_rest` has to use every word.
pub inline fn read_line(index: Size, line: [u8], read_rest: fn(Str, edit Words) fails Mistake) {
  {
    var words = Words(line)
    if words.next() is some(first) {
      read_rest(first, edit words)
      words.finish()
    }
  } catch e {
    fail Mistake { message: "line {index + 1}: {e.message}" }
  }
}

// The rest of this file defines the terms that claims use.

pub spec fn Words.remaining(self) -> List<List<u8>> { words_of(@rest) }

pub spec fn words_of(text: [u8]) -> List<List<u8>> {
  opaque

  decreases text.size

  trimmed = text.trim_start_chars(spaces)
  end = trimmed.find_in_or_end(spaces)
  if end == 0 { [] } else { [trimmed[..end]] + words_of(trimmed[end..]) }
}

// Text for one line, with no comment.
pub spec fn is_plain(text: [u8]) -> Bool {
  is_utf8(text) and not text.has('#') and not text.has('\n')
}

pub spec fn is_word(text: [u8]) -> Bool {
  opaque
  text.size > 0 and is_plain(text) and every byte in text { not spaces.has(byte) }
}

pub spec fn number_in(word: [u8]) -> Int? {
  opaque
  number = if word.starts_with("0x") { word[2..].parse_digits(16) } else { word.parse_digits(10) }
  if number is some(n) and 0 <= n <= 1 << 56 { n } else { none }
}

pub proof fn joined_words_read_back(list: [List<u8>]) {
  require list.size > 0 and every word in list { is_word(word) }
  decreases list.size
  claim is_plain(list.join(" ")) and words_of(list.join(" ")) == list

  if list.size > 1 {
    rest = list[1..].join(" ")
    joined_words_read_back(list[1..])
    join_from_front(list)
    first_word_is_cut(list[0], " " + rest)
    space_is_skipped(rest)
    utf8_join(list[0], " " + rest)
  }
}

pub proof fn indent_is_skipped(text: [u8]) {
  require is_plain(text)
  claim is_plain("  " + text) and words_of("  " + text) == words_of(text)
}

proof fn join_from_front(list: [List<u8>]) {
  require list.size > 1
  decreases list.size
  claim list.join(" ") == list[0] + " " + list[1..].join(" ")

  if list.size > 2 { join_from_front(list[..list.size - 1]) }
}

proof fn space_is_skipped(text: [u8]) { claim words_of(" " + text) == words_of(text) }

proof fn first_word_is_cut(word: [u8], rest: [u8]) {
  require is_word(word) and (rest.is_empty() or rest[0] == ' ')
  claim words_of(word + rest) == [word] + words_of(rest)
}
