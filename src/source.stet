// What the three kinds of input file share: each is lines of words, and # starts a comment.

pub data Mistake { line: Int, message: Text }

pub data Line { number: Int, words: List<Str> }

// A file's lines can end with LF, CR LF or CR. In its text, they all end with LF.
pub fn text_of(file: [u8]) -> Text fails Mistake {
  bytes = file.replace("\r\n", "\n").replace("\r", "\n")
  if bytes.utf8() is some(text) { return text }
  index = bytes.split('\n').list().find_where(line => line.utf8() is none)
    else panic("lines that are all UTF-8 make a file that is")
  fail Mistake { line: index + 1, message: "this line isn't UTF-8" }
}

// Passes over the lines that have no words.
pub fn each_line(text: Str, handle: fn(Line) fails Mistake) {
  var number = 0
  for line in text.trim_prefix("\u{feff}").split('\n') {
    number += 1
    words = line.cut('#').0.words().list()
    if not words.is_empty() { handle(Line { number, words }) }
  }
}

pub fn Line.mistake(self, message: Str) -> Mistake { Mistake { line: @number, message } }

// `what` is the number's meaning, for the message, such as "a delay".
pub fn Line.integer(self, word: Str, what: Str, low: Int, high: Int) -> Int {
  claim if succeeds { low <= result <= high }

  if word.to_int() is some(number) and low <= number <= high { return number }
  fail @mistake("{what} is a whole number from {low} to {high}, not '{word}'")
}

// Reads two numbers in one word, such as "8x4" or "-1,0".
pub fn Line.pair(self, word: Str, separator: Ascii, what: Str, low: Int, high: Int) -> (Int, Int) {
  claim if succeeds { low <= result.0 <= high and low <= result.1 <= high }

  (first, some(second)) = word.cut(separator)
    else fail @mistake("{what} is two numbers, such as 8{Char(separator)}4, not '{word}'")

  part = "each part of {what}"
  (@integer(first, part, low, high), @integer(second, part, low, high))
}

pub fn is_name(word: Str) -> Bool {
  word.get(0) is some(first)
    and first.is_letter()
    and word.bytes.all(byte => byte.is_letter() or byte.is_digit() or byte == '_')
}

pub fn Line.check_name(self, word: Str) {
  if not is_name(word) {
    fail @mistake("a name is a letter and then letters, digits or _, not '{word}'")
  }
}
