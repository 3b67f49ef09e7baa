// Text as people type or paste it, on an Arabic keyboard or an English one.
import unicode

const arabic_zero = 0x660
const persian_zero = 0x6f0

pub const western_digits = ascii_set("0123456789")

// Whether this is a Western, an Arabic or a Persian digit.
pub fn is_any_digit(c: Char) -> Bool { c is '0'..='9' | '٠'..='٩' | '۰'..='۹' }

// The text without the invisible marks that set a writing direction.
pub fn visible(text: Str) -> Text {
  unicode.split_where(text, unicode.is_default_ignorable).join("")
}

// The visible text, in Western digits.
pub fn plain(text: Str) -> Text {
  var out = ""
  for c in text.chars {
    match c {
      '٠'..='٩' => out.add("{Int(c) - arabic_zero}")
      '۰'..='۹' => out.add("{Int(c) - persian_zero}")
      else => if not unicode.is_default_ignorable(c) { out.push_char(c) }
    }
  }

  out
}

// The same, with no spaces either.
pub fn squeezed(text: Str) -> Text { unicode.words(plain(text)).join("") }

// Whether squeezing the text would run two numbers together.
pub fn has_gap_between_digits(text: Str) -> Bool {
  western = plain(text)
  words = unicode.words(western)
  for i in 1..words.size {
    (last, next) = (words[i - 1][words[i - 1].size - 1], words[i][0])
    if western_digits.has(last) and western_digits.has(next) { return true }
  }

  false
}

// A number that's too large for an Int is read as the largest, which is over every limit too.
pub fn number(text: Str) -> Int? {
  if text.is_empty() or text.bytes.skip(0, western_digits) < text.size { return none }
  text.to_int() else Int.max_value()
}

expect squeezed("\u{200f} ١\u{a0}٠x۹\t") == "10x9"
expect number("0041") == 41 and number("+4") is none and number("") is none
