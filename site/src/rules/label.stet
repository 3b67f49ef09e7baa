// What someone can call a scan by: its number, as in "43", or its page, as in "20v".
import ./pages { Page, Side }
import ./typed

pub type Label = scan(Int) | page(Page)

// A label that's typed into a field, where spaces don't matter.
pub fn from_field(text: Str) -> Label? { from_name(typed.squeezed(text)) }

// A label that's part of a file's name, where a space makes it something else.
pub fn from_name(text: Str) -> Label? {
  plain = typed.plain(text)
  end = plain.bytes.skip(0, typed.western_digits)
  number = try typed.number(plain[..end])
  if end == plain.size { return Label.scan(number) }
  Label.page(Page { leaf: number, side: try side_named(plain[end..]) })
}

table side_named(letter: Str) -> Side? {
  "r" or "R" or "و" => :recto
  "v" or "V" or "ظ" => :verso
  else              => none
}

test "either reader takes any kind of digit, but only a field may have spaces" {
  written = "\u{200f}٢۰ظ"
  expect from_field(written) == :page(pages.verso(20)) and from_name(written) == from_field(written)
  expect from_field(" 4 3 ") == :scan(43) and from_name("4 3") is none and from_name(" 43") is none
}
