// Reads the file names that are pasted on Desk: which scan each one names, and in what pattern.
import unicode
import ./book { Book }
import ./label { Label }
import ./shots
import ./typed

// The lines that aren't blank.
pub fn names_in(pasted: Str) -> List<Text> {
  pasted.lines().filter(line => not typed.squeezed(line).is_empty()).map(line => unicode.trim(line))
}

// All that comes before a name's final number or page, and its extension, with no capitals A to Z.
pub data Pattern { front: Text, extension: Text }

// A name's pattern, and the number or page that it ends in without its extension.
fn read_name(name: Str) -> (Pattern, Label)? {
  visible = typed.visible(name)
  whole = unicode.trim(visible)
  stem = without_extension(whole)
  (numbered, _) = unicode.split_suffix_where(stem, c => not typed.is_any_digit(c))
  (front, _) = unicode.split_suffix_where(numbered, typed.is_any_digit)
  ending = try label.from_name(stem[front.size..])
  (Pattern { front: front.lower_ascii(), extension: whole[stem.size..].lower_ascii() }, ending)
}

// "MS7.0041" has no extension, and mustn't be taken for scan 7.
fn without_extension(name: Str) -> Str {
  (stem, some(ending)) = name.cut_last('.') else return name
  if label.from_name(ending) is none { stem } else { name }
}

// What a line says, if it names something in this book.
pub data ScanFile { scan: Int, pattern: Pattern }

pub fn file_named(book: Book, name: Str) -> ScanFile? {
  (pattern, ending) = try read_name(name)
  ScanFile { scan: try shots.find(book, ending), pattern }
}

pub fn pattern_named(book: Book, name: Str) -> Pattern? { file_named(book, name)?.pattern }
