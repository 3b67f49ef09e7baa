// Checks a list of file names against the scans that a book needs.
import unicode
import ./book { Book }
import ./pages { Page, recto, verso }
import ./shots { Label }
import ./typed

pub data Repeat { scan: Int, names: List<Text> }

// `sheets` has the two leaves of each sheet that wasn't scanned, and `openings` has the leaf before
// each opening that was skipped. `strays` are the names that are nothing in this book.
pub data Report {
  missing: List<Int>,
  sheets: List<(Int, Int)>,
  openings: List<Int>,
  repeats: List<Repeat>,
  strays: List<Text>,
}

pub fn Report.is_complete(self) -> Bool {
  @missing.is_empty() and @repeats.is_empty() and @strays.is_empty()
}

// The lines that aren't blank.
pub fn names_in(pasted: Str) -> List<Text> {
  pasted.lines().filter(line => not typed.squeezed(line).is_empty()).map(line => unicode.trim(line))
}

// The number, or the number and a side's letter, that a name ends in without its extension.
fn label_in(name: Str) -> Label? {
  plain = typed.plain(name)
  stem = without_extension(unicode.trim(plain))
  (front, _) = unicode.split_suffix_where(stem, c => not c.is_digit())
  shots.read_label(stem[front.trim_end_chars(typed.digits).size..])
}

// "MS7.0041" has no extension, and mustn't be taken for scan 7.
fn without_extension(name: Str) -> Str {
  (stem, some(ending)) = name.cut_last('.') else return name
  if shots.read_label(ending) is none { stem } else { name }
}

fn scan_named(book: Book, name: Str) -> Int? { shots.find(book, try label_in(name)) }

pub fn report(book: Book, names: [Text]) -> Report {
  var named = Map<Int, List<Text>>(), strays = List<Text>()
  for name in names {
    match scan_named(book, name) {
      some(scan) => named.get_or_insert(scan, []).push(name)
      none => strays.push(name)
    }
  }

  var missing = List<Int>(), repeats = List<Repeat>()
  for scan in 1..=shots.scan_count(book) {
    match named.get(scan) {
      none => missing.push(scan)
      some(its) => if its.size > 1 { repeats.push(Repeat { scan, names: its }) }
    }
  }

  gaps = Set.of(missing)
  (sheets, openings) = (unscanned_sheets(book, gaps), skipped_openings(book, gaps))
  Report { missing, sheets, openings, repeats, strays }
}

fn lacks(book: Book, gaps: Set<Int>, page: Page) -> Bool { gaps.has(shots.scan_of(book, page)) }

fn lacks_leaf(book: Book, gaps: Set<Int>, leaf: Int) -> Bool {
  lacks(book, gaps, recto(leaf)) and lacks(book, gaps, verso(leaf))
}

fn unscanned_sheets(book: Book, gaps: Set<Int>) -> List<(Int, Int)> {
  var sheets = List<(Int, Int)>()
  for leaf in 1..=book.leaf_count {
    if lacks_leaf(book, gaps, leaf)
        and book.join(leaf) is :partner(other)
        and leaf < other
        and lacks_leaf(book, gaps, other) {
      sheets.push((leaf, other))
    }
  }

  sheets
}

fn skipped_openings(book: Book, gaps: Set<Int>) -> List<Int> {
  var openings = List<Int>()
  for leaf in 1..book.leaf_count {
    (earlier, later) = (verso(leaf), recto(leaf + 1))
    if lacks(book, gaps, earlier)
        and lacks(book, gaps, later)
        and not lacks(book, gaps, earlier.overleaf())
        and not lacks(book, gaps, later.overleaf()) {
      openings.push(leaf)
    }
  }

  openings
}
