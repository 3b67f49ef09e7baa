// Checks a list of file names against the scans that a book needs.
import unicode
import ./book { Book }
import ./pages { Page, recto, verso }
import ./shots { Label }
import ./typed

pub data Repeat { scan: Int, names: List<Text> }

// `sheets` has the two leaves of each sheet that wasn't scanned, and `openings` has the leaf before
// each opening that was skipped. `strays` are the names that are nothing in this book.
pub data Report {
  missing: List<Int>,
  sheets: List<(Int, Int)>,
  openings: List<Int>,
  repeats: List<Repeat>,
  strays: List<Text>,
}

pub fn Report.is_complete(self) -> Bool {
  @missing.is_empty() and @repeats.is_empty() and @strays.is_empty()
}

// The lines that aren't blank.
pub fn names_in(pasted: Str) -> List<Text> {
  pasted.lines().filter(line => not typed.squeezed(line).is_empty()).map(line => unicode.trim(line))
}

// All that comes before a name's final number or page, and its extension, with no capitals A to Z.
data Pattern { front: Text, extension: Text }

// A name's pattern, and the number or page that it ends in without its extension.
fn read_name(name: Str) -> (Pattern, Label)? {
  visible = typed.visible(name)
  whole = unicode.trim(visible)
  stem = without_extension(whole)
  (numbered, _) = unicode.split_suffix_where(stem, c => not typed.is_digit(c))
  (front, _) = unicode.split_suffix_where(numbered, typed.is_digit)
  label = try shots.read_label(typed.plain(stem[front.size..]))
  (Pattern { front: front.lower_ascii(), extension: whole[stem.size..].lower_ascii() }, label)
}

// "MS7.0041" has no extension, and mustn't be taken for scan 7.
fn without_extension(name: Str) -> Str {
  (stem, some(ending)) = name.cut_last('.') else return name
  if shots.read_label(typed.plain(ending)) is none { stem } else { name }
}

// What a line says, if it names something in this book.
data ScanFile { scan: Int, pattern: Pattern }

fn file_named(book: Book, name: Str) -> ScanFile? {
  (pattern, label) = try read_name(name)
  ScanFile { scan: try shots.find(book, label), pattern }
}

fn scan_named(book: Book, name: Str) -> Int? { file_named(book, name)?.scan }

spec fn naming(book: Book, names: [Text], scan: Int) -> [Text] {
  names.filter(name => scan_named(book, name) == scan)
}

// Which of a leaf's two pages are missing, recto first.
spec fn absent(book: Book, missing: [Int], leaf: Int) -> (Bool, Bool) {
  (missing.has(book.before + 2 * leaf - 1), missing.has(book.before + 2 * leaf))
}

spec fn is_unscanned(book: Book, missing: [Int], leaf: Int, other: Int) -> Bool {
  book.has_leaf(leaf)
    and leaf < other
    and book.join(leaf) is :partner(partner)
    and partner == other
    and absent(book, missing, leaf) == (true, true)
    and absent(book, missing, other) == (true, true)
}

spec fn is_skipped(book: Book, missing: [Int], leaf: Int) -> Bool {
  1 <= leaf < book.leaf_count
    and absent(book, missing, leaf) == (false, true)
    and absent(book, missing, leaf + 1) == (true, false)
}

pub fn report(book: Book, names: [Text]) -> Report {
  // A scan is reported missing just when the book has it and no line names it.
  claim every scan: Int {
    result.missing.has(scan)
      == (1 <= scan <= shots.scan_count(book) and naming(book, names, scan).is_empty())
  }

  claim every scan: Int {
    (any it in result.repeats { it.scan == scan }) == (naming(book, names, scan).size > 1)
  }

  claim every it in result.repeats { it.names == naming(book, names, it.scan) }
  claim result.strays == names.filter(name => scan_named(book, name) is none)

  claim every leaf: Int {
    every other: Int {
      result.sheets.has((leaf, other)) == is_unscanned(book, result.missing, leaf, other)
    }
  }

  claim every leaf: Int {
    result.openings.has(leaf) == is_skipped(book, result.missing, leaf)
  }

  // No file of another kind, or of another book, can make up for a scan.
  claim if result.is_complete() {
    every name in names {
      every other in names {
        file_named(book, name)?.pattern == file_named(book, other)?.pattern
      }
    }
  }

  // Nobody is told that a book is complete while a scan has no file or two, or a file has no scan.
  claim result.is_complete()
    == ((every scan in 1..=shots.scan_count(book) { naming(book, names, scan).size == 1 })
      and every name in names { scan_named(book, name) is not none })

  var named = Map<Int, List<Text>>(), strays = List<Text>()
  for at, name in names {
    invariant every scan: Int {
      match named.get(scan) {
        some(its) => its == naming(book, names[..at], scan) and its.size > 0
        none => naming(book, names[..at], scan).is_empty()
      }
    }

    match scan_named(book, name) {
      some(scan) => named.get_or_insert(scan, []).push(name)
      none => strays.push(name)
    }
  }

  var missing = List<Int>(), repeats = List<Repeat>()
  for scan in 1..=shots.scan_count(book) {
    invariant every it: Int { missing.has(it) == (1 <= it < scan and not named.has(it)) }
    invariant every it in repeats { it.names.size > 1 and named.get(it.scan) == it.names }
    invariant every it in 1..scan {
      (named.get(it)?.size else 0) <= 1 or any repeat in repeats { repeat.scan == it }
    }

    match named.get(scan) {
      none => missing.push(scan)
      some(its) => if its.size > 1 { repeats.push(Repeat { scan, names: its }) }
    }
  }

  (sheets, openings) = (unscanned_sheets(book, missing), skipped_openings(book, missing))
  Report { missing, sheets, openings, repeats, strays }
}

fn lacks(book: Book, missing: [Int], page: Page) -> Bool { missing.has(shots.scan_of(book, page)) }

fn lacks_leaf(book: Book, missing: [Int], leaf: Int) -> Bool {
  lacks(book, missing, recto(leaf)) and lacks(book, missing, verso(leaf))
}

fn unscanned_sheets(book: Book, missing: [Int]) -> List<(Int, Int)> {
  claim every leaf: Int {
    every other: Int {
      result.has((leaf, other)) == is_unscanned(book, missing, leaf, other)
    }
  }

  var sheets = List<(Int, Int)>()
  for leaf in 1..=book.leaf_count {
    invariant every a: Int {
      every b: Int {
        sheets.has((a, b)) == (a < leaf and is_unscanned(book, missing, a, b))
      }
    }

    if lacks_leaf(book, missing, leaf)
        and book.join(leaf) is :partner(other)
        and leaf < other
        and lacks_leaf(book, missing, other) {
      sheets.push((leaf, other))
    }
  }

  sheets
}

fn skipped_openings(book: Book, missing: [Int]) -> List<Int> {
  claim every leaf: Int { result.has(leaf) == is_skipped(book, missing, leaf) }

  var openings = List<Int>()
  for leaf in 1..book.leaf_count {
    (earlier, later) = (verso(leaf), recto(leaf + 1))
    if lacks(book, missing, earlier)
        and lacks(book, missing, later)
        and not lacks(book, missing, earlier.overleaf())
        and not lacks(book, missing, later.overleaf()) {
      openings.push(leaf)
    }
  }

  openings
}
