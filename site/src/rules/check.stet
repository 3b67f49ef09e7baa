// Checks a list of file names against the scans that a book needs, and reports what's wrong.
import ./book { Book }
import ./book_pattern { first_to_count }
import ./file_names { Pattern, file_named, pattern_named }
import ./pages { Page, recto, verso }
import ./shots

pub data Repeat { scan: Int, names: List<Text> }

// `sheets` has the two leaves of each sheet that wasn't scanned, and `openings` has the leaf before
// each opening that was skipped. `strays` are the names that are nothing in this book, and `unlike`
// are those that are something, but don't count, since their pattern isn't that of `first_counted`.
pub data Report {
  missing: List<Int>,
  sheets: List<(Int, Int)>,
  openings: List<Int>,
  repeats: List<Repeat>,
  strays: List<Text>,
  unlike: List<Text>,
  first_counted: Text?,
}

pub fn Report.is_complete(self) -> Bool {
  @missing.is_empty() and @repeats.is_empty() and @strays.is_empty() and @unlike.is_empty()
}

// The lines that count for a scan, if `pattern` is the book's pattern.
spec fn naming(book: Book, pattern: Pattern?, names: [Text], scan: Int) -> [Text] {
  names.filter(
    name => file_named(book, name) is some(it) and it.scan == scan and it.pattern == pattern
  )
}

// Which of a leaf's two pages are missing, recto first.
spec fn absent(book: Book, missing: [Int], leaf: Int) -> (Bool, Bool) {
  (missing.has(book.before + 2 * leaf - 1), missing.has(book.before + 2 * leaf))
}

spec fn is_unscanned(book: Book, missing: [Int], leaf: Int, other: Int) -> Bool {
  book.has_leaf(leaf)
    and leaf < other
    and book.join(leaf) is :partner(partner)
    and partner == other
    and absent(book, missing, leaf) == (true, true)
    and absent(book, missing, other) == (true, true)
}

spec fn is_skipped(book: Book, missing: [Int], leaf: Int) -> Bool {
  1 <= leaf < book.leaf_count
    and absent(book, missing, leaf) == (false, true)
    and absent(book, missing, leaf + 1) == (true, false)
}

pub fn report(book: Book, names: [Text]) -> Report {
  spec pattern = if first_to_count(book, names) is some(first) {
    pattern_named(book, first)
  } else {
    none
  }

  claim result.first_counted == first_to_count(book, names)

  // A scan is reported missing just when the book has it and no line in its pattern names it.
  claim every scan: Int {
    result.missing.has(scan)
      == (1 <= scan <= shots.scan_count(book) and naming(book, pattern, names, scan).is_empty())
  }

  claim every scan: Int {
    (any it in result.repeats { it.scan == scan }) == (naming(book, pattern, names, scan).size > 1)
  }

  claim every it in result.repeats { it.names == naming(book, pattern, names, it.scan) }
  claim result.strays == names.filter(name => file_named(book, name) is none)
  claim result.unlike
    == names.filter(name => file_named(book, name) is some(it) and it.pattern != pattern)

  claim every leaf: Int {
    every other: Int {
      result.sheets.has((leaf, other)) == is_unscanned(book, result.missing, leaf, other)
    }
  }

  claim every leaf: Int {
    result.openings.has(leaf) == is_skipped(book, result.missing, leaf)
  }

  // Nobody is told that a book is complete while a scan has no file or two, or a file has no scan.
  // Nor can a file of another kind, or of another book, make up for one.
  claim result.is_complete()
    == ((every scan in 1..=shots.scan_count(book) { naming(book, pattern, names, scan).size == 1 })
      and every name in names { file_named(book, name) is some(it) and it.pattern == pattern })

  first_counted = first_to_count(book, names)
  SortedLines { named, strays, unlike } = sort_lines(book, names, first_counted)
  var missing = List<Int>(), repeats = List<Repeat>()
  for scan in 1..=shots.scan_count(book) {
    invariant every it: Int { missing.has(it) == (1 <= it < scan and not named.has(it)) }
    invariant every it in repeats { it.names.size > 1 and named.get(it.scan) == it.names }
    invariant every it in 1..scan {
      (named.get(it)?.size else 0) <= 1 or any repeat in repeats { repeat.scan == it }
    }

    match named.get(scan) {
      none => missing.push(scan)
      some(its) => if its.size > 1 { repeats.push(Repeat { scan, names: its }) }
    }
  }

  prove (missing.is_empty() and repeats.is_empty())
    == every scan in 1..=shots.scan_count(book) { naming(book, pattern, names, scan).size == 1 }
  prove (strays.is_empty() and unlike.is_empty())
    == every name in names { file_named(book, name) is some(it) and it.pattern == pattern }

  (sheets, openings) = (unscanned_sheets(book, missing), skipped_openings(book, missing))
  Report { missing, sheets, openings, repeats, strays, unlike, first_counted }
}

// `named` has the lines that count for each scan. The other two are as in a Report.
data SortedLines { named: Map<Int, List<Text>>, strays: List<Text>, unlike: List<Text> }

fn sort_lines(book: Book, names: [Text], first_counted: Text?) -> SortedLines {
  pattern = if first_counted is some(first) { pattern_named(book, first) } else { none }
  var named = Map<Int, List<Text>>(), strays = List<Text>(), unlike = List<Text>()
  for at, name in names {
    invariant every scan: Int {
      match named.get(scan) {
        some(its) => its == naming(book, pattern, names[..at], scan) and its.size > 0
        none => naming(book, pattern, names[..at], scan).is_empty()
      }
    }

    match file_named(book, name) {
      some(file) if file.pattern == pattern => named.get_or_insert(file.scan, []).push(name)
      some(_) => unlike.push(name)
      none => strays.push(name)
    }
  }

  SortedLines { named, strays, unlike }
}

fn lacks(book: Book, missing: [Int], page: Page) -> Bool { missing.has(shots.scan_of(book, page)) }

fn lacks_leaf(book: Book, missing: [Int], leaf: Int) -> Bool {
  lacks(book, missing, recto(leaf)) and lacks(book, missing, verso(leaf))
}

fn unscanned_sheets(book: Book, missing: [Int]) -> List<(Int, Int)> {
  claim every leaf: Int {
    every other: Int {
      result.has((leaf, other)) == is_unscanned(book, missing, leaf, other)
    }
  }

  var sheets = List<(Int, Int)>()
  for leaf in 1..=book.leaf_count {
    invariant every a: Int {
      every b: Int {
        sheets.has((a, b)) == (a < leaf and is_unscanned(book, missing, a, b))
      }
    }

    if lacks_leaf(book, missing, leaf)
        and book.join(leaf) is :partner(other)
        and leaf < other
        and lacks_leaf(book, missing, other) {
      sheets.push((leaf, other))
    }
  }

  sheets
}

fn skipped_openings(book: Book, missing: [Int]) -> List<Int> {
  claim every leaf: Int { result.has(leaf) == is_skipped(book, missing, leaf) }

  var openings = List<Int>()
  for leaf in 1..book.leaf_count {
    (earlier, later) = (verso(leaf), recto(leaf + 1))
    if lacks(book, missing, earlier)
        and lacks(book, missing, later)
        and not lacks(book, missing, earlier.overleaf())
        and not lacks(book, missing, later.overleaf()) {
      openings.push(leaf)
    }
  }

  openings
}
