// Checks a list of file names against the scans that a book needs.
import unicode
import ./book { Book }
import ./label { Label }
import ./pages { Page, recto, verso }
import ./shots
import ./typed

pub data Repeat { scan: Int, names: List<Text> }

// `sheets` has the two leaves of each sheet that wasn't scanned, and `openings` has the leaf before
// each opening that was skipped. `strays` are the names that are nothing in this book, and `unlike`
// are those that are something, but don't count, since their pattern isn't that of `first_counted`.
pub data Report {
  missing: List<Int>,
  sheets: List<(Int, Int)>,
  openings: List<Int>,
  repeats: List<Repeat>,
  strays: List<Text>,
  unlike: List<Text>,
  first_counted: Text?,
}

pub fn Report.is_complete(self) -> Bool {
  @missing.is_empty() and @repeats.is_empty() and @strays.is_empty() and @unlike.is_empty()
}

// The lines that aren't blank.
pub fn names_in(pasted: Str) -> List<Text> {
  pasted.lines().filter(line => not typed.squeezed(line).is_empty()).map(line => unicode.trim(line))
}

// All that comes before a name's final number or page, and its extension, with no capitals A to Z.
data Pattern { front: Text, extension: Text }

// A name's pattern, and the number or page that it ends in without its extension.
fn read_name(name: Str) -> (Pattern, Label)? {
  visible = typed.visible(name)
  whole = unicode.trim(visible)
  stem = without_extension(whole)
  (numbered, _) = unicode.split_suffix_where(stem, c => not typed.is_any_digit(c))
  (front, _) = unicode.split_suffix_where(numbered, typed.is_any_digit)
  ending = try label.from_name(stem[front.size..])
  (Pattern { front: front.lower_ascii(), extension: whole[stem.size..].lower_ascii() }, ending)
}

// "MS7.0041" has no extension, and mustn't be taken for scan 7.
fn without_extension(name: Str) -> Str {
  (stem, some(ending)) = name.cut_last('.') else return name
  if label.from_name(ending) is none { stem } else { name }
}

// What a line says, if it names something in this book.
data ScanFile { scan: Int, pattern: Pattern }

fn file_named(book: Book, name: Str) -> ScanFile? {
  (pattern, ending) = try read_name(name)
  ScanFile { scan: try shots.find(book, ending), pattern }
}

fn pattern_named(book: Book, name: Str) -> Pattern? { file_named(book, name)?.pattern }

// Where the commonest pattern first comes. In a tie, it's the one that comes first.
fn find_commonest(patterns: [Pattern?]) -> Int? {
  claim match result {
    none => every it in patterns { it is none }
    some(at) => leads(patterns, at, patterns.size)
  }

  var tally = Map<Pattern, Int>()
  for at, it in patterns {
    invariant every pattern: Pattern {
      (tally.get(pattern) else 0) == share(patterns[..at], pattern)
    }

    if it is some(pattern) { tally.get_or_insert(pattern, 0) += 1 }
  }

  var leader: Int? = none, most = 0
  for at, it in patterns {
    invariant match leader {
      none => most == 0 and every earlier in patterns[..at] { earlier is none }
      some(best) =>
        best < at and leads(patterns, best, at) and most == share(patterns, patterns[best])
    }

    pattern = it else continue
    count = tally.get(pattern) else panic("every pattern was tallied")
    if count > most { (leader, most) = (some(at), count) }
  }

  leader
}

spec fn share(patterns: [Pattern?], pattern: Pattern?) -> Int {
  patterns.count(it => it == pattern)
}

// Of the patterns before `end`, none is commoner than the one at `at`, and no earlier one is as
// common.
spec fn leads(patterns: [Pattern?], at: Int, end: Int) -> Bool {
  0 <= at < patterns.size and patterns[at] is not none and every other in 0..end {
    patterns[other] is none
      or share(patterns, patterns[other]) + Int(other < at) <= share(patterns, patterns[at])
  }
}

// The first line that has the book's pattern.
fn first_to_count(book: Book, names: [Text]) -> Text? {
  spec patterns = names.map(name => pattern_named(book, name))
  claim match result {
    none => every name in names { file_named(book, name) is none }
    some(first) => any at in 0..names.size {
      names[at] == first and leads(patterns, at, names.size)
    }
  }

  names[try find_commonest(names.map(name => pattern_named(book, name)))]
}

// The lines that count for a scan, if `usual` is the book's pattern.
spec fn naming(book: Book, usual: Pattern?, names: [Text], scan: Int) -> [Text] {
  names.filter(
    name => file_named(book, name) is some(it) and it.scan == scan and it.pattern == usual
  )
}

// Which of a leaf's two pages are missing, recto first.
spec fn absent(book: Book, missing: [Int], leaf: Int) -> (Bool, Bool) {
  (missing.has(book.before + 2 * leaf - 1), missing.has(book.before + 2 * leaf))
}

spec fn is_unscanned(book: Book, missing: [Int], leaf: Int, other: Int) -> Bool {
  book.has_leaf(leaf)
    and leaf < other
    and book.join(leaf) is :partner(partner)
    and partner == other
    and absent(book, missing, leaf) == (true, true)
    and absent(book, missing, other) == (true, true)
}

spec fn is_skipped(book: Book, missing: [Int], leaf: Int) -> Bool {
  1 <= leaf < book.leaf_count
    and absent(book, missing, leaf) == (false, true)
    and absent(book, missing, leaf + 1) == (true, false)
}

pub fn report(book: Book, names: [Text]) -> Report {
  spec pattern = if first_to_count(book, names) is some(first) {
    pattern_named(book, first)
  } else {
    none
  }

  claim result.first_counted == first_to_count(book, names)

  // A scan is reported missing just when the book has it and no line in its pattern names it.
  claim every scan: Int {
    result.missing.has(scan)
      == (1 <= scan <= shots.scan_count(book) and naming(book, pattern, names, scan).is_empty())
  }

  claim every scan: Int {
    (any it in result.repeats { it.scan == scan }) == (naming(book, pattern, names, scan).size > 1)
  }

  claim every it in result.repeats { it.names == naming(book, pattern, names, it.scan) }
  claim result.strays == names.filter(name => file_named(book, name) is none)
  claim result.unlike
    == names.filter(name => file_named(book, name) is some(it) and it.pattern != pattern)

  claim every leaf: Int {
    every other: Int {
      result.sheets.has((leaf, other)) == is_unscanned(book, result.missing, leaf, other)
    }
  }

  claim every leaf: Int {
    result.openings.has(leaf) == is_skipped(book, result.missing, leaf)
  }

  // No file of another kind, or of another book, can make up for a scan.
  claim if result.is_complete() {
    every name in names {
      every other in names { pattern_named(book, name) == pattern_named(book, other) }
    }
  }

  // Nobody is told that a book is complete while a scan has no file or two, or a file has no scan.
  claim result.is_complete()
    == ((every scan in 1..=shots.scan_count(book) { naming(book, pattern, names, scan).size == 1 })
      and every name in names { file_named(book, name) is some(it) and it.pattern == pattern })

  first_counted = first_to_count(book, names)
  usual = if first_counted is some(first) { pattern_named(book, first) } else { none }
  var named = Map<Int, List<Text>>(), strays = List<Text>(), unlike = List<Text>()
  for at, name in names {
    invariant every scan: Int {
      match named.get(scan) {
        some(its) => its == naming(book, usual, names[..at], scan) and its.size > 0
        none => naming(book, usual, names[..at], scan).is_empty()
      }
    }

    match file_named(book, name) {
      some(file) if file.pattern == usual => named.get_or_insert(file.scan, []).push(name)
      some(_) => unlike.push(name)
      none => strays.push(name)
    }
  }

  var missing = List<Int>(), repeats = List<Repeat>()
  for scan in 1..=shots.scan_count(book) {
    invariant every it: Int { missing.has(it) == (1 <= it < scan and not named.has(it)) }
    invariant every it in repeats { it.names.size > 1 and named.get(it.scan) == it.names }
    invariant every it in 1..scan {
      (named.get(it)?.size else 0) <= 1 or any repeat in repeats { repeat.scan == it }
    }

    match named.get(scan) {
      none => missing.push(scan)
      some(its) => if its.size > 1 { repeats.push(Repeat { scan, names: its }) }
    }
  }

  (sheets, openings) = (unscanned_sheets(book, missing), skipped_openings(book, missing))
  Report { missing, sheets, openings, repeats, strays, unlike, first_counted }
}

fn lacks(book: Book, missing: [Int], page: Page) -> Bool { missing.has(shots.scan_of(book, page)) }

fn lacks_leaf(book: Book, missing: [Int], leaf: Int) -> Bool {
  lacks(book, missing, recto(leaf)) and lacks(book, missing, verso(leaf))
}

fn unscanned_sheets(book: Book, missing: [Int]) -> List<(Int, Int)> {
  claim every leaf: Int {
    every other: Int {
      result.has((leaf, other)) == is_unscanned(book, missing, leaf, other)
    }
  }

  var sheets = List<(Int, Int)>()
  for leaf in 1..=book.leaf_count {
    invariant every a: Int {
      every b: Int {
        sheets.has((a, b)) == (a < leaf and is_unscanned(book, missing, a, b))
      }
    }

    if lacks_leaf(book, missing, leaf)
        and book.join(leaf) is :partner(other)
        and leaf < other
        and lacks_leaf(book, missing, other) {
      sheets.push((leaf, other))
    }
  }

  sheets
}

fn skipped_openings(book: Book, missing: [Int]) -> List<Int> {
  claim every leaf: Int { result.has(leaf) == is_skipped(book, missing, leaf) }

  var openings = List<Int>()
  for leaf in 1..book.leaf_count {
    (earlier, later) = (verso(leaf), recto(leaf + 1))
    if lacks(book, missing, earlier)
        and lacks(book, missing, later)
        and not lacks(book, missing, earlier.overleaf())
        and not lacks(book, missing, later.overleaf()) {
      openings.push(leaf)
    }
  }

  openings
}
