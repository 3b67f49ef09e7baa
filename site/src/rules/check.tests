import ./file_names { names_in }
import ./notation { book_of }

// A file for each page of this many leaves, but for those that are left out.
pub fn page_files(leaf_count: Int, left_out: [Str]) -> List<Text> {
  List
    .filled_by(leaf_count, i => i + 1)
    .flat_map(leaf => [(leaf, "r"), (leaf, "v")])
    .filter(((leaf, side)) => not left_out.has("{leaf}{side}"))
    .map(((leaf, side)) => "MS7_{leaf.zero_pad(3)}{side}.tif")
}

// A file for each of this many scans, from the last to the first.
pub fn scan_files(scan_count: Int, left_out: [Int]) -> List<Text> {
  List
    .filled_by(scan_count, i => scan_count - i)
    .filter(scan => not left_out.has(scan))
    .map(scan => "{scan.zero_pad(4)}.tif")
}

test "a report has what's missing and why, what's named twice, and what's nothing in the book" {
  names = page_files(16, ["2r", "2v", "7r", "7v", "8v", "9r", "12v"])
    + ["MS7_0009.tif", "MS7_0003.jp2", "MS7_017r.tif", "Thumbs.db"]
  expect report(book_of("8x2"), names) == Report {
    missing: [3, 4, 13, 14, 16, 17, 24],
    sheets: [(2, 7)],
    openings: [8],
    repeats: [Repeat { scan: 9, names: ["MS7_005r.tif", "MS7_0009.tif"] }],
    strays: ["MS7_017r.tif", "Thumbs.db"],
    unlike: ["MS7_0003.jp2"],
    first_counted: "MS7_001r.tif",
  }
}

test "a book is complete only when there's nothing to report" {
  book = book_of("10x2, 8-3, 8+4", before: 3, after: 2)
  all = scan_files(77, [])
  expect report(book, all).is_complete()
  for names in [scan_files(77, [2]), all + ["0077.tif"], all + ["Thumbs.db"], all + ["0077.xml"]] {
    expect not report(book, names).is_complete()
  }
}

// MS7_0001.tif to MS7_0016.tif, without MS7_0007.tif.
pub fn fifteen_files() -> List<Text> { scan_files(16, [7]).reversed().map(name => "MS7_{name}") }

test "a line that's unlike the others counts for no scan, wherever it's pasted" {
  odd = each(
    "MS7.pdf",
    "MS7",
    "MS7_0007.xml",
    "._MS7_0007.tif",
    "MS8_0007.tif",
    "MS7_0011_v7.tif",
    "MS7_flyleaf_4r.tif",
  )
  names = if each(true, false) { [Text(odd)] + fifteen_files() } else { fifteen_files() + [odd] }
  expected = Report {
    missing: [7],
    sheets: [],
    openings: [],
    repeats: [],
    strays: [],
    unlike: [odd],
    first_counted: "MS7_0001.tif",
  }

  expect report(book_of("8"), names) == expected
  filled = report(book_of("8"), names + ["MS7_0007.tif"])
  expect filled == Report { ..expected, missing: [] } and not filled.is_complete()
}

test "capitals, and a page in place of a number, leave the pattern as it is" {
  names = fifteen_files() + ["ms7_4R.TIF"]
  expect report(book_of("8"), names).is_complete()
  found = report(book_of("8"), names + ["MS7_0007.tif", "MS7_0017.tif", "Thumbs.db"])
  expect found.repeats == [Repeat { scan: 7, names: ["ms7_4R.TIF", "MS7_0007.tif"] }]
  expect found.strays == ["MS7_0017.tif", "Thumbs.db"] and found.unlike.is_empty()
}

test "a tie goes to the pattern that's pasted first, and a stray name has no vote" {
  found = report(book_of("2"), ["b3.tif", "a1.tif", "a2.tif", "b4.tif", "a9.tif"])
  expect found.missing == [1, 2] and found.unlike == ["a1.tif", "a2.tif"]
  expect found.first_counted == "b3.tif" and found.strays == ["a9.tif"]
  moved = report(book_of("2"), ["a1.tif", "b3.tif", "a2.tif", "b4.tif", "a9.tif"])
  expect moved.missing == [3, 4] and moved.unlike == ["b3.tif", "b4.tif"]

  // Nor does a stray name make its pattern the first.
  expect report(book_of("2"), ["a9.tif", "b3.tif", "a1.tif"]).unlike == ["a1.tif"]
}

fn causes(quires: Str, left_out: [Str]) -> (List<(Int, Int)>, List<Int>) {
  book = book_of(quires, before: 3, after: 2)
  found = report(book, page_files(book.leaf_count, left_out))
  (found.sheets, found.openings)
}

test "a sheet needs all four pages missing, and an opening needs the other sides there" {
  expect causes("8", ["2r", "2v", "7r"]) == ([], [])
  expect causes("8", ["4r", "4v", "5r", "5v"]) == ([(4, 5)], [])
  expect causes("8", ["2r", "2v", "3r"]) == ([], []) and causes("8", ["2v", "3r", "3v"]) == ([], [])
  expect causes("8", ["2v", "3r", "4v", "5r"]) == ([], [2, 4])

  // A cover is no page of the book, and a leaf that stands alone is no sheet.
  expect causes("8", ["1r", "8v"]) == ([], [])
  expect causes("8-3", ["5r", "5v"]) == ([], []) and causes("8+4", ["5r", "5v"]) == ([], [])
  expect causes("8-3", ["2r", "2v", "6r", "6v"]) == ([(2, 6)], [])
  expect causes("8-3", ["2v", "3r"]) == ([], [2])
}

type Scan = Int where 0 <= it <= 18

table Batch | front: Str | extension: Str {
  master    | "ms7_f"    | ".tif"
  copies    | "ms7_f"    | ".jpg"
  other     | "ms8_f"    | ".tif"
}

data Pasted { batch: Batch, scan: Scan, is_by_page: Bool, is_in_capitals: Bool }

fn Pasted.name(self) -> Text {
  side = if @scan % 2 == 1 { "r" } else { "v" }
  label = if @is_by_page and 3 <= @scan <= 14 { "{(@scan - 1) / 2}{side}" } else { "{@scan}" }
  name = "{@batch.front}{label}{@batch.extension}"
  if @is_in_capitals { name.upper_ascii() } else { name }
}

test "any files for a small book are reported as a tally says" (files: List<Pasted>) {
  // Scans 3 to 14 are the pages of six leaves, and there are 16 in all.
  book = book_of("4-2, 2+1", before: 2, after: 2)
  known = files.filter(file => 1 <= file.scan <= 16)

  // The sort is stable, so a tie goes to the first.
  first = known.sorted_by(file => -known.count(it => it.batch == file.batch)).first()
  tally =
    List.filled_by(17, scan => known.count(it => it.batch == first?.batch and it.scan == scan))
  scans = List.filled_by(16, i => i + 1)
  found = report(book, files.map(file => file.name()))
  expect found.missing == scans.filter(scan => tally[scan] == 0)
  expect found.repeats.map(it => (it.scan, it.names.size))
    == scans.filter(scan => tally[scan] > 1).map(scan => (scan, tally[scan]))
  expect found.strays.size == files.size - known.size
  expect found.unlike == known.filter(it => it.batch != first?.batch).map(it => it.name())
  expect found.first_counted == first?.name()
  expect found.sheets == [(1, 3), (4, 6)].filter(((a, b)) => {
    tally[2 * a + 1] + tally[2 * a + 2] + tally[2 * b + 1] + tally[2 * b + 2] == 0
  })

  expect found.openings == [1, 2, 3, 4, 5].filter(leaf => {
    tally[2 * leaf + 1..2 * leaf + 5].map(count => count > 0) == [true, false, false, true]
  })
}

test "any text can be pasted" (pasted: Text) { _ = report(book_of("8"), names_in(pasted)) }
