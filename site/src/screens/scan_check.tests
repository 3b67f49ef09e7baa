import test_tabs { BrowserTab, css }
import ../helpers { enter_book, open_book, open_desk }
import ../rules/check { fifteen_files, page_files, scan_files }

with test_tabs

fn paste(tab: BrowserTab, names: [Text]) {
  tab.type(css(".check textarea"), "")
  tab.paste(css(".check textarea"), names.join("\n"))
}

fn findings(tab: BrowserTab) -> List<Text> { tab.texts(css(".report :is(p, h3, li)")) }

fn open_gappy_book() -> BrowserTab {
  tab = open_desk()
  tab.click("Left to right")
  enter_book(tab, "8x2")
  tab
}

fn gappy_files() -> List<Text> {
  page_files(16, ["2r", "2v", "7r", "7v", "8v", "9r", "12v"])
    + ["MS7_0009.tif", "", "MS7_017r.tif", "MS7_0009.jp2", "Thumbs.db", "MS7_0003.jp2"]
}

test "the report has each missing scan and its cause, each repeat, and each name that doesn't count" {
  set_time_limit(120s)
  tab = open_gappy_book()
  paste(tab, gappy_files())
  expect findings(tab) == [
    "Missing scans: 7",
    "The sheet of leaves 2 and 7 wasn't scanned.",
    "The opening of 8v and 9r was skipped.",
    "Scan 3: page 2r, on the right",
    "Scan 4: page 2v, on the left",
    "Scan 13: page 7r, on the right",
    "Scan 14: page 7v, on the left",
    "Scan 16: page 8v, on the left",
    "Scan 17: page 9r, on the right",
    "Scan 24: page 12v, on the left",
    "Named more than once: 1",
    "Scan 9: page 5r, on the right MS7_005r.tif MS7_0009.tif",
    "Unlike the others: 2",
    "These count for no scan. The first name that did count is: MS7_001r.tif",
    "MS7_0009.jp2",
    "MS7_0003.jp2",
    "Nothing in this book: 2",
    "MS7_017r.tif",
    "Thumbs.db",
  ]
}

const complete = "The book is complete. Every scan is named just once."

test "a book is complete only with nothing to report, and with no names there's no report" {
  set_time_limit(120s)
  tab = open_book()
  expect tab.count(css(".report")) == 0
    and tab.has_text(css(".limit"), "last scans that seem missing")
  paste(tab, scan_files(77, []))
  expect findings(tab) == [complete] and tab.is_visible(css(".limit"))
  paste(tab, scan_files(77, [2, 47]))
  expect findings(tab)
    == ["Missing scans: 2", "Scan 2: a cover or flyleaf", "Scan 47: page 22v, on the right"]
  paste(tab, scan_files(77, []) + ["a", "a"])
  expect findings(tab) == ["Nothing in this book: 2", "a", "a"]
  paste(tab, ["", " ", ""])
  expect tab.count(css(".report")) == 0
}

test "the names wait on another screen, aren't saved, and are checked again if the book changes" {
  set_time_limit(120s)
  tab = open_book()
  paste(tab, scan_files(77, []))
  for label in ["Drill", "Desk"] { tab.click(label) }
  expect findings(tab) == [complete]
  enter_book(tab, "10x2, 8-3, 8+4", before: 3, after: 3)
  expect findings(tab) == ["Missing scans: 1", "Scan 78: a cover or flyleaf"]
  tab.reload()
  tab.click("Desk")
  expect tab.value("File names") == ""
}

test "the largest book's names are checked, whether they're all right or all wrong" {
  set_time_limit(120s)
  tab = open_desk()
  enter_book(tab, "10x99, 8+1", before: 20, after: 20)
  paste(tab, scan_files(2038, []))
  expect findings(tab) == [complete]
  paste(tab, scan_files(2038, []).map(name => "{name}.md5"))
  expect tab.texts(css(".report h3")) == ["Missing scans: 2038", "Nothing in this book: 2038"]
  expect tab.count(css(".cause")) == 499 and tab.count(css(".missing li")) == 499 + 2038
}

test "the report on pasted names is given in Arabic" {
  set_time_limit(120s)
  tab = helpers.in_arabic(open_gappy_book())
  tab.click("المكتب")
  paste(tab, gappy_files())
  expect findings(tab)[..4] == [
    "الصور الناقصة: 7",
    "لم يُصوَّر فرخ الورقتين 2 و7.",
    "لم تُصوَّر الصفحتان المتقابلتان 8ظ مع 9و.",
    "الصورة 3: الصفحة 2و، على اليمين",
  ]
  expect tab.texts(css(".report h3"))[1..]
    == ["صور لها أكثر من اسم: 1", "أسماء تخالف البقية: 2", "أسماء ليست من هذا الكتاب: 2"]
  expect tab.texts(css(".report p, .unlike li"))
    == ["لا تُحتسب هذه لأي صورة. وأول اسم احتُسب هو: MS7_001r.tif", "MS7_0009.jp2", "MS7_0003.jp2"]
}

test "the names can be reached without going through every row of the list" {
  set_time_limit(120s)
  tab = open_book()
  tab.click("Check files")
  expect tab.is_focused("File names")
}

test "a PDF of the book doesn't stand in for a missing scan, or belong in a complete book" {
  set_time_limit(120s)
  tab = open_desk()
  enter_book(tab, "8")
  expect tab.has_text(css(".check hgroup"), "only those with the commonest pattern count")
    and tab.has_text(css(".limit"), "Paste one set of images at a time")
  apart: List<Text> = [
    "Unlike the others: 1",
    "These count for no scan. The first name that did count is: MS7_0001.tif",
    "MS7.pdf",
  ]
  paste(tab, fifteen_files() + ["MS7.pdf"])
  expect findings(tab) == ["Missing scans: 1", "Scan 7: page 4r, on the left"] + apart
  paste(tab, fifteen_files() + ["MS7.pdf", "MS7_0007.tif"])
  expect findings(tab) == apart
}

test "an opening that lies between two quires can be skipped" {
  set_time_limit(120s)
  tab = open_desk()
  tab.click("Left to right")
  enter_book(tab, "4-1, 4+2", before: 1)
  expect helpers.totals(tab) == ["2", "8", "17"]
  paste(tab, [1, 2, 3, 4, 5, 6, 9, 10, 11, 12, 13, 14, 15, 16].map(scan => "{scan}.tif"))
  expect findings(tab) == [
    "Missing scans: 3",
    "The opening of 3v and 4r was skipped.",
    "Scan 7: page 3v, on the left",
    "Scan 8: page 4r, on the right",
    "Scan 17: page 8v, on the left",
  ]
}

test "a name that's unlike the others is listed each time it's pasted, and is never a repeat" {
  set_time_limit(120s)
  tab = open_desk()
  enter_book(tab, "2")
  paste(tab, ["a1.tif", "a1r.tif", "b2.tif", "b2.tif", "a3.tif", "a4.tif"])
  expect findings(tab) == [
    "Missing scans: 1",
    "Scan 2: page 1v, on the right",
    "Named more than once: 1",
    "Scan 1: page 1r, on the left a1.tif a1r.tif",
    "Unlike the others: 2",
    "These count for no scan. The first name that did count is: a1.tif",
    "b2.tif",
    "b2.tif",
  ]
}
