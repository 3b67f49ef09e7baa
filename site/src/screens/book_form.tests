import test_tabs { BrowserTab, css, open_tab }
import ../helpers { enter_book, open_book, open_desk, totals }

with test_tabs

fn complaint(tab: BrowserTab) -> Text { tab.texts(css(".refusal")).join("") }

const still_shown = "The last good book is still shown."

const no_comma = "It has a space between two digits, so a comma may be missing."

const what_unlocks = "Lost and added leaves unlock once you're secure on regular quires. "
  + "In the drill, get three in a row of each kind."

test "a book shows its totals, in either kind of digits" {
  tab = open_desk()
  expect totals(tab).is_empty() and complaint(tab) == "" and not tab.is_visible(what_unlocks)
  for written in ["10x2, 8-3, 8+4", "١٠x٢، ٨-٣، ٨+٤"] {
    enter_book(tab, written, before: 3, after: 2)
    expect tab.texts(css("#totals dl div")) == ["Quires 4", "Leaves 36", "Scans 77"]
  }
}

test "a book can be written with X or ×" {
  tab = open_desk()
  enter_book(tab, each("10X2, 8", "١٠×٢، ٨"))
  expect tab.texts(css("#totals dl div")) == ["Quires 3", "Leaves 28", "Scans 56"]
}

test "a refusal says which entry is wrong and why, and the book before it stays" {
  set_time_limit(120s)
  tab = open_book()
  for (entry, why) in [
    ("7", "A quire is bound with an even number of leaves, from 2 to 16."),
    ("18", "A quire is bound with an even number of leaves, from 2 to 16."),
    ("8-9", "It loses a leaf that it wasn't bound with. Leaves are counted from 1."),
    ("8-0", "It loses a leaf that it wasn't bound with. Leaves are counted from 1."),
    ("8+9", "It adds a leaf after one that it wasn't bound with."),
    ("8-3-3", "It loses the same leaf twice."),
    ("2-1-2", "A quire must keep one of its original leaves."),
    ("16+1", "A quire has at most eight sheets, and each added leaf counts as another."),
    ("8x0", "The number of such quires must be at least 1."),
    ("10x100", "It would take the book past 999 leaves."),
    (
      "<b>8",
      "Write the number of leaves, then any changes, and last how many such quires there are.",
    ),
  ] {
    enter_book(tab, "8, {entry}")
    expect complaint(tab) == "Entry 2, {entry}, can't be used. {why} {still_shown}"
    expect totals(tab) == ["4", "36", "77"]
  }

  tab.reload()
  tab.click("Desk")
  expect totals(tab) == ["4", "36", "77"] and complaint(tab) == ""
}

test "a forgotten comma is refused, and the book before it stays" {
  set_time_limit(120s)
  tab = open_book()
  for (quires, number, entry) in [
    ("10x2 8", 1, "10x2 8"),
    ("١٠x٢ ٨", 1, "١٠x٢ ٨"),
    ("1 0", 1, "1 0"),
    ("16-1 2", 1, "16-1 2"),
    ("8, 10x2 8", 2, "10x2 8"),
  ] {
    enter_book(tab, quires)
    expect totals(tab) == ["4", "36", "77"]
    expect complaint(tab) == "Entry {number}, {entry}, can't be used. {no_comma} {still_shown}"
  }

  enter_book(tab, "10 x 2 , 8 - 3")
  expect totals(tab) == ["3", "27", "54"] and complaint(tab) == ""
}

test "a book that was saved with a forgotten comma keeps its text, and shows the refusal" {
  set_time_limit(120s)
  tab = open_desk()
  old_save = `{"direction":"left_to_right","before":"1","after":"0","quires":"10x2 8"}`
  tab.store(:local, "desk", old_save)
  tab.reload()
  tab.click("Desk")
  expect complaint(tab) == "Entry 1, 10x2 8, can't be used. {no_comma}" and totals(tab).is_empty()
  for label in ["العربية", "المكتب"] { tab.click(label) }
  expect complaint(tab) == "البند 1، 10x2 8، غير مقبول. فيه مسافة بين رقمين، فلعل فاصلة ناقصة."
  expect tab.value("الكراسات") == "10x2 8" and tab.stored(:local, "desk") == old_save
  enter_book(tab, "10x2, 8", before: 1)
  expect tab.texts(css("#totals p")) == ["من اليسار · 10x2, 8"] and totals(tab)[2] == "57"
}

test "wrong covers or no quires are refused, until they're mended" {
  tab = open_desk()
  enter_book(tab, "8", before: 21)
  expect complaint(tab) == "The scans before the pages must be a number from 0 to 20."
  enter_book(tab, "8", after: -1)
  expect complaint(tab) == "The scans after the pages must be a number from 0 to 20."
  enter_book(tab, " ")
  expect complaint(tab) == "Give at least one quire." and tab.stored(:local, "desk") is none
  enter_book(tab, "8", before: 20, after: 20)
  expect complaint(tab) == "" and totals(tab) == ["1", "8", "56"]
}

test "a new browser gets only regular quires, and its drill is left at the first question" {
  tab = open_tab("/")
  tab.click("Desk")
  expect tab.is_visible(what_unlocks)
  enter_book(tab, "10x3")
  expect totals(tab) == ["3", "30", "60"]
  enter_book(tab, "10x2, 8-3")
  expect complaint(tab) == "Entry 2, 8-3, can't be used. {what_unlocks} {still_shown}"
  expect totals(tab) == ["3", "30", "60"] and tab.stored_keys(:local) == ["desk"]

  // The drill's keys are only digits here.
  tab.press("1")
  tab.click("Drill")
  expect tab.is_visible("Question 1 of 6") and tab.count(css(".explanation")) == 0
}

test "a saved irregular book is hidden while the drill that unlocked it can't be read" {
  tab = open_book()
  secure_drill = tab.stored(:local, "drill")
  tab.store(:local, "drill", "\{")
  tab.reload()
  tab.click("Desk")
  expect totals(tab).is_empty() and complaint(tab) == "Entry 2, 8-3, can't be used. {what_unlocks}"
  tab.store(:local, "drill", secure_drill)
  expect totals(tab) == ["4", "36", "77"] and complaint(tab) == ""
}

test "a book that was refused as locked stops being refused when another tab becomes secure" {
  tab = open_tab("/")
  tab.click("Desk")
  enter_book(tab, "8-3")
  expect complaint(tab) == "Entry 1, 8-3, can't be used. {what_unlocks}"
  _ = open_desk()
  expect complaint(tab) == "" and totals(tab).is_empty() and tab.value("Quires") == "8-3"
}

test "the book survives a reload and a change of language, and the drill is as it was" {
  tab = open_desk()
  drill = tab.stored(:local, "drill")
  (in_english, in_arabic) = each(("Right to left", "من اليمين"), ("Left to right", "من اليسار"))
  tab.click(in_english)
  enter_book(tab, "10x2\n8-3, 8+4", before: 3, after: 2)
  tab.reload()
  tab.click("العربية")
  tab.click("المكتب")
  expect tab.texts(css("#totals dl div")) == ["الكراسات 4", "الأوراق 36", "الصور 77"]
  expect tab.texts(css("#totals p")) == ["{in_arabic} · 10x2, 8-3, 8+4"]
  expect tab.attribute(in_arabic, "aria-pressed") == "true"
  expect ["قبل الصفحات", "بعد الصفحات", "الكراسات"].map(field => tab.value(field))
    == ["3", "2", "10x2\n8-3, 8+4"]
  expect tab.stored(:local, "drill") == drill
}

test "a chosen direction and half-typed quires both wait, unsaved, while another screen is open" {
  tab = open_book()
  tab.type("Quires", "8x")
  for label in ["Left to right", "Drill", "Desk"] { tab.click(label) }
  expect tab.value("Quires") == "8x" and complaint(tab) == ""
  expect tab.attribute("Left to right", "aria-pressed") == "true"
  expect tab.texts(css("#totals p")) == ["Right to left · 10x2, 8-3, 8+4"]
}

test "two tabs share the book, and neither undoes what the other did" {
  set_time_limit(120s)
  (tab, other) = (open_book(), open_tab("/"))
  other.click("Desk")
  enter_book(other, "8x2")
  helpers.turn_book(tab, "Left to right")
  other.click("Drill")
  helpers.answer(other)
  other.click("Desk")
  for it in [tab, other] {
    expect it.texts(css("#totals p")) == ["Left to right · 8x2"] and it.value("Quires") == "8x2"
    expect it.attribute("Left to right", "aria-pressed") == "true"
  }

  enter_book(tab, "4")
  expect totals(other) == ["1", "4", "8"] and helpers.saved_drill(tab).answered() == 10
}

test "a saved book that can't be read is owned up to, until another is entered" {
  tab = open_desk()
  tab.store(:local, "desk", `{"quires":`)
  tab.reload()
  tab.click("Desk")
  expect tab.texts(css(".alert")) == ["Your saved book couldn't be read. Please enter it again."]
  enter_book(tab, "8")
  expect tab.count(css(".alert")) == 0 and helpers.saved_drill(tab).answered() == 9
}

fn side_of_1r(tab: BrowserTab) -> Text { tab.texts(css(".shot:has(button) td:nth-child(3)"))[0] }

test "a refused book doesn't turn the saved one around" {
  set_time_limit(120s)
  (tab, other) = (open_desk(), open_tab("/"))
  other.click("Desk")
  enter_book(tab, "8")
  tab.click("Left to right")
  expect tab.attribute("Left to right", "aria-pressed") == "true" and side_of_1r(tab) == "Left"
  enter_book(tab, "10x2, 7")
  expect complaint(tab) != "" and side_of_1r(tab) == "Left" and side_of_1r(other) == "Left"
  if each(false, true) {
    tab.reload()
    tab.click("Desk")
    expect tab.texts(css("#totals p")) == ["Right to left · 8"] and tab.value("Quires") == "8"
    expect tab.attribute("Right to left", "aria-pressed") == "true"
  } else {
    enter_book(tab, "10x2, 8")
    for it in [tab, other] { expect totals(it)[2] == "56" and side_of_1r(it) == "Right" }
  }
}

test "whatever is put in the fields, the book changes only when all of them are accepted" {
  set_time_limit(180s)
  (tab, other) = (open_desk(), open_tab("/"))
  other.click("Desk")
  enter_book(tab, "8", before: 1, after: 1)
  book = (tab.stored(:local, "desk"), tab.texts(css("#totals, .shots")))
  wrong_field = each("Before the pages", "After the pages", "Quires")
  for (field, text) in [("Before the pages", "2"), ("After the pages", "3"), ("Quires", "4")] {
    tab.type(field, if field == wrong_field { "99" } else { text })
  }

  for control in ["Left to right", "Show the book", "Right to left", "Left to right"] {
    tab.click(control)
    for it in [tab, other] {
      expect (it.stored(:local, "desk"), it.texts(css("#totals, .shots"))) == book
    }
  }

  tab.type(wrong_field, match wrong_field {
    "Quires" => "4"
    "After the pages" => "3"
    else => "2"
  })

  tab.click("Show the book")
  expect other.texts(css("#totals p")) == ["Left to right · 4"]
    and totals(other) == ["1", "4", "13"]
}
