import test_tabs { BrowserTab, css, wait }
import ../helpers { enter_book, is_in_sight, left_edge, open_book, open_desk }

with test_tabs

fn look_up(tab: BrowserTab, query: Str) -> List<Text> {
  tab.type(css("#finder input"), query)
  tab.texts(css(".facts p"))
}

test "a page or a scan's number unfolds its quire, and says what faces it in the next" {
  set_time_limit(120s)
  tab = open_book()
  tab.set_frame_rate(4)
  (direction, hand) = each(("Right to left", "right"), ("Left to right", "left"))
  helpers.turn_book(tab, direction)
  for query in ["43", "20v", " ٢٠ ظ"] {
    expect look_up(tab, query) == [
      "Page 20v is scan 43, on the {hand}, in quire 2.",
      "It faces 21r, which is scan 44, in quire 3.",
      "Leaf 20 joins leaf 11.",
    ]
    wait(2s)
    expect tab.texts(css(".extent > *")) == ["Quire 2 of 4", "Leaves 11 to 20"]
    expect tab.texts(css(".caption")) == ["Verso · scan 43"]
    expect tab.texts(css(".column.lit")).sorted() == ["11", "20"]
    expect tab.texts(css(".shot:has([aria-current=true]) button")) == ["43"]
  }
}

test "the picture and the chart follow the book's direction, and not the page's language" {
  set_time_limit(120s)
  tab = open_book()
  is_coptic = each(false, true)
  if is_coptic { helpers.turn_book(tab, "Left to right") }
  (section, verso, recto) = each(("Desk", "22v", "23r"), ("المكتب", "22ظ", "23و"))
  if section != "Desk" { tab.click("العربية") }
  tab.click(section)
  tab.set_frame_rate(4)
  _ = look_up(tab, verso)
  wait(2s)
  expect (left_edge(tab, css(".folio", text: verso)) < left_edge(tab, css(".folio", text: recto)))
    == is_coptic
  expect (left_edge(tab, css(".column", text: "21")) < left_edge(tab, css(".column", text: "27")))
    == is_coptic
}

test "a leaf that stands alone, a loss, and the ends of the book are each explained" {
  set_time_limit(120s)
  tab = open_book()
  expect look_up(tab, "25r")[2] == "Leaf 25 stands alone, because its partner is lost."
  expect look_up(tab, "32v")[2] == "Leaf 32 stands alone, because it was added."
  expect look_up(tab, "23r")[1..] == [
    "It faces 22v, which is scan 47, in quire 3.",
    "Leaf 23 joins leaf 24.",
    "One leaf is lost between 22v and 23r.",
  ]
  expect look_up(tab, "23v").size == 3
  expect look_up(tab, "4")[..2]
    == ["Page 1r is scan 4, on the left, in quire 1.", "It faces no page of the book."]
  expect look_up(tab, "75")[..2]
    == ["Page 36v is scan 75, on the right, in quire 4.", "It faces no page of the book."]
}

test "a cover, or what the book doesn't have, unfolds no quire" {
  set_time_limit(120s)
  tab = open_book()
  expect tab.count(css(".chart")) == 1
  expect look_up(tab, "76") == ["Scan 76 is a cover or flyleaf, and is in no quire."]
  for query in ["37r", "78", "0", "leaf"] {
    expect look_up(tab, query) == ["This book has no such page or scan."]
    expect tab.count(css(".chart")) == 0
  }
}

test "a page that a shorter book lacks is no longer shown" {
  set_time_limit(120s)
  tab = open_book()
  _ = look_up(tab, "36v")
  enter_book(tab, "8")
  expect tab.texts(css(".facts p")) == ["This book has no such page or scan."]
}

test "a sheet that has lost both leaves stands between its neighbors" {
  set_time_limit(120s)
  tab = open_desk()
  tab.set_frame_rate(4)
  enter_book(tab, "8-4-5")
  expect look_up(tab, "3v")[2..] == ["Leaf 3 joins leaf 4.", "2 leaves are lost between 3v and 4r."]
  wait(2s)
  expect tab.texts(css(".column")) == ["6", "5", "4", "", "", "3", "2", "1"]
  expect tab.count(css(".ghost-leaf")) == 2 and tab.count(css(".fold .lost_leaf")) == 2
  expect tab.texts(css(".caption")) == ["Verso · scan 6", "Recto · scan 7"]
}

test "on a phone, picking a row brings its quire into sight, and typing leaves it there" {
  set_time_limit(120s)
  tab = open_book()
  height = 700
  tab.resize(340, height)
  tab.set_frame_rate(4)
  tab.click("Scan 9")
  wait(2s)
  expect tab.texts(css(".facts p"))[0] == "Page 3v is scan 9, on the right, in quire 1."
  expect is_in_sight(tab, css(".facts"), height) and is_in_sight(tab, css(".chart"), height)
  _ = look_up(tab, "36v")
  wait(2s)
  expect is_in_sight(tab, css("#finder input"), height) and is_in_sight(tab, css(".chart"), height)
}

test "in the largest books, the numbers fit their drawings" {
  set_time_limit(180s)
  (quires, partner) = each(("10x99, 8+1", 991), ("10x98, 4-1, 16", 984))
  tab = open_desk()
  tab.set_frame_rate(4)
  enter_book(tab, quires, before: 20, after: 20)
  expect look_up(tab, "999v") == [
    "Page 999v is scan 2018, on the right, in quire 100.",
    "It faces no page of the book.",
    "Leaf 999 joins leaf {partner}.",
  ]
  for width in [340, 600, 900, 1280] {
    tab.resize(width, 700)
    wait(2s)
    columns = tab.bounding_boxes(css(".column:has(.long)"))
    expect columns.size == 1000 - partner
    for i, number in tab.bounding_boxes(css(".long")) {
      expect number.width <= columns[i].width and number.height <= columns[i].height
    }

    (folio, papers) =
      (tab.bounding_box(css(".folio", text: "999v")), tab.bounding_boxes(css(".paper")))
    page = papers.last() else panic("the page is drawn last, in front")
    expect page.x < folio.x and folio.x + folio.width < page.x + page.width
    caption = tab.bounding_box(css(".caption", text: "Verso · scan 2018"))
    expect papers.all(paper => paper.y > caption.y + 0.8 * caption.height)
  }
}

test "a page that's looked up is described in Arabic" {
  set_time_limit(120s)
  tab = helpers.in_arabic(open_book())
  tab.click("المكتب")
  expect look_up(tab, "٤٣") == [
    "الصفحة 20ظ هي الصورة 43، على اليمين، في الكراسة 2.",
    "تقابل 21و، وهي الصورة 44، في الكراسة 3.",
    "الورقة 20 تتصل بالورقة 11.",
  ]
}

test "a space between digits is ignored in a count of covers, and in a scan that's looked up" {
  set_time_limit(120s)
  tab = open_desk()
  for (field, text) in [("Before the pages", "1 0"), ("After the pages", "٢"), ("Quires", "8")] {
    tab.type(field, text)
  }

  tab.click("Show the book")
  expect helpers.totals(tab) == ["1", "8", "28"]
  expect look_up(tab, "1 1")[0] == "Page 1r is scan 11, on the left, in quire 1."
}

test "a loss at either end of the book is told beside the page that faces nothing" {
  set_time_limit(120s)
  tab = open_desk()
  enter_book(tab, "6-1-5-6")
  expect look_up(tab, "1r") == [
    "Page 1r is scan 1, on the left, in quire 1.",
    "It faces no page of the book.",
    "Leaf 1 stands alone, because its partner is lost.",
    "One leaf is lost before 1r.",
  ]
  expect look_up(tab, "3v") == [
    "Page 3v is scan 6, on the right, in quire 1.",
    "It faces no page of the book.",
    "Leaf 3 joins leaf 2.",
    "2 leaves are lost after 3v.",
  ]
}
