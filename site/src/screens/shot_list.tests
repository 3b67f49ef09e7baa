import test_tabs { BrowserTab, css, wait }
import ../helpers { enter_book, open_book, open_desk }

with test_tabs

// On the screen, only the rows that are in sight are drawn.
fn printed(tab: BrowserTab) -> List<Text> {
  tab.set_printing(true)
  rows = tab.texts(css(".shot, .loss"))
  tab.set_printing(false)
  rows
}

test "each scan has a row, with its page, side, quire and join" {
  set_time_limit(120s)
  tab = open_book()
  expect tab.texts(css("th")) == ["Scan", "Page", "Side", "Quire", "Joined to"]
  rows = printed(tab)
  expect rows.size == 78
  expect rows[2..5] == ["3 Cover or flyleaf", "4 1r Left 1 Leaf 10", "5 1v Right 1 Leaf 10"]
  expect rows[46..49]
    == ["47 22v Right 3 Leaf 26", "One leaf is lost between 22v and 23r.", "48 23r Left 3 Leaf 24"]
  expect rows[52] == "52 25r Left 3 Alone: partner lost"
  expect rows[65..67] == ["65 31v Right 4 Leaf 33", "66 32r Left 4 Alone: added"]
  expect rows[75..] == ["75 36v Right 4 Leaf 28", "76 Cover or flyleaf", "77 Cover or flyleaf"]

  // Only the sides change with the direction.
  helpers.turn_book(tab, "Left to right")
  expect printed(tab) == rows.map(row => {
    if row.contains("Left") { row.replace("Left", "Right") } else { row.replace("Right", "Left") }
  })
}

test "each loss is marked once, with how many leaves it took" {
  set_time_limit(120s)
  tab = open_desk()
  for (quires, marks) in [
    ("8-4-5", "2 leaves are lost between 3v and 4r."),
    ("4-4, 4-1", "2 leaves are lost between 3v and 4r."),
    ("4+0-2", "One leaf is lost between 2v and 3r."),
    ("6-1-5-6", "One leaf is lost before 1r. 2 leaves are lost after 3v."),
  ] {
    enter_book(tab, quires)
    expect tab.texts(css(".loss")).join(" ") == marks
  }
}

test "the shot list has its covers, pages, joins and losses in Arabic" {
  set_time_limit(120s)
  tab = helpers.in_arabic(open_desk())
  tab.click("المكتب")
  enter_book(tab, "4+0-2", before: 1)
  expect printed(tab) == [
    "1 غلاف أو ورقة وقاية",
    "2 1و اليسار 1 مفردة: مضافة",
    "3 1ظ اليمين 1 مفردة: مضافة",
    "4 2و اليسار 1 الورقة 4",
    "5 2ظ اليمين 1 الورقة 4",
    "فُقدت ورقة واحدة بين 2ظ وبين 3و.",
    "6 3و اليسار 1 مفردة: فُقدت قرينتها",
    "7 3ظ اليمين 1 مفردة: فُقدت قرينتها",
    "8 4و اليسار 1 الورقة 2",
    "9 4ظ اليمين 1 الورقة 2",
  ]
}

test "the largest list prints by itself, whole" {
  set_time_limit(120s)
  tab = open_desk()
  enter_book(tab, "10x99, 8+1", before: 20, after: 20)
  expect helpers.totals(tab) == ["100", "999", "2038"] and tab.texts(css(".shot")).size < 200
  others = [".masthead", "form", ".help", "#finder", ".check", "#totals .row"]
  expect others.all(it => tab.is_visible(css(it)))
  tab.set_printing(true)
  expect not others.any(it => tab.is_visible(css(it))) and helpers.totals(tab).size == 3
  rows = tab.texts(css(".shot"))
  expect rows.size == 2038 and rows[2017] == "2018 999v Right 100 Leaf 991"
  (list, last) = (tab.bounding_box(css(".on-paper")), tab.bounding_boxes(css(".shot"))[2037])
  expect last.y + last.height < list.y + list.height + 1.0
}

fn depth_in_list(tab: BrowserTab, row: Str) -> F64 {
  tab.bounding_box(row).y - tab.bounding_box(css(".shots")).y
}

test "the list goes to a page that's typed, and stays put when a row is picked" {
  set_time_limit(120s)
  tab = open_desk()
  tab.resize(1280, 800)
  tab.set_frame_rate(4)
  enter_book(tab, "10x99")
  tab.type("Page or scan", "500r")
  wait(1s)
  expect 0.0 < depth_in_list(tab, "Scan 999") < 200.0
  depth = depth_in_list(tab, "Scan 1005")
  tab.click("Scan 1005")
  wait(1s)
  expect (depth_in_list(tab, "Scan 1005") - depth).abs() < 2.0
  expect tab.value("Page or scan") == "1005"
}
