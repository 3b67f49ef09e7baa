import test_tabs { BrowserTab, css, open_tab, wait }
import ../helpers { tag_x, undimmed }

with test_tabs

fn open_workbench() -> BrowserTab {
  tab = open_tab("/")
  tab.click("Workbench")
  tab
}

test "picking a leaf shows its partner, its scans and what its pages face" {
  tab = open_workbench()
  tab.click("Leaf 3")
  expect tab.texts(css("h2")) == ["Leaf 3 joins leaf 6"]
  expect tab.texts(css(".tag.lit")) == ["3", "6"] and tab.texts(css(".column.lit")) == ["6", "3"]
  expect tab.texts(css(".side > *"))
    == ["3r", "Scan 5, on the left", "Faces 2v", "3v", "Scan 6, on the right", "Faces 4r"]
  tab.click("Leaf 1")
  expect tab.texts(css(".side > :last-child")) == ["On the outside", "Faces 2r"]
  tab.click("Leaf 8")
  expect tab.texts(css(".side > :last-child")) == ["Faces 7v", "On the outside"]
}

test "switching direction mirrors the drawings, and keeps the joins" {
  tab = open_workbench()
  expect tab.texts(css(".column")) == ["8", "7", "6", "5", "4", "3", "2", "1"]
  expect tag_x(tab, 1) > tag_x(tab, 8)
  tab.click("Left to right")
  wait(1s)
  expect tab.texts(css(".column")) == ["1", "2", "3", "4", "5", "6", "7", "8"]
  expect tag_x(tab, 1) < tag_x(tab, 8)
  expect tab.texts(css("h2")) == ["Leaf 2 joins leaf 7"] and tab.is_visible("Scan 3, on the right")
}

test "each fold is drawn from its two leaves to one point, inside the fold before it" {
  tab = open_workbench()
  tab.type("Sheets", "2")
  folds = ["1", "2"].flat_map(sheet => ["1", "2"].map(half => {
    tab.attribute(css(".fold:nth-of-type({sheet}) path:nth-of-type({half})"), "d") else ""
  }))

  expect folds
    == ["M20 0Q20 56 80 56", "M140 0Q140 56 80 56", "M60 0Q60 28 80 28", "M100 0Q100 28 80 28"]
}

test "taking sheets away in the middle of a glide keeps a leaf picked" {
  tab = open_workbench()
  tab.click("Leaf 8")
  tab.click("Pulled apart")
  wait(300ms)
  tab.type("Sheets", "1")
  wait(1s)
  expect tab.texts(css("h2")) == ["Leaf 2 joins leaf 1"]
  expect tab.is_visible("Sheets: 1 · Leaves: 2 · Pages: 4") and tab.count(css(".place")) == 2
}

fn open_unlocked_workbench() -> BrowserTab {
  tab = helpers.open_question(:join, recto(11))
  tab.click("Workbench")
  tab
}

test "a newcomer can't make an irregular quire" {
  tab = open_workbench()
  expect tab.is_disabled("Cut out leaf 2") and tab.is_disabled("Add a leaf after 2")
}

test "a cut leaves its partner alone, and an added leaf has none" {
  tab = open_unlocked_workbench()
  tab.click("Cut out leaf 2")
  expect tab.texts(css("h2")) == ["Leaf 6 joins no other"] and tab.is_disabled("Cut out leaf 6")
  expect tab.texts(css(".column")) == ["7", "6", "5", "4", "3", "2", "", "1"]
  tab.click("Leaf 2")
  tab.click("Add a leaf after 2")
  expect tab.texts(css("h2")) == ["Leaf 3 joins no other"]
  expect tab.texts(css(".column")) == ["8", "7", "6", "", "5", "4", "3", "2", "", "1"]
  expect tab.is_visible("Sheets: 4 · Leaves: 8 · Pages: 16")
  tab.click("Make it regular")
  expect tab.texts(css("h2")) == ["Leaf 3 joins leaf 6"]
}

test "six sheets have room for two added leaves, which go when the quire is made regular" {
  tab = open_unlocked_workbench()
  tab.type("Sheets", "6")
  for label in ["Add a leaf after 2", "Add a leaf after 3"] { tab.click(label) }
  expect tab.texts(css("h2")) == ["Leaf 4 joins no other"]
  expect tab.is_visible("Sheets: 6 · Leaves: 14 · Pages: 28")
  expect tab.is_disabled("Cut out leaf 4") and tab.is_disabled("Add a leaf after 4")
  tab.click("Make it regular")
  expect tab.texts(css("h2")) == ["Leaf 4 joins leaf 9"]
  expect tab.is_visible("Sheets: 6 · Leaves: 12 · Pages: 24")
}

test "starting over clears an irregular quire from the workbench" {
  tab = open_unlocked_workbench()
  tab.click("Cut out leaf 2")
  expect tab.count(css(".column.lost_leaf")) == 1
  tab.click("Drill")
  helpers.start_over(tab)
  tab.click("Workbench")
  tab.click("Leaf 8")
  expect tab.count(css(".column.lost_leaf")) == 0
    and tab.texts(css("h2")) == ["Leaf 8 joins leaf 1"]
}

test "a cut quire doesn't come back to the workbench when the next learner becomes secure" {
  set_time_limit(120s)
  tab = open_unlocked_workbench()
  tab.click("Cut out leaf 2")
  tab.click("Drill")
  helpers.start_over(tab)
  for _ in 0..2 {
    helpers.answer_the_rest(tab)
    tab.click("Open the next manuscript")
  }

  tab.click("Workbench")
  expect tab.count(css(".column.lost_leaf")) == 0 and tab.is_enabled("Cut out leaf 2")
}

test "the workbench names the same leaves, scans and sides in Arabic" {
  tab = helpers.in_arabic(helpers.open_question(:join, recto(11)))
  tab.click("طاولة العمل")
  tab.click("الورقة 3")
  expect tab.texts(css("h2")) == ["الورقة 3 تتصل بالورقة 6"]
  expect tab.texts(css(".side > *"))
    == ["3و", "الصورة 5، على اليسار", "تقابل 2ظ", "3ظ", "الصورة 6، على اليمين", "تقابل 4و"]
  tab.click("من اليسار")
  expect tab.is_visible("الصورة 5، على اليمين") and tab.is_visible("الصورة 6، على اليسار")
  tab.click("اقطع الورقة 3")
  expect tab.texts(css("h2")) == ["الورقة 5 لا تتصل بغيرها"]
  expect tab.is_visible("الأفرخ: 4 · الأوراق: 7 · الصفحات: 14")
  expect tab.attribute(css(".column.lost_leaf span"), "aria-label") == "ورقة مفقودة"
  tab.click("أضف ورقة بعد 5")
  expect tab.attribute(css(".column.stub span"), "aria-label") == "عقب ورقة"
  helpers.expect_all_arabic(tab)
}

test "the two leaves of a sheet have one color, in the picture and in the chart" {
  tab = open_workbench()
  for depth in 0..4 {
    (earlier, later) = (depth + 1, 8 - depth)
    expect tab.texts(css(".column.sheet-{depth}")) == ["{later}", "{earlier}"]
    expect tab.texts(css(".place.sheet-{depth} .folio")) == ["{earlier}v", "{later}r"]
  }
}

test "the picked leaf's sheet is pulled out, and the book opens at the page that's pressed" {
  tab = open_workbench()
  tab.click("Leaf 6")
  tab.click("Pulled apart")
  wait(1s)
  expect undimmed(tab) == ["3v", "6r"]
  tab.click(css(".side:first-child"))
  wait(1s)
  expect tab.texts(css(".caption")) == ["Verso · scan 10", "Recto · scan 11"]
  expect tab.texts(css(".caption.lit")) == ["Recto · scan 11"]
}

test "the switch shows which direction is chosen, with an arrow that points that way" {
  tab = open_workbench()
  chosen = css(`.panel .segmented [aria-pressed="true"]`)
  arrow = css(`.panel .segmented [aria-pressed="true"] path`)

  // The first arrow's shaft runs from 19 to 5, and the second's from 5 to 19.
  expect tab.texts(chosen) == ["Right to left"]
  expect tab.attribute(arrow, "d") == "M12 19l-7-7 7-7M19 12H5"
  tab.click("Left to right")
  expect tab.texts(chosen) == ["Left to right"]
  expect tab.attribute(arrow, "d") == "M5 12h14M12 5l7 7-7 7"
}

test "a quire that's open at one of its ends shows a single page" {
  (number, side, caption) = each(("1", "first", "Recto · scan 1"), ("8", "last", "Verso · scan 16"))
  tab = open_workbench()
  tab.click("Leaf {number}")
  tab.click(css(".side:{side}-child"))
  wait(1s)
  expect tab.texts(css(".caption")) == [caption]
}
