import test_tabs { BrowserTab, css }
import ../helpers { answer, answer_the_rest, open_drill, saved_drill }
import ../rules/pages
import ../rules/samples { with_loss }

with test_tabs

test "a manuscript with no slips is followed by one that opens from the other side" {
  tab = open_drill()
  answer_the_rest(tab)
  expect tab.texts(css("hgroup > *")) == ["Manuscript 1 is finished", "6 of 6 correct"]
  expect tab.texts(css(".coming p"))
    == ["It opens from the other side, and is read from left to right."]
  tab.double_click("Open the next manuscript")
  expect tab.has_text(css(".title"), "Coptic, read from left to right")
  expect tab.texts(css(".eyebrow span")) == ["Question 1 of 6"]
  expect saved_drill(tab).manuscripts_finished == 1 and saved_drill(tab).answers.is_empty()
}

test "both slips are reported, and shape the next manuscript as the summary says" {
  tab = open_drill()
  tab.click("Page 3v")
  tab.click("Continue")
  tab.click("4v on the left, 5r on the right")
  tab.click("Continue")
  answer_the_rest(tab)
  expect tab.texts(css("h2")) == ["4 of 6 correct"]
  expect tab.texts(css(".missed small"))
    == ["Answer: Leaf 8", "Answer: 5r on the left, 4v on the right"]
  expect tab.has_text(css(".coming"), "read the same way")
    and tab.has_text(css(".coming"), "thin quires")

  tab.click("Open the next manuscript")
  expect tab.has_text(css(".title"), "Arabic, read from right to left")
  expect tab.is_visible("Question 1 of 10") and tab.count(css(".column")) <= 6
  var badges = List<Text>()
  for _ in 0..5 {
    badges.push(tab.texts(css(".badge")).join(""))
    answer(tab)
    tab.click("Continue")
  }

  (pages_badge, side_badge) = ("Extra practice: pages and leaves", "Extra practice: left and right")
  expect badges == [pages_badge, pages_badge, side_badge, side_badge, ""]
}

test "a slip of left and right is marked as the only miss, and brings only its own practice" {
  tab = open_drill()
  answer(tab)
  tab.click("Continue")
  answer(tab, slip: :wrong_side)
  tab.click("Continue")
  answer_the_rest(tab)
  for number in 1..=6 {
    mark = ".review li:nth-child({number}) .mark"
    expect (tab.attribute(css(mark), "aria-label") else "", helpers.icon_in(tab, mark))
      == if number == 2 { ("Missed", "cross") } else { ("Correct", "check") }
  }

  expect tab.count(css(".coming p")) == 1 and tab.has_text(css(".coming"), "read the same way")
}

test "two clean manuscripts bring an irregular quire, and three more bring two changes in one" {
  set_time_limit(120s)
  tab = open_drill()
  var changes = List<Int>(), warnings = List<Bool>()
  for _ in 0..6 {
    answer_the_rest(tab)
    changes.push(tab.count(css(".column:is(.lost_leaf, .added_leaf)")))
    warnings.push(tab.has_text(css(".coming"), "has a leaf lost or added"))
    tab.click("Open the next manuscript")
  }

  expect changes == [0, 0, 1, 1, 1, 2]
  expect warnings == [false, true, true, true, false, false]
  answer_the_rest(tab)
  expect tab.has_text(css(".coming"), "has both a lost leaf and an added one")
  expect tab.texts(css(".goal")) == ["Regular and irregular quires are both secure. Well done."]
}

test "the summary charts every quire from its own side, with the lost half of a fold dashed" {
  tab = helpers.open_question(:join, pages.recto(9), about: with_loss(9))
  answer_the_rest(tab)
  expect tab.texts(css(".column")).join(" ") == "8 7 6 5 4 3 2 1 15 14 13 12 11  10 9"
  expect tab.attribute(css(".fold .lost_leaf"), "d") == "M220 0Q220 28 160 28"
  expect helpers.tag_x(tab, 9) > helpers.tag_x(tab, 15)
}

// The leaves of each chart, from left to right.
fn charts(tab: BrowserTab) -> List<List<Int>> {
  List.filled_by(tab.count(css(".chart")), i => {
    tab.texts(css(".quire:nth-of-type({i + 1}) .column")).filter_map(leaf => leaf.to_int())
  })
}

test "each chart has its lowest leaf at the left in a Coptic book, and at the right in an Arabic one" {
  set_time_limit(120s)
  tab = open_drill()
  for (script, quire_count) in [("Arabic", 1), ("Coptic", 2), ("Arabic", 3), ("Coptic", 3)] {
    answer_the_rest(tab)
    expect tab.has_text(css(".title"), script) and charts(tab).size == quire_count
    for leaves in charts(tab) {
      expect leaves.size >= 7
      expect leaves == if script == "Coptic" { leaves.sorted() } else { leaves.sorted().reversed() }
    }

    tab.click("Open the next manuscript")
  }
}

test "the summary gives the score, the correction and the next direction in Arabic" {
  tab = helpers.in_arabic(helpers.open_question(:join, pages.recto(11)))
  tab.click("الصفحة 11ظ")
  tab.click("متابعة")
  expect tab.texts(css("hgroup > *")) == ["انتهى المخطوط 3", "الصحيح: 0 من 1"]
  expect tab.texts(css(".missed small")) == ["الإجابة: الورقة 14"]
  expect tab.attribute(css(".missed .mark"), "aria-label") == "خطأ"
  expect tab.texts(css(".coming p")) == [
    "يُفتح من الجهة الأخرى، ويُقرأ من اليسار إلى اليمين.",
    "خلطت بين الصفحات والأوراق، فكراسات التالي رقيقة، وفيه سؤالان إضافيان عن أرقام الصور.",
    "أتقنت الكراسات المنتظمة، ففي إحدى كراساته ورقة مفقودة أو مضافة.",
  ]
  helpers.expect_all_arabic(tab)
  tab.click("افتح المخطوط التالي")
  expect tab.has_text(css(".title"), "قبطي، يُقرأ من اليسار إلى اليمين")
  expect tab.texts(css(".eyebrow span")) == ["السؤال 1 من 8", "تدريب إضافي: الصفحات والأوراق"]
}
