import test_tabs { BrowserTab, css, open_tab, wait }
import ../helpers { tag_x }

with test_tabs

test "a newcomer gets the guide, and someone who has begun gets the drill" {
  tab = open_tab("/")
  expect tab.is_visible("A book is made of folded sheets")
  tab.click("Skip to the drill")
  expect tab.is_visible("Question 1 of 6") and tab.is_focused(css("h2"))
  tab.press("1")
  tab.reload()
  expect tab.is_visible("Question 1 of 6")
}

test "each step's picture shows what its words say" {
  tab = open_tab("/")
  wait(2s)
  expect tab.count(css(".tag")) == 8 and tab.is_visible("4 sheets make 8 leaves and 16 pages.")
  tab.click("Next")
  expect tab.texts(css(".tag.lit")) == ["2", "7"] and helpers.undimmed(tab) == ["2v", "7r"]
  tab.click("Next")
  wait(1s)
  expect tab.texts(css(".caption.lit")) == ["Recto · scan 5"]
  tab.click("Next")
  wait(1s)
  expect tab.texts(css(".caption.lit")) == ["Verso · scan 6", "Recto · scan 7"]
  tab.click("Next")
  tab.click("Left to right")
  expect tab.texts(css(".column.lit")) == ["2", "7"]
  tab.click("Back")
  wait(1s)
  expect tab.attribute(css(".caption", text: "Recto · scan 7"), "x") == "160"
  tab.click("Next")
  tab.click("Start the drill")
  expect tab.is_visible("Question 1 of 6")
}

test "the guide is all in Arabic, and shows an Arabic book's recto on the left" {
  tab = helpers.in_arabic(open_tab("/"))
  expect tab.is_visible("4 أفرخ فيها 8 أوراق و16 صفحة.")
  var terms = List<Text>()
  for step in 1..=4 {
    wait(2s)
    expect tab.is_visible("الخطوة {step} من 5")
    helpers.expect_all_arabic(tab)
    terms.extend(tab.texts(css("dfn")))
    if step < 4 { tab.click("التالي") }
  }

  expect terms == ["كراسة", "الفرخ", "ورقة", "الوجه", "الظهر", "صفحة", "تقابل"]
  expect tab.attribute(css(".caption", text: "وجه · الصورة 7"), "x") == "160"
  expect tab.attribute(css(".caption", text: "ظهر · الصورة 6"), "x") == "400"
  tab.click("التالي")
  helpers.expect_all_arabic(tab)
}

// The guide, for a learner who has just missed a question about a lost leaf.
fn open_after_a_miss() -> BrowserTab {
  tab = helpers.open_question(:join, recto(13), about: helpers.cut)
  tab.set_frame_rate(4)
  for label in ["Leaf 11", "Guide"] { tab.click(label) }
  tab
}

fn go_on(tab: BrowserTab, steps: Int, next: Str = "Next") {
  for _ in 0..steps { tab.click(next) }
  wait(2s)
}

fn position(tab: BrowserTab) -> Text { tab.texts(css(".eyebrow")).join("") }

fn buttons(tab: BrowserTab) -> List<Text> { tab.texts(css(".guide button")) }

// The chart from left to right, with "-" for a lost leaf or a stub.
fn row(tab: BrowserTab, columns: Str = ".column") -> Text {
  tab.texts(css(columns)).map(it => if it == "" { "-" } else { it }).join(" ")
}

// What's at the two ends of each fold in the chart, from the outermost inward.
fn folds(tab: BrowserTab) -> Text {
  List.filled_by(tab.count(css(".fold")), depth => row(tab, ".column.sheet-{depth}")).join(", ")
}

test "step 6 shows a lost leaf, and lights the leaf that's left alone" {
  tab = open_after_a_miss()
  go_on(tab, 5)
  expect position(tab) == "Step 6 of 6" and tab.texts(css("h2")) == ["A leaf can be lost"]
  expect tab.texts(css(".body")) == [
    "This quire has lost its third leaf. The surviving leaves are numbered without gaps. "
      + "Leaf 5 shared the lost leaf's sheet, so it stands alone. The text breaks at the loss, "
      + "between 2v and 3r, though no scan is missing: those are scans 4 and 5.",
  ]
  for (direction, leaves, joins) in [
    ("Right to left", "7 6 5 4 3 - 2 1", "7 1, 6 2, 5 -, 4 3"),
    ("Left to right", "1 2 - 3 4 5 6 7", "1 7, 2 6, - 5, 3 4"),
  ] {
    tab.click(direction)
    wait(2s)
    expect row(tab) == leaves and folds(tab) == joins and tab.count(css(".column.lost_leaf")) == 1
    expect row(tab, ".column.lit") == "5" and tab.texts(css(".tag.lit")) == ["5"]
    expect tab.count(css(".tag")) == 7 and tab.count(css(".sheet-2 .ghost-leaf")) == 1
    expect tab.texts(css(".count")) == ["It now has 7 leaves and 14 pages."]
  }
}

test "until regular quires are secure, the guide ends at step 5, and its quire stays whole" {
  tab = helpers.open_drill()
  for _ in 0..each(0, 5) {
    helpers.answer(tab)
    tab.click("Continue")
  }

  tab.click("Guide")
  for step in 1..=5 {
    expect position(tab) == "Step {step} of 5" and row(tab) == "8 7 6 5 4 3 2 1"
    if step < 5 { tab.click("Next") }
  }

  expect buttons(tab) == ["Right to left", "Left to right", "Back", "Start the drill"]
}

test "the later steps come and go as another tab becomes secure, or starts over" {
  tab = open_tab("/")
  tab.set_frame_rate(4)
  go_on(tab, 4)
  other = helpers.open_question(:join, recto(11))
  expect position(tab) == "Step 5 of 6"
  go_on(tab, 1)
  for label in ["Start over", "Erase it"] { other.click(label) }
  expect position(tab) == "Step 5 of 5" and row(tab) == "8 7 6 5 4 3 2 1"
  expect tab.count(css(".ghost-leaf, .stub")) == 0 and tab.is_visible("Start the drill")
  tab.click("Back")
  expect position(tab) == "Step 4 of 5"
}
