import test_tabs { BrowserTab, css, open_tab, wait }
import ../helpers { tag_x }
import ../rules/pages { Hand }
import ../rules/samples { with_loss }

with test_tabs

test "a newcomer gets the guide, and someone who has begun gets the drill" {
  tab = open_tab("/")
  expect tab.is_visible("A book is made of folded sheets")
  tab.click("Skip to the drill")
  expect tab.is_visible("Question 1 of 6") and tab.is_focused(css("h2"))
  tab.press("1")
  tab.reload()
  expect tab.is_visible("Question 1 of 6")
}

test "each step's picture shows what its words say" {
  tab = open_tab("/")
  wait(2s)
  expect tab.count(css(".tag")) == 8 and tab.is_visible("4 sheets make 8 leaves and 16 pages.")
  tab.click("Next")
  expect tab.texts(css(".tag.lit")) == ["2", "7"] and helpers.undimmed(tab) == ["2v", "7r"]
  tab.click("Next")
  wait(1s)
  expect tab.texts(css(".caption.lit")) == ["Recto · scan 5"]
  tab.click("Next")
  wait(1s)
  expect tab.texts(css(".caption.lit")) == ["Verso · scan 6", "Recto · scan 7"]
  tab.click("Next")
  tab.click("Left to right")
  expect tab.texts(css(".column.lit")) == ["2", "7"]
  tab.click("Back")
  wait(1s)
  expect tab.attribute(css(".caption", text: "Recto · scan 7"), "x") == "160"
  tab.click("Next")
  tab.click("Start the drill")
  expect tab.is_visible("Question 1 of 6")
}

test "the guide is all in Arabic, and shows an Arabic book's recto on the left" {
  tab = helpers.in_arabic(open_tab("/"))
  expect tab.is_visible("4 أفرخ فيها 8 أوراق و16 صفحة.")
  var terms = List<Text>()
  for step in 1..=4 {
    wait(2s)
    expect tab.is_visible("الخطوة {step} من 5")
    helpers.expect_all_arabic(tab)
    terms.extend(tab.texts(css("dfn")))
    if step < 4 { tab.click("التالي") }
  }

  expect terms == ["كراسة", "الفرخ", "ورقة", "الوجه", "الظهر", "صفحة", "تقابل"]
  expect tab.attribute(css(".caption", text: "وجه · الصورة 7"), "x") == "160"
  expect tab.attribute(css(".caption", text: "ظهر · الصورة 6"), "x") == "400"
  tab.click("التالي")
  helpers.expect_all_arabic(tab)
}

// The guide, for a learner who has just missed a question about a lost leaf.
fn open_after_a_miss() -> BrowserTab {
  tab = helpers.open_question(:join, recto(13), about: with_loss(9))
  tab.set_frame_rate(4)
  for label in ["Leaf 11", "Guide"] { tab.click(label) }
  tab
}

fn go_on(tab: BrowserTab, steps: Int, next: Str = "Next") {
  for _ in 0..steps { tab.click(next) }
  wait(2s)
}

fn position(tab: BrowserTab) -> Text { tab.texts(css(".eyebrow")).join("") }

fn buttons(tab: BrowserTab) -> List<Text> { tab.texts(css(".guide button")) }

// The chart from left to right, with "-" for a lost leaf or a stub.
fn row(tab: BrowserTab, columns: Str = ".column") -> Text {
  tab.texts(css(columns)).map(it => if it == "" { "-" } else { it }).join(" ")
}

// What's at the two ends of each fold in the chart, from the outermost inward.
fn folds(tab: BrowserTab) -> Text {
  List.filled_by(tab.count(css(".fold")), depth => row(tab, ".column.sheet-{depth}")).join(", ")
}

test "step 6 shows a lost leaf, and lights the leaf that's left alone" {
  tab = open_after_a_miss()
  go_on(tab, 5)
  expect position(tab) == "Step 6 of 7" and tab.texts(css("h2")) == ["A leaf can be lost"]
  expect tab.texts(css(".body")) == [
    "This quire has lost its third leaf. The surviving leaves are numbered without gaps. "
      + "Leaf 5 shared the lost leaf's sheet, so it stands alone. The text breaks at the loss, "
      + "between 2v and 3r, though no scan is missing: those are scans 4 and 5.",
  ]
  for (direction, leaves, joins) in [
    ("Right to left", "7 6 5 4 3 - 2 1", "7 1, 6 2, 5 -, 4 3"),
    ("Left to right", "1 2 - 3 4 5 6 7", "1 7, 2 6, - 5, 3 4"),
  ] {
    tab.click(direction)
    wait(2s)
    expect row(tab) == leaves and folds(tab) == joins and tab.count(css(".column.lost_leaf")) == 1
    expect row(tab, ".column.lit") == "5" and tab.texts(css(".tag.lit")) == ["5"]
    expect tab.count(css(".tag")) == 7 and tab.count(css(".sheet-2 .ghost-leaf")) == 1
    expect tab.texts(css(".count")) == ["It now has 7 leaves and 14 pages."]
  }
}

test "step 7 shows an added leaf, and its stub between leaves 7 and 8" {
  tab = open_after_a_miss()
  go_on(tab, 6)
  expect position(tab) == "Step 7 of 7" and tab.texts(css("h2")) == ["A leaf can be added"]
  expect tab.texts(css("dfn")) == ["stub"]
  expect tab.texts(css(".body")) == [
    "This quire is whole, and leaf 3 was added to it later. It joins no leaf. "
      + "A stub holds it across the fold, and shows between 7v and 8r. "
      + "A stub gets no number or scan, so those pages are scans 14 and 15.",
  ]
  for (direction, leaves, joins) in [
    ("Right to left", "9 8 - 7 6 5 4 3 2 1", "9 1, 8 2, - 3, 7 4, 6 5"),
    ("Left to right", "1 2 3 4 5 6 7 - 8 9", "1 9, 2 8, 3 -, 4 7, 5 6"),
  ] {
    tab.click(direction)
    wait(2s)
    expect row(tab) == leaves and folds(tab) == joins and tab.count(css(".column.stub")) == 1
    expect row(tab, ".column.lit.added_leaf") == "3" and tab.texts(css(".tag.lit")) == ["3"]
    expect tab.count(css(".tag")) == 9 and tab.count(css(".sheet-2 .stub.added")) == 1
    expect helpers.undimmed(tab) == ["3v"]
    expect tab.texts(css(".count")) == ["It now has 9 leaves and 18 pages."]
  }
}

fn expect_leaf_1_at(tab: BrowserTab, end: Hand) {
  wait(2s)
  expect if end == :left { row(tab).starts_with("1 2 ") } else { row(tab).ends_with(" 2 1") }
  expect (tag_x(tab, 1) < tag_x(tab, 7)) == (end == :left)
}

test "steps 5 to 7 share one direction, and the earlier ones keep their Arabic book" {
  tab = open_after_a_miss()
  go_on(tab, 4)
  for label in ["Left to right", "Next", "Next"] {
    tab.click(label)
    expect_leaf_1_at(tab, :left)
    expect tab.attribute("Left to right", "aria-pressed") == "true"
  }

  for label in ["Right to left", "Back", "Back"] {
    tab.click(label)
    expect_leaf_1_at(tab, :right)
  }

  for label in ["Left to right", "Back"] { tab.click(label) }
  expect row(tab) == "8 7 6 5 4 3 2 1" and buttons(tab) == ["Back", "Next", "Skip to the drill"]
}

fn all_saved(tab: BrowserTab) -> List<(Text, Text?)> {
  tab.stored_keys(:local).map(key => (key, tab.stored(:local, key)))
}

test "only step 7 starts the drill, which is just as it was left" {
  tab = open_after_a_miss()
  saved = all_saved(tab)
  go_on(tab, 4)
  for step in 5..=6 {
    expect position(tab) == "Step {step} of 7"
    expect buttons(tab) == ["Right to left", "Left to right", "Back", "Next", "Skip to the drill"]
    tab.click("Next")
  }

  expect buttons(tab) == ["Right to left", "Left to right", "Back", "Start the drill"]
  for label in ["Left to right", "Start the drill"] { tab.click(label) }
  expect tab.texts(css("h2")) == ["Which leaf shares a sheet with leaf 13?"]
  expect tab.texts(css(".choice.wrong .words")) == ["Leaf 11"]
  expect tab.has_text(css(".explanation"), "Leaf 13 stands alone, because the other half")
  expect tab.is_visible("9 of 10 correct so far")
  expect all_saved(tab) == saved
}

test "the drill's keys answer nothing on any step" {
  tab = helpers.open_question(:join, recto(13), about: with_loss(9))
  tab.set_frame_rate(4)
  saved = all_saved(tab)
  tab.click("Guide")
  for _ in 0..6 {
    tab.click("Next")
    tab.press("1")
    expect all_saved(tab) == saved
  }

  tab.click("Start the drill")
  tab.press("1")
  expect tab.is_visible("9 of 10 correct so far")
}

test "steps 6 and 7 are in Arabic with the same numbers, and fit a small phone" {
  set_time_limit(120s)
  tab = helpers.in_arabic(open_after_a_miss())
  tab.resize(360, 740)
  tab.set_frame_rate(4)
  tab.click("الدليل")
  go_on(tab, 4, next: "التالي")
  for (step, leaves, alone, gap, scans, count) in [
    (6, "7 6 5 4 3 - 2 1", 5, "بين 2ظ وبين 3و", "4 و5", "7 أوراق و14 صفحة"),
    (7, "9 8 - 7 6 5 4 3 2 1", 3, "بين 7ظ وبين 8و", "14 و15", "9 أوراق و18 صفحة"),
  ] {
    go_on(tab, 1, next: "التالي")
    helpers.expect_all_arabic(tab)
    expect position(tab) == "الخطوة {step} من 7" and tab.is_visible("فيها الآن {count}.")
    expect row(tab) == leaves and row(tab, ".column.lit") == "{alone}"
    for words in ["الورقة {alone}", gap, "الصورتان {scans}."] {
      expect tab.has_text(css(".body"), words)
    }

    for part in ["html", ".stage", ".guide"] { expect not tab.overflows_horizontally(css(part)) }
  }

  expect tab.texts(css("dfn")) == ["عقب"]
}

test "until regular quires are secure, the guide ends at step 5, and its quire stays whole" {
  tab = helpers.open_drill()
  for _ in 0..each(0, 5) {
    helpers.answer(tab)
    tab.click("Continue")
  }

  tab.click("Guide")
  for step in 1..=5 {
    expect position(tab) == "Step {step} of 5" and row(tab) == "8 7 6 5 4 3 2 1"
    if step < 5 { tab.click("Next") }
  }

  expect buttons(tab) == ["Right to left", "Left to right", "Back", "Start the drill"]
}

test "the later steps come and go as another tab becomes secure, or starts over" {
  tab = open_tab("/")
  tab.set_frame_rate(4)
  go_on(tab, 4)
  other = helpers.open_question(:join, recto(11))
  expect position(tab) == "Step 5 of 7"
  go_on(tab, each(1, 2))
  helpers.start_over(other)
  expect position(tab) == "Step 5 of 5" and row(tab) == "8 7 6 5 4 3 2 1"
  expect tab.count(css(".ghost-leaf, .stub")) == 0 and tab.is_visible("Start the drill")
  tab.click("Back")
  expect position(tab) == "Step 4 of 5"
}
