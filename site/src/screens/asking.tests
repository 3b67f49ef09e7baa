import test_tabs { css, open_tab }
import ../helpers { open_question, saved_drill }
import ../rules/choices
import ../rules/pages { recto, verso }
import ../rules/samples { with_addition, with_loss }

with test_tabs

test "a question names its manuscript and quire, and gives away no join" {
  tab = open_question(:join, recto(11))
  expect tab.texts(css(".stage header :is(strong, span)")) == [
    "A Herbal of the Delta",
    "MS 204 · Arabic, read from right to left",
    "Quire 2 of 2",
    "Leaves 9 to 16",
  ]
  expect tab.texts(css("h2")) == ["Which leaf shares a sheet with leaf 11?"]
  expect tab.texts(css(".column")) == ["16", "", "", "", "", "", "", "9"]
  expect tab.count(css(".fold")) == 0 and tab.count(css(".tag")) == 0
}

test "a wrong choice is marked beside the right one, and can't be taken back" {
  tab = open_question(:join, recto(11))
  tab.click("Leaf 13")
  expect tab.texts(css(".choice.wrong")) == ["Leaf 13"]
    and tab.texts(css(".choice.right")) == ["Leaf 14"]
  expect helpers.icon_in(tab, ".choice.wrong") == "cross"
  expect helpers.icon_in(tab, ".choice.right") == "check"
  expect tab.is_disabled("Leaf 14") and tab.is_focused("Continue")
  for key in ["1", "2", "3", "4"] { tab.press(key) }
  tab.reload()
  expect tab.texts(css(".choice.wrong")) == ["Leaf 13"]
  expect saved_drill(tab).answers == [:leaf(13)]
}

test "a number key picks the choice that shows it, but not from another tab of the page" {
  tab = open_question(:join, recto(11))
  third = tab.texts(css(".choice .words"))[2]
  tab.click("Workbench")
  tab.press("1")
  tab.click("Drill")
  tab.press("3")
  expect tab.texts(css(".choice.wrong")) == [third] and saved_drill(tab).answers.size == 1
}

test "in either language, a Western, Arabic or Persian digit picks the choice that shows it" {
  set_time_limit(120s)
  keys = each(["1", "2", "3", "4", "5"], ["١", "٢", "٣", "٤", "٥"], ["۱", "۲", "۳", "۴", "۵"])
  index = each(0..4)
  tab = open_question(:join, recto(11))
  if each(false, true) { tab.click("العربية") }

  // A Persian keyboard also has a key for an invisible mark.
  for key in [keys[4], "ctrl+{keys[index]}", "\u{200c}"] { tab.press(key) }
  expect saved_drill(tab).answers.is_empty()
  tab.press(keys[index])
  drill = saved_drill(tab)
  expect drill.answers == [choices.choices(drill.questions[0])[index]]
}

test "an opening is drawn the way that its label says" {
  tab = open_question(:opening, verso(11))
  tab.click("12r on the left, 11v on the right")
  expect tab.texts(css(".choice.right bdi")) == ["12r", "11v"]
    and tab.count(css(".choice.wrong")) == 0
}

test "the camera that missed a recto is the left one in Arabic, and the right one in Coptic" {
  (direction, hand) = each((pages.Direction.right_to_left, "left"), (:left_to_right, "right"))
  tab = open_question(:camera, recto(12), direction: direction)
  expect tab.texts(css("h2")) == ["The {hand} camera didn't fire. Which scan is missing?"]
  expect tab.has_text(css("hgroup"), "between leaves 11 and 12")
}

test "a run of scans hides its gap until it's answered" {
  tab = open_question(:strip, recto(11))
  expect tab.texts(css(".strip li")) == ["10", "", "", "12", ""]
  tab.click("Page 11r")
  expect tab.texts(css(".strip .name")) == ["10r", "10v", "11r", "11v", "12r", "12v"]
  expect tab.texts(css(".strip .gap + .name")) == ["11r"]
}

test "an irregular quire says what happened to it" {
  expect open_question(:join, recto(11), about: with_loss(9)).texts(css(".change"))
    == ["A leaf was lost between leaves 10 and 11."]
  expect open_question(:join, recto(11), about: with_addition(9)).texts(css(".change"))
    == ["Leaf 11 was added later."]
}

test "two tabs share one drill, and a question is answered only once" {
  (first, second) = (open_tab("/"), open_tab("/"))
  for tab in [first, second] { tab.click("Drill") }
  first.press("1")
  second.press("2")
  second.click("Continue")
  expect first.is_visible("Question 2 of 6") and second.is_focused(css("h2"))
  expect saved_drill(first).right_count + saved_drill(first).miss_count == 1
}

test "before an answer, no mark or color gives it away, and each choice shows its key" {
  tab = open_question(:join, recto(11))
  hints = css(".choice:is(.right, .wrong), .column:is(.colored, .lit, .wrong), .dim")
  expect tab.count(hints) == 0 and tab.texts(css(".key")) == ["1", "2", "3", "4"]
  tab.click("Leaf 14")
  expect tab.count(css(".column.colored")) == 8 and tab.count(css(".choice.right")) == 1
}

test "a Coptic manuscript has a Coptic title" {
  expect open_question(:join, recto(11), direction: :left_to_right).texts(css(".title > *"))
    == ["A Psalter from the Fayyum", "MS 204 · Coptic, read from left to right"]
}

test "a break in the text shows a whole run, before and after it's answered" {
  tab = open_question(:text_break, verso(10), about: with_loss(9))
  expect tab.texts(css(".strip li")) == ["9", "", "10", "", "11", ""]
  tab.click("None")
  expect tab.texts(css(".strip .name")) == ["9r", "9v", "10r", "10v", "11r", "11v"]
  expect tab.count(css(".gap")) == 0
}

test "in a run, only a recto has a number, in the corner that's away from the fold" {
  (direction, x) = each((pages.Direction.right_to_left, "48"), (:left_to_right, "162"))
  tab = open_question(:strip, recto(11), direction: direction)
  labels =
    ["1", "2"].map(n => tab.attribute(css(".strip li:nth-child({n}) svg"), "aria-label") else "")
  expect labels == ["A page with the number 10", "A page with no number"]
  expect tab.attribute(css(".strip svg > text", text: "10"), "x") == x
}
