import test_tabs { BrowserTab, css, wait }
import ../drawing/pose
import ../helpers { open_question, saved_drill, tag_x, undimmed }
import ../rules/pages { recto, verso }
import ../rules/question { Form }
import ../rules/samples { with_addition, with_both, with_loss, with_replacement }

with test_tabs

test "a miss fans the quire, and then pulls out the sheet" {
  tab = open_question(:join, recto(11))
  tab.click("Leaf 13")
  wait(1s)
  expect tab.count(css(".bundle.fanned")) == 1 and tab.count(css(".fold")) == 4
  wait(2s)
  expect undimmed(tab) == ["11v", "14r"]
  expect tab.texts(css(".tag.lit")) == ["11", "14"] and tab.texts(css(".tag.wrong")) == ["13"]
  tab.click("Unfold again")
  wait(2s)
  expect tab.count(css(".bundle.fanned")) == 1
}

test "a question about a page opens the book there, with the recto on the correct side" {
  tab = open_question(:missing_number, verso(11))
  tab.click("Page 11v")
  wait(1s)
  expect tab.texts(css(".caption")) == ["Verso · scan 22", "Recto · scan 23"]
  expect tab.texts(css(".caption.lit")) == ["Verso · scan 22"]
  expect tab.attribute(css(".caption.lit"), "x") == "400"
}

test "the pages that once faced each other are shown on each side of the added leaf" {
  tab = open_question(:faced_when_new, recto(12), about: with_addition(9))
  tab.click("Page 10v")
  wait(1s)
  expect tab.texts(css(".caption.lit")) == ["Verso · scan 20", "Recto · scan 23"]
}

test "a page that faced a lost leaf isn't shown facing the leaf that was added beside it" {
  tab = open_question(:faced_when_new, verso(10), about: with_replacement(9))
  tab.click("Page 11r")
  wait(3s)

  // The book lies open at 10v and 12r. Between them stand leaf 11, which was added, and the loss.
  expect tab.texts(css(".caption")) == ["Verso · scan 20", "Recto · scan 23"]
}

test "turning a question's quire around changes neither the joins nor the manuscript" {
  tab = open_question(:join, recto(11))
  tab.click("Leaf 14")
  expect tab.texts(css(".column.lit")) == ["14", "11"]
  tab.click("Left to right")
  expect tab.texts(css(".column.lit")) == ["11", "14"] and tab.count(css(".mirrored")) == 1
  expect saved_drill(tab).manuscript.work.direction == :right_to_left
}

test "moving on in the middle of an unfolding leaves the next quire shut" {
  tab = test_tabs.open_tab("/")
  tab.click("Drill")
  tab.press("1")
  wait(500ms)
  tab.click("Left to right")
  tab.click("Continue")
  wait(4s)
  expect tab.count(css(".tag")) == 0 and tab.count(css(".caption")) == 0
  expect tab.count(css(".mirrored")) == 0
}

test "a quire with a loss and an addition is drawn with each in its place" {
  tab = open_question(:loose_sheet, recto(11), about: with_both(9))
  tab.click("Both 14r and 14v")
  wait(3s)
  expect tab.texts(css(".column")) == ["16", "15", "14", "13", "12", "", "11", "", "10", "9"]
  expect tab.texts(css(".column.wrong")) == ["14"] and tab.texts(css(".tag.wrong")) == ["14"]
  expect undimmed(tab) == ["11v", "13r"] and tab.texts(css(".page.added .folio")) == ["12r"]
  expect tab.count(css(".ghost-leaf")) == 1 and tab.count(css(".sheet-2 > .ghost-leaf")) == 1
  expect tab.count(css(".stub.added")) == 1 and tab.count(css(".sheet-4 > .stub.added")) == 1
}

test "in the fan of an irregular quire, partners' tags stand opposite each other" {
  (direction, sign) = each((pages.Direction.right_to_left, 1.0), (:left_to_right, -1.0))
  tab = open_question(:join, recto(11), about: with_both(9), direction: direction)
  tab.click("No leaf")
  wait(1.5s)
  middle = pose.width / 2.0
  for (earlier, later) in [(9, 16), (10, 15), (11, 13)] {
    expect sign * (tag_x(tab, earlier) - middle) > 0.0
    expect (tag_x(tab, earlier) + tag_x(tab, later) - 2.0 * middle).abs() < 0.2
  }
}

test "an opening lights both of its pages, and each has its name in the outer corner" {
  tab = open_question(:facing_scan, recto(12))
  tab.click("Scan 22")
  wait(1s)
  expect tab.texts(css(".caption.lit")) == ["Verso · scan 22", "Recto · scan 23"]
  expect tab.attribute(css(".folio", text: "12r"), "x") == "42"
  expect tab.attribute(css(".folio", text: "11v"), "x") == "168"
}

test "a break in the text opens the book at the loss, and lights no page as missing" {
  tab = open_question(:text_break, verso(10), about: with_loss(9))
  tab.click("None")
  wait(1s)
  expect tab.texts(css(".caption")) == ["Verso · scan 20", "Recto · scan 21"]
  expect tab.count(css(".lit")) == 0
}

test "a correct answer marks no leaf as wrong" {
  (form, choice) = each((Form.join, "Leaf 14"), (:loose_sheet, "Both 14r and 14v"))
  tab = open_question(form, recto(11))
  tab.click(choice)
  wait(1s)
  expect tab.texts(css(".tag.lit")) == ["11", "14"] and tab.count(css(".stage .wrong")) == 0
}

test "a question about facing lights both pages, and one about a missing scan lights just that" {
  form = each(Form.opening, :facing_scan, :strip, :missing_number, :camera)
  tab = open_question(form, recto(12))
  helpers.answer(tab)
  wait(1s)
  faced: List<Text> = if form.skill == :facing { ["Verso · scan 22"] } else { [] }
  expect tab.texts(css(".caption.lit")) == faced + ["Recto · scan 23"]
}

test "the picture turns around with the chart" {
  tab = open_question(:join, recto(11))
  tab.click("Leaf 14")
  wait(1s)
  expect tag_x(tab, 11) > tag_x(tab, 14)
  tab.click("Left to right")
  wait(1s)
  expect tag_x(tab, 11) < tag_x(tab, 14)
}

test "a page's writing starts on the side that its book is read from" {
  (direction, start) = each((pages.Direction.right_to_left, "M178 "), (:left_to_right, "M32 "))
  tab = open_question(:strip, recto(11), direction: direction)
  for page in [".place:last-child", ".strip li:first-child"] {
    for ink in [".ink.red", ".ink:not(.red)"] {
      expect (tab.attribute(css("{page} {ink}"), "d") else "").starts_with(start)
    }
  }
}
