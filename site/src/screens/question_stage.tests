import test_tabs { BrowserTab, css, wait }
import ../helpers { open_question, patched, saved_drill }
import ../rules/pages { recto, verso }

with test_tabs

// The pages that are left bright when the sheets are pulled apart.
fn undimmed(tab: BrowserTab) -> List<Text> { tab.texts(css(".place:not(:has(.dim)) .folio")) }

test "a miss fans the quire, and then pulls out the sheet" {
  tab = open_question(:join, recto(11))
  tab.click("Leaf 13")
  wait(1s)
  expect tab.count(css(".bundle.fanned")) == 1 and tab.count(css(".fold")) == 4
  wait(2s)
  expect undimmed(tab) == ["11v", "14r"]
  expect tab.texts(css(".tag.lit")) == ["11", "14"] and tab.texts(css(".tag.wrong")) == ["13"]
  tab.click("Unfold again")
  wait(2s)
  expect tab.count(css(".bundle.fanned")) == 1
}

test "a question about a page opens the book there, with the recto on the correct side" {
  tab = open_question(:missing_number, verso(11))
  tab.click("Page 11v")
  wait(1s)
  expect tab.texts(css(".caption")) == ["Verso · scan 22", "Recto · scan 23"]
  expect tab.texts(css(".caption.lit")) == ["Verso · scan 22"]
  expect tab.attribute(css(".caption.lit"), "x") == "400"
}

test "the pages that once faced each other are shown on each side of the added leaf" {
  tab = open_question(:faced_when_new, recto(12), about: patched)
  tab.click("Page 10v")
  wait(1s)
  expect tab.texts(css(".caption.lit")) == ["Verso · scan 20", "Recto · scan 23"]
}

test "looking at it from the other direction changes neither the joins nor the manuscript" {
  tab = open_question(:join, recto(11))
  tab.click("Leaf 14")
  expect tab.texts(css(".column.lit")) == ["14", "11"]
  tab.click("Left to right")
  expect tab.texts(css(".column.lit")) == ["11", "14"] and tab.count(css(".mirrored")) == 1
  expect saved_drill(tab).book.work.direction == :right_to_left
}

test "moving on in the middle of an unfolding leaves the next quire shut" {
  tab = test_tabs.open_tab("/")
  tab.click("Drill")
  tab.press("1")
  wait(500ms)
  tab.click("Left to right")
  tab.click("Continue")
  wait(4s)
  expect tab.count(css(".tag")) == 0 and tab.count(css(".caption")) == 0
  expect tab.count(css(".mirrored")) == 0
}
