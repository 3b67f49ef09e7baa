// Each screen tells the chart and the picture which way its book is read, and no claim covers that.
import test_tabs { BrowserTab, css, open_tab, wait }
import ../helpers { open_question, tag_x }
import ../rules/pages
import ../rules/samples { with_loss }

with test_tabs

type Screen = question | answer | summary | guide | workbench

// Opens the screen on a book that's read this way, and gives each quire's first and last leaves.
fn open_screen(screen: Screen, direction: Direction) -> (BrowserTab, List<(Int, Int)>) {
  tab = open_question(:join, pages.recto(11), about: with_loss(9), direction: direction)
  switch = if direction == :left_to_right { "Left to right" } else { "Right to left" }
  match screen {
    :question => (tab, [(9, 15)])
    :answer => {
      helpers.answer(tab)
      (tab, [(9, 15)])
    }
    :summary => {
      helpers.answer_the_rest(tab)
      (tab, [(1, 8), (9, 15)])
    }
    :guide => {
      for label in ["Guide", "Next", "Next", "Next", "Next", switch] { tab.click(label) }
      (tab, [(1, 8)])
    }
    :workbench => {
      for label in ["Workbench", switch] { tab.click(label) }
      (tab, [(1, 8)])
    }
  }
}

test "on every screen, each chart and each picture starts on the side that its book is read from" {
  set_time_limit(120s)
  screen = Screen.all[each(0..Screen.all.size)]
  direction = each(Direction.left_to_right, :right_to_left)
  (tab, quires) = open_screen(screen, direction)
  tab.set_frame_rate(4)
  wait(2s)
  columns = tab.texts(css(".column"))
  expect tab.count(css(".chart")) == quires.size
  for (first, last) in quires {
    (left, right) = if direction == :left_to_right { (first, last) } else { (last, first) }
    expect columns.find("{left}") is some(a) and columns.find("{right}") is some(b) and a < b

    // Until there's an answer, the quire is shut and has no tags.
    if screen != :question { expect tag_x(tab, left) < tag_x(tab, right) }
  }
}
