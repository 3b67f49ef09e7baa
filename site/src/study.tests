import test_tabs { BrowserTab, css, open_tab }
import ./helpers { answer_the_rest, open_drill }

with test_tabs

fn press_start_over(tab: BrowserTab) {
  tab.click("Start over")
  tab.click("Erase it")
}

fn open_new_browser() -> BrowserTab {
  tab = open_tab("/", browser: "trainer")
  tab.click("Drill")
  tab
}

fn expect_the_first_question(tab: BrowserTab) {
  expect tab.texts(css(".stage header span"))
    == ["MS 448 · Arabic, read from right to left", "Leaves 1 to 10"]
  expect tab.texts(css("h2")) == ["Which leaf shares a sheet with leaf 3?"]
  expect tab.texts(css(".choice .words")) == ["Page 3v", "Leaf 7", "Leaf 8", "Leaf 9"]
  expect tab.is_enabled("Leaf 8") and tab.count(css(".explanation")) == 0
}

test "starting over brings back the first question, unanswered, even after a reload" {
  tab = open_drill()
  expect_the_first_question(tab)
  tab.click("Leaf 7")
  expect tab.count(css(".explanation")) == 1
  press_start_over(tab)
  expect_the_first_question(tab)
  tab.reload()
  tab.click("Drill")
  expect_the_first_question(tab)
}

test "a secure learner who starts over gets a new browser's six questions, and locked tools" {
  set_time_limit(120s)
  tab = open_drill()
  for _ in 0..2 {
    answer_the_rest(tab)
    tab.click("Open the next manuscript")
  }

  expect tab.has_text(css(".goal"), "on irregular ones")
  press_start_over(tab)
  trainer = open_new_browser()
  for number in 1..=6 {
    expect tab.is_visible("Question {number} of 6") and tab.screen() == trainer.screen()
    for learner in [tab, trainer] {
      helpers.answer(learner)
      learner.click("Continue")
    }
  }

  expect tab.has_text(css(".goal"), "to unlock lost and added leaves")
  tab.click("Workbench")
  expect tab.is_visible("These tools unlock once you're secure on regular quires in the drill.")
}
