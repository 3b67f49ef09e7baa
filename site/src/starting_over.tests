// Start over leaves the next person just what a new browser shows, on every screen of every tab.
import test_tabs { BrowserTab, css, open_tab, wait }
import ./helpers {
  answer_the_rest, expect_the_first_question, open_drill, open_new_browser, saved_drill, start_over,
}
import ./rules/manuscript { Manuscript }
import ./rules/pages

with test_tabs

test "starting over brings back the first question, unanswered, even after a reload" {
  tab = open_drill()
  expect_the_first_question(tab)
  tab.click("Leaf 9")
  expect tab.count(css(".explanation")) == 1
  start_over(tab)
  expect_the_first_question(tab)
  tab.reload()
  tab.click("Drill")
  expect_the_first_question(tab)
}

test "starting over shuts the first quire at once, and turns it back to its own direction" {
  tab = open_drill()
  tab.click("Leaf 9")
  tab.click("Left to right")
  wait(3s)
  expect tab.count(css(".tag")) == 10 and tab.count(css(".mirrored")) == 1
  start_over(tab)
  expect tab.count(css(".tag")) == 0 and tab.count(css(".mirrored")) == 0
}

test "a secure learner who starts over gets a new browser's six questions, and locked tools" {
  set_time_limit(120s)
  tab = open_drill()
  for _ in 0..2 {
    answer_the_rest(tab)
    tab.click("Open the next manuscript")
  }

  expect tab.has_text(css(".goal"), "on irregular ones")
  start_over(tab)
  trainer = open_new_browser()
  for number in 1..=6 {
    expect tab.is_visible("Question {number} of 6") and tab.screen() == trainer.screen()
    for learner in [tab, trainer] {
      helpers.answer(learner)
      learner.click("Continue")
    }
  }

  expect tab.has_text(css(".goal"), "to unlock lost and added leaves")
  tab.click("Workbench")
  expect tab.is_visible("These tools unlock once you're secure on regular quires in the drill.")
}

test "the second manuscript is invented afresh for each person" {
  tab = open_drill()
  var manuscripts = List<Manuscript>()
  for _ in 0..2 {
    answer_the_rest(tab)
    tab.click("Open the next manuscript")
    manuscripts.push(saved_drill(tab).manuscript)
    start_over(tab)
  }

  expect manuscripts[0] != manuscripts[1]
}

type Step = choose | move_on | finish_manuscript | turn_around | unfold_again | watch

fn click_if_offered(tab: BrowserTab, label: Str) {
  if tab.is_visible(label) { tab.click(label) }
}

fn take_step(tab: BrowserTab, step: Step) {
  match step {
    :choose => tab.press("2")
    :move_on => for label in ["Open the next manuscript", "Continue"] {
      click_if_offered(tab, label)
    }
    :finish_manuscript => answer_the_rest(tab)
    :turn_around => click_if_offered(tab, "Left to right")
    :unfold_again => click_if_offered(tab, "Unfold again")
    :watch => wait(3s)
  }
}

// The words on the screen, and where each leaf of the standing quire is.
fn appearance(tab: BrowserTab) -> (Text, List<Text?>) {
  places = List.filled_by(tab.count(css(".place")), i => css(".place:nth-child({i + 1})"))
  (tab.screen(), places.map(place => tab.attribute(place, "transform")))
}

test "whatever the last person did, starting over leaves no trace of it in any tab" {
  set_time_limit(180s)
  visit = [Step.all[each(0..Step.all.size)], Step.all[each(0..Step.all.size)]]
  (tab, other_tab, trainer) = (open_drill(), open_drill(), open_new_browser())
  for it in [tab, other_tab, trainer] { it.set_frame_rate(4) }
  tab.press("1")
  for step in visit { take_step(tab, step) }
  start_over(tab)
  expect saved_drill(tab) == saved_drill(trainer)
  expect appearance(tab) == appearance(trainer) and appearance(other_tab) == appearance(trainer)

  // What's left over may only show when the quire next unfolds.
  for learner in [tab, trainer] { helpers.answer(learner) }
  wait(1.5s)
  expect appearance(tab) == appearance(trainer) and appearance(other_tab) == appearance(trainer)
}

type Handling = pick_leaf | open_page | pull_apart | turn_around | rebind | cut | add

fn handle(tab: BrowserTab, handling: Handling) {
  match handling {
    :pick_leaf => tab.click("Leaf 5")
    :open_page => tab.click(css(".side:first-child"))
    :pull_apart => tab.click("Pulled apart")
    :turn_around => tab.click("Left to right")
    :rebind => tab.type("Sheets", "6")
    :cut => tab.click("Cut out leaf 2")
    :add => tab.click("Add a leaf after 2")
  }
}

test "whatever was done at the workbench, in any tab, the next person finds it as new" {
  set_time_limit(180s)
  handling = Handling.all[each(0..Handling.all.size)]
  tab = helpers.open_question(:join, pages.recto(11))
  secure_drill = tab.stored(:local, "drill") else panic("open_question saves a drill")
  (other_tab, trainer) = (open_tab("/"), open_new_browser())
  for it in [tab, other_tab, trainer] {
    it.set_frame_rate(4)
    it.click("Workbench")
  }

  for it in [tab, other_tab] { handle(it, handling) }
  tab.click("Drill")
  start_over(tab)
  tab.click("Workbench")
  wait(2s)
  expect appearance(tab) == appearance(trainer) and appearance(other_tab) == appearance(trainer)

  // What's left over may only show once the tools are unlocked again.
  for it in [tab, trainer] { it.store(:local, "drill", secure_drill) }
  wait(2s)
  expect tab.is_enabled("Cut out leaf 2")
  expect appearance(tab) == appearance(trainer) and appearance(other_tab) == appearance(trainer)
}

// All that Desk shows, and what's in its fields.
fn desk_appearance(tab: BrowserTab) -> List<Text?> {
  tab.click("Desk")
  fields = ["Before the pages", "After the pages", "Quires"].map(field => some(tab.value(field)))
  fields + [some(tab.screen()), tab.attribute("Left to right", "aria-pressed")]
}

test "starting over says that it erases Desk's book, and does so only once it's confirmed" {
  tab = helpers.open_book()
  tab.click("Drill")
  tab.click("Start over")
  expect tab.is_visible(
    "This erases the progress that's saved in this browser, and the book on Desk."
  )
  tab.click("Keep it")
  tab.click("Desk")
  expect helpers.totals(tab) == ["4", "36", "77"]
  tab.click("Drill")
  start_over(tab)
  as_new = desk_appearance(open_new_browser())
  expect desk_appearance(tab) == as_new
  tab.reload()
  expect desk_appearance(tab) == as_new
  for key in tab.stored_keys(:local) {
    expect not (tab.stored(:local, key) else "").contains("10x2")
  }
}

test "whatever was left on Desk, in any tab, the next person finds it as new" {
  set_time_limit(120s)
  (has_answered, has_book) = each((true, true), (true, false), (false, true))
  (tab, other_tab) = (open_drill(), open_drill())
  if has_answered { tab.press("1") }
  for it in [tab, other_tab] { it.click("Desk") }
  if has_book { helpers.enter_book(tab, "10x3", before: 3) }
  for it in [tab, other_tab] {
    it.click("Left to right")
    helpers.enter_book(it, "7", after: 2)
  }

  tab.click("Drill")
  start_over(tab)
  expect not tab.is_visible("Start over")
  as_new = desk_appearance(open_new_browser())
  expect desk_appearance(tab) == as_new and desk_appearance(other_tab) == as_new
}

test "the next person's book doesn't get the last one's page or file names" {
  set_time_limit(120s)
  tab = helpers.open_book()
  tab.type("Page or scan", "3v")
  tab.type("File names", "0001.tif")
  tab.click("Drill")
  start_over(tab)
  tab.click("Desk")
  helpers.enter_book(tab, "8")
  expect tab.value("Page or scan") == "" and tab.value("File names") == ""
}
