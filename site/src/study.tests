import test_tabs { BrowserTab, css, open_tab, wait }
import ./helpers { answer_the_rest, open_drill, saved_drill }
import ./rules/manuscript { Manuscript }
import ./rules/pages

with test_tabs

fn open_new_browser() -> BrowserTab {
  tab = open_tab("/", browser: "trainer")
  tab.click("Drill")
  tab
}

fn expect_the_first_question(tab: BrowserTab) {
  expect tab.texts(css(".stage header span"))
    == ["MS 448 · Arabic, read from right to left", "Leaves 1 to 10"]
  expect tab.texts(css("h2")) == ["Which leaf shares a sheet with leaf 3?"]
  expect tab.texts(css(".choice .words")) == ["Leaf 9", "Page 3v", "Leaf 8", "Page 2v"]
  expect tab.is_enabled("Leaf 8") and tab.count(css(".explanation")) == 0
}

test "starting over brings back the first question, unanswered, even after a reload" {
  tab = open_drill()
  expect_the_first_question(tab)
  tab.click("Leaf 9")
  expect tab.count(css(".explanation")) == 1
  helpers.start_over(tab)
  expect_the_first_question(tab)
  tab.reload()
  tab.click("Drill")
  expect_the_first_question(tab)
}

test "starting over shuts the first quire at once, and turns it back to its own direction" {
  tab = open_drill()
  tab.click("Leaf 9")
  tab.click("Left to right")
  wait(3s)
  expect tab.count(css(".tag")) == 10 and tab.count(css(".mirrored")) == 1
  helpers.start_over(tab)
  expect tab.count(css(".tag")) == 0 and tab.count(css(".mirrored")) == 0
}

test "a secure learner who starts over gets a new browser's six questions, and locked tools" {
  set_time_limit(120s)
  tab = open_drill()
  for _ in 0..2 {
    answer_the_rest(tab)
    tab.click("Open the next manuscript")
  }

  expect tab.has_text(css(".goal"), "on irregular ones")
  helpers.start_over(tab)
  trainer = open_new_browser()
  for number in 1..=6 {
    expect tab.is_visible("Question {number} of 6") and tab.screen() == trainer.screen()
    for learner in [tab, trainer] {
      helpers.answer(learner)
      learner.click("Continue")
    }
  }

  expect tab.has_text(css(".goal"), "to unlock lost and added leaves")
  tab.click("Workbench")
  expect tab.is_visible("These tools unlock once you're secure on regular quires in the drill.")
}

test "the second manuscript is invented afresh for each person" {
  tab = open_drill()
  var manuscripts = List<Manuscript>()
  for _ in 0..2 {
    answer_the_rest(tab)
    tab.click("Open the next manuscript")
    manuscripts.push(saved_drill(tab).manuscript)
    helpers.start_over(tab)
  }

  expect manuscripts[0] != manuscripts[1]
}

// What the page saved before its wrong choices were redesigned, after two right answers and a miss.
fn earlier_save(miss: Str = `{"page":{"leaf":3,"side":"verso"}}`) -> Text {
  quire = `{"first_leaf":1,"sheets":["intact","intact","intact","intact","intact"]}`
  questions = [
    ("join", 3, "recto", 26505),
    ("opening", 5, "recto", 41648),
    ("strip", 4, "recto", 40637),
    ("join_by_scan", 2, "verso", 35341),
    ("facing_scan", 10, "recto", 45953),
    ("missing_number", 7, "recto", 51131),
  ].map(((form, leaf, side, seed)) => {
    """
      \{"form":"{form}","quire":{quire},"direction":"right_to_left",
      "page":\{"leaf":{leaf},"side":"{side}"},"seed":{seed}}
      """
  })

  """
    \{"books_finished":0,"book":\{"work":"nilometer","shelf_number":448,"quires":[{quire}]},
    "focus":\{"on_pages":false,"on_side":false},"questions":[{questions.join(",")}],
    "answers":[\{"leaf":8},
    \{"opening":\{"left":\{"leaf":5,"side":"recto"},"right":\{"leaf":4,"side":"verso"}}},{miss}],
    "position":2,"regular":\{"joins":1,"facing":1,"gaps":0},
    "irregular":\{"joins":0,"facing":0,"gaps":0},"right_count":2,"miss_count":1}
    """
}

test "an earlier version's save opens at its miss, though that choice may no longer be offered" {
  (saved, choice) = each(
    (earlier_save(), "Page 3v"),
    (earlier_save(miss: `{"page":{"leaf":9,"side":"verso"}}`), "Page 9v"),
  )
  tab = helpers.open_saved(saved)
  expect tab.is_visible("Question 3 of 6") and tab.is_visible("2 of 3 correct so far")
  expect tab.texts(css(".choice.wrong")) == [choice] and tab.count(css(".choice")) == 4
  expect tab.texts(css(".choice.right")) == ["Page 4r"]
  expect tab.texts(css(".explanation > *")) == [
    "Not quite",
    "Two unnumbered versos come in a row, so the recto between them is missing: 4r.",
  ]
  tab.click("Continue")
  expect tab.texts(css("h2")) == ["Which leaf shares a sheet with the leaf in scan 4?"]
  answer_the_rest(tab)
  expect tab.texts(css("h2")) == ["5 of 6 correct"]
}

test "a save of an irregular quire, from before a sheet could lose both leaves, still opens" {
  quire = `{"first_leaf":1,"sheets":["intact",{"lost":"first"},"intact",{"added":"second"}]}`
  tab = helpers.open_saved("""
    \{"regular":\{"joins":3,"facing":3,"gaps":3},"right_count":9,"books_finished":2,
    "book":\{"work":"herbal","shelf_number":204,"quires":[{quire}]},
    "questions":[\{"form":"faced_when_new","quire":{quire},"direction":"right_to_left",
    "page":\{"leaf":1,"side":"verso"},"seed":7}]}
    """)
  tab.click("A leaf that's now lost")
  expect tab.is_visible("10 of 10 correct so far")
}

const notice = "Your saved progress couldn't be read, so a new drill has begun."

test "a save that was cut short is owned up to until the first answer, and is kept aside" {
  damaged = earlier_save().first_bytes(200)
  tab = helpers.open_saved(damaged)
  expect tab.is_visible(notice)
  tab.click("Skip to the drill")
  expect_the_first_question(tab)
  expect tab.is_visible(notice)
  tab.click("Leaf 8")
  expect not tab.is_visible(notice) and tab.stored(:local, "drill.unread") == damaged
  tab.reload()
  expect not tab.is_visible(notice) and tab.is_visible("1 of 1 correct so far")
  helpers.start_over(tab)
  expect not tab.is_visible(notice) and not open_new_browser().is_visible(notice)
}

test "however a save is damaged, every screen of every tab says so until there's an answer" {
  set_time_limit(120s)
  saved = earlier_save()
  damaged = each(
    "",
    "null",
    "\{}",
    saved.first_bytes(1),
    saved.first_bytes(saved.size - 1),
    saved.replace("strip", "a_later_form"),
    saved.replace(`"leaf":3`, `"leaf":30`),
    saved.replace(`"right_count":2`, `"right_count":0`),
  )

  (early, late) = (helpers.open_saved(damaged), open_tab("/"))
  expect late.is_visible(notice)
  late.reload()
  for tab in [early, late] {
    for section in ["Workbench", "Guide", "Drill"] {
      tab.click(section)
      expect tab.is_visible(notice)
    }
  }

  late.press("1")
  expect not early.is_visible(notice) and not late.is_visible(notice)
  expect late.stored(:local, "drill.unread") == damaged
}

test "a tab that was open when the save was damaged has lost nothing, and saves it again" {
  early = helpers.open_saved(earlier_save())
  early.store(:local, "drill", "\{")
  late = open_tab("/")
  expect late.is_visible(notice) and not early.is_visible(notice)
  early.click("Continue")
  expect saved_drill(late).answered() == 3 and not late.is_visible(notice)
}

test "the notice goes with the first answer, even if that can't be saved" {
  tab = helpers.open_saved("\{")
  tab.set_storage_full(true)
  tab.click("Drill")
  expect tab.is_visible(notice)
  tab.click("Leaf 8")
  expect tab.is_visible("1 of 1 correct so far") and not tab.is_visible(notice)
}

test "going through the guide again keeps the drill where it was" {
  tab = open_drill()
  for _ in 0..2 {
    helpers.answer(tab)
    tab.click("Continue")
  }

  tab.click("Guide")
  for _ in 0..4 { tab.click("Next") }
  tab.click("Start the drill")
  expect tab.is_visible("Question 3 of 6") and tab.is_visible("2 of 2 correct so far")
}

test "no control changes the saved drill, but for those that answer, move on or confirm" {
  set_time_limit(120s)
  tab = helpers.open_saved(earlier_save())
  tab.set_frame_rate(4)
  saved = saved_drill(tab)
  tour = each(
    "Unfold again, Left to right, Start over, Keep it, العربية, English",
    "Guide, Next, Back, Skip to the drill",
    "Guide, Next, Next, Next, Next, Left to right, Start the drill",
    "Workbench, Leaf 5, Pulled apart, Open, Left to right, Drill",
  )
  for label in tour.split_text(", ") {
    tab.click(label)
    expect saved_drill(tab) == saved
  }

  tab.reload()
  expect saved_drill(tab) == saved and tab.is_visible("2 of 3 correct so far")
}

type Step = choose | move_on | finish_manuscript | turn_around | unfold_again | watch

fn click_if_offered(tab: BrowserTab, label: Str) {
  if tab.is_visible(label) { tab.click(label) }
}

fn take_step(tab: BrowserTab, step: Step) {
  match step {
    :choose => tab.press("2")
    :move_on => for label in ["Open the next manuscript", "Continue"] {
      click_if_offered(tab, label)
    }
    :finish_manuscript => answer_the_rest(tab)
    :turn_around => click_if_offered(tab, "Left to right")
    :unfold_again => click_if_offered(tab, "Unfold again")
    :watch => wait(3s)
  }
}

// The words on the screen, and where each leaf of the standing quire is.
fn appearance(tab: BrowserTab) -> (Text, List<Text?>) {
  places = List.filled_by(tab.count(css(".place")), i => css(".place:nth-child({i + 1})"))
  (tab.screen(), places.map(place => tab.attribute(place, "transform")))
}

test "whatever the last person did, starting over leaves no trace of it in any tab" {
  set_time_limit(180s)
  visit = [Step.all[each(0..Step.all.size)], Step.all[each(0..Step.all.size)]]
  (tab, other_tab, trainer) = (open_drill(), open_drill(), open_new_browser())
  for it in [tab, other_tab, trainer] { it.set_frame_rate(4) }
  tab.press("1")
  for step in visit { take_step(tab, step) }
  helpers.start_over(tab)
  expect saved_drill(tab) == saved_drill(trainer)
  expect appearance(tab) == appearance(trainer) and appearance(other_tab) == appearance(trainer)

  // What's left over may only show when the quire next unfolds.
  for learner in [tab, trainer] { helpers.answer(learner) }
  wait(1.5s)
  expect appearance(tab) == appearance(trainer) and appearance(other_tab) == appearance(trainer)
}

type Handling = pick_leaf | open_page | pull_apart | turn_around | rebind | cut | add

fn handle(tab: BrowserTab, handling: Handling) {
  match handling {
    :pick_leaf => tab.click("Leaf 5")
    :open_page => tab.click(css(".side:first-child"))
    :pull_apart => tab.click("Pulled apart")
    :turn_around => tab.click("Left to right")
    :rebind => tab.type("Sheets", "6")
    :cut => tab.click("Cut out leaf 2")
    :add => tab.click("Add a leaf after 2")
  }
}

test "whatever was done at the workbench, in any tab, the next person finds it as new" {
  set_time_limit(180s)
  handling = Handling.all[each(0..Handling.all.size)]
  tab = helpers.open_question(:join, pages.recto(11))
  secure_drill = tab.stored(:local, "drill") else panic("open_question saves a drill")
  (other_tab, trainer) = (open_tab("/"), open_new_browser())
  for it in [tab, other_tab, trainer] {
    it.set_frame_rate(4)
    it.click("Workbench")
  }

  for it in [tab, other_tab] { handle(it, handling) }
  tab.click("Drill")
  helpers.start_over(tab)
  tab.click("Workbench")
  wait(2s)
  expect appearance(tab) == appearance(trainer) and appearance(other_tab) == appearance(trainer)

  // What's left over may only show once the tools are unlocked again.
  for it in [tab, trainer] { it.store(:local, "drill", secure_drill) }
  wait(2s)
  expect tab.is_enabled("Cut out leaf 2")
  expect appearance(tab) == appearance(trainer) and appearance(other_tab) == appearance(trainer)
}

// All that Desk shows, and what's in its fields.
fn desk_appearance(tab: BrowserTab) -> List<Text?> {
  tab.click("Desk")
  fields = ["Before the pages", "After the pages", "Quires"].map(field => some(tab.value(field)))
  fields + [some(tab.screen()), tab.attribute("Left to right", "aria-pressed")]
}

test "starting over says that it erases Desk's book, and does so only once it's confirmed" {
  tab = helpers.open_book()
  tab.click("Drill")
  tab.click("Start over")
  expect tab.is_visible(
    "This erases the progress that's saved in this browser, and the book on Desk."
  )
  tab.click("Keep it")
  tab.click("Desk")
  expect helpers.totals(tab) == ["4", "36", "77"]
  tab.click("Drill")
  helpers.start_over(tab)
  as_new = desk_appearance(open_new_browser())
  expect desk_appearance(tab) == as_new
  tab.reload()
  expect desk_appearance(tab) == as_new
  for key in tab.stored_keys(:local) {
    expect not (tab.stored(:local, key) else "").contains("10x2")
  }
}

test "whatever was left on Desk, in any tab, the next person finds it as new" {
  set_time_limit(120s)
  (has_answered, has_book) = each((true, true), (true, false), (false, true))
  (tab, other_tab) = (open_drill(), open_drill())
  if has_answered { tab.press("1") }
  for it in [tab, other_tab] { it.click("Desk") }
  if has_book { helpers.enter_book(tab, "10x3", before: 3) }
  for it in [tab, other_tab] {
    it.click("Left to right")
    helpers.enter_book(it, "7", after: 2)
  }

  tab.click("Drill")
  helpers.start_over(tab)
  expect not tab.is_visible("Start over")
  as_new = desk_appearance(open_new_browser())
  expect desk_appearance(tab) == as_new and desk_appearance(other_tab) == as_new
}

test "the next person's book doesn't get the last one's page or file names" {
  set_time_limit(120s)
  tab = helpers.open_book()
  tab.type("Page or scan", "3v")
  tab.type("File names", "0001.tif")
  tab.click("Drill")
  helpers.start_over(tab)
  tab.click("Desk")
  helpers.enter_book(tab, "8")
  expect tab.value("Page or scan") == "" and tab.value("File names") == ""
}
