// The saved drill: what changes it, and how an old or a damaged one opens.
import test_tabs { css, open_tab }
import ./helpers {
  answer_the_rest, expect_the_first_question, open_drill, open_new_browser, saved_drill,
}

with test_tabs

// What the page saved before its wrong choices were redesigned, after two right answers and a miss.
fn earlier_save(miss: Str = `{"page":{"leaf":3,"side":"verso"}}`) -> Text {
  quire = `{"first_leaf":1,"sheets":["intact","intact","intact","intact","intact"]}`
  questions = [
    ("join", 3, "recto", 26505),
    ("opening", 5, "recto", 41648),
    ("strip", 4, "recto", 40637),
    ("join_by_scan", 2, "verso", 35341),
    ("facing_scan", 10, "recto", 45953),
    ("missing_number", 7, "recto", 51131),
  ].map(((form, leaf, side, seed)) => {
    """
      \{"form":"{form}","quire":{quire},"direction":"right_to_left",
      "page":\{"leaf":{leaf},"side":"{side}"},"seed":{seed}}
      """
  })

  """
    \{"books_finished":0,"book":\{"work":"nilometer","shelf_number":448,"quires":[{quire}]},
    "focus":\{"on_pages":false,"on_side":false},"questions":[{questions.join(",")}],
    "answers":[\{"leaf":8},
    \{"opening":\{"left":\{"leaf":5,"side":"recto"},"right":\{"leaf":4,"side":"verso"}}},{miss}],
    "position":2,"regular":\{"joins":1,"facing":1,"gaps":0},
    "irregular":\{"joins":0,"facing":0,"gaps":0},"right_count":2,"miss_count":1}
    """
}

test "an earlier version's save opens at its miss, though that choice may no longer be offered" {
  (saved, choice) = each(
    (earlier_save(), "Page 3v"),
    (earlier_save(miss: `{"page":{"leaf":9,"side":"verso"}}`), "Page 9v"),
  )
  tab = helpers.open_saved(saved)
  expect tab.is_visible("Question 3 of 6") and tab.is_visible("2 of 3 correct so far")
  expect tab.texts(css(".choice.wrong")) == [choice] and tab.count(css(".choice")) == 4
  expect tab.texts(css(".choice.right")) == ["Page 4r"]
  expect tab.texts(css(".explanation > *")) == [
    "Not quite",
    "Two unnumbered versos come in a row, so the recto between them is missing: 4r.",
  ]
  tab.click("Continue")
  expect tab.texts(css("h2")) == ["Which leaf shares a sheet with the leaf in scan 4?"]
  answer_the_rest(tab)
  expect tab.texts(css("h2")) == ["5 of 6 correct"]
}

test "a save of an irregular quire, from before a sheet could lose both leaves, still opens" {
  quire = `{"first_leaf":1,"sheets":["intact",{"lost":"first"},"intact",{"added":"second"}]}`
  tab = helpers.open_saved("""
    \{"regular":\{"joins":3,"facing":3,"gaps":3},"right_count":9,"books_finished":2,
    "book":\{"work":"herbal","shelf_number":204,"quires":[{quire}]},
    "questions":[\{"form":"faced_when_new","quire":{quire},"direction":"right_to_left",
    "page":\{"leaf":1,"side":"verso"},"seed":7}]}
    """)
  tab.click("A leaf that's now lost")
  expect tab.is_visible("10 of 10 correct so far")
}

const notice = "Your saved progress couldn't be read, so a new drill has begun."

test "a save that was cut short is owned up to until the first answer, and is kept aside" {
  damaged: Text = each(earlier_save().first_bytes(200), `{"book":`)
  tab = helpers.open_saved(damaged)
  expect tab.is_visible(notice)
  tab.click("Skip to the drill")
  expect_the_first_question(tab)
  expect tab.is_visible(notice)
  tab.click("Leaf 8")
  expect not tab.is_visible(notice) and tab.stored(:local, "drill.unread") == damaged
  tab.reload()
  expect not tab.is_visible(notice) and tab.is_visible("1 of 1 correct so far")
  helpers.start_over(tab)
  expect not tab.is_visible(notice) and not open_new_browser().is_visible(notice)
}

test "however a save is damaged, every screen of every tab says so until there's an answer" {
  set_time_limit(120s)
  saved = earlier_save()
  damaged = each(
    "",
    "null",
    "\{}",
    saved.first_bytes(1),
    saved.first_bytes(saved.size - 1),
    saved.replace("strip", "a_later_form"),
    saved.replace(`"leaf":3`, `"leaf":30`),
    saved.replace(`"right_count":2`, `"right_count":0`),
  )

  (early, late) = (helpers.open_saved(damaged), open_tab("/"))
  expect late.is_visible(notice)
  late.reload()
  for tab in [early, late] {
    for section in ["Workbench", "Guide", "Drill"] {
      tab.click(section)
      expect tab.is_visible(notice)
    }
  }

  late.press("1")
  expect not early.is_visible(notice) and not late.is_visible(notice)
  expect late.stored(:local, "drill.unread") == damaged
}

test "a tab that was open when the save was damaged has lost nothing, and saves it again" {
  early = helpers.open_saved(earlier_save())
  early.store(:local, "drill", "\{")
  late = open_tab("/")
  expect late.is_visible(notice) and not early.is_visible(notice)
  early.click("Continue")
  expect saved_drill(late).answered() == 3 and not late.is_visible(notice)
}

test "the notice of a damaged save goes with the first answer, even if that can't be saved" {
  tab = helpers.open_saved("\{")
  tab.set_storage_full(true)
  tab.click("Drill")
  expect tab.is_visible(notice)
  tab.click("Leaf 8")
  expect tab.is_visible("1 of 1 correct so far") and not tab.is_visible(notice)
}

test "going through the guide again keeps the drill where it was" {
  tab = open_drill()
  for _ in 0..2 {
    helpers.answer(tab)
    tab.click("Continue")
  }

  tab.click("Guide")
  for _ in 0..4 { tab.click("Next") }
  tab.click("Start the drill")
  expect tab.is_visible("Question 3 of 6") and tab.is_visible("2 of 2 correct so far")
}

test "no control changes the saved drill, but for those that answer, move on or confirm" {
  set_time_limit(120s)
  tab = helpers.open_saved(earlier_save())
  tab.set_frame_rate(4)
  saved = saved_drill(tab)
  tour = each(
    "Unfold again, Left to right, Start over, Keep it, العربية, English",
    "Guide, Next, Back, Skip to the drill",
    "Guide, Next, Next, Next, Next, Left to right, Start the drill",
    "Workbench, Leaf 5, Pulled apart, Open, Left to right, Drill",
  )
  for label in tour.split_text(", ") {
    tab.click(label)
    expect saved_drill(tab) == saved
  }

  tab.reload()
  expect saved_drill(tab) == saved and tab.is_visible("2 of 3 correct so far")
}
