import test_tabs { BrowserTab, css, open_tab, wait }
import ./helpers { answer, is_in_sight, left_edge, saved_drill }
import ./rules/pages
import ./rules/samples { with_both, with_loss }

with test_tabs

fn fits(tab: BrowserTab) -> Bool { not tab.overflows_horizontally(css("html")) }

test "README.md's example runs as it's shown, in a new browser" {
  set_time_limit(120s)
  tab = helpers.open_drill()
  helpers.expect_the_first_question(tab)
  tab.press("3")
  expect tab.texts(css(".explanation h3")) == ["Correct"]
  expect tab.has_text(css(".explanation"), "Leaves 3 and 8 are the two halves of one sheet")
  tab.click("Desk")
  tab.type("Quires", "2")
  tab.click("Show the book")
  expect tab.texts(css(".shots .shot")).size == 4
  tab.paste("File names", [1, 2, 4].map(scan => "MS7_000{scan}.tif").join("\n"))
  expect tab.texts(css(".report :is(p, h3, li)"))
    == ["Missing scans: 1", "Scan 3: page 2r, on the left"]
}

test "every screen fits a small phone" {
  set_time_limit(120s)
  tab = open_tab("/")
  tab.resize(340, 700)
  expect fits(tab)
  tab.click("Workbench")
  tab.type("Sheets", "6")
  expect fits(tab)
  tab.click("Drill")
  for _ in 0..6 {
    answer(tab)
    expect fits(tab)
    tab.click("Continue")
  }

  expect fits(tab)
}

test "a double click doesn't answer the question that appears under the pointer" {
  set_time_limit(120s)
  tab = helpers.open_drill()
  tab.resize(1280, 760)
  helpers.answer_the_rest(tab)
  tab.point_at("Open the next manuscript", 60.0, 20.0)
  tab.double_click("Open the next manuscript")
  expect tab.is_visible("Question 1 of 6") and saved_drill(tab).answers.is_empty()
}

test "nothing that's pressed at random breaks the page" {
  set_time_limit(120s)
  tab = helpers.open_question(:join, pages.recto(11), about: with_loss(9))
  tab.set_frame_rate(4)
  tab.run_random_steps(120)
}

test "in Arabic, the drill carries on, and the book's left and right stay where they were" {
  tab = helpers.open_question(:opening, pages.verso(11))
  tab.click("العربية")
  expect tab.texts(css("h2")) == ["ماذا يقابل الصفحة 11ظ، وفي أي جهة؟"]
  tab.click("12و على اليسار، 11ظ على اليمين")
  expect left_edge(tab, css(".right bdi", text: "12و"))
    < left_edge(tab, css(".right bdi", text: "11ظ"))
  expect left_edge(tab, css(".column", text: "16")) < left_edge(tab, css(".column", text: "9"))
  tab.click("English")
  expect tab.texts(css(".explanation h3")) == ["Correct"]
}

// test/language.mjs tries the rest, since only a plain host shows whether a choice was kept.
test "the language can be changed even when the choice can't be saved" {
  tab = open_tab("/")
  tab.set_storage_full(true)
  tab.click("العربية")
  expect tab.texts(css("h1")) == ["أي ورقة تتصل بأي ورقة"]
  tab.click("English")
  expect tab.texts(css("h1")) == ["Which Leaf Joins Which"]
}

// The page is mirrored in Arabic, and a Coptic book mustn't be mirrored with it.
test "in Arabic, a Coptic book still starts on the left, in its choices, picture and chart" {
  set_time_limit(120s)
  tab = helpers.in_arabic(
    helpers.open_question(:opening, pages.verso(11), direction: :left_to_right)
  )
  tab.click("11ظ على اليسار، 12و على اليمين")
  wait(1s)
  for (left, right) in [
    (css(".right bdi", text: "11ظ"), css(".right bdi", text: "12و")),
    (css(".folio", text: "11ظ"), css(".folio", text: "12و")),
    (css(".caption", text: "ظهر · الصورة 22"), css(".caption", text: "وجه · الصورة 23")),
    (css(".column", text: "9"), css(".column", text: "16")),
  ] {
    expect left_edge(tab, left) < left_edge(tab, right)
  }
}

test "a run of scans is laid out in the order that the page's language is read" {
  set_time_limit(120s)
  tab = helpers.open_question(:strip, pages.recto(11))
  tab.click("Page 11r")
  expect left_edge(tab, css(".name", text: "10r")) < left_edge(tab, css(".name", text: "12v"))
  tab.click("العربية")
  expect left_edge(tab, css(".name", text: "10و")) > left_edge(tab, css(".name", text: "12ظ"))
}

test "on a short phone, a miss unfolds the quire where it can be seen" {
  set_time_limit(120s)
  tab = helpers.open_drill()
  tab.resize(390, 664)
  tab.click("Leaf 9")
  wait(1s)
  expect is_in_sight(tab, css(".bundle"), 664) and tab.is_focused("Continue")
}

// Phones upright and on their side, a tablet and two laptops. The Bool says whether there's room
// for the quire and its explanation at once.
const windows: List<(Int, Int, Bool)> = [
  (340, 550, false),
  (390, 703, false),
  (844, 340, false),
  (390, 704, true),
  (768, 1024, true),
  (1280, 480, true),
  (1366, 650, true),
]

test "in any window and either language, the notice of an unreadable save is in sight at once" {
  set_time_limit(180s)
  (width, height, _) = windows[each(0..windows.size)]
  tab = helpers.open_saved(`{"book":`)
  tab.resize(width, height)
  tab.reload()
  expect is_in_sight(tab, css(".unread"), height) and fits(tab)
  tab.click("العربية")
  expect tab.texts(css(".unread")) == ["تعذّرت قراءة تقدمك المحفوظ، فبدأ تدريب جديد."]
  expect is_in_sight(tab, css(".unread"), height) and fits(tab)
}

test "in any window, a miss shows the unfolding, and a correct answer shows the way on" {
  set_time_limit(180s)
  (width, height, has_room) = windows[each(0..windows.size)]
  for (choice, is_miss) in [("Page 13r", true), ("Both 13r and 13v", false)] {
    tab = helpers.open_question(:loose_sheet, pages.verso(11), about: with_both(9))
    tab.resize(width, height)
    tab.set_frame_rate(4)
    tab.click(choice)
    wait(1s)
    if is_miss or has_room { expect is_in_sight(tab, css(".bundle"), height) }
    if not is_miss or has_room {
      expect is_in_sight(tab, css(".explanation"), height) and is_in_sight(tab, "Continue", height)
    }

    tab.close()
  }
}

test "a full Desk fits a small phone, in either language" {
  set_time_limit(120s)
  tab = helpers.open_desk()
  tab.resize(340, 700)
  tab.set_frame_rate(4)
  if each(false, true) {
    for label in ["العربية", "المكتب"] { tab.click(label) }
  }

  helpers.enter_book(tab, "10x98,4-1,16", before: 20, after: 20)
  tab.type(css("#finder input"), "983v")
  tab.paste(
    css(".check textarea"),
    ["a", "1", "1", "1.xml"].map(it => "_".repeat(200) + it).join("\n"),
  )
  helpers.enter_book(tab, "8".repeat(60))
  wait(1s)
  expect tab.count(css(".refusal, .report h3")) == 5
  expect fits(tab) and not tab.overflows_horizontally(css(".shots"))
}

test "in Arabic, Desk has no English but what's to be typed" {
  set_time_limit(120s)
  tab = helpers.in_arabic(helpers.open_book())
  tab.click("المكتب")
  var shown = tab.texts(css("main")).join(" ")
  for sample in tab.texts(css("code")) { shown = shown.replace_first(sample, "") }
  expect shown.size > 1000 and not shown.bytes.any(c => c is 'a'..='z' | 'A'..='Z')
}

test "nothing that's pressed at random breaks Desk" {
  set_time_limit(120s)
  tab = helpers.open_book()
  tab.set_frame_rate(4)
  tab.paste("File names", "1.tif\n1.jp2\nThumbs.db")
  tab.run_random_steps(60)
}
