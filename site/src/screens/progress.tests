import test_tabs { BrowserTab, css }
import ../helpers { answer, open_drill, open_question }
import ../rules/pages { recto }
import ../rules/samples { with_loss }

with test_tabs

fn earned(tab: BrowserTab) -> List<Int> {
  ["1", "2", "3"].map(n => tab.count(css(".progress dl > div:nth-child({n}) .earned")))
}

test "a right answer lengthens its own run, and a miss ends only that one" {
  tab = open_drill()
  expect tab.texts(css("dt")) == ["Joined leaves", "Facing pages", "Missing scans"]
  for expected in [[1, 0, 0], [1, 1, 0], [1, 1, 1], [2, 1, 1]] {
    answer(tab)
    expect earned(tab) == expected
    tab.click("Continue")
  }

  answer(tab, slip: :pages_for_leaves)
  expect earned(tab) == [2, 0, 1] and tab.is_visible("4 of 5 correct so far")
}

test "the bars stay full until there's an irregular quire to measure" {
  tab = open_question(:join, recto(11))
  tab.click("Leaf 13")
  expect earned(tab) == [3, 3, 3] and tab.has_text(css(".goal"), "Your next manuscript")
}

test "in a manuscript with an irregular quire, the bars count the answers about it" {
  tab = open_question(:join, recto(9), about: with_loss(9))
  expect earned(tab) == [0, 0, 0]
  answer(tab)
  expect earned(tab) == [1, 0, 0] and tab.has_text(css(".goal"), "on irregular ones")
}

test "starting over asks first, and then locks irregular quires again" {
  tab = open_question(:join, recto(9), about: with_loss(9))
  tab.click("Start over")
  tab.press("1")
  tab.click("Keep it")
  expect tab.count(css(".change")) == 1 and tab.is_visible("9 of 9 correct so far")
  helpers.start_over(tab)
  tab.reload()
  tab.click("Drill")
  expect tab.count(css(".change")) == 0 and tab.has_text(css(".goal"), "to unlock")
  expect not tab.is_visible("Start over")
}

test "in Arabic, each run has its own name, and only the button that says so erases them" {
  tab = helpers.in_arabic(open_question(:join, recto(9), about: with_loss(9)))
  tab.click("الورقة 14")
  expect tab.texts(css("dt")) == ["الأوراق المتصلة", "الصفحات المتقابلة", "الصور الناقصة"]
  expect tab.attribute(css("dl > div:first-child .run"), "aria-label") == "0 من 3 على التوالي"
  tab.click("ابدأ من جديد")
  tab.click("احتفظ به")
  expect tab.is_visible("الصحيح حتى الآن: 9 من 10")
  tab.click("ابدأ من جديد")
  tab.click("امحُه")
  expect helpers.saved_drill(tab).answered() == 0
}

test "a book on Desk offers Start over before there's any answer to count" {
  set_time_limit(120s)
  tab = open_drill()
  tab.click("Desk")
  helpers.enter_book(tab, "8")
  tab.click("Drill")
  expect tab.texts(css(".progress .totals")) == ["Start over"]
}
