import test_tabs { css, open_tab, wait }
import ../helpers

with test_tabs

test "a newcomer gets the guide, and someone who has begun gets the drill" {
  tab = open_tab("/")
  expect tab.is_visible("A book is made of folded sheets")
  tab.click("Skip to the drill")
  expect tab.is_visible("Question 1 of 6") and tab.is_focused(css("h2"))
  tab.press("1")
  tab.reload()
  expect tab.is_visible("Question 1 of 6")
}

test "each step's picture shows what its words say" {
  tab = open_tab("/")
  wait(2s)
  expect tab.count(css(".tag")) == 8 and tab.is_visible("4 sheets make 8 leaves and 16 pages.")
  tab.click("Next")
  expect tab.texts(css(".tag.lit")) == ["2", "7"] and helpers.undimmed(tab) == ["2v", "7r"]
  tab.click("Next")
  wait(1s)
  expect tab.texts(css(".caption.lit")) == ["Recto · scan 5"]
  tab.click("Next")
  wait(1s)
  expect tab.texts(css(".caption.lit")) == ["Verso · scan 6", "Recto · scan 7"]
  tab.click("Next")
  tab.click("Left to right")
  expect tab.texts(css(".column.lit")) == ["2", "7"]
  tab.click("Back")
  wait(1s)
  expect tab.attribute(css(".caption", text: "Recto · scan 7"), "x") == "160"
  tab.click("Next")
  tab.click("Start the drill")
  expect tab.is_visible("Question 1 of 6")
}

test "the guide is all in Arabic, and shows an Arabic book's recto on the left" {
  tab = helpers.in_arabic(open_tab("/"))
  expect tab.is_visible("4 أفرخ فيها 8 أوراق و16 صفحة.")
  var terms = List<Text>()
  for step in 1..=4 {
    wait(2s)
    expect tab.is_visible("الخطوة {step} من 5")
    helpers.expect_all_arabic(tab)
    terms.extend(tab.texts(css("dfn")))
    if step < 4 { tab.click("التالي") }
  }

  expect terms == ["كراسة", "الفرخ", "ورقة", "الوجه", "الظهر", "صفحة", "تقابل"]
  expect tab.attribute(css(".caption", text: "وجه · الصورة 7"), "x") == "160"
  expect tab.attribute(css(".caption", text: "ظهر · الصورة 6"), "x") == "400"
  tab.click("التالي")
  helpers.expect_all_arabic(tab)
}
