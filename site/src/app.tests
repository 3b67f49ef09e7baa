import test_tabs { css, open_tab }

test "the page draws a quire of eight numbered leaves" with test_tabs {
  tab = open_tab("/")
  expect tab.texts(css(".tag")) == ["1", "2", "3", "4", "5", "6", "7", "8"]
}
