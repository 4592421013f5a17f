import test_tabs { css, open_tab }

with test_tabs

test "the first street offers BUTS and HOTS" {
  tab = open_tab("/")
  expect tab.texts(css(".consonant")).join("") == "BTSHTS"
  expect tab.texts(css(".figure .letter")) == ["U", "O", "A", "A"]
}
