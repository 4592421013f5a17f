import test_tabs { css, open_tab }
import ./reading { call_out, on_boards, signs }

with test_tabs

test "customers, crooked vowels and shop lights all agree on which signs are wrong" {
  tab = open_tab("/")
  call_out(tab, "O")
  expect tab.texts(css(".remark")) == ["“BUTS”? I came for", "Just what I wanted!"]
  expect tab.texts(css(".wish")) == ["BATS", "HATS"]
  expect tab.texts(css(".missing")) == ["A"]
  expect on_boards(tab, ".misplaced .letter") == "U/"
  expect on_boards(tab, ".open .consonant") == "/HTS"
  expect tab.name_of(css(".scene"))
    == "BUTS should be BATS. HATS is right. Picket line, from the front: A, O."
}
