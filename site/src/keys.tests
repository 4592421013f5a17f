import test_tabs { css, open_tab }

with test_tabs

test "one press is one walkout, however long it's held, on a vowel's key or on its button" {
  set_time_limit(120s)
  tab = open_tab("/#street-10")
  for vowel in vowels {
    for key in ["{vowel}".lower_ascii(), "enter", "space"] {
      tab.focus("Call out {vowel}")
      tab.key_down(key)
      for _ in 0..3 { tab.key_repeat(key) }
      tab.key_up(key)
      expect tab.texts(css(".trail li")) == ["{vowel}"]
      tab.press("r")
    }
  }
}

test "holding Z goes on undoing" {
  tab = open_tab("/#street-10")
  for _ in 0..3 { tab.press("a") }
  tab.key_down("z")
  tab.key_repeat("z")
  tab.key_up("z")
  expect tab.texts(css(".trail li")) == ["A"]
}
