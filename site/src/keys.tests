import test_tabs { open_tab }
import ./reading { trail }
import ./steps { type_keys }
import ./street { vowels }

with test_tabs

test "one press is one walkout, however long it's held, on a vowel's key or on its button" {
  set_time_limit(120s)
  tab = open_tab("/#street-10")
  for vowel in vowels {
    for key in ["{vowel}".lower_ascii(), "enter", "space"] {
      tab.focus("Call out {vowel}")
      tab.key_down(key)
      for _ in 0..3 { tab.key_repeat(key) }
      tab.key_up(key)
      expect trail(tab) == "{vowel}"
      tab.press("r")
    }
  }
}

test "holding Z goes on undoing" {
  tab = open_tab("/#street-10")
  type_keys(tab, "aaa")
  tab.key_down("z")
  tab.key_repeat("z")
  tab.key_up("z")
  expect trail(tab) == "A"
}

test "every key does the same with Shift, and leaves Ctrl and Alt to the browser" {
  set_time_limit(120s)
  tab = open_tab("/#street-10")
  tab.set_reduced_motion(true)
  for command in commands {
    var screens = List<Text>()
    for modifier in ["", "shift+", "ctrl+shift+", "alt+shift+"] {
      type_keys(tab, "ra")
      before = tab.screen()
      tab.press(modifier + command.keys)
      expect (tab.screen() != before) == (modifier is "" | "shift+")
      screens.push(tab.screen())
    }

    expect screens[0] == screens[1]
  }
}

test "a key for a vowel that's on no sign costs nothing" {
  tab = open_tab("/")
  expect tab.is_disabled("Call out E")
  type_keys(tab, "euoa")
  expect trail(tab) == "UO"
}
