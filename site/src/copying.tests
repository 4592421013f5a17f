import test_tabs { css, open_tab }
import ./reading { standing }
import ./steps { call_out, follow, order_signs }

with test_tabs

data RefusingClipboard {}

RefusingClipboard is Copier {
  fn write(self, _text: Str) -> Copier.write { :refused }
}

test "if the browser won't copy the link, it's shown to copy by hand"
    with Copier = RefusingClipboard {} {
  tab = open_tab("/#street-2")
  call_out(tab, "OAE")
  tab.press_in("Share my result", "enter")
  expect tab.copied() is none and tab.is_focused(css("dialog input"))
  expect tab.value(css("dialog input")).ends_with("/#result-street-2.T0FF")
}

test "a market is passed on by keyboard, and by hand if the browser won't copy"
    with Copier = RefusingClipboard {} {
  tab = open_tab("/#day-2027-03-23")
  call_out(tab, "E")
  tab.focus("Hint")
  tab.press("tab")
  tab.press(each("enter", "space"))
  expect tab.copied() is none and tab.is_focused(css("dialog input"))
  expect tab.is_visible("Your street as it stands") and not tab.is_visible("Link copied.")

  friend = follow(tab.value(css("dialog input")))
  expect friend.texts(css("h2")) == ["A friend’s street"]
  expect standing(friend) == ("JAONS/CUPS/BUETS/BULLS", "UAAE", "0 walkouts · par 4")
  tab.press("escape")
  expect tab.is_focused("Pass it on")
}

test "if the browser won't copy the form's link, the page says so, and the form stays open"
    with Copier = RefusingClipboard {} {
  tab = order_signs("tea", "")
  link = tab.value("Link")
  tab.click("Copy link")
  expect tab.is_visible("This browser wouldn’t copy it. Select the link, and copy it by hand.")
  expect tab.copied() is none and not tab.is_visible("Link copied.")
  expect tab.texts(css("dialog h3")) == ["Scramble for a friend"] and tab.value("Link") == link
}
