import test_tabs { css, open_blank_tab }
import ./reading { contents_of_form, listed_in_progress, standing, stars_shown }
import ./steps { call_out }

with test_tabs

// Players' browsers hold texts like these, so don't edit them to suit a change.
const already_stored: List<(Text, Text)> = [
  ("vowels-walk-out", `{"stars":{"street-1":3}}`),
  ("vowels-walk-out/last-moved", "street-2"),
  (
    "vowels-walk-out/game/street-2",
    `{"calls":"OA","had_hint":true,"is_won":false,"check":1314512456,"tally":{"walkouts":2,"hints":1}}`,
  ),
  ("vowels-walk-out/friend/Q0FLRQpURUF8SUVFT3xBQXxzZWNyZXQ", "1"),
  ("vowels-walk-out/par/Q0FLRQpURUF8SUVFT3xBQXxzZWNyZXQ", "2"),
  (
    "vowels-walk-out/game/friend-Q0FLRQpURUF8SUVFT3xBQXxzZWNyZXQ",
    `{"calls":"I","had_hint":false,"is_won":false,"check":6039702,"tally":{"walkouts":1,"hints":0}}`,
  ),
  (
    "vowels-walk-out-form",
    `{"phrases":["tea","cakes","",""],"difficulty":"dispute","is_secret":true,"last_job":{"order":{"signs":["TEA","CAKES"],"difficulty":"dispute"},"code":"VEVBCkNBS0VTfE9FVUF8T1VFQXxvcGVu"}}`,
  ),
]

test "everything that a browser has already stored still opens" {
  set_time_limit(120s)
  tab = open_blank_tab()
  for (key, text) in already_stored { tab.store(:local, key, text) }
  tab.visit("/")
  expect tab.address() == "/#street-2"
  expect standing(tab) == ("BOOTS/SOCKS/CEPS", "AAA", "2 walkouts · par 3")
  call_out(tab, "E")
  expect stars_shown(tab) == "2 of 3 stars"

  tab.click("Streets")
  expect tab.texts(css("#total")) == ["You have 5 of the town’s 36 stars."]
  expect tab.texts(css("#friends small")) == ["Par 2, and the wording is a secret"]
  expect listed_in_progress(tab) == ["CIKE · TEO: In progress, 1 walkout"]
  tab.click("Close")

  tab.click("Scramble for a friend")
  expect contents_of_form(tab) == (["tea", "cakes", "", ""], "dispute", true)
  expect tab.value("Link").ends_with("#friend-VEVBCkNBS0VTfE9FVUF8T1VFQXxzZWNyZXQ")
}
