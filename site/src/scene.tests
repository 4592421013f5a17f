import test_tabs { css, open_tab, wait }
import ./challenge { Challenge, largest_wording }
import ./reading { boards, is_inside, on_boards, pickets, signs }
import ./samples { address_of, friend_address, street_of }
import ./spelling { letters_of, signs_of, text_of, vowels_of }
import ./steps { call_out }
import ./street { is_vowel, vowels }
import ./town
import ./wording { single_characters, tidy, unruly_characters }

with test_tabs

test "customers, crooked vowels and shop lights all agree on which signs are wrong" {
  tab = open_tab("/")
  call_out(tab, "O")
  expect tab.texts(css(".remark")) == ["“BUTS”? I came for", "Just what I wanted!"]
  expect tab.texts(css(".wish")) == ["BATS", "HATS"]
  expect tab.texts(css(".missing")) == ["A"]
  expect on_boards(tab, ".misplaced .letter") == "U/"
  expect on_boards(tab, ".open .consonant") == "/HTS"
  expect tab.name_of(css(".scene"))
    == "BUTS should be BATS. HATS is right. Picket line, from the front: A, O."
}

test "the striker joins the back of the line before its vacancy is filled" {
  tab = open_tab("/")
  tab.click("Call out U")
  wait(700ms)
  expect (signs(tab), pickets(tab)) == ("BTS/HOTS", "AAU")
  expect tab.count(css(".pleased")) == 0
  wait(1s)
  expect (signs(tab), pickets(tab)) == ("BATS/HOTS", "AU")
  expect tab.count(css(".pleased")) == 1
}

test "a march can be interrupted" {
  tab = open_tab("/")
  tab.click("Call out U")
  wait(900ms)
  tab.click(each("Undo", "Start over"))
  wait(1s)
  expect (signs(tab), pickets(tab)) == ("BUTS/HOTS", "AA")
}

test "a march doesn't follow the player to another street" {
  tab = open_tab("/#street-8")
  tab.click("Call out A")
  wait(300ms)
  tab.visit("/#street-1")
  expect (signs(tab), pickets(tab)) == ("BUTS/HOTS", "AA")
}

test "with reduced motion, a walkout is shown at once" {
  tab = open_tab("/")
  tab.set_reduced_motion(true)
  tab.click("Call out U")
  expect (signs(tab), pickets(tab)) == ("BATS/HOTS", "AU")
}

test "pointing at a vowel shows who would fill its places, without calling it" {
  tab = open_tab("/")
  call_out(tab, "UAA")
  expect (signs(tab), pickets(tab)) == ("BUTS/HOTS", "AA")
  call_out(tab, "OA")
  tab.hover(each("Call out U", css(".working.vowel-U .letter")))
  expect tab.texts(css(".tag")) == ["1O"] and tab.texts(css(".ticket")) == ["1"]
  tab.hover(css("#score"))
  expect tab.count(css(".tag")) == 0 and signs(tab) == "BUTS/HATS"
}

test "the picket line is in view above the controls, whichever way a phone is held" {
  (width, height) = each((375, 667), (667, 375), (844, 390))
  tab = open_tab("/#street-8")
  tab.resize(width, height)
  (picket, dock) = (tab.bounding_box(css(".brazier")), tab.bounding_box(css(".dock")))
  expect picket.y + picket.height < dock.y and dock.y + dock.height <= F64(height) + 0.5
  expect not tab.overflows_horizontally(css("html"))
}

test "wide letters stay inside a customer's bubble" {
  wording = each("WOW MOM WOW|AOO", "WOWMOMWOWMOMWOWMOMWW|AOOOOO")
  tab = open_tab(friend_address("{wording}|O|open"))
  for line in tab.bounding_boxes(css(".remark, .wish")) {
    expect line.width < tab.bounding_box(css(".bubble")).width * 0.95
  }
}

test "a preview numbers the vacancies in reading order, and shows a striker coming back" {
  tab = open_tab("/#street-10")
  call_out(tab, "O")
  expect (signs(tab), pickets(tab)) == ("BARDSAID/PATFEUD/DECKS/CATS", "EOO")
  tab.hover("Call out A")
  expect tab.texts(css(".tag")) == ["1E", "2O", "3O", "4A"]
  expect tab.texts(css(".ticket")) == ["1", "2", "3"]

  strikers = tab.bounding_boxes(css(".working.vowel-A .letter"))
  for turn, tag in tab.bounding_boxes(css(".tag path")) {
    expect tag.x < strikers[turn].x + strikers[turn].width / 2.0 < tag.x + tag.width
  }
}

test "two-line signs are drawn and refilled in reading order, in one row of shops or two" {
  (shops, is_phone) = (each(1..=4), each(false, true))
  sent = Challenge.scrambled(letters_of(largest_wording[..shops]), :grumble, shops)
    else panic("it has vowels")
  tab = open_tab(address_of(sent))
  tab.set_reduced_motion(true)
  if is_phone { tab.resize(360, 740) }
  (first, last) = (boards(tab)[0], boards(tab)[shops - 1])
  expect (last.y > first.y + first.height) == (is_phone and shops > 2)

  var street = copy sent.puzzle.start
  for vowel in sent.puzzle.solution {
    tab.press("{vowel}".lower_ascii())
    street = street.after(vowel)
    expect signs(tab) == signs_of(street.letters).join("/").replace(" ", "")
    expect pickets(tab) == street.pickets.map(picket => "{picket}").join("")
  }
}

test "a secret street keeps its wording from everyone until it's restored" {
  tab = open_tab(friend_address("BATS\nHATS|UO|AOA|secret"))
  expect (signs(tab), pickets(tab)) == ("BUTS/HOTS", "AOA")
  expect tab.texts(css(".wish")) == ["B?TS", "H?TS"]
  expect tab.name_of(css(".scene")).starts_with("BUTS should be B?TS. HOTS should be H?TS.")
  call_out(tab, "OUO")
  expect tab.texts(css(".wish")) == ["BATS", "HATS"]
}

test "a shop's window doesn't give a secret away before its sign is restored" {
  tab = open_tab(friend_address("MARRY ME|OI|AE|secret"))
  expect not tab.texts(css(".ware")).has("💍")
  call_out(tab, "OI")
  expect tab.texts(css(".ware")).has("💍")
}

test "a secret street looks the same, whichever wording it hides" {
  set_time_limit(120s)
  tab = open_tab("/")
  shops = town.streets.flat_map(street => street.goal.split('/').list().map(sign => "{sign}"))
  for wording in Set.of(shops).keys() {
    wanted = vowels_of(wording)
    [shown, other, ..] = vowels.filter(vowel => not wanted.has(vowel)) else panic("none has four")
    decoy = text_of(wording.chars.list().map(c => if is_vowel(c) { Char(other) } else { c }))

    // One walkout turns this street into the decoy, and a second turns that into the wording.
    line = "{other}".repeat(wanted.size) + wanted.map(vowel => "{vowel}").join("")
    street = "{"{shown}".repeat(wanted.size)}|{line}"

    var pictures = List<(List<Text>, Text)>()
    for goal in [wording, decoy] {
      tab.visit(friend_address("{goal}|{street}|secret"))
      expect tab.texts(css("h2")) == ["A friend’s street"]
      pictures.push((tab.texts(css(".scene text")), tab.name_of(css(".scene"))))
    }

    expect pictures[0] == pictures[1]
  }
}

test "a wide letter from outside English stays inside a customer's bubble" {
  tab = open_tab(friend_address("ЖДЁМ ШУМНЫЙ ЮЖНЫЙ DJ\nOK|A|O|open"))
  expect tab.texts(css("h2")) == ["A friend’s street"]
  expect tab.bounding_boxes(css(".wish"))[0].width
    < tab.bounding_boxes(css(".bubble"))[0].width * 0.95
}

test "a full sign of any one Latin, Greek or Cyrillic letter or mark stays inside its bubble" {
  set_time_limit(120s)
  (first, last) = each(('!', '~'), ('¡', 'ž'), ('Α', 'Ω'), ('Ѐ', 'Я'), ('–', '…'))
  typed = List.filled_by(Int(last) - Int(first) + 1, n => tidy("{Char(Int(first) + n)}"))
  letters = Set.of(typed).keys().filter(text => text.char_count() == 1 and vowels_of(text) == [])

  tab = open_tab("/")
  for row in letters.chunks(4) {
    wording = row.map(letter => letter.repeat(19) + "A").join("\n")
    tab.visit(friend_address("{wording}|{"O".repeat(row.size)}|AAAA|open"))
    expect tab.texts(css(".wish")).join("\n") == wording

    room = tab.bounding_boxes(css(".bubble"))[0].width * 0.95
    for at, line in tab.bounding_boxes(css(".remark, .wish")) {
      expect (row[at / 2], line.width < room) == (row[at / 2], true)
    }
  }
}

test "emoji that the font can't join stay inside a customer's bubble" {
  tab = open_tab(street_of(["A" + "🎂\u{200d}".repeat(9) + "🎂"], 'O'))
  expect tab.bounding_box(css(".wish")).width < tab.bounding_box(css(".bubble")).width * 0.95
}

test "a full sign of any awkward character stays inside its bubble, before and after a walkout" {
  set_time_limit(120s)
  tab = open_tab("/")
  tab.set_reduced_motion(true)
  awkward = single_characters.filter(text => vowels_of(text) == []) + unruly_characters
  for row in awkward.chunks(4) {
    tab.visit(street_of(row.map(text => "A" + text.repeat(19)), 'O'))
    for _ in 0..2 {
      room = tab.bounding_boxes(css(".bubble"))[0].width * 0.95
      for at, line in tab.bounding_boxes(css(".remark, .wish")) {
        expect (row[at / 2], line.width < room) == (row[at / 2], true)
      }

      tab.press("o")
    }
  }
}

test "a remark that quotes a long word is shortened, and stays as large as any other" {
  tab = open_tab(friend_address("CONGRATULATIONS ANNA\nHATS|AOIAIOAAO|AIOUO|open"))
  tab.resize(390, 800)
  expect signs(tab) == "CANGROTILATIONSANNA/HOTS"
  (long, short) = (tab.texts(css(".remark"))[0], tab.texts(css(".remark"))[1])
  expect long.starts_with("“CANGR") and long.ends_with("…”? I came for")
  expect short == "“HOTS”? I wanted"

  (remarks, wishes) = (tab.bounding_boxes(css(".remark")), tab.bounding_boxes(css(".wish")))
  expect remarks[0].height == remarks[1].height and remarks[0].height >= wishes[0].height
  expect is_inside(remarks[0], tab.bounding_boxes(css(".bubble"))[0])
}

test "no remark is shortened at the start of a street in town" {
  tab = open_tab("/")
  for number in town.numbers {
    tab.visit("/#street-{number}")
    expect tab.texts(css(".remark")).all(said => said.contains("”? ") and not said.contains("…"))
  }
}
