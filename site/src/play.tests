import random
import test_tabs { BrowserTab, css, open_tab, wait }
import unicode
import ./reading { signs, standing, stars_shown, trail }
import ./samples { result_address }
import ./steps { type_keys, watch_anyway }
import ./wording { spell }

with test_tabs

test "a tab that was left open shows the street's game, and Undo goes on from there" {
  set_time_limit(120s)
  (first, elsewhere) = (open_tab("/#street-12"), open_tab("/#street-4"))
  untouched = elsewhere.screen()
  steps.call_out(first, "O")
  second = open_tab("/#street-12")
  second.set_reduced_motion(true)
  type_keys(second, "zeaiou")

  // There's no wait, so a march would be caught at its start.
  expect standing(first) == ("LEST&FEEND/BANK/DANIR/GOLFBELLS", "OOU", "5 walkouts · par 9")

  first.click("Undo")
  after_undo = ("LEST&FEEND/BANK/DANIR/GULFBELLS", "OOO", "4 walkouts · par 9")
  expect standing(second) == after_undo
  wait(3s)
  expect standing(first) == after_undo
  first.reload()
  expect standing(first) == after_undo and elsewhere.screen() == untouched
}

// Two tabs on street 2 after O, of which the second has a friend's result.
fn tabs_with_a_result() -> (BrowserTab, BrowserTab) {
  first = open_tab("/#street-2")
  first.set_reduced_motion(true)
  first.press("o")
  (first, open_tab("/#result-street-2.T0FF"))
}

test "watching in a second tab costs the first a star, and isn't disturbed by its walkouts" {
  set_time_limit(120s)
  (first, second) = tabs_with_a_result()
  second.set_frame_rate(5)
  watch_anyway(second)
  second.click("Next")
  wait(700ms)
  marching = second.screen()
  first.press("a")
  expect second.screen() == marching
  wait(3s)
  expect signs(second) == "BAATS/SACKS/CEPS"

  second.click("Stop watching")
  expect standing(second) == ("BOOTS/SOCKS/CEPS", "AAA", "2 walkouts · par 3")
  first.press("e")
  expect (stars_shown(first), stars_shown(second)) == ("2 of 3 stars", "2 of 3 stars")
}

test "a hint in a second tab costs the first a star, and its words go when the game changes" {
  set_time_limit(120s)
  (first, second) = tabs_with_a_result()
  second.click("Hint")
  expect second.has_text(css(".notice"), "Call out A") and second.count(css(".suggested")) == 1
  first.press("a")
  expect not second.has_text(css(".notice"), "Call out") and second.count(css(".suggested")) == 0
  first.press("e")
  expect stars_shown(first) == "2 of 3 stars"
}

test "a warning that's declined in a second tab costs the first nothing" {
  (first, second) = tabs_with_a_result()
  for button in ["Watch", "Not now"] { second.click(button) }
  type_keys(first, "ae")
  expect stars_shown(first) == "3 of 3 stars"
}

fn offers_undo(tab: BrowserTab) -> Bool { tab.has_text(css(".notice"), "Undo brings them back") }

test "Undo brings back what Start over cleared, until the next walkout or a reload" {
  set_time_limit(120s)
  tab = open_tab("/#street-12")
  type_keys(tab, "eaior")
  expect trail(tab) == "" and offers_undo(tab)
  type_keys(tab, "rz")
  restored = ("LEST&FEEND/BANK/DANIR/GULFBELLS", "OOO", "4 walkouts · par 9")
  expect standing(tab) == restored and not offers_undo(tab)
  tab.reload()
  expect standing(tab) == restored
  tab.press("z")
  expect trail(tab) == "EAI"

  type_keys(tab, "rozz")
  expect trail(tab) == "" and tab.is_disabled("Undo")
  type_keys(tab, "er")
  tab.reload()
  tab.press("z")
  expect trail(tab) == "" and tab.is_disabled("Undo") and not offers_undo(tab)
}

test "a game that's brought back has the cost of any hint taken before or since" {
  set_time_limit(180s)
  (buttons, expected) = each(
    ("Hint,Call out O,Start over,Undo,Call out U", 2),
    ("Call out O,Start over,Hint,Undo,Call out U", 2),
    ("Call out O,Start over,Hint,Start over,Undo,Call out U", 2),
    ("Hint,Call out O,Start over,Call out O,Call out U", 3),
    ("Call out O,Call out U,Start over,Undo", 3),
  )
  tab = open_tab("/#street-1")
  tab.set_reduced_motion(true)
  for button in buttons.split(',') { tab.click(button) }
  expect (signs(tab), trail(tab)) == ("BATS/HATS", "OU")
  expect stars_shown(tab) == "{expected} of 3 stars"
}

test "opening a result on my street isn't leaving it, and bringing a game back is a move" {
  tab = open_tab("/#street-2")
  type_keys(tab, "oar")
  open_tab("/#street-4").press("a")
  tab.visit("/#result-street-2.T0FF")
  tab.click("Undo")
  later = open_tab("/")
  expect (later.address(), trail(later)) == ("/#street-2", "OA")
}

// What Undo in the tab that started over would bring back.
data Chance { tab: Int, game: Game, had_hint: Bool }

// One street's game, as README.md tells it.
data Model { game: Game, had_hint: Bool = false, has_stars: Bool = false, chance: Chance? = none }

fn Model.press(edit self, tab: Int, key: Char) {
  match key {
    'z' => if @chance is some(chance) and chance.tab == tab {
      (@game, @had_hint) = (chance.game, chance.had_hint)
      @chance = none
    } else {
      _ = @game.undo()
    }
    'r' => {
      if not @game.calls.is_empty() { @chance = Chance { tab, game: @game, had_hint: @had_hint } }
      (@game, @had_hint) = (Game(@game.puzzle), false)
    }
    'h' => if not @game.is_won() {
      @had_hint = true
      if edit @chance is some(chance) { chance.had_hint = true }
    }
    else => {
      vowel = Vowel.of(unicode.upper_char(key)) else panic("it's a vowel's key")
      if @game.call(vowel) { @chance = none }
    }
  }

  if @game.is_won() { @has_stars = true }
}

fn Model.leave(edit self, tab: Int) {
  if @chance?.tab == tab { @chance = none }
}

fn Model.expect_in(self, tab: BrowserTab, index: Int) {
  (taken, par) = (@game.calls.size, @game.puzzle.par())
  expect trail(tab) == spell(@game.calls[max(taken - 10, 0)..])
  if taken == 0 {
    expect tab.is_enabled("Start over") == @had_hint
    expect tab.is_enabled("Undo") == (@chance?.tab == index)
  }

  if @game.is_won() {
    expect (tab.count(css(".result .earned")) == 3) == (taken == par and not @had_hint)
  }
}

test "whatever three tabs do, each shows its street's one game, with the cost of any hint" {
  set_time_limit(240s)
  var rng = random.new(each(1, 2, 3, 4))
  tabs = [open_tab("/#street-1"), open_tab("/#street-1"), open_tab("/#street-1")]
  for tab in tabs { tab.set_reduced_motion(true) }

  var models = [1, 2].map(number => Model { game: Game(town_round(number).puzzle) })
  var on_street = [1, 1, 1], which = 0
  for _ in 0..60 {
    if rng.chance(0.5) { which = rng.below(3) }
    (tab, number) = (tabs[which], on_street[which])
    edit model = models[number - 1]
    match rng.below(20) {
      0 => {
        model.leave(which)
        tab.reload()
      }
      1 => {
        model.leave(which)
        on_street[which] = 3 - number
        tab.visit("/#street-{3 - number}")
      }
      2 => {
        tab.visit(result_address("street-{number}", spell(model.game.puzzle.solution)))
        tab.click("Watch")
        if not model.has_stars {
          tab.click("Watch anyway")
          model.press(which, 'h')
        }

        tab.click("Stop watching")
      }
      else => {
        key = "aeoouuzzrrh".chars.list()[rng.below(11)]
        tab.press("{key}")
        model.press(which, key)
      }
    }

    for index, shown in tabs { models[on_street[index] - 1].expect_in(shown, index) }
  }
}
