// Holds several tabs' random steps to a model of the rules.
import random
import test_tabs { BrowserTab, css, open_tab }
import unicode
import ./game { Game }
import ./reading { trail }
import ./round { town_round }
import ./samples { result_address }
import ./spelling { spell }
import ./street { Vowel }

with test_tabs

// What Undo in the tab that started over would bring back.
data Chance { tab: Int, game: Game, had_hint: Bool }

// One street's game, as README.md tells it.
data Model { game: Game, had_hint: Bool = false, has_stars: Bool = false, chance: Chance? = none }

fn Model.press(edit self, tab: Int, key: Char) {
  match key {
    'z' => if @chance is some(chance) and chance.tab == tab {
      (@game, @had_hint) = (chance.game, chance.had_hint)
      @chance = none
    } else {
      _ = @game.undo()
    }
    'r' => {
      if not @game.calls.is_empty() { @chance = Chance { tab, game: @game, had_hint: @had_hint } }
      (@game, @had_hint) = (Game(@game.puzzle), false)
    }
    'h' => if not @game.is_won() {
      @had_hint = true
      if edit @chance is some(chance) { chance.had_hint = true }
    }
    else => {
      vowel = Vowel.of(unicode.upper_char(key)) else panic("it's a vowel's key")
      if @game.call(vowel) { @chance = none }
    }
  }

  if @game.is_won() { @has_stars = true }
}

fn Model.leave(edit self, tab: Int) {
  if @chance?.tab == tab { @chance = none }
}

fn Model.expect_in(self, tab: BrowserTab, index: Int) {
  (taken, par) = (@game.calls.size, @game.puzzle.par())
  expect trail(tab) == spell(@game.calls[max(taken - 10, 0)..])
  if taken == 0 {
    expect tab.is_enabled("Start over") == @had_hint
    expect tab.is_enabled("Undo") == (@chance?.tab == index)
  }

  if @game.is_won() {
    expect (tab.count(css(".result .earned")) == 3) == (taken == par and not @had_hint)
  }
}

test "whatever three tabs do, each shows its street's one game, with the cost of any hint" {
  set_time_limit(240s)
  var rng = random.new(each(1, 2, 3, 4))
  tabs = [open_tab("/#street-1"), open_tab("/#street-1"), open_tab("/#street-1")]
  for tab in tabs { tab.set_reduced_motion(true) }

  var models = [1, 2].map(number => Model { game: Game(town_round(number).puzzle) })
  var on_street = [1, 1, 1], which = 0
  for _ in 0..60 {
    if rng.chance(0.5) { which = rng.below(3) }
    (tab, number) = (tabs[which], on_street[which])
    edit model = models[number - 1]
    match rng.below(20) {
      0 => {
        model.leave(which)
        tab.reload()
      }
      1 => {
        model.leave(which)
        on_street[which] = 3 - number
        tab.visit("/#street-{3 - number}")
      }
      2 => {
        tab.visit(result_address("street-{number}", spell(model.game.puzzle.solution)))
        tab.click("Watch")
        if not model.has_stars {
          tab.click("Watch anyway")
          model.press(which, 'h')
        }

        tab.click("Stop watching")
      }
      else => {
        key = "aeoouuzzrrh".chars.list()[rng.below(11)]
        tab.press("{key}")
        model.press(which, key)
      }
    }

    for index, shown in tabs { models[on_street[index] - 1].expect_in(shown, index) }
  }
}
