import test_tabs { css }
import ./dragons/clutch { Dragon }
import ./dragons/sheds { pip_moved }
import ./helpers/landmarks { bridge, brow, crown, pip_cuts }
import ./helpers/onlooker { Onlooker }
import ./helpers/opening { desk, open_game, open_with, saved_cuts }
import ./helpers/player { click_along }
import ./helpers/reading { color_on, expect_ring_at, headline, offers }

with test_tabs

test "a whole shed can be done from the keyboard" {
  set_time_limit(120s)
  tab = open_game(is_still: true)
  guide = Dragon.pip.guide()
  for number in 0..=guide[guide.size - 1] {
    tab.press("n")
    if guide.has(number) { tab.press("x") }
  }

  expect headline(tab) == "Shed in one piece!"
}

test "picking goes round both ways, and x does nothing until a seam is picked" {
  tab = open_game()
  tab.press("x")
  expect tab.is_disabled("Undo")
  tab.press("p")
  expect tab.texts(css(".cave .sr-only")) == ["Seam 69 of 69"]
  tab.press("n")
  expect tab.texts(css(".cave .sr-only")) == ["Seam 1 of 69"]
}

test "the keys can't drop a piece unannounced either" {
  tab = open_game()
  click_along(tab, [bridge, crown, brow])
  for _ in 0..69 {
    tab.press("n")
    if headline(tab) == "This cut would drop 1 face" { break }
  }

  tab.press("x")
  tab.press("x")
  expect tab.is_visible("Cut anyway") and saved_cuts(tab) == pip_cuts([bridge, crown, brow])
  tab.press("escape")
  expect headline(tab) == "The skin is still curved"
}

test "the keys take a hint, undo it, and turn the dragon" {
  tab = open_game()
  before = color_on(tab, [bridge, crown, brow])
  tab.press_in(css("#stage"), "left")
  expect color_on(tab, [bridge, crown, brow]) != before
  tab.press("h")
  tab.press("x")
  expect saved_cuts(tab).size == 1
  tab.press("ctrl+z")
  expect saved_cuts(tab).is_empty()
}

test "the instructions open and close, and keep the keys from the game" {
  tab = open_game()
  tab.click("How to play")
  expect tab.is_visible("How to shed in one piece")
  tab.press("h")
  tab.click("Got it")
  expect not tab.is_visible("How to shed in one piece")
  expect headline(tab) == "Pip wants to keep this skin as a rug"
}

test "N takes a hint down, and picks the seam after the hint's" {
  tab = open_with(Set.of(Dragon.pip.guide().filter(cut => cut != 43)), screen: desk, is_still: true)
  var onlooker = Onlooker(tab, :pip)
  tab.click("Hint")
  expect_ring_at(tab, "#stage", onlooker.turn_to(43))
  expect offers(tab) == ["Do it for me"]
  tab.press("n")
  expect_ring_at(tab, "#stage", onlooker.turn_to(44))
  expect offers(tab) == []
  tab.press("x")
  expect saved_cuts(tab) == pip_moved(43, 44)
}
