import test_tabs { css, wait }
import vectors { vec2 }
import ./player {
  bridge, brow, cheek, click_along, color_on, crown, drag, headline, is_orange, is_white, open_game,
  pixel_of, point_at_seam,
}

with test_tabs

// A spot on Pip's forehead, clear of its seams and its scales.
const forehead: List<Size> = [bridge, bridge, bridge, bridge, crown, brow]

test "a click splits a seam, and another mends it" {
  tab = open_game()
  expect headline(tab) == "Pip wants to keep this skin as a rug"
  expect not is_white(color_on(tab, [bridge, brow]))
  click_along(tab, [bridge, brow])
  expect headline(tab) == "Keep the slit going" and is_white(color_on(tab, [bridge, brow]))
  click_along(tab, [bridge, brow])
  expect headline(tab) == "Pip wants to keep this skin as a rug"
  expect not is_white(color_on(tab, [bridge, brow]))
}

test "a drag that starts on a seam turns the dragon, and cuts nothing" {
  tab = open_game()
  before = color_on(tab, forehead)
  start = pixel_of(tab, [bridge, brow])
  drag(tab, "#stage", start, start + vec2(150.0, 0.0))
  expect color_on(tab, forehead) != before
  expect headline(tab) == "Pip wants to keep this skin as a rug"
}

test "pointing at a seam that holds a face on gives a warning, before any click" {
  tab = open_game()
  click_along(tab, [bridge, crown, brow])
  expect headline(tab) == "The skin is still curved" and not is_orange(color_on(tab, forehead))
  point_at_seam(tab, bridge, brow)
  expect headline(tab) == "This cut would drop 1 face" and is_orange(color_on(tab, forehead))
  point_at_seam(tab, bridge, cheek)
  expect headline(tab) == "The skin is still curved" and not is_orange(color_on(tab, forehead))
}

test "clicking a flagged seam, even twice, doesn't cut it" {
  tab = open_game()
  click_along(tab, [bridge, crown, brow, bridge, brow])
  expect headline(tab) == "This cut would drop 1 face"
  tab.click("Leave it")
  expect headline(tab) == "The skin is still curved" and not tab.is_visible("Cut anyway")
}

test "a face can be dropped on purpose, and mended back on by another side" {
  tab = open_game()
  click_along(tab, [bridge, crown, brow, bridge])
  tab.click("Cut anyway")
  expect headline(tab) == "The skin is in 2 pieces" and is_orange(color_on(tab, forehead))
  click_along(tab, [crown, brow])
  expect headline(tab) == "The skin is still curved"
}
