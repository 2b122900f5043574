import test_tabs { css, wait }
import vectors { vec2 }
import ./helpers/landmarks { bridge, brow, cheek, crown, forehead, nose, pip_cuts }
import ./helpers/onlooker { pixel_of }
import ./helpers/opening { open_game, open_with, saved_cuts, touch_screen }
import ./helpers/player { click_along, drag, point_at_seam, tap_at }
import ./helpers/reading { color_on, figures, headline, is_orange, is_white }

with test_tabs

test "a click splits a seam, and another mends it" {
  tab = open_game()
  expect headline(tab) == "Pip wants to keep this skin as a rug"
  expect not is_white(color_on(tab, [bridge, brow]))
  click_along(tab, [bridge, brow])
  expect headline(tab) == "Keep the slit going" and is_white(color_on(tab, [bridge, brow]))
  click_along(tab, [bridge, brow])
  expect headline(tab) == "Pip wants to keep this skin as a rug"
  expect not is_white(color_on(tab, [bridge, brow]))
}

test "a drag that starts on a seam turns the dragon, and cuts nothing" {
  tab = open_game()
  before = color_on(tab, forehead)
  start = pixel_of(tab, [bridge, brow])
  drag(tab, "#stage", start, start + vec2(150.0, 0.0))
  expect color_on(tab, forehead) != before
  expect headline(tab) == "Pip wants to keep this skin as a rug"
}

test "pointing at a seam that holds a face on gives a warning, before any click" {
  tab = open_game()
  click_along(tab, [bridge, crown, brow])
  expect headline(tab) == "The skin is still curved" and not is_orange(color_on(tab, forehead))
  point_at_seam(tab, bridge, brow)
  expect headline(tab) == "This cut would drop 1 face" and is_orange(color_on(tab, forehead))
  point_at_seam(tab, bridge, cheek)
  expect headline(tab) == "The skin is still curved" and not is_orange(color_on(tab, forehead))
}

test "clicking a flagged seam, even twice, doesn't cut it" {
  tab = open_game()
  click_along(tab, [bridge, crown, brow, bridge, brow])
  expect headline(tab) == "This cut would drop 1 face"
  tab.click("Leave it")
  expect headline(tab) == "The skin is still curved" and not tab.is_visible("Cut anyway")
}

test "a face can be dropped on purpose, and mended back on by another side" {
  tab = open_game()
  click_along(tab, [bridge, crown, brow, bridge])
  tab.click("Cut anyway")
  expect headline(tab) == "The skin is in 2 pieces" and is_orange(color_on(tab, forehead))
  point_at_seam(tab, crown, brow)
  expect tab.texts(css(".forecast")) == ["Mend · joins two pieces"]
  click_along(tab, [crown, brow])
  expect headline(tab) == "The skin is still curved"
}

test "a face that's swinging open doesn't take a click from the seam behind it" {
  tab = open_game()
  click_along(tab, [bridge, cheek, brow])
  wait(each(620ms, 660ms, 700ms))
  click_along(tab, [bridge, nose])
  expect saved_cuts(tab) == pip_cuts([nose, bridge, cheek, brow])
}

test "a skin that's been cut to bits is still shown" {
  tab = open_with(Set.of(List.filled_by(156, number => Size(number))), dragon: :thistle)
  expect figures(tab) == ["104 of 104", "0", "104", "0"]
  expect headline(tab) == "The skin is in 104 pieces"
}

test "on a phone the page fits, and a tap cuts or flags a seam" {
  tab = open_game(screen: touch_screen(360, 740))
  expect not tab.overflows_horizontally(css("html"))
  for (from, to) in [(bridge, crown), (crown, brow), (brow, bridge)] {
    tap_at(tab, "#stage", pixel_of(tab, [from, to]))
  }

  expect headline(tab) == "This cut would drop 1 face" and tab.is_visible("Cut anyway")
  expect not tab.overflows_horizontally(css("html"))
}

test "a touch that's interrupted, or that becomes a pinch, cuts nothing" {
  tab = open_game(screen: touch_screen(360, 740))
  pixel = pixel_of(tab, [bridge, brow])
  tab.finger_down(css("#stage"), pixel.x, pixel.y)
  if each(true, false) {
    tab.cancel_touch()
  } else {
    tab.finger_down(css("#stage"), pixel.x - 60.0, pixel.y, finger: 2)
    tab.finger_up(finger: 2)
    tab.finger_up()
  }

  expect tab.is_disabled("Undo")
}

test "clicking about at random breaks nothing" {
  set_time_limit(120s)
  tab = open_game()
  tab.set_frame_rate(5)
  tab.run_random_steps(60)
}
