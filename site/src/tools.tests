import random
import test_tabs { css, role, wait }
import vectors { vec2 }
import ./dragons/clutch { Dragon }
import ./dragons/sheds { careless_shed, tangled_thistle }
import ./helpers/landmarks { bridge, crown, pip_cuts }
import ./helpers/onlooker { pixel_of }
import ./helpers/opening { open_game, open_with, saved_cuts }
import ./helpers/player { click_along, click_at, drag }
import ./helpers/reading { figures, headline }
import ./picture/camera { Camera }
import ./picture/viewpoints { viewpoint_for }
import ./rules/cuts { numbers_in }
import ./rules/help { clean_target }

with test_tabs

test "a wriggle frees every face as one move, and hints then count down to a printable rug" {
  set_time_limit(120s)
  tab = open_game()
  click_along(tab, [bridge, crown])
  tab.click("Wriggle out")
  expect figures(tab)[..3] == ["46 of 46", "0", "1"] and tab.is_disabled("Wriggle out")
  expect headline(tab) == "It's flat, but it lands on itself"
  tab.click("Undo")
  expect saved_cuts(tab) == pip_cuts([bridge, crown])
  tab.click("Redo")

  tab.click("Hint")
  expect headline(tab) == "Mend the ringed cut"
  promise = tab.texts(css(".advice p"))[0].words().filter_map(word => word.to_int())[0]
  for left in reverse 1..=promise {
    tab.click("Hint")
    expect tab.is_visible("That way, a clean rug is {left.with_noun("click", "clicks")} from here.")
    tab.click("Do it for me")
  }

  expect headline(tab) == "Shed in one piece!" and figures(tab) == ["46 of 46", "0", "1", "0"]
  expect tab.is_disabled("Hint") and tab.is_visible("Print the model")
}

test "a hint on a tangled Thistle is a short one, each time that it's worked out afresh" {
  set_time_limit(120s)
  tab = open_with(Set.of(tangled_thistle), dragon: :thistle)
  for _ in 0..3 {
    tab.click("Hint")
    expect tab.texts(css(".advice p"))[0].words().filter_map(word => word.to_int())[0] <= 14
    tab.reload()
  }
}

test "a hint goes when the cuts change some other way" {
  tab = open_with(Set.of(Dragon.pip.guide()[1..]))
  tab.click("Hint")
  expect headline(tab) == "Split the ringed seam"
  expect tab.is_visible("That way, a clean rug is 1 click from here.")
  tab.click("Start over")
  expect not tab.is_visible("Do it for me")
}

test "a hint turns the dragon to its seam, and again if it's been turned away" {
  tab = open_with(Set.of(Dragon.pip.guide()[1..]), is_still: true)
  tab.click("Hint")
  wait(100ms)
  drag(tab, "#stage", vec2(50.0, 100.0), vec2(400.0, 100.0))
  tab.click("Hint")
  wait(100ms)

  (mesh, number) = (Dragon.pip.body().mesh, Dragon.pip.guide()[0])
  turned_away = viewpoint_for(mesh, number, Camera {}).dragged(350.0, 0.0)
  turned_back = viewpoint_for(mesh, number, turned_away)
  expect turned_back != turned_away
  pixel = pixel_of(tab, [mesh.seams[number].from, mesh.seams[number].to], camera: turned_back)
  click_at(tab, "#stage", pixel)
  expect headline(tab) == "Shed in one piece!"
}

test "a hint that was given for other cuts doesn't lead away from a shed that's nearly done" {
  nearly_done: List<Size> = [
    0, 2, 3, 4, 11, 17, 20, 22, 24, 26, 31, 32, 33, 38, 39, 44, 47, 51, 52, 53, 58, 61, 62,
  ]
  tab = open_with(Set.of(nearly_done))
  for button in ["Start over", "Hint", "Undo", "Hint"] { tab.click(button) }
  expect tab.texts(css(".advice p")) == ["That way, a clean rug is 1 click from here."]
}

test "a shed is one click from clean, whatever moves and hints came on the way back to it" {
  set_time_limit(120s)
  seed = each(0..6)
  var rng = random.new(seed)
  begun = Set.of(numbers_in(careless_shed(:pip, seed))[..4 + 2 * seed])
  clean = clean_target(Dragon.pip.body().mesh, begun, Dragon.pip.guide(), edit rng)
  tab = open_with(Set.of(numbers_in(clean)[1..]), is_still: true)

  for _ in 0..4 {
    button = role(:button, ["Start over", "Wriggle out"][rng.below(2)])
    if rng.below(4) > 0 and not tab.is_disabled(button) {
      tab.click(button)
    } else {
      for key in ["n", "x"] { tab.press(key) }
    }
  }

  while not tab.is_disabled("Undo") {
    tab.press("h")
    tab.press("ctrl+z")
  }

  tab.click("Hint")
  expect tab.texts(css(".advice p")) == ["That way, a clean rug is 1 click from here."]
}
