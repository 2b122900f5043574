import test_tabs { TestColor, css }
import ./dragons/clutch { Dragon }
import ./helpers/landmarks { bridge, brow, crown, forehead, horn_tip }
import ./helpers/onlooker { spot_on }
import ./helpers/opening { desk, open_game, open_with, saved_cuts }
import ./helpers/player { click_along, click_at, click_seam }
import ./helpers/reading { color_on, offers }
import ./picture/camera { Camera }
import ./rules/flat { incircle }
import ./rules/shed { Shed }

with test_tabs

fn is_olive(color: TestColor) -> Bool { color.g > color.r and color.r > color.b + 15 }
fn is_turquoise(color: TestColor) -> Bool { color.g > color.b and color.b > color.r + 60 }

test "a freed face leaves new skin behind, and comes to lie on the cave's floor" {
  tab = open_game(is_still: true)
  expect is_olive(color_on(tab, forehead))
  click_along(tab, [bridge, crown, brow])
  expect is_turquoise(color_on(tab, forehead))

  mesh = Dragon.pip.body().mesh
  shed = Shed(mesh, saved_cuts(tab), guide: Dragon.pip.guide())
  box = tab.bounding_box(css("#stage"))
  lens = Camera {}.lens(subject_in(mesh, shed, 0.0, 0.0), vec2(box.width, box.height))
  [fallen] = Scene(mesh, shed, Falling(shed), lens).lying else panic("one face is down")
  (center, _) = incircle(fallen.screen)
  expect is_olive(tab.color_at(css("#stage"), center.x, center.y))
}

test "a horn's tip has a gold pin until one cut reaches it, and the brow keeps its pink one" {
  tab = open_game()
  (gold, pink) =
    (TestColor { r: 255, g: 217, b: 138, a: 255 }, TestColor { r: 255, g: 158, b: 203, a: 255 })
  expect color_on(tab, [horn_tip]) == gold and color_on(tab, [brow]) == pink
  click_along(tab, [horn_tip, brow])
  expect color_on(tab, [horn_tip]) != gold and color_on(tab, [brow]) == pink
}

test "a click on the empty cave takes down a question or a hint, and cuts nothing" {
  made = Set.of([Size(4), 10])
  tab = open_with(made, screen: desk, is_still: true)
  empty_cave = spot_on(tab, "#stage", 60.0, 300.0)
  click_seam(tab, 6)
  expect offers(tab) == ["Cut anyway", "Leave it"]
  click_at(tab, "#stage", empty_cave)
  expect offers(tab) == []

  tab.click("Hint")
  expect offers(tab) == ["Do it for me"]
  click_at(tab, "#stage", empty_cave)
  expect offers(tab) == [] and saved_cuts(tab) == made
}
