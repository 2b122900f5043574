import test_tabs { BrowserTab, TestColor, css, wait }
import ./dragons/clutch { Dragon }
import ./helpers/landmarks { bridge, brow, cheek, crown, horn_tip, nape, pip_cuts, skull }
import ./helpers/onlooker { plan_in }
import ./helpers/opening { open_game, open_with, saved_cuts }
import ./helpers/player { click_along, click_at, point_at_seam }
import ./helpers/reading { color_on, figures, is_red }
import ./rules/flat { Triangle, common_part, incircle }
import ./rules/shed { Shed }

with test_tabs

fn face_with(corners: [Size]) -> Size {
  Dragon.pip.body().mesh.faces.find_where(face => corners.all(corner => face.corners.has(corner)))
    else panic("Pip has that face")
}

fn outline_of(tab: BrowserTab, corners: [Size]) -> Triangle {
  plan_in(tab).outlines[face_with(corners)]
}

fn color_in(tab: BrowserTab, corners: [Size]) -> TestColor {
  (center, _) = incircle(outline_of(tab, corners))
  tab.color_at(css("#rug"), center.x, center.y)
}

test "a freed face is counted, and lands on the rug" {
  tab = open_game()
  expect figures(tab) == ["0 of 46", "24", "1", "0"]
  expect tab.is_visible("Freed faces land here, each at its true shape.")
  click_along(tab, [bridge, crown, brow])
  expect figures(tab) == ["1 of 46", "22", "1", "0"]
  expect color_in(tab, [bridge, crown, brow]).a < 50
  wait(2s)
  expect color_in(tab, [bridge, crown, brow]).a == 255
  expect color_in(tab, [bridge, brow, cheek]).a < 50
}

test "a cut can be mended by clicking its edge on the rug" {
  tab = open_with(pip_cuts([bridge, crown, brow]))
  outline = outline_of(tab, [bridge, crown, brow])

  // This face's corners are brow, bridge and crown, in that order.
  click_at(tab, "#rug", outline[1].mix(outline[2], 0.5))
  expect saved_cuts(tab) == pip_cuts([crown, brow])
}

test "with one cut into the brow, the faces beside that cut collide and turn red" {
  tab = open_with(pip_cuts([bridge, crown, horn_tip, skull, nape, cheek, brow]))
  expect figures(tab) == ["7 of 46", "18", "1", "1"]
  expect is_red(color_on(tab, [brow, brow, brow, nape, nape, cheek]))
  expect not is_red(color_on(tab, [bridge, crown, brow]))

  // Without that cut, the six faces round the brow go back on.
  click_along(tab, [cheek, brow])
  expect figures(tab) == ["1 of 46", "19", "1", "0"]
}

test "the rug can be zoomed in on, and shown whole again" {
  tab = open_with(pip_cuts([bridge, crown, brow]))
  expect tab.is_disabled("Zoom out")
  tab.click("Zoom in")
  tab.click("Zoom in")
  wait(50ms)
  expect color_in(tab, [bridge, crown, brow]).a < 255
  tab.click("Show all")
  wait(50ms)
  expect color_in(tab, [bridge, crown, brow]).a == 255
}

test "pointing at a seam says what a click on it would do" {
  tab = open_with(pip_cuts([bridge, crown, horn_tip, skull, nape, cheek]))
  point_at_seam(tab, cheek, brow)
  expect tab.texts(css(".forecast")) == ["Split · frees 6 faces · adds 1 overlap"]
  click_along(tab, [cheek, brow])
  point_at_seam(tab, bridge, brow)
  expect tab.count(css(".forecast")) == 0
  point_at_seam(tab, cheek, brow)
  expect tab.texts(css(".forecast")) == ["Mend · puts back 6 faces · clears 1 overlap"]
}

test "the patch where two faces overlap is picked out" {
  tab = open_with(pip_cuts([bridge, crown, horn_tip, skull, nape, cheek, brow]))
  ([a, b, c], [d, e, f]) =
    (outline_of(tab, [brow, bridge, cheek]), outline_of(tab, [brow, nape, cheek]))
  [p, q, r, ..] = common_part([a, c, b], [d, f, e]) else panic("those faces overlap")
  spot = (p + q + r) / 3.0
  color = tab.color_at(css("#rug"), spot.x, spot.y)
  expect color.r > 230 and color.g > 130
}

test "every face of the rug is shown at one scale, and within the canvas" {
  mesh = Dragon.thistle.body().mesh
  shed = Shed(mesh, Set.of(Dragon.thistle.guide()))
  shown = Plan(mesh, shed, Falling(shed), vec2(400.0, 300.0), Placement {})
  expect shown.lying.map(facet => facet.face) == List.filled_by(104, face => Size(face))
  for facet in shown.lying {
    points = mesh.points_of(facet.face)
    for k, corner in facet.screen {
      true_length = (points[(k + 1) % 3] - points[k]).length() * shown.pixels_per_unit
      expect (facet.screen[(k + 1) % 3] - corner).length().is_near(true_length, 1e-6)
      expect 0.0 < corner.x < 400.0 and 0.0 < corner.y < 300.0
    }
  }
}
