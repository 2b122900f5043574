// What's lit and forecast when a picture moves under a pointer that doesn't.
import random
import test_tabs { BrowserTab, css, wait }
import vectors { vec2 }
import ./dragons/clutch { Dragon }
import ./helpers/onlooker { Onlooker, pixel_of, plan_in, spot_on }
import ./helpers/opening { desk, open_finished, open_game, open_with, saved_cuts }
import ./helpers/player { click_here, point_at }
import ./helpers/reading { is_yellow_at }
import ./picture/camera { Camera }
import ./rules/flat { Point2, incircle }

with test_tabs

// Whether a seam of Pip's has a band of yellow beside it.
fn is_lit(tab: BrowserTab, number: Size, camera: Camera) -> Bool {
  wait(50ms)
  seam = Dragon.pip.body().mesh.seams[number]
  (from, to) =
    (pixel_of(tab, [seam.from], camera: camera), pixel_of(tab, [seam.to], camera: camera))
  aside = (to - from).normalize_or_zero().perpendicular() * 2.5
  [aside, -aside].any(offset => is_yellow_at(tab, "#stage", from.mix(to, 0.5) + offset))
}

test "after three presses of + under a still pointer, the seam that's lit is the one that's cut" {
  set_time_limit(120s)
  (x, y, before, after): (F64, F64, Size?, Size) =
    each((520.0, 390.0, 38, 33), (560.0, 450.0, none, 36))
  tab = open_game(screen: desk, is_still: true)
  spot = spot_on(tab, "#stage", x, y)
  tab.focus(css("#stage"))
  point_at(tab, "#stage", spot)
  if before is some(seam) {
    expect is_lit(tab, seam, Camera {})
  } else {
    expect tab.count(css(".forecast")) == 0
  }

  for _ in 0..3 { tab.press("+") }
  zoomed = Camera {}.zoomed(8.0)
  expect is_lit(tab, after, zoomed) and not is_lit(tab, 38, zoomed)
  expect tab.texts(css(".forecast")) == ["Split"]
  click_here(tab)
  expect saved_cuts(tab) == Set.of([after])
}

// The forecast or the warning, which differ for most seams of a shed that's nearly done, and
// whether the cursor says that there's a seam.
fn said(tab: BrowserTab) -> (List<Text>, Int) {
  wait(50ms)
  (tab.texts(css(".forecast, .advice h2")), tab.count(css("canvas.pointing")))
}

fn expect_as_if_pointed_afresh(tab: BrowserTab, picture: Str, spot: Point2) {
  before = said(tab)
  tab.hover(css("h1"))
  point_at(tab, picture, spot)
  expect said(tab) == before
}

const nearly_done: List<Size> = Dragon.pip.guide()[1..]

test "however the player moves a picture, what's said is what a fresh pointer would get there" {
  set_time_limit(240s)
  picture = each("#stage", "#rug")
  tab = open_with(Set.of(nearly_done), screen: desk, is_still: true)
  box = tab.bounding_box(css(picture))
  faces = if picture == "#rug" { plan_in(tab).lying } else { Onlooker(tab, :pip).scene().raised }
  var rng = random.new(each(0..2)), times_lit = 0
  for _ in 0..24 {
    // A rug that's zoomed far in is mostly gaps.
    if picture == "#rug" and rng.below(2) == 0 { tab.press_in(css(picture), "0") }

    // A test's wheel turns at the middle.
    way = rng.below(8)
    (on_face, _) = incircle(faces[rng.below(faces.size)].screen)
    spot = if way == 0 { vec2(box.width, box.height) / 2.0 } else { on_face }
    point_at(tab, picture, spot)

    // Each of these puts the light out, until the pointer or the picture moves.
    match rng.below(6) {
      0 => tab.press("n")
      1 => tab.press("escape")
      2 => {
        click_here(tab)
        tab.press(if tab.is_visible("Leave it") { "escape" } else { "ctrl+z" })
        wait(50ms)
      }
      else => {}
    }

    match way {
      0 => tab.scroll_by(css(picture), 0.0, 300.0 * rng.float() - 150.0)
      1 if picture == "#rug" =>
        tab.press_in(if tab.is_disabled("Zoom in") { "Zoom out" } else { "Zoom in" }, "enter")
      else => tab.press_in(css(picture), ["left", "right", "up", "down", "+", "-"][rng.below(6)])
    }

    expect_as_if_pointed_afresh(tab, picture, spot)
    if said(tab).1 > 0 { times_lit += 1 }
  }

  expect times_lit > 4
}

test "a light doesn't stay behind when the game itself moves a picture from under the pointer" {
  set_time_limit(120s)
  picture = each("#stage", "#rug")
  tab = open_finished(:pip, screen: desk, is_still: true)
  tab.click("Start over")
  tab.click("Start over anyway")
  tab.click("Undo")
  lying = if picture == "#rug" { plan_in(tab).lying } else { Onlooker(tab, :pip).scene().lying }
  spot = lying.map(facet => incircle(facet.screen).0).min_by(at => at.x) else panic("it's down")
  point_at(tab, picture, spot)
  expect said(tab).1 > 0

  // This takes every face off the floor.
  tab.press("ctrl+shift+z")
  expect_as_if_pointed_afresh(tab, picture, spot)
}

test "a pick or a hint that turns the dragon under a still pointer keeps its own forecast" {
  set_time_limit(120s)
  tab = open_game(screen: desk)
  tab.point_at(css("#stage"), 400.0, 330.0)
  expect said(tab) == (["Split", "Pip wants to keep this skin as a rug"], 2)
  (key, seam): (Str, Size) = each(("n", 0), ("p", 68), ("h", 0))
  tab.press(key)
  wait(1s)
  expect said(tab).1 == 0 and tab.count(css(".forecast")) == if key == "h" { 0 } else { 1 }
  tab.press("x")
  expect saved_cuts(tab) == Set.of([seam])
}
