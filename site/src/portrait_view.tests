import test_tabs { BrowserTab, TestColor, css, wait }
import ./dragons/sheds { number_on_guide }
import ./helpers/onlooker { portrait_size }
import ./helpers/opening { open_finished, saved_cuts }
import ./helpers/player { click_at, drag }
import ./helpers/reading { colors_along, step_title, yellow }
import ./picture/camera { Camera }
import ./picture/picking { seam_under }

with test_tabs

const joined_color = TestColor { r: 6, g: 96, b: 58, a: 255 }

// Opens the walkthrough on Pip's guide, and returns the camera that it starts with.
fn open_portrait() -> (BrowserTab, Camera) {
  tab = open_finished(:pip, is_still: true)
  tab.click("Build it")
  wait(100ms)
  (tab, whole_view(Dragon.pip.body().mesh, none, Camera {}, portrait_size(tab)))
}

// Turns Pip by hand until a seam is in view, and clicks it.
fn turn_and_click(tab: BrowserTab, camera: Camera, seam: Size) -> Camera {
  (mesh, size) = (Dragon.pip.body().mesh, portrait_size(tab))
  var turned = camera
  for _ in 0..8 {
    shown = Portrait(mesh, turned, size)
    (from, to) = shown.ends_of(mesh, seam)
    if seam_under(mesh, shown.facets, from.mix(to, 0.5)) == seam {
      click_at(tab, "#portrait", from.mix(to, 0.5))
      wait(100ms)
      return turned
    }

    drag(tab, "#portrait", vec2(20.0, 20.0), vec2(110.0, 20.0))
    turned = turned.dragged(90.0, 0.0)
  }

  panic("the seam never came into view")
}

test "a click on a cut goes to its step, and one on a whole seam does nothing" {
  (tab, start) = open_portrait()
  turned = turn_and_click(tab, start, 4)
  expect step_title(tab) == "Get ready"
  _ = turn_and_click(tab, turned, 45)
  expect step_title(tab) == "Seam 24 of 24" and saved_cuts(tab) == Set.of(Dragon.pip.guide())
  tab.press("escape")
  expect tab.is_disabled("Undo") and not tab.is_visible("Cut anyway")
}

test "a seam is dotted while it's open, then lit, and solid once it's joined" {
  (tab, start) = open_portrait()
  mesh = Dragon.pip.body().mesh
  camera = whole_view(mesh, 45, turn_and_click(tab, start, 45), portrait_size(tab))
  expect colors_along(tab, :pip, camera, 45, 12).all(color => color == yellow)

  // The focus is on the dragon now, and the arrows step without turning it.
  tab.press("right")
  wait(100ms)
  expect step_title(tab) == "Pip is finished"
  tab.press("right")
  wait(100ms)
  expect colors_along(tab, :pip, camera, 45, 12).all(color => color == joined_color)

  for _ in 0..2 { tab.press("left") }
  wait(100ms)
  before = Dragon.pip.guide().first_where(cut => number_on_guide(:pip, cut) == 23)
    else panic("there's a 23")
  turned = whole_view(mesh, before, camera, portrait_size(tab))
  expect colors_along(tab, :pip, turned, before, 1) == [yellow]
  expect 5 < colors_along(tab, :pip, turned, 45, 25).count(color => color.r > color.g + 80) < 20
}

test "the dragon can be zoomed, and the next step shows the whole of it again" {
  (tab, _) = open_portrait()
  size = portrait_size(tab)
  rim = List.filled_by(20, i => vec2(size.x - 8.0, size.y * F64(i) / 20.0))
  expect rim.all(pixel => tab.color_at(css("#portrait"), pixel.x, pixel.y).a == 0)
  tab.scroll_by(css("#portrait"), 0.0, -400.0)
  wait(100ms)
  expect rim.any(pixel => tab.color_at(css("#portrait"), pixel.x, pixel.y).a == 255)
  tab.click("Next")
  wait(100ms)
  expect rim.all(pixel => tab.color_at(css("#portrait"), pixel.x, pixel.y).a == 0)
}

test "with Shift, an arrow turns the dragon and doesn't step" {
  (tab, start) = open_portrait()
  before = colors_along(tab, :pip, start, 4, 5)
  tab.press_in(css("#portrait"), "shift+right")
  wait(100ms)
  expect step_title(tab) == "Get ready" and colors_along(tab, :pip, start, 4, 5) != before
}
