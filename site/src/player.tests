// Helpers that play the game through the page, by pointing at the canvas as a person would.
import test_tabs { BoundingBox, BrowserTab, TestColor, css, wait }
import vectors { vec2 }
import ./dragons/clutch { Dragon }
import ./picture/camera { Camera }
import ./picture/scene { subject_of }
import ./picture/viewpoints { viewpoint_for }
import ./rules/cuts { Cuts }
import ./rules/flat { Point2 }
import ./rules/mesh { Point3 }
import ./rules/solids { cuts_along }

// Some of Pip's corners, on the right side of the head.
pub const nose: Size = 0
pub const lip: Size = 1
pub const crown: Size = 4
pub const bridge: Size = 3
pub const skull: Size = 5
pub const brow: Size = 6
pub const nape: Size = 8
pub const cheek: Size = 9
pub const horn_tip: Size = 21

// Where the middle of some of a dragon's corners is on the stage.
pub fn pixel_of(
  tab: BrowserTab,
  corners: [Size],
  camera: Camera = Camera {},
  dragon: Dragon = :pip,
) -> Point2 {
  mesh = dragon.body().mesh
  var sum = Point3.zero()
  for corner in corners { sum += mesh.corners[corner] }
  box = tab.bounding_box(css("#stage"))
  camera.lens(subject_of(mesh), vec2(box.width, box.height)).project(sum / F64(corners.size))
}

pub fn point_at_seam(tab: BrowserTab, from: Size, to: Size) {
  pixel = pixel_of(tab, [from, to])
  tab.point_at(css("#stage"), pixel.x, pixel.y)
}

// Clicks each seam along a path of corners.
pub fn click_along(tab: BrowserTab, path: [Size]) {
  for i in 1..path.size {
    point_at_seam(tab, path[i - 1], path[i])
    tab.pointer_down()
    tab.pointer_up()
  }
}

pub fn drag(tab: BrowserTab, canvas: Str, from: Point2, to: Point2) {
  tab.point_at(css(canvas), from.x, from.y)
  tab.pointer_down()
  tab.point_at(css(canvas), to.x, to.y)
  tab.pointer_up()
}

// The drag, in whole pixels, that turns one camera to another.
pub fn way_between(start: Camera, goal: Camera) -> Point2 {
  nudged = start.dragged(1.0, 1.0)
  vec2(
    ((goal.yaw - start.yaw) / (nudged.yaw - start.yaw)).round(),
    ((goal.pitch - start.pitch) / (nudged.pitch - start.pitch)).round(),
  )
}

// Drags the dragon round from where it starts to show a seam, points at that, takes some steps and
// drags it back.
pub fn at_seam(tab: BrowserTab, dragon: Dragon, number: Size, steps: fn()) {
  (mesh, start) = (dragon.body().mesh, Camera {})
  goal = viewpoint_for(mesh, number, start)
  way = way_between(start, goal)
  middle = vec2(378.0, 300.0)
  if goal != start { drag(tab, "#stage", middle, middle + way) }
  wait(50ms)

  seam = mesh.seams[number]
  pixel = pixel_of(tab, [seam.from, seam.to], camera: goal, dragon: dragon)
  tab.point_at(css("#stage"), pixel.x, pixel.y)
  steps()
  if goal != start { drag(tab, "#stage", middle + way, middle) }

  // The pointer has to leave a seam that it has clicked before it can point there again.
  tab.hover(css("h1"))
}

pub fn click_seam(tab: BrowserTab, number: Size, dragon: Dragon = :pip) {
  at_seam(tab, dragon, number, () => {
    tab.pointer_down()
    tab.pointer_up()
  })
}

pub fn color_on(tab: BrowserTab, corners: [Size]) -> TestColor {
  wait(50ms)
  pixel = pixel_of(tab, corners)
  tab.color_at(css("#stage"), pixel.x, pixel.y)
}

pub fn is_white(color: TestColor) -> Bool { min(color.r, min(color.g, color.b)) > 235 }

pub fn is_orange(color: TestColor) -> Bool {
  color.r > 190 and color.r > color.g + 40 and color.g > color.b + 50
}

pub fn headline(tab: BrowserTab) -> Text { tab.texts(css(".advice h2")).join("") }

pub fn pip_cuts(path: [Size]) -> Cuts { cuts_along(Dragon.pip.body().mesh, path) }

pub fn touch(tab: BrowserTab, picture: Str, pixel: Point2) {
  tab.finger_down(css(picture), pixel.x, pixel.y)
  tab.finger_up()
}

pub fn is_within(inner: BoundingBox, outer: BoundingBox) -> Bool {
  outer.x <= inner.x <= outer.x + outer.width - inner.width
    and outer.y <= inner.y <= outer.y + outer.height - inner.height
}

pub fn figures(tab: BrowserTab) -> List<Text> { tab.texts(css(".figures dd")) }

pub fn is_red(color: TestColor) -> Bool { color.r > 170 and color.g < 90 and color.b < 120 }

pub fn choose_dragon(tab: BrowserTab, dragon: Dragon) {
  tab.click(css("[role=tab] span", text: dragon.title))
  wait(100ms)
}

pub fn pick_seam(tab: BrowserTab, seam: Size) {
  tab.press("escape")
  for _ in 0..=seam { tab.press("n") }
}

// Splits or mends a seam from the keyboard.
pub fn snip_by_keys(tab: BrowserTab, seam: Size) {
  pick_seam(tab, seam)
  tab.press("x")
}

// The walkthrough's heading, and the sentences under it.
pub fn step_title(tab: BrowserTab) -> Text { tab.texts(css("#walkthrough-title")).join("") }
pub fn step_words(tab: BrowserTab) -> List<Text> { tab.texts(css(".words p, .words li")) }

pub fn build_to(tab: BrowserTab, step: Int) {
  tab.click("Build it")
  for _ in 0..step { tab.press("right") }
}

// The buttons on the advice card.
pub fn offers(tab: BrowserTab) -> List<Text> { tab.texts(css(".advice > .row > button")) }
