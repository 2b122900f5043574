// Helpers that play the game through the page, by pointing at the canvas as a person would.
import json
import test_tabs { BoundingBox, BrowserTab, TestColor, css, open_blank_tab, open_tab, wait }
import vectors { vec2 }
import ./rules/cuts { Cuts }
import ./rules/solids { cuts_along }
import ./saving { Saved }
import ./dragons/clutch { Dragon }
import ./picture/camera { Camera }
import ./picture/scene { subject_of }
import ./picture/viewpoints { viewpoint_for }
import ./rules/flat { Point2 }
import ./rules/mesh { Point3 }

// Some of Pip's corners, on the right side of the head.
pub const nose: Size = 0
pub const lip: Size = 1
pub const crown: Size = 4
pub const bridge: Size = 3
pub const skull: Size = 5
pub const brow: Size = 6
pub const nape: Size = 8
pub const cheek: Size = 9
pub const horn_tip: Size = 21

pub fn open_game() -> BrowserTab {
  tab = open_tab("/")
  tab.resize(1200, 800)
  wait(100ms)
  tab
}

// Where the middle of some of a dragon's corners is on the stage.
pub fn pixel_of(
  tab: BrowserTab,
  corners: [Size],
  camera: Camera = Camera {},
  dragon: Dragon = :pip,
) -> Point2 {
  mesh = dragon.body().mesh
  var sum = Point3.zero()
  for corner in corners { sum += mesh.corners[corner] }
  box = tab.bounding_box(css("#stage"))
  camera.lens(subject_of(mesh), vec2(box.width, box.height)).project(sum / F64(corners.size))
}

pub fn point_at_seam(tab: BrowserTab, from: Size, to: Size) {
  pixel = pixel_of(tab, [from, to])
  tab.point_at(css("#stage"), pixel.x, pixel.y)
}

// Clicks each seam along a path of corners.
pub fn click_along(tab: BrowserTab, path: [Size]) {
  for i in 1..path.size {
    point_at_seam(tab, path[i - 1], path[i])
    tab.pointer_down()
    tab.pointer_up()
  }
}

pub fn drag(tab: BrowserTab, canvas: Str, from: Point2, to: Point2) {
  tab.point_at(css(canvas), from.x, from.y)
  tab.pointer_down()
  tab.point_at(css(canvas), to.x, to.y)
  tab.pointer_up()
}

// The drag, in whole pixels, that turns one camera to another.
pub fn way_between(start: Camera, goal: Camera) -> Point2 {
  nudged = start.dragged(1.0, 1.0)
  vec2(
    ((goal.yaw - start.yaw) / (nudged.yaw - start.yaw)).round(),
    ((goal.pitch - start.pitch) / (nudged.pitch - start.pitch)).round(),
  )
}

// Drags the dragon round from where it starts to show a seam, points at that, takes some steps and
// drags it back.
pub fn at_seam(tab: BrowserTab, dragon: Dragon, number: Size, steps: fn()) {
  (mesh, start) = (dragon.body().mesh, Camera {})
  goal = viewpoint_for(mesh, number, start)
  way = way_between(start, goal)
  middle = vec2(378.0, 300.0)
  if goal != start { drag(tab, "#stage", middle, middle + way) }
  wait(50ms)

  seam = mesh.seams[number]
  pixel = pixel_of(tab, [seam.from, seam.to], camera: goal, dragon: dragon)
  tab.point_at(css("#stage"), pixel.x, pixel.y)
  steps()
  if goal != start { drag(tab, "#stage", middle + way, middle) }

  // The pointer has to leave a seam that it has clicked before it can point there again.
  tab.hover(css("h1"))
}

pub fn click_seam(tab: BrowserTab, number: Size, dragon: Dragon = :pip) {
  at_seam(tab, dragon, number, () => {
    tab.pointer_down()
    tab.pointer_up()
  })
}

pub fn color_on(tab: BrowserTab, corners: [Size]) -> TestColor {
  wait(50ms)
  pixel = pixel_of(tab, corners)
  tab.color_at(css("#stage"), pixel.x, pixel.y)
}

pub fn is_white(color: TestColor) -> Bool { min(color.r, min(color.g, color.b)) > 235 }

pub fn is_orange(color: TestColor) -> Bool {
  color.r > 190 and color.r > color.g + 40 and color.g > color.b + 50
}

pub fn headline(tab: BrowserTab) -> Text { tab.texts(css(".advice h2")).join("") }

pub const save_key = "shed-in-one-piece"

// The cuts that the browser has kept for a dragon.
pub fn saved_cuts(tab: BrowserTab, dragon: Dragon = :pip) -> Cuts {
  saved =
    json.try_decode<Saved>(tab.stored(:local, save_key) else "\{}") else panic("it can be read")
  saved.cuts_of(dragon)
}

pub fn pip_cuts(path: [Size]) -> Cuts { cuts_along(Dragon.pip.body().mesh, path) }

// Opens the game as it was left with these cuts in a dragon's skin.
pub fn open_with(made: Cuts, dragon: Dragon = :pip) -> BrowserTab {
  var saved = Saved { chosen: dragon.name }
  saved.keep(dragon, made)
  tab = open_game()
  tab.store(:local, save_key, json.encode(saved))
  tab.reload()
  wait(100ms)
  tab
}

pub const phones: List<(Int, Int)> = [(844, 390), (740, 360), (390, 844), (360, 740)]

// The same in a window of some size, with nothing animated. A phone has a touch screen.
pub fn open_sized(size: (Int, Int), made: [Size], dragon: Dragon = :pip) -> BrowserTab {
  var saved = Saved { chosen: dragon.name }
  saved.keep(dragon, Set.of(made))
  tab = open_blank_tab()
  if phones.has(size) { tab.add_touch_screen() }
  tab.resize(size.0, size.1)
  tab.set_reduced_motion(true)
  tab.store(:local, save_key, json.encode(saved))
  tab.visit("/")
  wait(100ms)
  tab
}

pub fn touch(tab: BrowserTab, picture: Str, pixel: Point2) {
  tab.finger_down(css(picture), pixel.x, pixel.y)
  tab.finger_up()
}

pub fn is_within(inner: BoundingBox, outer: BoundingBox) -> Bool {
  outer.x <= inner.x <= outer.x + outer.width - inner.width
    and outer.y <= inner.y <= outer.y + outer.height - inner.height
}

pub fn figures(tab: BrowserTab) -> List<Text> { tab.texts(css(".figures dd")) }

pub fn is_red(color: TestColor) -> Bool { color.r > 170 and color.g < 90 and color.b < 120 }

pub fn choose_dragon(tab: BrowserTab, dragon: Dragon) {
  tab.click(css("[role=tab] span", text: dragon.title))
  wait(100ms)
}

pub fn open_finished(dragon: Dragon) -> BrowserTab {
  open_with(Set.of(dragon.guide()), dragon: dragon)
}

// Changes a dragon's cuts in one go, as another tab's moves would for a tab that was asleep.
pub fn store_cuts(tab: BrowserTab, made: Cuts, dragon: Dragon = :pip) {
  var saved =
    json.try_decode<Saved>(tab.stored(:local, save_key) else "\{}") else panic("it can be read")
  saved.keep(dragon, made)
  tab.store(:local, save_key, json.encode(saved))
  wait(100ms)
}

pub fn pick_seam(tab: BrowserTab, seam: Size) {
  tab.press("escape")
  for _ in 0..=seam { tab.press("n") }
}

// Splits or mends a seam from the keyboard.
pub fn snip_by_keys(tab: BrowserTab, seam: Size) {
  pick_seam(tab, seam)
  tab.press("x")
}

// The walkthrough's heading, and the sentences under it.
pub fn step_title(tab: BrowserTab) -> Text { tab.texts(css("#walkthrough-title")).join("") }
pub fn step_words(tab: BrowserTab) -> List<Text> { tab.texts(css(".words p, .words li")) }

pub fn build_to(tab: BrowserTab, step: Int) {
  tab.click("Build it")
  for _ in 0..step { tab.press("right") }
}

// The buttons on the advice card.
pub fn offers(tab: BrowserTab) -> List<Text> { tab.texts(css(".advice > .row > button")) }
