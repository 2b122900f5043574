// Playing the game through the page, by pointer, finger and keys, as a person would.
import test_tabs { BrowserTab, css, wait }
import vectors { vec2 }
import ../dragons/clutch { Dragon }
import ../picture/camera { Camera }
import ../picture/viewpoints { viewpoint_for }
import ../rules/flat { Point2 }
import ../rules/mesh { Edge }
import ./onlooker { Onlooker, chart_in, pixel_of }
import ./reading { expect_ring_at }

pub fn point_at(tab: BrowserTab, picture: Str, pixel: Point2) {
  tab.point_at(css(picture), pixel.x, pixel.y)
}

// Clicks wherever the pointer is, without moving it.
pub fn click_here(tab: BrowserTab) {
  tab.pointer_down()
  tab.pointer_up()
}

pub fn click_at(tab: BrowserTab, picture: Str, pixel: Point2) {
  point_at(tab, picture, pixel)
  click_here(tab)
}

pub fn tap_at(tab: BrowserTab, picture: Str, pixel: Point2) {
  tab.finger_down(css(picture), pixel.x, pixel.y)
  tab.finger_up()
}

pub fn drag(tab: BrowserTab, picture: Str, from: Point2, to: Point2) {
  point_at(tab, picture, from)
  tab.pointer_down()
  point_at(tab, picture, to)
  tab.pointer_up()
}

pub fn point_at_seam(tab: BrowserTab, from: Size, to: Size) {
  point_at(tab, "#stage", pixel_of(tab, [from, to]))
}

// Clicks each seam along a path of corners.
pub fn click_along(tab: BrowserTab, path: [Size]) {
  for i in 1..path.size {
    click_at(tab, "#stage", pixel_of(tab, [path[i - 1], path[i]]))
  }
}

// The drag, in whole pixels, that turns one camera to another.
pub fn way_between(start: Camera, goal: Camera) -> Point2 {
  nudged = start.dragged(1.0, 1.0)
  vec2(
    ((goal.yaw - start.yaw) / (nudged.yaw - start.yaw)).round(),
    ((goal.pitch - start.pitch) / (nudged.pitch - start.pitch)).round(),
  )
}

// Drags the dragon round from where it starts to show a seam, points at that, takes some steps and
// drags it back.
pub fn at_seam(tab: BrowserTab, dragon: Dragon, number: Size, steps: fn()) {
  (mesh, start) = (dragon.body().mesh, Camera {})
  goal = viewpoint_for(mesh, number, start)
  way = way_between(start, goal)
  middle = vec2(378.0, 300.0)
  if goal != start { drag(tab, "#stage", middle, middle + way) }
  wait(50ms)

  seam = mesh.seams[number]
  point_at(tab, "#stage", pixel_of(tab, [seam.from, seam.to], camera: goal, dragon: dragon))
  steps()
  if goal != start { drag(tab, "#stage", middle + way, middle) }

  // The pointer has to leave a seam that it has clicked before it can point there again.
  tab.hover(css("h1"))
}

pub fn click_seam(tab: BrowserTab, number: Size, dragon: Dragon = :pip) {
  at_seam(tab, dragon, number, () => click_here(tab))
}

pub fn choose_dragon(tab: BrowserTab, dragon: Dragon) {
  tab.click(css("[role=tab] span", text: dragon.title))
  wait(100ms)
}

pub fn pick_seam(tab: BrowserTab, seam: Size) {
  tab.press("escape")
  for _ in 0..=seam { tab.press("n") }
}

// Splits or mends a seam from the keyboard.
pub fn snip_by_keys(tab: BrowserTab, seam: Size) {
  pick_seam(tab, seam)
  tab.press("x")
}

pub fn build_to(tab: BrowserTab, step: Int) {
  tab.click("Build it")
  for _ in 0..step { tab.press("right") }
}

// Clicks an edge of Pip's pattern, in the walkthrough.
pub fn click_edge(tab: BrowserTab, edge: Edge) {
  wait(50ms)
  (from, to) = chart_in(tab, :pip).ends_of(edge)
  click_at(tab, "#chart", from.mix(to, 0.5))
}

// From no cuts, the hints go through the guide. This follows all but the last of so many, and
// returns the middle of that one's ring.
pub fn ask_for_hints(tab: BrowserTab, dragon: Dragon, count: Size) -> Point2 {
  var onlooker = Onlooker(tab, dragon), ring = vec2(0.0, 0.0)
  for turn, seam in dragon.guide()[..count] {
    if turn > 0 { tab.click("Do it for me") }
    tab.click("Hint")
    wait(20ms)
    ring = onlooker.turn_to(seam)
  }

  expect_ring_at(tab, "#stage", ring)
  ring
}

// Presses N, from no pick, until this seam is ringed. Returns the middle of each ring on the way.
pub fn pick_up_to(tab: BrowserTab, dragon: Dragon, seam: Size) -> List<Point2> {
  var onlooker = Onlooker(tab, dragon), rings = List<Point2>()
  for number in 0..=seam {
    tab.press("n")
    wait(20ms)
    rings.push(onlooker.turn_to(number))
  }

  expect_ring_at(tab, "#stage", rings[seam])
  rings
}
