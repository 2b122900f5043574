// Reading back what the page shows: its words, its boxes and the colors on its canvases.
import test_tabs { BoundingBox, BrowserTab, TestColor, css, wait }
import vectors { vec2 }
import ../dragons/clutch { Dragon }
import ../picture/camera { Camera }
import ../picture/portrait { Portrait }
import ../rules/flat { Point2 }
import ./onlooker { pixel_of, portrait_size }

pub fn headline(tab: BrowserTab) -> Text { tab.texts(css(".advice h2")).join("") }

// The buttons on the advice card.
pub fn offers(tab: BrowserTab) -> List<Text> { tab.texts(css(".advice > .row > button")) }

pub fn figures(tab: BrowserTab) -> List<Text> { tab.texts(css(".figures dd")) }

// The walkthrough's heading, and the sentences under it.
pub fn step_title(tab: BrowserTab) -> Text { tab.texts(css("#walkthrough-title")).join("") }
pub fn step_words(tab: BrowserTab) -> List<Text> { tab.texts(css(".words p, .words li")) }

pub fn is_within(inner: BoundingBox, outer: BoundingBox) -> Bool {
  outer.x <= inner.x <= outer.x + outer.width - inner.width
    and outer.y <= inner.y <= outer.y + outer.height - inner.height
}

// The color of a lit seam, and of its ring.
pub const yellow = TestColor { r: 255, g: 225, b: 77, a: 255 }

pub fn is_white(color: TestColor) -> Bool { min(color.r, min(color.g, color.b)) > 235 }

pub fn is_orange(color: TestColor) -> Bool {
  color.r > 190 and color.r > color.g + 40 and color.g > color.b + 50
}

pub fn is_red(color: TestColor) -> Bool { color.r > 170 and color.g < 90 and color.b < 120 }

// The color at the middle of some of Pip's corners, on the stage.
pub fn color_on(tab: BrowserTab, corners: [Size]) -> TestColor {
  wait(50ms)
  pixel = pixel_of(tab, corners)
  tab.color_at(css("#stage"), pixel.x, pixel.y)
}

// Some of the floor is off the canvas.
pub fn is_yellow_at(tab: BrowserTab, picture: Str, spot: Point2) -> Bool {
  box = tab.bounding_box(css(picture))
  0.0 < spot.x < box.width
    and 0.0 < spot.y < box.height
    and tab.color_at(css(picture), spot.x, spot.y) == yellow
}

pub fn expect_ring_at(tab: BrowserTab, picture: Str, middle: Point2) {
  wait(100ms)
  for way in [vec2(15.0, 0.0), vec2(0.0, 15.0), vec2(-15.0, 0.0), vec2(0.0, -15.0)] {
    expect tab.color_at(css(picture), middle.x + way.x, middle.y + way.y) == yellow
  }
}

// The colors at some spots along the middle half of a seam, on the paper dragon.
pub fn colors_along(
  tab: BrowserTab,
  dragon: Dragon,
  camera: Camera,
  seam: Size,
  count: Size,
) -> List<TestColor> {
  mesh = dragon.body().mesh
  (from, to) = Portrait(mesh, camera, portrait_size(tab)).ends_of(mesh, seam)
  List.filled_by(count, i => {
    pixel = from.mix(to, 0.25 + 0.5 * (F64(i) + 0.5) / F64(count))
    tab.color_at(css("#portrait"), pixel.x, pixel.y)
  })
}
