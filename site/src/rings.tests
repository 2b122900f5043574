// Where the ring of a hinted or picked seam comes to lie.
import random
import test_tabs { BoundingBox, BrowserTab, TestColor, css, wait }
import vectors { vec2 }
import ./dragons/clutch { Dragon }
import ./helpers/opening {
  desk, open_finished, open_game, open_with, phones, saved_cuts, touch_screen,
}
import ./picture/camera { Camera, Subject }
import ./picture/falling { Falling }
import ./picture/scene { Scene, subject_in }
import ./picture/viewpoints { Overlay, is_in_sight, viewpoint_for }
import ./player { drag, touch }
import ./rules/flat { Box2, Point2 }
import ./rules/mesh { Mesh }
import ./rules/shed { Shed }

with test_tabs

pub const yellow = TestColor { r: 255, g: 225, b: 77, a: 255 }

// Follows the stage's camera from outside the page. Boxes are measured from the stage's corner.
pub data Onlooker {
  mesh: Mesh,
  shed: Shed,
  size: Point2,
  controls: List<BoundingBox>,
  camera: Camera = Camera {},
}

pub fn Onlooker.new(tab: BrowserTab, dragon: Dragon) -> Onlooker {
  (mesh, stage) = (dragon.body().mesh, tab.bounding_box(css("#stage")))
  Onlooker {
    mesh,
    shed: Shed(mesh, saved_cuts(tab, dragon: dragon), guide: dragon.guide()),
    size: vec2(stage.width.round(), stage.height.round()),
    controls: tab.bounding_boxes(css("button, input, label, .fold"))
      .map(box => BoundingBox { ..box, x: box.x - stage.x, y: box.y - stage.y }),
  }
}

fn Onlooker.subject(self) -> Subject { subject_in(@mesh, @shed, Falling(@shed).landing, 0.0) }

pub fn Onlooker.scene(self) -> Scene {
  Scene(@mesh, @shed, Falling(@shed), @camera.lens(@subject(), @size))
}

// Turns as the game does for a seam, and returns the middle of its ring.
pub fn Onlooker.turn_to(edit self, number: Size) -> Point2 {
  subject = @subject()
  controls = @controls.map(box => Box2 {
    low: vec2(box.x, box.y),
    high: vec2(box.x + box.width, box.y + box.height),
  })

  @camera =
    viewpoint_for(@mesh, number, @camera, overlay: Overlay { size: @size, subject, controls })
  (lens, seam) = (@camera.lens(subject, @size), @mesh.seams[number])
  lens.project(@mesh.corners[seam.from]).mix(lens.project(@mesh.corners[seam.to]), 0.5)
}

fn Onlooker.covering(self, ring: Point2) -> List<BoundingBox> {
  box = BoundingBox { x: ring.x - 18.0, y: ring.y - 18.0, width: 36.0, height: 36.0 }
  @controls.filter(control => control.overlaps(box))
}

pub fn expect_ring_at(tab: BrowserTab, picture: Str, middle: Point2) {
  wait(100ms)
  for way in [vec2(15.0, 0.0), vec2(0.0, 15.0), vec2(-15.0, 0.0), vec2(0.0, -15.0)] {
    expect tab.color_at(css(picture), middle.x + way.x, middle.y + way.y) == yellow
  }
}

// From no cuts, the hints go through the guide. This follows all but the last of so many, and
// returns the middle of that one's ring.
pub fn ask_for_hints(tab: BrowserTab, dragon: Dragon, count: Size) -> Point2 {
  var onlooker = Onlooker(tab, dragon), ring = vec2(0.0, 0.0)
  for turn, seam in dragon.guide()[..count] {
    if turn > 0 { tab.click("Do it for me") }
    tab.click("Hint")
    wait(20ms)
    ring = onlooker.turn_to(seam)
  }

  expect_ring_at(tab, "#stage", ring)
  ring
}

// Presses N, from no pick, until this seam is ringed. Returns the middle of each ring on the way.
pub fn pick_up_to(tab: BrowserTab, dragon: Dragon, seam: Size) -> List<Point2> {
  var onlooker = Onlooker(tab, dragon), rings = List<Point2>()
  for number in 0..=seam {
    tab.press("n")
    wait(20ms)
    rings.push(onlooker.turn_to(number))
  }

  expect_ring_at(tab, "#stage", rings[seam])
  rings
}

test "on a phone on its side, the ring of Pip's 22nd hint is clear, and a tap on it cuts 53" {
  set_time_limit(120s)
  tab = open_game(screen: touch_screen(844, 390), is_still: true)
  ring = ask_for_hints(tab, :pip, 22)
  expect Onlooker(tab, :pip).covering(ring) == []
  touch(tab, "#stage", ring)
  expect saved_cuts(tab) == Set.of(Dragon.pip.guide()[..21] + [53])
  expect not tab.is_checked("Both sides")
}

test "on a phone on its side, each seam that N picks has a clear ring, up to those of the horns" {
  set_time_limit(240s)
  (dragon, last): (Dragon, Size) = each((:pip, 57), (:juniper, 80))
  tab = open_with(Set(), dragon: dragon, screen: touch_screen(844, 390), is_still: true)
  onlooker = Onlooker(tab, dragon)
  for ring in pick_up_to(tab, dragon, last) { expect onlooker.covering(ring) == [] }
}

test "however a dragon was turned, and clean or not, each seam's ring comes into the clear" {
  set_time_limit(240s)
  (dragon, screen) = (each(Dragon.all), each(phones + [desk]))
  var rng = random.new(screen.width)
  for made in [List<Size>(), dragon.guide()] {
    tab = open_with(Set.of(made), dragon: dragon, screen: screen, is_still: true)
    var onlooker = Onlooker(tab, dragon)
    for number in 0..onlooker.mesh.seams.size {
      for _ in 0..3 {
        onlooker.camera = Camera {}.dragged(700.0 * rng.float(), 320.0 * rng.float() - 200.0)
        ring = onlooker.turn_to(number)
        expect onlooker.covering(ring) == []
        expect 18.0 < ring.x < onlooker.size.x - 18.0 and 18.0 < ring.y < onlooker.size.y - 18.0
        expect is_in_sight(onlooker.mesh, number, onlooker.camera)
      }
    }
  }
}

// A drag after which this seam's ring would be covered, if the game took no care over that.
fn Onlooker.awkward_drag(self, start: Camera, seam: Size) -> Point2 {
  List
      .filled_by(700, i => vec2(F64(i % 35) * 20.0 - 340.0, F64(i / 35) * 10.0 - 100.0))
      .first_where(way => {
        var careless = Onlooker { ..self, controls: [], camera: start.dragged(way.x, way.y) }
        @covering(careless.turn_to(seam)) != []
      })
    else panic("some drag leaves it covered")
}

test "the page turns a ring out from under its controls, at a hint or when the phone is turned" {
  set_time_limit(120s)
  phone = touch_screen(360, 740)
  screen = each(phone, touch_screen(740, 360))
  made = Set.of(Dragon.pip.guide().filter(seam => seam != 53))
  var upright = Onlooker(open_with(made, screen: phone, is_still: true), :pip)
  tab = open_with(made, screen: screen, is_still: true)
  var at_first = Onlooker(tab, :pip)
  tab.click("Hint")
  expect_ring_at(tab, "#stage", at_first.turn_to(53))

  way = upright.awkward_drag(at_first.camera, 53)
  drag(tab, "#stage", vec2(180.0, 170.0) - way / 2.0, vec2(180.0, 170.0) + way / 2.0)
  upright.camera = at_first.camera.dragged(way.x, way.y)
  if screen == phone { tab.click("Hint") } else { tab.resize(phone.width, phone.height) }
  ring = upright.turn_to(53)
  expect_ring_at(tab, "#stage", ring)
  expect upright.covering(ring) == []
}

test "on a phone, no button lies over the rug, where it could cover a ring too" {
  set_time_limit(120s)
  tab = open_finished(:juniper, screen: each(phones), is_still: true)
  parts = tab.bounding_boxes(css(".rug button, #rug, .advice"))
  expect parts.size == 5
  for i, part in parts { expect parts[..i].all(other => not part.overlaps(other)) }
}
