// Where the ring of a hinted or picked seam comes to lie.
import random
import test_tabs { css }
import vectors { vec2 }
import ./dragons/clutch { Dragon }
import ./helpers/onlooker { Onlooker }
import ./helpers/opening {
  desk, open_finished, open_game, open_with, phones, saved_cuts, touch_screen,
}
import ./helpers/player { ask_for_hints, drag, pick_up_to, tap_at }
import ./helpers/reading { expect_ring_at }
import ./picture/camera { Camera }
import ./picture/viewpoints { is_in_sight }
import ./rules/flat { Point2 }

with test_tabs

test "on a phone on its side, the ring of Pip's 22nd hint is clear, and a tap on it cuts 53" {
  set_time_limit(120s)
  tab = open_game(screen: touch_screen(844, 390), is_still: true)
  ring = ask_for_hints(tab, :pip, 22)
  expect Onlooker(tab, :pip).covering(ring) == []
  tap_at(tab, "#stage", ring)
  expect saved_cuts(tab) == Set.of(Dragon.pip.guide()[..21] + [53])
  expect not tab.is_checked("Both sides")
}

test "on a phone on its side, each seam that N picks has a clear ring, up to those of the horns" {
  set_time_limit(240s)
  (dragon, last): (Dragon, Size) = each((:pip, 57), (:juniper, 80))
  tab = open_with(Set(), dragon: dragon, screen: touch_screen(844, 390), is_still: true)
  onlooker = Onlooker(tab, dragon)
  for ring in pick_up_to(tab, dragon, last) { expect onlooker.covering(ring) == [] }
}

test "however a dragon was turned, and clean or not, each seam's ring comes into the clear" {
  set_time_limit(240s)
  (dragon, screen) = (each(Dragon.all), each(phones + [desk]))
  var rng = random.new(screen.width)
  for made in [List<Size>(), dragon.guide()] {
    tab = open_with(Set.of(made), dragon: dragon, screen: screen, is_still: true)
    var onlooker = Onlooker(tab, dragon)
    for number in 0..onlooker.mesh.seams.size {
      for _ in 0..3 {
        onlooker.camera = Camera {}.dragged(700.0 * rng.float(), 320.0 * rng.float() - 200.0)
        ring = onlooker.turn_to(number)
        expect onlooker.covering(ring) == []
        expect 18.0 < ring.x < onlooker.size.x - 18.0 and 18.0 < ring.y < onlooker.size.y - 18.0
        expect is_in_sight(onlooker.mesh, number, onlooker.camera)
      }
    }
  }
}

// A drag after which this seam's ring would be covered, if the game took no care over that.
fn awkward_drag(onlooker: Onlooker, start: Camera, seam: Size) -> Point2 {
  List
      .filled_by(700, i => vec2(F64(i % 35) * 20.0 - 340.0, F64(i / 35) * 10.0 - 100.0))
      .first_where(way => {
        var careless = Onlooker { ..onlooker, controls: [], camera: start.dragged(way.x, way.y) }
        onlooker.covering(careless.turn_to(seam)) != []
      })
    else panic("some drag leaves it covered")
}

test "the page turns a ring out from under its controls, at a hint or when the phone is turned" {
  set_time_limit(120s)
  phone = touch_screen(360, 740)
  screen = each(phone, touch_screen(740, 360))
  made = Set.of(Dragon.pip.guide().filter(seam => seam != 53))
  var upright = Onlooker(open_with(made, screen: phone, is_still: true), :pip)
  tab = open_with(made, screen: screen, is_still: true)
  var at_first = Onlooker(tab, :pip)
  tab.click("Hint")
  expect_ring_at(tab, "#stage", at_first.turn_to(53))

  way = awkward_drag(upright, at_first.camera, 53)
  drag(tab, "#stage", vec2(180.0, 170.0) - way / 2.0, vec2(180.0, 170.0) + way / 2.0)
  upright.camera = at_first.camera.dragged(way.x, way.y)
  if screen == phone { tab.click("Hint") } else { tab.resize(phone.width, phone.height) }
  ring = upright.turn_to(53)
  expect_ring_at(tab, "#stage", ring)
  expect upright.covering(ring) == []
}

test "every control over the stage is marked as one for rings to keep clear of" {
  tab = open_finished(:pip, is_still: true)
  controls = ".cave > .frame :is(button, input, select, label, a)"
  expect tab.count(css(controls)) == 9
  expect tab.count(css("{controls}:not([data-covers-stage], [data-covers-stage] *)")) == 0
}

test "on a phone, no button lies over the rug, where it could cover a ring too" {
  set_time_limit(120s)
  tab = open_finished(:juniper, screen: each(phones), is_still: true)
  parts = tab.bounding_boxes(css(".rug button, #rug, .advice"))
  expect parts.size == 5
  for i, part in parts { expect parts[..i].all(other => not part.overlaps(other)) }
}
