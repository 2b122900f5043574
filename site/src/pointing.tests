// What's lit and forecast when a picture moves under a pointer that doesn't.
import test_tabs { BrowserTab, css, wait }
import vectors { vec2 }
import ./aiming { desk, is_yellow_at, spot_on }
import ./dragons/clutch { Dragon }
import ./picture/camera { Camera }
import ./player { open_sized, pixel_of, saved_cuts }

with test_tabs

// Whether a seam of Pip's has a band of yellow beside it.
fn is_lit(tab: BrowserTab, number: Size, camera: Camera) -> Bool {
  wait(50ms)
  seam = Dragon.pip.body().mesh.seams[number]
  (from, to) =
    (pixel_of(tab, [seam.from], camera: camera), pixel_of(tab, [seam.to], camera: camera))
  aside = (to - from).normalize_or_zero().perpendicular() * 2.5
  [aside, -aside].any(offset => is_yellow_at(tab, "#stage", from.mix(to, 0.5) + offset))
}

test "after three presses of + under a still pointer, the seam that's lit is the one that's cut" {
  set_time_limit(120s)
  (x, y, before, after): (F64, F64, Size?, Size) =
    each((520.0, 390.0, 38, 33), (560.0, 450.0, none, 36))
  tab = open_sized(desk, [])
  spot = spot_on(tab, "#stage", x, y)
  tab.focus(css("#stage"))
  tab.point_at(css("#stage"), spot.x, spot.y)
  if before is some(seam) {
    expect is_lit(tab, seam, Camera {})
  } else {
    expect tab.count(css(".forecast")) == 0
  }

  for _ in 0..3 { tab.press("+") }
  zoomed = Camera {}.zoomed(8.0)
  expect is_lit(tab, after, zoomed) and not is_lit(tab, 38, zoomed)
  expect tab.texts(css(".forecast")) == ["Split"]
  tab.pointer_down()
  tab.pointer_up()
  expect saved_cuts(tab) == Set.of([after])
}
