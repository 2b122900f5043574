// A click goes to the seam that the game shows at that spot.
import test_tabs { BrowserTab, css, wait }
import vectors { vec2 }
import ./dragons/clutch { Dragon }
import ./player { build_to, drag, open_sized, saved_cuts, step_title, touch }
import ./rings { ask_for_hints, pick_up_to }
import ./rules/flat { Point2 }

with test_tabs

const desk = (1280, 800)

// Where a spot of the window is on a picture.
fn spot_on(tab: BrowserTab, picture: Str, x: F64, y: F64) -> Point2 {
  box = tab.bounding_box(css(picture))
  vec2(x - box.x, y - box.y)
}

test "a click in the ring of Thistle's 21st hint cuts 49 alone, with Both sides on or off" {
  set_time_limit(240s)
  tab = open_sized(desk, [], dragon: :thistle)
  ring = ask_for_hints(tab, :thistle, 21)
  ways = [vec2(0.0, -10.0), vec2(0.0, 10.0), vec2(-10.0, 0.0), vec2(10.0, 0.0)]
  for _ in 0..2 {
    for spot in [spot_on(tab, "#stage", 380.0, 426.0)] + ways.map(way => ring + way) {
      drag(tab, "#stage", spot, spot)
      expect saved_cuts(tab, dragon: :thistle) == Set.of(Dragon.thistle.guide()[..20] + [49])
      for key in ["ctrl+z", "h"] { tab.press(key) }
      wait(50ms)
    }

    tab.press("b")
  }
}

test "a click beside the middle of the ring of Thistle's picked seam 93 cuts 93 alone" {
  set_time_limit(240s)
  tab = open_sized(desk, [], dragon: :thistle)
  spot = pick_up_to(tab, :thistle, 93)[93] + vec2(2.0, 0.0)
  drag(tab, "#stage", spot, spot)
  expect saved_cuts(tab, dragon: :thistle) == Set.of([Size(93)])
}

test "taps across the paper Juniper's lit line at step 36 stay on that step" {
  set_time_limit(240s)
  tab = open_sized((390, 844), Dragon.juniper.guide(), dragon: :juniper)
  build_to(tab, 0)
  for _ in 0..36 {
    tab.press("right")
    wait(20ms)
  }

  for x in 254..=260 {
    touch(tab, "#portrait", spot_on(tab, "#portrait", F64(x), 561.0))
    expect step_title(tab) == "Seam 36 of 38"
  }
}
