// A click goes to the seam that the game shows at that spot.
import random
import test_tabs { css, wait }
import vectors { vec2 }
import extra/space { direction }
import ./dragons/clutch { Dragon }
import ./dragons/sheds { number_on_guide }
import ./helpers/onlooker { Onlooker, chart_in, plan_in, portrait_size, spot_on }
import ./helpers/opening { desk, open_finished, open_with, saved_cuts, touch_screen }
import ./helpers/player { ask_for_hints, build_to, click_at, drag, pick_up_to, point_at, tap_at }
import ./helpers/reading { is_yellow_at, step_title }
import ./picture/camera { Camera }
import ./picture/facets { Facet }
import ./picture/picking { seam_under }
import ./picture/portrait { Portrait, whole_view }
import ./rules/flat { Point2 }
import ./rules/mesh { Mesh, next }
import ./rules/zipper { building_order }

with test_tabs

test "a click in the ring of Thistle's 21st hint cuts 49 alone, with Both sides on or off" {
  set_time_limit(240s)
  tab = open_with(Set(), dragon: :thistle, screen: desk, is_still: true)
  ring = ask_for_hints(tab, :thistle, 21)
  ways = [vec2(0.0, -10.0), vec2(0.0, 10.0), vec2(-10.0, 0.0), vec2(10.0, 0.0)]
  for _ in 0..2 {
    for spot in [spot_on(tab, "#stage", 380.0, 426.0)] + ways.map(way => ring + way) {
      click_at(tab, "#stage", spot)
      expect saved_cuts(tab, dragon: :thistle) == Set.of(Dragon.thistle.guide()[..20] + [49])
      for key in ["ctrl+z", "h"] { tab.press(key) }
      wait(50ms)
    }

    tab.press("b")
  }
}

test "a click beside the middle of the ring of Thistle's picked seam 93 cuts 93 alone" {
  set_time_limit(240s)
  tab = open_with(Set(), dragon: :thistle, screen: desk, is_still: true)
  spot = pick_up_to(tab, :thistle, 93)[93] + vec2(2.0, 0.0)
  click_at(tab, "#stage", spot)
  expect saved_cuts(tab, dragon: :thistle) == Set.of([Size(93)])
}

test "taps across the paper Juniper's lit line at step 36 stay on that step" {
  set_time_limit(240s)
  tab = open_finished(:juniper, screen: touch_screen(390, 844), is_still: true)
  build_to(tab, 0)
  for _ in 0..36 {
    tab.press("right")
    wait(20ms)
  }

  for x in 254..=260 {
    tap_at(tab, "#portrait", spot_on(tab, "#portrait", F64(x), 561.0))
    expect step_title(tab) == "Seam 36 of 38"
  }
}

test "taps in the ring round the paper Juniper's short seam stay on its step" {
  set_time_limit(120s)
  tab = open_finished(:juniper, screen: touch_screen(390, 844), is_still: true)
  build_to(tab, 0)
  wait(100ms)
  (mesh, size) = (Dragon.juniper.body().mesh, portrait_size(tab))
  var camera = whole_view(mesh, none, Camera {}, size)
  for seam in building_order(mesh, Set.of(Dragon.juniper.guide()))[..2] {
    tab.press("right")
    wait(50ms)
    camera = whole_view(mesh, seam, camera, size)
  }

  // But for the ring, the tap on the left would go to step 3.
  middle = spot_on(tab, "#portrait", 240.0, 490.0)
  nearest = seam_under(mesh, Portrait(mesh, camera, size).facets, middle + vec2(-20.0, 0.0))
  expect nearest.map(seam => number_on_guide(:juniper, seam)) == 3
  for way in [vec2(0.0, -1.0), vec2(0.0, 1.0), vec2(-1.0, 0.0), vec2(1.0, 0.0)] {
    expect (any past in 20..35 { is_yellow_at(tab, "#portrait", middle + way * F64(past)) })
    tap_at(tab, "#portrait", middle + way * 20.0)
    expect step_title(tab) == "Seam 2 of 38"
  }
}

// The ends of each edge of a seam that's among these facets.
fn edges_among(mesh: Mesh, facets: [Facet], seam: Size) -> List<(Point2, Point2)> {
  facets.filter_map(facet => {
    side = try mesh.faces[facet.face].seams.find(seam)
    (facet.screen[side], facet.screen[next(side)])
  })
}

// Random spots that are within some pixels of these lines, but that have another seam nearer, or
// none. Those are where a click could go astray.
fn risky_spots(
  mesh: Mesh,
  facets: [Facet],
  seam: Size,
  lines: [(Point2, Point2)],
  radius: F64,
  edit rng: random.Rng,
) -> List<Point2> {
  var spots = List<Point2>()
  for (from, to) in lines {
    for _ in 0..40 {
      spot =
        from.mix(to, rng.float()) + direction(7.0 * rng.float()) * (radius * rng.float().sqrt())
      if seam_under(mesh, facets, spot) != seam { spots.push(spot) }
    }
  }

  rng.shuffle(edit spots)
  spots
}

test "any spot in a picked seam's ring, or on its yellow line, forecasts and snips that seam" {
  set_time_limit(240s)
  (dragon, picture) = (each(Dragon.all), each("#stage", "#rug"))
  (mesh, made) = (dragon.body().mesh, dragon.guide()[..dragon.guide().size - 1])
  tab = open_with(Set.of(made), dragon: dragon, screen: desk, is_still: true)
  var onlooker = Onlooker(tab, dragon), rng = random.new(7), in_rings = 0, on_lines = 0
  for seam in 0..=made[5] {
    tab.press("n")
    wait(20ms)
    _ = onlooker.turn_to(seam)
    if not made.has(seam) { continue }

    // The drag is above the dragon, since pointing at another seam would drop the pick.
    way = vec2(F64(30 + rng.below(60)), F64(rng.below(20)))
    drag(tab, "#stage", vec2(20.0, 70.0), vec2(20.0, 70.0) + way)
    onlooker.camera = onlooker.camera.dragged(way.x, way.y)
    wait(20ms)

    (scene, rug) = (onlooker.scene(), plan_in(tab, dragon: dragon).lying)
    (shown, ringed) = if picture == "#rug" {
      (rug, rug)
    } else {
      (scene.lying + scene.raised, scene.raised)
    }

    middles = edges_among(mesh, ringed, seam).map(((a, b)) => (a.mix(b, 0.5), a.mix(b, 0.5)))
    in_ring = risky_spots(mesh, shown, seam, middles, 16.0, edit rng).first()
    on_line = risky_spots(mesh, shown, seam, edges_among(mesh, shown, seam), 4.0, edit rng)
      .first_where(spot => is_yellow_at(tab, picture, spot))
    if in_ring is not none { in_rings += 1 }
    if on_line is not none { on_lines += 1 }

    forecast = tab.texts(css(".forecast"))
    for spot in [in_ring, on_line].filter_map(found => found) {
      point_at(tab, picture, spot)
      expect tab.texts(css(".forecast")) == forecast and forecast[0].starts_with("Mend")
      click_at(tab, picture, spot)
      expect saved_cuts(tab, dragon: dragon) == Set.of(made.filter(cut => cut != seam))
      tab.press("ctrl+z")
      wait(20ms)
    }
  }

  expect in_rings > 0 and on_lines > 0
}

test "at any step, a tap on a lit line in either picture stays on that step" {
  set_time_limit(240s)
  dragon = each(Dragon.juniper, Dragon.thistle)
  mesh = dragon.body().mesh
  tab = open_finished(dragon, screen: touch_screen(390, 844), is_still: true)
  build_to(tab, 0)
  var camera = Camera {}, rng = random.new(7), taps = Map<Text, Int>()
  for turn, seam in building_order(mesh, Set.of(dragon.guide())) {
    tab.press("right")
    wait(50ms)
    camera = whole_view(mesh, seam, camera, portrait_size(tab))
    for (picture, facets) in [
      ("#portrait", Portrait(mesh, camera, portrait_size(tab)).facets),
      ("#chart", chart_in(tab, dragon).facets),
    ] {
      spot = risky_spots(mesh, facets, seam, edges_among(mesh, facets, seam), 2.25, edit rng)
          .first_where(at => {
            (seam_under(mesh, facets, at) is some(nearest) and dragon.guide().has(nearest))
              and (picture == "#chart" or is_yellow_at(tab, picture, at))
          })
        else continue
      tap_at(tab, picture, spot)
      taps.get_or_insert(picture, 0) += 1
      expect step_title(tab) == "Seam {turn + 1} of {dragon.guide().size}"
    }
  }

  expect taps.size == 2
}
