import ../dragons/clutch { Dragon }
import ../dragons/sheds { clean_shed }
import ./flat { area_of, common_part }
import ./mesh { Edge }
import ./shed { Shed }
import ./solids { clean_cuts, cuts_along, cuts_from, horned, tangled_cuts, wedge }

test "there's no pattern for a skin that's curved, tangled or torn" {
  mesh = horned()
  cuts = each(
    Cuts(),
    cuts_along(mesh, [4, 0, 6, 1, 5, 2]),
    tangled_cuts(),
    cuts_along(mesh, [4, 0, 6, 1, 5, 2, 3, 5]),
  )
  expect pattern_for(mesh, cuts) is none
}

test "there's a pattern just when the shed is clean" (picks: List<u8>) {
  mesh = each(wedge(), horned())
  cuts = cuts_from(mesh, picks)
  expect (pattern_for(mesh, cuts) is not none) == (Shed(mesh, cuts).stage() == :clean)
}

test "a dragon's clean shed always gets a pattern, however it was cut" {
  set_time_limit(120s)
  dragon = each(Dragon.all)
  (mesh, cuts) = (dragon.body().mesh, clean_shed(dragon, each(0..12)))
  expect Shed(mesh, cuts).stage() == :clean and pattern_for(mesh, cuts) is not none
}

test "a skin that's curved has a crack when it's laid out, and one that's flat has none" {
  mesh = horned()
  curved = cuts_along(mesh, [4, 0, 6, 1, 5, 2])
  expect has_crack(mesh, curved, unroll(mesh, curved).triangles)

  var triangles = unroll(mesh, clean_cuts()).triangles
  expect not has_crack(mesh, clean_cuts(), triangles)
  for edit corner in triangles[each(0..10)] { corner.x += 1e-6 }
  expect has_crack(mesh, clean_cuts(), triangles)
}

test "two cuts give two pairs of numbers, with the longer last" {
  mesh = wedge()
  expect label_cuts(mesh, cuts_along(mesh, [2, 0, 1])) == [
    Label { number: 1, edge: Edge { face: 1, side: 0 } },
    Label { number: 1, edge: Edge { face: 0, side: 2 } },
    Label { number: 2, edge: Edge { face: 0, side: 0 } },
    Label { number: 2, edge: Edge { face: 2, side: 2 } },
  ]
}

test "each cut gets one tab, which covers no face and no other tab" {
  mesh = horned()
  pattern = pattern_for(mesh, clean_cuts()) else panic("those cuts are clean")
  expect Set.of(pattern.tabs.map(tab => mesh.seam_at(tab.edge))) == clean_cuts()
  expect pattern.tabs.size == 6 and pattern.numbers_to_tape().is_empty()

  var shapes = pattern.triangles
  for tab in pattern.tabs {
    [a, b, c, d] = tab.corners
    for half in [[a, b, c], [a, c, d]] {
      expect area_of(half) > 0.0
      for shape in shapes { expect area_of(common_part(half, shape)) < 1e-9 }
      shapes.push(half)
    }
  }
}
