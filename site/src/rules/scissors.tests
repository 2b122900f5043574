import ./cuts { loose_faces }
import ./solids { cuts_along, horned, seam_between }

test "a seam is split, and then mended" {
  mesh = horned()
  var cuts = Cuts()
  expect snip(mesh, edit cuts, 4) == :split and cuts == Set.of([Size(4)])
  expect snip(mesh, edit cuts, 4) == :mended and cuts.is_empty()
}

test "a cut that would drop the horn is flagged and left unmade, however often it's tried" {
  mesh = horned()
  var cuts = cuts_along(mesh, [0, 1, 2])
  last = seam_between(mesh, 2, 0)
  for _ in 0..2 {
    expect snip(mesh, edit cuts, last) == :flagged and cuts.size == 2
  }

  expect faces_at_risk(mesh, cuts, with_cut(cuts, last)) == [7, 8, 9]
  expect faces_at_risk(mesh, cuts, with_cut(cuts, seam_between(mesh, 2, 3))).is_empty()
}

test "a pair ends up alike, as the first of them decides" {
  (before, outcome, after): (List<Size>, Snip, List<Size>) = each(
    ([0], :split, [0, 4, 9]),
    ([0, 9], :split, [0, 4, 9]),
    ([0, 4], :mended, [0]),
    ([0, 4, 9], :mended, [0]),
  )
  var cuts = Set.of(before)
  expect snip_pair(horned(), edit cuts, 4, 9) == outcome and cuts == Set.of(after)
}

test "neither of a pair is cut if one would drop the horn, or if they would together" {
  mesh = horned()
  (path, one, other): (List<Size>, Size, Size) = each(
    ([0, 1], seam_between(mesh, 1, 2), seam_between(mesh, 2, 0)),
    ([0, 1, 2], seam_between(mesh, 2, 0), seam_between(mesh, 3, 4)),
    ([0, 1, 2], seam_between(mesh, 3, 4), seam_between(mesh, 2, 0)),
  )
  var cuts = cuts_along(mesh, path)
  expect snip_pair(mesh, edit cuts, one, other) == :flagged and cuts == cuts_along(mesh, path)
}

test "a seam that's paired with itself is snipped as it is alone" (picks: List<u8>) {
  mesh = horned()
  var alone = Cuts(), paired = Cuts()
  for pick in picks {
    number = Int(pick) % mesh.seams.size
    expect snip_pair(mesh, edit paired, number, number) == snip(mesh, edit alone, number)
    expect paired == alone
  }
}

test "the faces at risk are the ones that the cut then drops" (picks: List<u8>) {
  mesh = horned()
  var cuts = Cuts()
  for pick in picks {
    number = Int(pick) % mesh.seams.size
    if snip(mesh, edit cuts, number) != :flagged { continue }
    at_risk = faces_at_risk(mesh, cuts, with_cut(cuts, number))
    for face, is_loose in loose_faces(mesh, with_cut(cuts, number)) {
      expect is_loose == at_risk.has(face)
    }
  }
}

test "many cuts at once put at risk what they drop, and not what was loose already" {
  mesh = horned()
  (horn_off, both_off) =
    (cuts_along(mesh, [0, 1, 2, 0]), cuts_along(mesh, [0, 1, 2, 0, 3, 5, 4, 3]))
  expect faces_at_risk(mesh, Cuts(), both_off) == [5, 7, 8, 9]
  expect faces_at_risk(mesh, horn_off, both_off) == [5]
  expect faces_at_risk(mesh, both_off, horn_off).is_empty()
}
