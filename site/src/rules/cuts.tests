import random
import ../dragons/clutch { Dragon }
import ./solids { cuts_along, cuts_from, horned, seam_between, wedge }

test "the cut that would close a ring round the horn is flagged, and no other" {
  mesh = horned()
  cuts = cuts_along(mesh, [0, 1, 2])
  for number in 0..mesh.seams.size {
    expect would_detach(mesh, cuts, number) == (number == seam_between(mesh, 0, 2))
  }
}

test "a ring round the horn drops the horn's three faces, and not the body" {
  mesh = horned()
  loose = loose_faces(mesh, cuts_along(mesh, [0, 1, 2, 0]))
  expect loose == List.filled(7, false) + [true, true, true]
  expect not loose_faces(mesh, Cuts()).has(true)
}

test "a face is freed when one slit reaches all three of its corners" {
  mesh = wedge()
  cuts = each(cuts_along(mesh, [0, 1, 2]), cuts_along(mesh, [0, 2, 1]))
  expect freed_faces(mesh, seam_states(mesh, cuts)) == [true, false, false, false]
  expect not freed_faces(mesh, seam_states(mesh, cuts_along(mesh, [0, 1]))).has(true)
  expect not freed_faces(mesh, seam_states(mesh, cuts_along(mesh, [0, 1, 2, 3]))).has(false)
}

test "two slits that reach every corner but don't meet leave the skin curved" {
  mesh = wedge()
  cuts = Set.of([seam_between(mesh, 0, 1), seam_between(mesh, 2, 3)])
  expect not freed_faces(mesh, seam_states(mesh, cuts)).has(true)
}

test "the seams shown as hinges are just those whose cut would detach something" (picks: List<u8>) {
  mesh = horned()
  cuts = cuts_from(mesh, picks)
  for number, state in seam_states(mesh, cuts) {
    expect (state == :cut) == cuts.has(number)
    if state != :cut { expect (state == :hinge) == would_detach(mesh, cuts, number) }
  }
}

test "on a dragon too, the hinges are just the seams whose cut would detach something" {
  set_time_limit(120s)
  mesh = each(Dragon.all).body().mesh
  var rng = random.new(each(0..4)), cuts = Cuts()
  for _ in 0..each(15, 40, 90) { cuts.add(rng.below(mesh.seams.size)) }
  for number, state in seam_states(mesh, cuts) {
    if state != :cut { expect (state == :hinge) == would_detach(mesh, cuts, number) }
  }
}
