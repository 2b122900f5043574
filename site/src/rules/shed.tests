import ./solids { clean_cuts, cuts_along, horned, tangled_cuts }

test "an uncut skin is curved, with a pin in every corner" {
  shed = Shed(horned(), Cuts())
  expect shed.stage() == :curved and shed.cuts_to_go() == 6 and shed.freed_count() == 0
  expect shed.piece_count() == 1 and shed.collisions.is_empty() and not shed.pins.has(none)
}

test "a freed face is linked to the first one through faces that are still on the body" {
  mesh = horned()
  shed = Shed(mesh, cuts_along(mesh, [3, 5, 4]))
  expect shed.freed_count() == 1 and shed.is_freed[5] and shed.cuts_to_go() == 4
  expect shed.pins.map(pin => pin is not none) == [true, true, true, false, false, false, true]
  expect shed.linking_faces(mesh) == [0, 1]
}

test "one slit through every corner is clean or tangled" {
  expect Shed(horned(), clean_cuts()).stage() == :clean
  tangled = Shed(horned(), tangled_cuts())
  expect tangled.stage() == :tangled and tangled.cuts_to_go() == 0
  expect tangled.is_colliding(7) and tangled.is_colliding(9) and not tangled.is_colliding(5)
}

test "a skin in two pieces is torn, though both lie flat and apart" {
  mesh = horned()
  shed = Shed(mesh, cuts_along(mesh, [4, 0, 6, 1, 5, 2, 3, 5]))
  expect shed.freed_count() == 10 and shed.collisions.is_empty()
  expect shed.stage() == :torn and shed.piece_count() == 2
}
