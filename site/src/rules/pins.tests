import ./search { completed }
import ./shed { Shed }
import ./solids { cuts_along, horned }

test "the corner under the horn is crowded until a second cut reaches it" {
  mesh = horned()
  expect pins_of(mesh, Cuts())[0] == :crowded and pins_of(mesh, Cuts())[5] == :pinched
  expect pins_of(mesh, cuts_along(mesh, [0, 6]))[0] == :crowded
  expect pins_of(mesh, cuts_along(mesh, [0, 6]))[6] is none
  expect pins_of(mesh, cuts_along(mesh, [4, 0, 6]))[0] is none
}

test "a shed with a pin left in it is never clean" (picks: List<u8>) {
  mesh = horned()
  cuts = completed(mesh, Cuts(), picks.map(pick => Size(Int(pick) % mesh.seams.size)))
  if pins_of(mesh, cuts).any(pin => pin is not none) { expect Shed(mesh, cuts).stage() == :tangled }
}
