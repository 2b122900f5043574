import ./cuts { numbers_in }
import ./shed { Shed }
import ./solids { cuts_from, horned, tangled_cuts }

test "untangling keeps the fixed cuts and the pieces, and leaves the skin flat" (
  picks: List<u8>,
  seed: u8,
) {
  mesh = horned()
  fixed = cuts_from(mesh, picks)
  var rng = random.new(seed)
  found = untangle(mesh, completed(mesh, fixed, []), Goal { fixed, tries: 20 }, edit rng)
  for number in fixed { expect found.cuts.has(number) }
  expect not seam_states(mesh, found.cuts).has(:whole)
  expect Set.of(pieces(mesh, found.cuts)).size == Set.of(pieces(mesh, fixed)).size
}

test "a tangled horn is put right by moving one cut" {
  mesh = horned()
  var rng = random.new(1)
  found = untangle(mesh, tangled_cuts(), Goal { wanted: tangled_cuts(), tries: 50 }, edit rng)
  expect Shed(mesh, found.cuts).stage() == :clean
  expect numbers_in(found.cuts).count(number => not tangled_cuts().has(number)) == 1
}
