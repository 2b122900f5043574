import ../dragons/clutch { Dragon }
import ./cuts { seam_states }
import ./shed { Shed }
import ./solids { cuts_from }

// Follows the hints to the end, and returns how many there were.
fn follow_hints(dragon: Dragon, take cuts: Cuts) -> Int {
  mesh = dragon.body().mesh
  var rng = random.new(1), clicks = 0
  target = clean_target(mesh, cuts, dragon.guide(), edit rng)
  promised = clicks_between(cuts, target)
  while next_step(seam_states(mesh, cuts), target) is some(number) {
    expect snip(mesh, edit cuts, number) != :flagged
    clicks += 1
  }

  expect Shed(mesh, cuts).stage() == :clean and clicks == promised
  clicks
}

test "from any cuts, the hints end in a clean rug, in as many clicks as they promise" (
  picks: List<u8>,
) {
  _ = follow_hints(:pip, cuts_from(Dragon.pip.body().mesh, picks))
}

test "the hints put together a skin that's been cut to bits" {
  dragon = each(Dragon.all)
  mesh = dragon.body().mesh
  everything = Set.of(List.filled_by(mesh.seams.size, number => Size(number)))
  expect follow_hints(dragon, everything) == mesh.faces.size - 1
}

test "a wriggle keeps the player's cuts, and leaves a flat skin that's nearly clean" {
  dragon = each(Dragon.all)
  mesh = dragon.body().mesh
  var rng = random.new(each(0..4))
  mine = Set.of(dragon.guide()[..3])
  cuts = wriggled(mesh, mine, edit rng)
  shed = Shed(mesh, cuts)
  expect clicks_between(mine, cuts) == mesh.corners.size - 1 - 3
  expect shed.cuts_to_go() == 0 and shed.piece_count() == 1
  expect shed.collisions.size <= wriggle_tolerance
}
