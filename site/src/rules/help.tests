import ../dragons/clutch { Dragon }
import ../dragons/sheds { careless_shed, clean_shed, tangled_thistle }
import ./cuts { seam_states }
import ./pattern { pattern_for }
import ./shed { Shed }
import ./solids { cuts_from, horned, clean_cuts }

// Follows the hints to the end, and returns how many there were.
fn follow_hints(dragon: Dragon, take cuts: Cuts, seed: Int = 1) -> Int {
  mesh = dragon.body().mesh
  var rng = random.new(seed), clicks = 0
  target = clean_target(mesh, cuts, dragon.guide(), edit rng)
  promised = clicks_between(cuts, target)
  while seam_to_click(seam_states(mesh, cuts), target) is some(number) {
    expect snip(mesh, edit cuts, number) != :flagged
    clicks += 1
  }

  expect Shed(mesh, cuts).stage() == :clean and clicks == promised
  clicks
}

test "from any cuts, the hints end in a clean rug, in as many clicks as they promise" (
  picks: List<u8>,
) {
  _ = follow_hints(:pip, cuts_from(Dragon.pip.body().mesh, picks))
}

test "the hints put together a skin that's been cut to bits" {
  dragon = each(Dragon.all)
  mesh = dragon.body().mesh
  everything = Set.of(List.filled_by(mesh.seams.size, number => Size(number)))
  expect follow_hints(dragon, everything) == mesh.faces.size - 1
}

test "hints keep most of a tangled Thistle's 53 cuts, on every try" {
  set_time_limit(120s)
  clicks = List.filled_by(12, seed => follow_hints(:thistle, Set.of(tangled_thistle), seed: seed))
  expect clicks.all(count => count <= 14) and clicks.count(count => count == 6) >= 6
}

test "hints that are revised at each click count down to a clean rug, and drop nothing" {
  set_time_limit(120s)
  (dragon, seed) = (each(Dragon.all), each(0..3))
  mesh = dragon.body().mesh
  var rng = random.new(seed), cuts = careless_shed(dragon, seed)
  var target = revised_target(mesh, cuts, none, dragon.guide(), edit rng)
  while seam_to_click(seam_states(mesh, cuts), target) is some(number) {
    promised = clicks_between(cuts, target)
    expect snip(mesh, edit cuts, number) != :flagged
    target = revised_target(mesh, cuts, target, dragon.guide(), edit rng)
    expect clicks_between(cuts, target) < promised
  }

  expect pattern_for(mesh, cuts) is not none
}

test "after a wriggle, hints move only a few cuts" {
  set_time_limit(120s)
  (dragon, seed) = (each(Dragon.all), each(0..16))
  var rng = random.new(seed)
  expect follow_hints(dragon, wriggled(dragon.body().mesh, Cuts(), edit rng), seed: seed) <= 14
}

test "hints mend nothing on a skin that's a few cuts short of clean" {
  (dragon, seed) = (each(Dragon.all), each(0..3))
  expect follow_hints(dragon, Set.of(numbers_in(clean_shed(dragon, seed))[4..])) == 4
}

test "no cut that the hints give up could be kept in place of one that they add" {
  set_time_limit(120s)
  (dragon, seed) = (each(Dragon.all), each(0..2))
  (mesh, mine) = (dragon.body().mesh, careless_shed(dragon, seed))
  var rng = random.new(seed)
  target = numbers_in(clean_target(mesh, mine, dragon.guide(), edit rng))
  expect pattern_for(mesh, Set.of(target)) is not none
  for lost in numbers_in(mine).filter(number => not target.has(number)) {
    for added in target.filter(number => not mine.has(number)) {
      expect pattern_for(mesh, Set.of(target.filter(number => number != added) + [lost])) is none
    }
  }
}

// Every way of choosing so many of the seams below a number.
fn selections(count: Size, below: Size) -> List<List<Size>> {
  if count == 0 { return [[]] }
  if count > below { return [] }
  selections(count, below - 1)
    + selections(count - 1, below - 1).map(others => others + [Size(below - 1)])
}

test "on a small solid, hints take the shortest way from every tangle to a clean rug" {
  set_time_limit(120s)
  mesh = horned()
  every_way = selections(6, mesh.seams.size).map(numbers => Set.of(numbers))
  clean = every_way.filter(cuts => Shed(mesh, cuts).stage() == :clean)
  tangled = every_way.filter(cuts => Shed(mesh, cuts).stage() == :tangled)
  expect tangled.size > 100
  for seed, cuts in tangled {
    var rng = random.new(seed)
    target = clean_target(mesh, cuts, numbers_in(clean_cuts()), edit rng)
    expect clean.has(target)
    expect clicks_between(cuts, target) == clean.map(other => clicks_between(cuts, other)).min()
  }
}

test "a wriggle keeps the player's cuts, and leaves a flat skin that's nearly clean" {
  dragon = each(Dragon.all)
  mesh = dragon.body().mesh
  var rng = random.new(each(0..4))
  mine = Set.of(dragon.guide()[..3])
  cuts = wriggled(mesh, mine, edit rng)
  shed = Shed(mesh, cuts)
  expect clicks_between(mine, cuts) == mesh.corners.size - 1 - 3
  expect shed.cuts_to_go() == 0 and shed.piece_count() == 1
  expect shed.collisions.size <= wriggle_tolerance
}
