// Finishes the player's cuts in ways that avoid collisions. Nothing here is trusted: what it finds
// is only a suggestion, and is judged like any other cuts.
import random { Rng }
import ./cuts { Cuts, SeamState, pieces, seam_states, slits, with_cut }
import ./groups
import ./mesh { Mesh }
import ./overlap { Collision, collisions, is_listed_or_apart }
import ./rug { Rug, shows_every_face, unroll }

// How readily a change for the worse is kept, which is what gets a search out of a dead end.
const temperature = 0.4

// Adds cuts until the skin lies flat, without dropping anything. It uses the favorites if it can.
pub fn completed(mesh: Mesh, take cuts: Cuts, favorites: [Size]) -> Cuts {
  var leaders = slits(mesh, cuts)
  for number in favorites + List.filled_by(mesh.seams.size, number => Size(number)) {
    seam = mesh.seams[number]
    if leaders[seam.from] == leaders[seam.to] { continue }
    groups.join(edit leaders, seam.from, seam.to)
    cuts.add(number)
  }

  cuts
}

pub data Goal {
  // Cuts that have to stay, and cuts that should stay if they can.
  fixed: Cuts = Cuts(),
  wanted: Cuts = Cuts(),
  // Faces whose collisions don't matter.
  ignored: Set<Size> = Set(),
  // The search ends once there are this few collisions.
  tolerated: Size = 0,
  // How much worse a collision counts for each try that it outlasts. Without this, a search can
  // settle on a last collision that no single move gets rid of.
  impatience: F64 = 0.0,
  tries: Size,
}

// Cuts that leave the skin flat, with the rug and the collisions that they give.
pub data Attempt { cuts: Cuts, rug: Rug, collisions: List<Collision> }

// Whether its rug is the whole skin, and its collisions leave out none but those of ignored faces.
pub spec fn is_honest(mesh: Mesh, ignored: Set<Size>, found: Attempt) -> Bool {
  shows_every_face(mesh, found.rug.triangles) and every second in 0..found.rug.triangles.size {
    every first in 0..second {
      ignored.has(first)
        or ignored.has(second)
        or is_listed_or_apart(found.collisions, found.rug.triangles, first, second)
    }
  }
}

fn attempt(mesh: Mesh, goal: Goal, take cuts: Cuts) -> Attempt {
  claim is_honest(mesh, goal.ignored, result)

  rug = unroll(mesh, cuts)
  found = collisions(rug.triangles)
    .filter(pair => not goal.ignored.has(pair.first) and not goal.ignored.has(pair.second))
  Attempt { cuts, rug, collisions: found }
}

// The last collision is worth moving several cuts to be rid of, and one among many is worth less.
fn Attempt.cost(self, goal: Goal, weights: Map<Collision, F64>) -> F64 {
  var moved = 0
  for number in goal.wanted {
    if not @cuts.has(number) { moved += 1 }
  }

  3.0 * @collisions.sum(pair => weights.get(pair) else 1.0).sqrt() + 1.2 * F64(moved)
}

// Starts from cuts that leave the skin flat, and moves one hinge at a time. Returns the attempt
// with the fewest collisions.
pub fn untangle(mesh: Mesh, start: Cuts, goal: Goal, edit rng: Rng) -> Attempt {
  claim is_honest(mesh, goal.ignored, result)

  states = seam_states(mesh, goal.fixed)
  var current = attempt(mesh, goal, start)
  var best = current
  var weights = Map<Collision, F64>()
  for _ in 0..goal.tries {
    if best.collisions.size <= goal.tolerated { break }
    trial = attempt(mesh, goal, with_hinge_moved(mesh, current, states, edit rng) else continue)
    if trial.collisions.size < best.collisions.size { best = trial }
    for pair in current.collisions { weights.get_or_insert(pair, 1.0) += goal.impatience }
    gain = current.cost(goal, weights) - trial.cost(goal, weights)
    if rng.float() < (gain / temperature).exp() { current = trial }
  }

  best
}

// Tries every way to get a clean rug by moving one cut. Its hinge has to part each colliding pair.
pub fn cured_by_one_move(mesh: Mesh, tangle: Attempt) -> Cuts? {
  paths = tangle.collisions.map(pair => hinges_between(mesh, tangle.rug, pair))
  for hinge in try paths.first() {
    if not paths.all(path => path.has(hinge)) { continue }
    for mend in rejoining_cuts(mesh, tangle.cuts, hinge) {
      if is_cure(mesh, tangle.cuts, hinge, mend) { return exchanged(tangle.cuts, hinge, mend) }
    }
  }

  none
}

fn is_cure(mesh: Mesh, cuts: Cuts, split: Size, mended: Size) -> Bool {
  collisions(unroll(mesh, exchanged(cuts, split, mended)).triangles).is_empty()
}

// Starts from cuts that give a clean rug, and puts back wanted ones for as long as it stays clean.
pub fn with_cuts_restored(mesh: Mesh, take cuts: Cuts, wanted: Cuts) -> Cuts {
  var is_improving = true
  while is_improving {
    is_improving = false
    for hinge in wanted {
      if cuts.has(hinge) { continue }
      mend = rejoining_cuts(mesh, cuts, hinge)
          .first_where(number => not wanted.has(number) and is_cure(mesh, cuts, hinge, number))
        else continue
      cuts = exchanged(cuts, hinge, mend)
      is_improving = true
    }
  }

  cuts
}

// Cuts one of the hinges between two faces that collide, and mends what falls off on elsewhere. It
// only touches the seams that are whole in `states`.
fn with_hinge_moved(mesh: Mesh, current: Attempt, states: [SeamState], edit rng: Rng) -> Cuts? {
  collision = try rng.choice(current.collisions)
  hinge = try rng.choice(
    hinges_between(mesh, current.rug, collision).filter(number => states[number] == :whole)
  )

  mend = try rng.choice(
    rejoining_cuts(mesh, current.cuts, hinge).filter(number => states[number] == :whole)
  )

  exchanged(current.cuts, hinge, mend)
}

// The cuts that run between two pieces once this hinge is cut.
fn rejoining_cuts(mesh: Mesh, cuts: Cuts, hinge: Size) -> List<Size> {
  leaders = pieces(mesh, with_cut(cuts, hinge))
  var border = List<Size>()
  for number, seam in mesh.seams {
    is_between = leaders[seam.left.face] != leaders[seam.right.face]
    if is_between and number != hinge { border.push(number) }
  }

  border
}

fn exchanged(take cuts: Cuts, split: Size, mended: Size) -> Cuts {
  cuts.add(split)
  _ = cuts.swap_remove(mended)
  cuts
}

fn hinges_between(mesh: Mesh, rug: Rug, pair: Collision) -> List<Size> {
  (one, other) = (hinges_above(mesh, rug, pair.first), hinges_above(mesh, rug, pair.second))
  one.filter(hinge => not other.has(hinge)) + other.filter(hinge => not one.has(hinge))
}

// The hinges on the way from a face to the first one of its piece.
fn hinges_above(mesh: Mesh, rug: Rug, start: Size) -> List<Size> {
  var hinges = List<Size>(), face = start
  for step in reverse rug.steps {
    if step.face != face { continue }
    hinges.push(step.hinge_seam(mesh) else break)
    face = step.holder(mesh) else break
  }

  hinges
}
