// Help for a player who's stuck, or in a hurry.
import random { Rng }
import ./cuts { Cuts, SeamState, numbers_in }
import ./mesh { Mesh }
import ./scissors { snip }
import ./search { Goal, completed, untangle }

// A wriggle stops trying at this many collisions, to leave the player something to do.
const wriggle_tolerance = 5

// The player's cuts, along with enough others to free the whole skin, made a little carelessly.
pub fn wriggled(mesh: Mesh, take cuts: Cuts, edit rng: Rng) -> Cuts {
  var order = List.filled_by(mesh.seams.size, number => Size(number))
  rng.shuffle(edit order)
  goal = Goal { fixed: cuts, tolerated: wriggle_tolerance, tries: 3000 }
  found = untangle(mesh, completed(mesh, cuts, order), goal, edit rng)
  for number in found.cuts {
    if not cuts.has(number) { _ = snip(mesh, edit cuts, number) }
  }

  cuts
}

// Cuts that give a clean rug. Each search cares less about keeping the player's than the one
// before, and the last resort is the guide.
pub fn clean_target(mesh: Mesh, cuts: Cuts, guide: [Size], edit rng: Rng) -> Cuts {
  var best = completed(mesh, Cuts(), numbers_in(cuts) + guide)
  kept = Set.of(numbers_in(cuts).filter(number => best.has(number)))
  for goal in [
    Goal { fixed: kept, tries: 150 },
    Goal { wanted: kept, tries: 1000 },
    Goal { tries: 1500 },
  ] {
    found = untangle(mesh, best, goal, edit rng)
    if found.collisions.is_empty() { return found.cuts }
    best = found.cuts
  }

  Set.of(guide)
}

// The next seam to click on the way to the target. It's never one that would drop a piece.
pub fn next_step(states: [SeamState], target: Cuts) -> Size? {
  if numbers_in(target).first_where(number => states[number] == :whole) is some(number) {
    return number
  }

  for number, state in states {
    if state == :cut and not target.has(number) { return number }
  }

  none
}

// How many clicks it takes to get from some cuts to others.
pub fn clicks_between(one: Cuts, other: Cuts) -> Int {
  shared = numbers_in(one).count(number => other.has(number))
  one.size + other.size - 2 * shared
}
