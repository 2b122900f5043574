// Help for a player who's stuck, or in a hurry.
import random { Rng }
import ./cuts { Cuts, SeamState, drops_nothing, numbers_in }
import ./mesh { Mesh }
import ./scissors { snip }
import ./search { Goal, completed, cured_by_one_move, untangle, with_cuts_restored }

// A wriggle stops trying at this many collisions, to leave the player something to do.
const wriggle_tolerance = 5

// The player's cuts, along with enough others to free the whole skin, made a little carelessly.
pub fn wriggled(mesh: Mesh, take cuts: Cuts, edit rng: Rng) -> Cuts {
  claim drops_nothing(mesh, old cuts, result)
  claim every number in old cuts { result.has(number) }

  var order = List.filled_by(mesh.seams.size, number => Size(number))
  rng.shuffle(edit order)
  goal = Goal { fixed: cuts, tolerated: wriggle_tolerance, tries: 3000 }
  found = untangle(mesh, completed(mesh, cuts, order), goal, edit rng)
  for number in found.cuts {
    if not cuts.has(number) { _ = snip(mesh, edit cuts, number) }
  }

  cuts
}

// Cuts that give a clean rug, and are as near to the player's as a few searches can find. The first
// search keeps all that it can, and the last resort is to work back from the guide.
pub fn clean_target(mesh: Mesh, cuts: Cuts, guide: [Size], edit rng: Rng) -> Cuts {
  start = completed(mesh, Cuts(), numbers_in(cuts) + guide)
  kept = Set.of(numbers_in(cuts).filter(number => start.has(number)))
  gentle = untangle(mesh, start, Goal { fixed: kept, tries: 150 }, edit rng)
  if gentle.collisions.is_empty() { return gentle.cuts }
  if cured_by_one_move(mesh, gentle) is some(cured) { return with_cuts_restored(mesh, cured, cuts) }

  // A search can wander, so two short ones give a second and a third opinion.
  var nearest = Set.of(guide)
  for tries in [1800, 250, 250] {
    goal = Goal { wanted: copy cuts, impatience: 0.1, tries }
    found = untangle(mesh, gentle.cuts, goal, edit rng)
    is_nearer = clicks_between(cuts, found.cuts) < clicks_between(cuts, nearest)
    if found.collisions.is_empty() and is_nearer { nearest = found.cuts }
  }

  with_cuts_restored(mesh, nearest, cuts)
}

// Searches afresh, but stays with an earlier target unless it finds a nearer one. So a run of hints
// always counts down, and an old hint never makes a new one longer.
pub fn revised_target(
  mesh: Mesh,
  cuts: Cuts,
  earlier: Cuts?,
  guide: [Size],
  edit rng: Rng,
) -> Cuts {
  fresh = clean_target(mesh, cuts, guide, edit rng)
  kept = with_cuts_restored(mesh, earlier else return fresh, cuts)
  if clicks_between(cuts, fresh) < clicks_between(cuts, kept) { fresh } else { kept }
}

// The next seam to click on the way to the target. It's never one that would drop a piece.
pub fn seam_to_click(states: [SeamState], target: Cuts) -> Size? {
  if numbers_in(target).first_where(number => states[number] == :whole) is some(number) {
    return number
  }

  for number, state in states {
    if state == :cut and not target.has(number) { return number }
  }

  none
}

// How many clicks it takes to get from some cuts to others.
pub fn clicks_between(one: Cuts, other: Cuts) -> Int {
  shared = numbers_in(one).count(number => other.has(number))
  one.size + other.size - 2 * shared
}
