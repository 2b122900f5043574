// Ways that players really leave a dragon, as opposed to its guide, and their patterns.
import random
import ../rules/cuts { Cuts, with_cut }
import ../rules/labels { label_cuts }
import ../rules/pattern { Pattern, pattern_for }
import ../rules/search { Goal, completed, untangle }
import ./clutch { Dragon }

// This is flat, with five collisions, and six clicks from a clean rug. A search that takes the easy
// moves first is left with one collision that no single move gets rid of.
pub const tangled_thistle: List<Size> = [
  1, 7, 8, 9, 10, 15, 16, 18, 27, 32, 33, 38, 39, 41, 44, 48, 52, 54, 56, 63, 65, 68, 69, 71, 72,
  74, 79, 81, 82, 90, 92, 93, 96, 97, 101, 105, 106, 113, 115, 116, 117, 120, 128, 129, 132, 133,
  140, 145, 148, 149, 150, 153, 155,
]

// Cuts that leave the skin flat and in one piece, made with no thought for collisions.
pub fn careless_shed(dragon: Dragon, seed: Int) -> Cuts {
  mesh = dragon.body().mesh
  var rng = random.new(seed), order = List.filled_by(mesh.seams.size, number => Size(number))
  rng.shuffle(edit order)
  completed(mesh, Cuts(), order)
}

// Cuts that give a clean rug, and owe nothing to the guide.
pub fn clean_shed(dragon: Dragon, seed: Int) -> Cuts {
  var rng = random.new(seed)
  goal = Goal { impatience: 0.1, tries: 20_000 }
  found = untangle(dragon.body().mesh, careless_shed(dragon, seed), goal, edit rng)
  expect found.collisions.is_empty()
  found.cuts
}

// This is clean, but one of its cuts has no room for a tab on either edge.
pub const cramped_thistle: List<Size> = [
  1, 3, 12, 13, 19, 20, 22, 25, 26, 31, 33, 37, 38, 42, 43, 44, 49, 55, 61, 62, 66, 71, 73, 75, 77,
  79, 83, 86, 87, 88, 89, 96, 97, 103, 104, 107, 111, 113, 115, 116, 117, 118, 122, 123, 129, 136,
  137, 141, 146, 148, 151, 153, 155,
]

// This is clean, but so spread out that it prints small, and leaves little room for tabs.
pub const sprawling_thistle: List<Size> = [
  3, 11, 13, 17, 20, 22, 26, 28, 29, 30, 33, 38, 39, 47, 50, 51, 53, 54, 57, 59, 61, 62, 63, 70, 71,
  75, 76, 80, 81, 86, 87, 88, 89, 95, 98, 102, 105, 106, 109, 111, 113, 118, 122, 123, 129, 132,
  135, 136, 137, 146, 148, 150, 155,
]

// This is clean, and the same on both sides. On one sheet it needs a great deal of tape.
pub const symmetrical_thistle: List<Size> = [
  3, 4, 6, 12, 14, 17, 21, 24, 31, 32, 33, 35, 36, 41, 42, 47, 50, 51, 52, 54, 58, 59, 65, 67, 68,
  69, 74, 75, 77, 80, 83, 84, 87, 91, 95, 97, 101, 103, 109, 113, 118, 122, 123, 128, 129, 130, 134,
  136, 137, 138, 146, 147, 151,
]

// Pip's guide, with one cut mended and another made.
pub fn pip_moved(mended: Size, made: Size) -> Cuts {
  with_cut(Set.of(Dragon.pip.guide().filter(cut => cut != mended)), made)
}

pub fn pattern_of(dragon: Dragon, cuts: Cuts) -> Pattern {
  pattern_for(dragon.body().mesh, cuts) else panic("those cuts are clean")
}

// The number that's printed on a cut.
pub fn number_on(dragon: Dragon, cuts: Cuts, cut: Size) -> Size {
  mesh = dragon.body().mesh
  label = label_cuts(mesh, cuts).first_where(label => label.edge == mesh.seams[cut].left)
    else panic("that seam is cut")
  label.number
}

pub fn number_on_guide(dragon: Dragon, cut: Size) -> Size {
  number_on(dragon, Set.of(dragon.guide()), cut)
}
