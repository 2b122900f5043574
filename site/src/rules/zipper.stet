// The order in which to join the cuts, so that the model closes like a zipper.
import ./cuts { Cuts }
import ./mesh { Mesh, Seam }

// The cuts have to be one branching slit with no loop, as those of a clean rug are.
pub fn building_order(mesh: Mesh, cuts: Cuts) -> List<Size> {
  claim lists_each_cut_once(mesh, cuts, result)
  claim every turn in 0..result.size { has_closed_end(mesh, result, turn) }

  // They're taken in the mesh's order, so that it doesn't matter in which order they were made.
  all_cuts =
    List.filled_by(mesh.seams.size, number => Size(number)).filter(number => cuts.has(number))
  var order = List<Size>()
  if all_cuts.max_by(number => squared_length(mesh, mesh.seams[number])) is some(last) {
    for end in [mesh.seams[last].from, mesh.seams[last].to] {
      add_cuts_beyond(mesh, all_cuts, last, end, edit order)
    }

    order.push(last)
  }

  if not lists_each_cut_once(mesh, cuts, order) { panic("the cuts are one slit") }
  if not every turn in 0..order.size { has_closed_end(mesh, order, turn) } {
    panic("a branch is joined from its tip")
  }

  order
}

// Adds each branch that leaves this end of a seam, from its tips inward.
fn add_cuts_beyond(mesh: Mesh, cuts: [Size], number: Size, end: Size, edit order: List<Size>) {
  for branch in cuts {
    seam = mesh.seams[branch]
    if branch == number or not reaches(seam, end) { continue }
    add_cuts_beyond(
      mesh,
      cuts,
      branch,
      if seam.from == end { seam.to } else { seam.from },
      edit order,
    )
    order.push(branch)
  }
}

fn reaches(seam: Seam, corner: Size) -> Bool { seam.from == corner or seam.to == corner }

fn squared_length(mesh: Mesh, seam: Seam) -> F64 {
  (mesh.corners[seam.to] - mesh.corners[seam.from]).length_squared()
}

fn lists_each_cut_once(mesh: Mesh, cuts: Cuts, order: [Size]) -> Bool {
  order.all(number => number < mesh.seams.size and cuts.has(number))
    and (every number in 0..mesh.seams.size { order.has(number) or not cuts.has(number) })
    and every later in 0..order.size {
      every earlier in 0..later { order[earlier] != order[later] }
    }
}

// Whether the seam that has this turn has an end that no later one reaches.
pub fn has_closed_end(mesh: Mesh, order: [Size], turn: Size) -> Bool {
  seam = mesh.seams[order[turn]]
  (every later in turn + 1..order.size { not reaches(mesh.seams[order[later]], seam.from) })
    or every later in turn + 1..order.size { not reaches(mesh.seams[order[later]], seam.to) }
}
