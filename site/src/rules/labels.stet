// The numbers that say which two edges of a printed pattern are glued together.
import ./cuts { Cuts }
import ./mesh { Edge, Mesh }
import ./zipper { building_order, has_closed_end }

pub data Label { number: Size, edge: Edge }

// Whether the numbers run from 1 up, and each is on exactly two edges.
pub spec fn are_paired(labels: [Label]) -> Bool {
  (every number: Int {
    labels.count(label => label.number == number)
      == if 1 <= number <= labels.size / 2 { 2 } else { 0 }
  })
    and every later in 0..labels.size {
      every earlier in 0..later { labels[earlier].edge != labels[later].edge }
    }
}

spec fn glue_like_to_like(mesh: Mesh, labels: [Label]) -> Bool {
  every one in labels {
    every other in labels {
      if one.number == other.number { mesh.seam_at(one.edge) == mesh.seam_at(other.edge) }
    }
  }
}

// Whether each seam has an end at which every other numbered seam has a lower number.
pub spec fn close_like_a_zipper(mesh: Mesh, labels: [Label]) -> Bool {
  every label in labels {
    seam = mesh.seams[mesh.seam_at(label.edge)]
    is_last_at(mesh, labels, label, seam.from) or is_last_at(mesh, labels, label, seam.to)
  }
}

spec fn is_last_at(mesh: Mesh, labels: [Label], label: Label, corner: Size) -> Bool {
  every other in labels {
    seam = mesh.seams[mesh.seam_at(other.edge)]
    if mesh.seam_at(other.edge) != mesh.seam_at(label.edge)
        and (seam.from == corner or seam.to == corner) {
      other.number < label.number
    }
  }
}

pub fn label_cuts(mesh: Mesh, cuts: Cuts) -> List<Label> {
  claim are_paired(result)

  // Both edges of each cut are numbered, and no others.
  claim every label in result { cuts.has(mesh.seam_at(label.edge)) }
  claim every index, seam in mesh.seams {
    if cuts.has(index) {
      result.any(label => label.edge == seam.left) and result.any(label => label.edge == seam.right)
    }
  }

  // Whoever glues like numbers together never joins two edges that were apart on the dragon.
  claim glue_like_to_like(mesh, result)

  // Whoever follows the numbers never has to join a seam that's open at both ends.
  claim close_like_a_zipper(mesh, result)

  order = building_order(mesh, cuts)
  var labels = List<Label>()
  for turn, index in order {
    invariant labels.size == 2 * turn
    invariant every label in labels {
      1 <= label.number <= turn
        and label.edge.face < mesh.faces.size
        and mesh.seam_at(label.edge) == order[label.number - 1]
    }

    invariant every done in order[..turn] {
      labels.any(label => label.edge == mesh.seams[done].left)
        and labels.any(label => label.edge == mesh.seams[done].right)
    }

    invariant glue_like_to_like(mesh, labels)

    (seam, number) = (mesh.seams[index], turn + 1)
    labels.push(Label { number, edge: seam.left })
    labels.push(Label { number, edge: seam.right })
  }

  prove every label in labels {
    seam = mesh.seams[mesh.seam_at(label.edge)]
    is_last_at(mesh, labels, label, seam.from) or is_last_at(mesh, labels, label, seam.to)
  } by {
    prove has_closed_end(mesh, order, label.number - 1)
  }

  labels
}
