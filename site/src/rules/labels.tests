import ../dragons/clutch { Dragon }
import ../dragons/sheds { careless_shed, number_on, number_on_guide, pip_moved }
import ./cuts { numbers_in, slits }

test "on Pip's guide, the longest cut is last, and a branch is numbered from its tip" {
  expect number_on_guide(:pip, 45) == 24 and number_on_guide(:pip, 43) is 1 | 23
  branches: List<List<Size>> = [[38, 24, 7], [8, 32, 2, 49]]
  for branch in branches {
    for i, cut in branch {
      expect number_on_guide(:pip, cut) == number_on_guide(:pip, branch[0]) + i
    }
  }
}

expect number_on_guide(:juniper, 91) == 38
expect number_on_guide(:thistle, 130) == 53
expect number_on(:pip, pip_moved(43, 47), 47) == 24

test "of two cuts that tie for longest, the same one is last, whichever was made first" {
  (mesh, cuts) = (Dragon.pip.body().mesh, pip_moved(1, 50))
  expect number_on(:pip, cuts, 45) == 24 or number_on(:pip, cuts, 50) == 24
  expect label_cuts(mesh, Set.of(numbers_in(cuts).reversed())) == label_cuts(mesh, cuts)
}

test "however a dragon is cut, the numbers follow the three rules for building" {
  set_time_limit(120s)
  dragon = each(Dragon.all)
  (mesh, cuts) = (dragon.body().mesh, careless_shed(dragon, each(0..20)))
  labels = label_cuts(mesh, cuts)
  expect label_cuts(mesh, Set.of(numbers_in(cuts).reversed())) == labels

  order = labels
    .filter(label => mesh.seams[mesh.seam_at(label.edge)].left == label.edge)
    .sorted_by(label => label.number)
    .map(label => mesh.seam_at(label.edge))
  expect order.sorted() == numbers_in(cuts)
  seams = order.map(cut => mesh.seams[cut])
  lengths = seams.map(seam => (mesh.corners[seam.to] - mesh.corners[seam.from]).length())
  expect lengths.last() == lengths.max()

  last = seams[seams.size - 1]
  for turn, seam in seams {
    expect [seam.from, seam.to].any(end => {
      seams[turn + 1..].all(later => later.from != end and later.to != end)
    })

    // What's beyond a seam is what would be parted from the last if it were mended.
    if seam == last { continue }
    leaders = slits(mesh, Set.of(order.filter(cut => cut != order[turn])))
    beyond = seams.filter(other => other != seam and leaders[other.from] != leaders[last.from])
    expect beyond == seams[turn - beyond.size..turn]
  }
}
