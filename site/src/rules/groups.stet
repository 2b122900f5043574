// Things that start out alone, and are joined into groups. Two are in one group if they have the
// same leader.

pub fn alone(count: Size) -> List<Size> {
  claim result.size == count
  claim every i in 0..count { result[i] == i }

  List.filled_by(count, i => i)
}

pub fn join(edit leaders: List<Size>, a: Size, b: Size) {
  require a < leaders.size and b < leaders.size

  claim leaders.size == old leaders.size
  claim every i in 0..leaders.size {
    leaders[i]
      == if (old leaders)[i] == (old leaders)[b] { (old leaders)[a] } else { (old leaders)[i] }
  }

  (kept, dropped) = (copy leaders[a], copy leaders[b])
  for edit leader in leaders {
    if leader == dropped { leader = kept }
  }
}

// The leader of the largest group.
pub fn largest(leaders: [Size]) -> Size? {
  leaders.max_by(leader => leaders.count(other => other == leader))
}
