// How each cut stands at one step of building. Both of the walkthrough's pictures are drawn from
// this.
import ./labels { Label }
import ./mesh { Edge }
import ./pattern { Pattern }

// A seam is lit while it's the one to join.
pub type Joint = joined | lit | open

pub data CutEdge { edge: Edge, number: Size, joint: Joint }

pub fn edges_at(pattern: Pattern, step: Int) -> List<CutEdge> {
  claim result.size == pattern.labels.size
  claim every i, label in pattern.labels {
    result[i].edge == label.edge
      and result[i].number == label.number
      and (result[i].joint == :lit) == (label.number == step)
      and (result[i].joint == :joined) == (label.number < step)
  }

  // A builder is never left with one edge to join, or three.
  claim result.count(cut => cut.joint == :lit)
    == if 1 <= step <= pattern.labels.size / 2 { 2 } else { 0 }

  prove pattern.labels.count(label => label.number == step)
    == if 1 <= step <= pattern.labels.size / 2 { 2 } else { 0 }
  var edges = List<CutEdge>()
  for Label { edge, number } in pattern.labels {
    joint: Joint = if number < step { :joined } else if number == step { :lit } else { :open }
    edges.push(CutEdge { edge, number, joint })
  }

  edges
}

// The printed number of the seam that this edge is in, if it's cut.
pub fn number_of(edges: [CutEdge], edge: Edge) -> Size? {
  edges.first_where(cut => cut.edge == edge)?.number
}
