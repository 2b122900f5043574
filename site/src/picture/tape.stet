// The square that's printed beside the number on each edge of a seam that has to be taped. Lengths
// are in millimeters on one sheet, with y down.
import vectors { vec2 }
import ../rules/flat { Point2 }
import ../rules/mesh { Edge, next }
import ./numerals { Numeral, places_in }

const largest_reach = 1.4

// Its sides are `reach` from its middle, and one of them runs in the direction `along`.
pub data TapeMark { edge: Edge, at: Point2, along: Point2, reach: F64 }

// The largest square that fits in the room of an edge's number, and leaves the number clear. If
// four sheets meet at a point, it keeps off their edges too.
pub fn tape_mark_for(edge: Edge, numeral: Numeral, meeting: Point2?) -> TapeMark {
  claim result.edge == edge

  [from, to, _] = numeral.room
  (along, middle) = ((to - from).normalize_or_zero(), from.mix(to, 0.5))
  at = places_in(numeral.room)
      .max_by(place => (reach_at(place, along, numeral, meeting), -(place - middle).length()))
    else panic("a room has places")
  TapeMark { edge, at, along, reach: reach_at(at, along, numeral, meeting) }
}

fn reach_at(at: Point2, along: Point2, numeral: Numeral, meeting: Point2?) -> F64 {
  var reach = min(largest_reach, numeral.gap_to(at))
  for side, corner in numeral.room {
    reach = min(reach, reach_to_line(at - corner, along, numeral.room[next(side)] - corner))
  }

  if meeting is some(point) {
    for trimmed in [vec2(1.0, 0.0), vec2(0.0, 1.0)] {
      reach = min(reach, reach_to_line(at - point, along, trimmed))
    }
  }

  reach
}

// How far a square can reach before a corner of it touches a line through the origin.
fn reach_to_line(at: Point2, along: Point2, line: Point2) -> F64 {
  line.cross(at).abs() / (line.dot(along).abs() + line.cross(along).abs())
}

// The corners of a square with the same middle, and this share of the width.
pub fn TapeMark.corners(self, share: F64) -> [Point2; 4] {
  right = @along * (@reach * share)
  down = right.perpendicular()
  [@at - right - down, @at + right - down, @at + right + down, @at - right + down]
}
