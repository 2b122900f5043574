// A pattern, turned and scaled to fill a sheet of paper. Lengths are in millimeters, with y down.
import vectors { vec2 }
import extra/space { Bounds, direction }
import ../rules/flat { Point2, Triangle, box_around }
import ../rules/mesh { Edge, Mesh, next }
import ../rules/pattern { Pattern }
import ./numerals { Numeral, numeral_for }

// This fits both A4 and Letter, with margins of a centimeter.
pub const paper = vec2(190.0, 255.0)
const border = 4.0
const caption_height = 14.0

pub table LineKind | meaning: Str  | dashes: Literal {
  cut              | "cut"         | "none"
  ridge            | "fold away"   | "1.4 1"
  valley           | "fold toward" | "2.2 0.8 0.3 0.8"
}

pub data Line { kind: LineKind, from: Point2, to: Point2 }

pub data Sheet {
  faces: List<Triangle>,
  tabs: List<List<Point2>>,
  lines: List<Line>,
  numerals: List<Numeral>,
  // The finished model's length, from nose to tail.
  model_length: F64,
}

data Fit { turn: Point2, middle: Point2, scale: F64 }

pub fn Sheet.new(mesh: Mesh, pattern: Pattern) -> Sheet {
  claim result.faces.size == pattern.triangles.size and result.tabs.size == pattern.tabs.size
  claim result.numerals.size == pattern.labels.size
  claim every i, label in pattern.labels { result.numerals[i].number == label.number }
  claim every tab in result.tabs { can_be_glued(tab, 1) }

  fit = best_fit(
    pattern.triangles.flat_map(triangle => triangle) + pattern.tabs.flat_map(tab => tab.corners)
  )
  faces = pattern.triangles.map(([a, b, c]) => [fit.place(a), fit.place(b), fit.place(c)])
  Sheet {
    faces,
    tabs: pattern.tabs.map(tab => tab.corners.map(corner => fit.place(corner))),
    lines: lines_of(mesh, pattern)
      .map(line => Line { ..line, from: fit.place(line.from), to: fit.place(line.to) }),
    numerals: pattern.labels.map(label => numeral_for(label, faces[label.edge.face])),
    model_length: Bounds.from_points(mesh.corners).size().x * fit.scale,
  }
}

// Whether both of a tab's tips are 2 mm from its base, when it's printed so many times as large.
spec fn can_be_glued(corners: [Point2], spread: Int) -> Bool {
  [a, b, c, d] = corners else return false
  every tip in [b, c] {
    (d - a).normalize_or_zero().cross(tip - a) * F64(spread) >= 2.0
  }
}

// The same drawing, with no number where it would be split between two of four sheets.
pub fn Sheet.quartered(self) -> Sheet {
  claim identical(result, Sheet { ..self, numerals: result.numerals })
  claim result.numerals.size == @numerals.size
  claim every i, numeral in @numerals { result.numerals[i].number == numeral.number }

  Sheet { ..self, numerals: @numerals.map(numeral => numeral.clear_of(paper / 2.0)) }
}

// Tries the pattern at each degree of a half turn, for the one at which it prints largest.
fn best_fit(points: [Point2]) -> Fit {
  room = paper - vec2(2.0 * border, 2.0 * border + caption_height)
  fits = List.filled_by(180, degrees => {
    turn = direction(F64(degrees).to_radians())
    box = box_around(points.map(point => point.rotate(turn)))
    Fit { turn, middle: box.middle(), scale: min(room.x / box.size().x, room.y / box.size().y) }
  })

  fits.max_by(fit => fit.scale) else panic("there are 180 fits")
}

fn Fit.place(self, point: Point2) -> Point2 {
  (point.rotate(@turn) - @middle).times(vec2(@scale, -@scale))
    + vec2(paper.x, paper.y - caption_height) / 2.0
}

fn lines_of(mesh: Mesh, pattern: Pattern) -> List<Line> {
  var lines = List<Line>()
  for number, seam in mesh.seams {
    fold: LineKind = if mesh.is_ridge(number) { :ridge } else { :valley }
    if pattern.labels.any(label => label.edge == seam.left) {
      lines.extend(cut_edge(pattern, seam.left, fold) + cut_edge(pattern, seam.right, fold))
    } else {
      (from, to) = ends_of(pattern.triangles[seam.left.face], seam.left)
      lines.push(Line { kind: fold, from, to })
    }
  }

  lines
}

// The scissors go round a tab, and its base is folded.
fn cut_edge(pattern: Pattern, edge: Edge, fold: LineKind) -> List<Line> {
  (from, to) = ends_of(pattern.triangles[edge.face], edge)
  tab = pattern.tabs.first_where(tab => tab.edge == edge)
    else return [Line { kind: :cut, from, to }]
  [a, b, c, d] = tab.corners
  outline = [from, a, b, c, d, to]
  List.filled_by(5, i => Line { kind: :cut, from: outline[i], to: outline[i + 1] })
    + [Line { kind: fold, from: a, to: d }]
}

fn ends_of(triangle: Triangle, edge: Edge) -> (Point2, Point2) {
  (triangle[edge.side], triangle[next(edge.side)])
}
