// A pattern, turned and scaled to fill a sheet of paper. Lengths are in millimeters, with y down.
import vectors { vec2 }
import extra/space { Bounds, direction }
import ../rules/flat { Point2, Triangle, box_around, ends_of }
import ../rules/mesh { Edge, Mesh }
import ../rules/pattern { Pattern, lists_the_tabless }
import ../rules/tabs { Tab, at_most_one_per_cut, choices_of_depth }
import ./numerals { Numeral, numeral_for }
import ./tape { TapeMark, tape_mark_for }

// This fits both A4 and Letter, with margins of a centimeter.
pub const paper = vec2(190.0, 255.0)
const border = 4.0
const caption_height = 14.0
const room = paper - vec2(2.0 * border, 2.0 * border + caption_height)
const middle_of_room = vec2(paper.x, paper.y - caption_height) / 2.0

// A pattern is spread over this many sheets across, and as many down, and prints that much larger.
// The browser keeps it as this number.
pub type Spread = Int where 1 <= it <= 2
pub const one_sheet: Spread = 1
pub const four_sheets: Spread = 2

// As printed, a tab is at least 2 mm deep. The rest allows for the rounding of a drawing's numbers.
const least_tab_depth = 2.01
const deepened_tab_depth = 2.02

pub table LineKind | meaning: Str  | dashes: Literal {
  cut              | "cut"         | "none"
  ridge            | "fold away"   | "1.4 1"
  valley           | "fold toward" | "2.2 0.8 0.3 0.8"
}

pub data Line { kind: LineKind, from: Point2, to: Point2 }

pub data Sheet {
  spread: Spread,
  faces: List<Triangle>,
  tabs: List<Tab>,
  lines: List<Line>,
  numerals: List<Numeral>,
  // The numbers of the seams that have no tab.
  taped: List<Size>,
  tape_marks: List<TapeMark>,
}

data Fit { turn: Point2, middle: Point2, scale: F64 }

pub fn Sheet.new(mesh: Mesh, pattern: Pattern, spread: Spread) -> Sheet {
  claim result.spread == spread
  claim result.faces.size == pattern.triangles.size
  claim result.numerals.size == pattern.labels.size
  claim every i, label in pattern.labels { result.numerals[i].number == label.number }
  claim every tab in result.tabs { can_be_glued(tab, spread) }
  claim at_most_one_per_cut(mesh, pattern.cuts, result.tabs)

  // The seams that are listed for tape are just those with no tab, and both their edges are marked.
  claim lists_the_tabless(result.taped, pattern.labels, result.tabs)
  claim every label in pattern.labels {
    result.tape_marks.any(mark => mark.edge == label.edge) == result.taped.has(label.number)
  }

  fit = best_fit(pattern)
  printed = with_printable_tabs(mesh, pattern, fit, spread)
  faces = pattern.triangles.map(([a, b, c]) => [fit.place(a), fit.place(b), fit.place(c)])
  meeting = if spread == four_sheets { some(paper / 2.0) } else { none }
  numerals = pattern.labels.map(label => {
    numeral = numeral_for(label, faces[label.edge.face])
    if meeting is some(point) { numeral.clear_of(point) } else { numeral }
  })

  taped = printed.numbers_to_tape()
  var tape_marks = List<TapeMark>()
  for i, label in pattern.labels {
    if taped.has(label.number) {
      tape_marks.push(tape_mark_for(label.edge, numerals[i], meeting))
    }
  }

  Sheet {
    spread,
    faces,
    tabs: printed.tabs.map(tab => fit.place_tab(tab)),
    lines: lines_of(mesh, printed)
      .map(line => Line { ..line, from: fit.place(line.from), to: fit.place(line.to) }),
    numerals,
    taped,
    tape_marks,
  }
}

// The finished model's length on one sheet, from nose to tail.
pub fn model_length(mesh: Mesh, pattern: Pattern) -> F64 {
  Bounds.from_points(mesh.corners).size().x * best_fit(pattern).scale
}

// Whether both of a tab's tips are printed at least 2 mm from its base.
spec fn can_be_glued(tab: Tab, spread: Spread) -> Bool {
  opaque

  [a, b, c, d] = tab.corners
  every tip in [b, c] {
    (d - a).normalize_or_zero().cross(tip - a) * F64(spread) >= 2.0
  }
}

// The pattern's own tabs come first, so that one that's deep enough never gives way to another.
fn with_printable_tabs(mesh: Mesh, pattern: Pattern, fit: Fit, spread: Spread) -> Pattern {
  claim every tab in result.tabs { can_be_glued(fit.place_tab(tab), spread) }

  depth = deepened_tab_depth / (fit.scale * F64(spread))
  choices = pattern.tabs + choices_of_depth(mesh, pattern.cuts, pattern.triangles, depth)
  pattern.with_tabs_from(mesh, choices.filter(tab => is_printable(fit.place_tab(tab), spread)))
}

// The paper was filled by the pattern's own tabs, so a deeper one may be past the border.
fn is_printable(tab: Tab, spread: Spread) -> Bool {
  claim if result { can_be_glued(tab, spread) }

  [a, b, c, d] = tab.corners
  along = (d - a).normalize_or_zero()
  [b, c].all(tip => along.cross(tip - a) * F64(spread) >= least_tab_depth and is_within_border(tip))
}

fn is_within_border(point: Point2) -> Bool {
  slack = room / 2.0 - (point - middle_of_room).abs()
  min(slack.x, slack.y) > -1e-6
}

// Tries the pattern at each degree of a half turn, for the one at which it prints largest.
fn best_fit(pattern: Pattern) -> Fit {
  points =
    pattern.triangles.flat_map(triangle => triangle) + pattern.tabs.flat_map(tab => tab.corners)
  fits = List.filled_by(180, degrees => {
    turn = direction(F64(degrees).to_radians())
    box = box_around(points.map(point => point.rotate(turn)))
    Fit { turn, middle: box.middle(), scale: min(room.x / box.size().x, room.y / box.size().y) }
  })

  fits.max_by(fit => fit.scale) else panic("there are 180 fits")
}

fn Fit.place(self, point: Point2) -> Point2 {
  (point.rotate(@turn) - @middle).times(vec2(@scale, -@scale)) + middle_of_room
}

fn Fit.place_tab(self, tab: Tab) -> Tab {
  [a, b, c, d] = tab.corners
  Tab { ..tab, corners: [@place(a), @place(b), @place(c), @place(d)] }
}

fn lines_of(mesh: Mesh, pattern: Pattern) -> List<Line> {
  var lines = List<Line>()
  for number, seam in mesh.seams {
    fold: LineKind = if mesh.is_ridge(number) { :ridge } else { :valley }
    if pattern.labels.any(label => label.edge == seam.left) {
      lines.extend(cut_edge(pattern, seam.left, fold) + cut_edge(pattern, seam.right, fold))
    } else {
      (from, to) = ends_of(pattern.triangles[seam.left.face], seam.left.side)
      lines.push(Line { kind: fold, from, to })
    }
  }

  lines
}

// The scissors go round a tab, and its base is folded.
fn cut_edge(pattern: Pattern, edge: Edge, fold: LineKind) -> List<Line> {
  (from, to) = ends_of(pattern.triangles[edge.face], edge.side)
  tab = pattern.tabs.first_where(tab => tab.edge == edge)
    else return [Line { kind: :cut, from, to }]
  [a, b, c, d] = tab.corners
  outline = [from, a, b, c, d, to]
  List.filled_by(5, i => Line { kind: :cut, from: outline[i], to: outline[i + 1] })
    + [Line { kind: fold, from: a, to: d }]
}
