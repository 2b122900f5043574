import ../dragons/clutch { Dragon }
import ../dragons/sheds { clean_shed, pattern_of }
import ../rules/mesh { Edge }
import ./sheet { Sheet }

// The corners of a number's ink, going by Arial's digits and by where drawing.stet puts the
// baseline.
pub fn ink_of(numeral: Numeral) -> List<Point2> {
  width = if numeral.number < 10 { 0.556 } else { 1.112 }
  turn = direction(numeral.degrees.to_radians())
  [(-0.5, 0.35), (0.5, 0.35), (0.5, -0.366), (-0.5, -0.366)].map(
    ((x, y)) => numeral.at + (vec2(x * width, y) * numeral.height).rotate(turn)
  )
}

// Whether a point is on a face, and nearer to the given side than to the other two.
pub fn is_beside(face: Triangle, side: Size, point: Point2) -> Bool {
  gaps =
    List.filled_by(3, k => (point - face[k]).cross((face[next(k)] - face[k]).normalize_or_zero()))
  gaps[side] > 0.0 and gaps[side] == gaps.min()
}

fn is_on_one_sheet(numeral: Numeral, meeting: Point2) -> Bool {
  ink = ink_of(numeral).map(corner => corner - meeting)
  (ink.all(corner => corner.x > 0.1) or ink.all(corner => corner.x < -0.1))
    and (ink.all(corner => corner.y > 0.1) or ink.all(corner => corner.y < -0.1))
}

test "however a dragon is cut, each number is wholly beside its own edge, and on one of four sheets" {
  set_time_limit(120s)
  dragon = each(Dragon.all)
  mesh = dragon.body().mesh
  var split_count = 0
  for seed in 0..20 {
    pattern = pattern_of(dragon, clean_shed(dragon, seed))
    (one, four) = (Sheet(mesh, pattern, 1), Sheet(mesh, pattern, 2))
    for i, label in pattern.labels {
      for corner in ink_of(one.numerals[i]) + ink_of(four.numerals[i]) {
        expect is_beside(one.faces[label.edge.face], label.edge.side, corner)
      }

      expect is_on_one_sheet(four.numerals[i], vec2(95.0, 127.5))
      expect one.numerals[i].height > 0.9
        and 2.0 * four.numerals[i].height >= one.numerals[i].height
      if not is_on_one_sheet(one.numerals[i], vec2(95.0, 127.5)) { split_count += 1 }
    }
  }

  expect split_count > 20
}

type Tenths = Int where -10 <= it <= 10

test "the smallest face's numbers find a place, wherever four sheets meet on it" (
  degrees: u8,
  x: Tenths,
  y: Tenths,
) {
  mesh = Dragon.thistle.body().mesh
  sheet = Sheet(mesh, pattern_of(:thistle, Set.of(Dragon.thistle.guide())), 1)
  smallest = sheet.faces.min_by(face => incircle(face).1) else panic("there are faces")
  turn = direction(F64(degrees).to_radians())
  face = [smallest[0].rotate(turn), smallest[1].rotate(turn), smallest[2].rotate(turn)]
  for side in 0..3 {
    usual = numeral_for(Label { number: 53, edge: Edge { face: 0, side } }, face)
    meeting = usual.at + vec2(F64(x), F64(y)) / 10.0
    moved = usual.clear_of(meeting)
    expect is_on_one_sheet(moved, meeting)
    expect ink_of(moved).all(corner => is_beside(face, side, corner))
  }
}
