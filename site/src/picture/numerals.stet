// Where each seam's number is printed. Lengths are in millimeters on one sheet, with y down.
import vectors { vec2 }
import extra/space { angle_of, direction }
import ../rules/flat { Point2, Triangle, box_around, ends_of, incircle }
import ../rules/labels { Label }
import ../rules/mesh { next }

const largest_digits = 3.4

// Half of a digit's width and height, and of the height of its line of text, for a font size of 1.
const half_digit = vec2(0.28, 0.37)
const half_line = 0.57
const white_round_digits = 0.1

// What's left clear beside a sheet's edge, for its frame and for the scissors.
const trimming_margin = 0.15

// Four sheets print twice as large, so a number that's halved is still as large as on one.
const shrinkages = [1.0, 0.85, 0.7, 0.6, 0.5]
const steps_across_room = 32

// A seam's number. It stands on its edge, and is turned by so many degrees to do that. Its room is
// the part of the face that's nearer that edge than any other.
pub data Numeral { number: Size, at: Point2, degrees: F64, height: F64, room: Triangle }

pub fn numeral_for(label: Label, face: Triangle) -> Numeral {
  claim result.number == label.number

  (from, to) = ends_of(face, label.edge.side)
  (center, radius) = incircle(face)
  height = min(radius * 0.62, largest_digits)
  Numeral {
    number: label.number,
    at: from.mix(to, 0.5).mix(center, 0.6 * height / radius),
    degrees: angle_of(to - from).to_degrees(),
    height,
    room: [from, to, center],
  }
}

// Moves a number within its room, and shrinks it if it must, to get it off the edges of four sheets
// that meet at this point. If there's no such place it stays, to be read once they're taped.
pub fn Numeral.clear_of(self, meeting: Point2) -> Numeral {
  claim result.number == @number

  if not @straddles(meeting) { return self }
  places = places_in(@room).sorted_by(place => (place - @at).length())
  for shrinkage in shrinkages {
    for at in places {
      moved = Numeral { ..self, at, height: @height * shrinkage }
      if moved.is_in_room() and not moved.straddles(meeting) { return moved }
    }
  }

  self
}

pub fn places_in(room: Triangle) -> List<Point2> {
  shares = List.filled_by(steps_across_room - 1, i => F64(i + 1) / F64(steps_across_room))
  shares.flat_map(along => shares.map(up => room[0].mix(room[1], along).mix(room[2], up)))
}

// How far a point is from the digits, along their line or across it, whichever is more.
pub fn Numeral.gap_to(self, point: Point2) -> F64 {
  offset = (point - @at).rotate(direction(-@degrees.to_radians())).abs()
  gap = offset - vec2(half_digit.x * F64("{@number}".size), half_digit.y) * @height
  max(gap.x, gap.y) - white_round_digits * @height
}

fn Numeral.straddles(self, meeting: Point2) -> Bool {
  box = box_around(@corners(half_line))
  (low, high) = (box.low - meeting, box.high - meeting)
  (low.x < trimming_margin and high.x > -trimming_margin)
    or (low.y < trimming_margin and high.y > -trimming_margin)
}

// With y down, the inside of a room is where these products are negative.
fn Numeral.is_in_room(self) -> Bool {
  @corners(half_digit.y).all(corner => {
    every side in 0..3 {
      (@room[next(side)] - @room[side]).cross(corner - @room[side]) < 0.0
    }
  })
}

fn Numeral.corners(self, half_height: F64) -> [Point2; 4] {
  along = direction(@degrees.to_radians()) * @height
  (right, down) =
    (along * half_digit.x * F64("{@number}".size), along.perpendicular() * half_height)
  [@at - right - down, @at + right - down, @at + right + down, @at - right + down]
}
