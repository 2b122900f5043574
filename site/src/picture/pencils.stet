// What lines are drawn with, on a canvas or in the walkthrough's SVG. Lengths are in pixels.
import ../rules/flat { Point2, distance_to_line }
import ../rules/joints { Joint }

// An SVG only takes a color that's written in the source, which is what a Literal is.
pub const lit_color: Literal = "#ffe14d"
pub const rim_color: Literal = "#15111d"
pub const seam_color = "#1d1726"

// A line with no dashes is solid. Its ends are round, so a dash of no length is a dot.
pub data Pencil { color: Text, width: F64, dashes: Dashes? = none }
pub data Dashes { length: F64, gap: F64 }

pub fn Pencil.scaled(take self, weight: F64) -> Pencil {
  @width *= weight
  @dashes = @dashes.map(its => Dashes { length: its.length * weight, gap: its.gap * weight })
  self
}

// A line along a seam. A lit one lies on a dark rim, which is wider.
pub data SeamLine { from: Point2, to: Point2, pencil: Pencil, rim: Pencil? = none }

pub fn SeamLine.covers(self, pixel: Point2) -> Bool {
  distance_to_line(pixel, @from, @to) <= (@rim?.width else @pencil.width) / 2.0
}

pub table color_for(joint: Joint) -> Literal {
  :joined => "#06603a"
  :lit    => lit_color
  :open   => "#b3123c"
}

// How a cut is drawn at a step of building, on the pattern and on the dragon alike.
pub fn joint_line(joint: Joint, ends: (Point2, Point2)) -> SeamLine {
  color = color_for(joint)
  pencil = match joint {
    :joined => Pencil { color, width: 3.0 }
    :lit => Pencil { color, width: 4.5 }
    :open => Pencil { color, width: 2.4, dashes: Dashes { length: 0.0, gap: 4.4 } }
  }

  rim = if joint == :lit { some(Pencil { color: rim_color, width: 7.5 }) } else { none }
  SeamLine { from: ends.0, to: ends.1, pencil, rim }
}
