// What lines are drawn with, on a canvas or in the walkthrough's SVG. Lengths are in pixels.
import ../rules/joints { Joint }

// A line with no dashes is solid. Its ends are round, so a dash of no length is a dot.
pub data Pencil { color: Text, width: F64, dashes: Dashes? = none }
pub data Dashes { length: F64, gap: F64 }

pub fn Pencil.scaled(take self, weight: F64) -> Pencil {
  @width *= weight
  @dashes = @dashes.map(its => Dashes { length: its.length * weight, gap: its.gap * weight })
  self
}

// An SVG only takes a color that's written in the source, so the walkthrough's have names.
pub const rim_color: Literal = "#15111d"

pub table color_for(joint: Joint) -> Literal {
  :joined => "#06603a"
  :lit    => "#ffe14d"
  :open   => "#b3123c"
}

// How a cut is drawn at a step of building, on the pattern and on the dragon alike.
pub fn pencil_for(joint: Joint) -> Pencil {
  color = color_for(joint)
  match joint {
    :joined => Pencil { color, width: 3.0 }
    :lit => Pencil { color, width: 4.5 }
    :open => Pencil { color, width: 2.4, dashes: Dashes { length: 0.0, gap: 4.4 } }
  }
}

// This goes under the lit seam.
pub const rim = Pencil { color: rim_color, width: 7.5 }
