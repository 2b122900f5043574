// How a cut is drawn at a step of building, on the pattern and on the dragon alike.
import ../rules/joints { Joint }

// Lengths are in pixels. A line with no spacing is solid.
pub data Pencil { color: Literal, width: F64, dot_spacing: F64? = none }

pub table pencil_for(joint: Joint) -> Pencil {
  :joined => Pencil { color: "#06603a", width: 3.0 }
  :lit    => Pencil { color: "#ffe14d", width: 4.5 }
  :open   => Pencil { color: "#b3123c", width: 2.4, dot_spacing: 4.4 }
}

// This goes under the lit seam.
pub const rim = Pencil { color: "#15111d", width: 7.5 }
