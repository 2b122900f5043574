// The dragons that there are to choose from.
import ./clay { Body }
import ./juniper
import ./pip
import ./thistle

// The hues, in degrees, are those of the old skin and of the new one under it. Some hues need to be
// lighter than others to look as bright.
pub table Dragon | title: Str | old_hue: F64 | new_hue: F64 | new_lightness: F64 {
  pip            | "Pip"      | 88.0         | 165.0        | 45.0
  juniper        | "Juniper"  | 222.0        | 188.0        | 52.0
  thistle        | "Thistle"  | 272.0        | 264.0        | 68.0
}

const bodies: List<Body> = [pip.sculpt(), juniper.sculpt(), thistle.sculpt()]
const guides: List<List<Size>> = [pip.guide, juniper.guide, thistle.guide]

pub fn Dragon.body(self) -> read Body { bodies[Int(self)] }

// One set of cuts that gives a clean rug. If a dragon's shape is changed, `find_guide` in
// clutch.tests finds it a new one.
pub fn Dragon.guide(self) -> [Size] { guides[Int(self)] }
