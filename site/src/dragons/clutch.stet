// The dragons that there are to choose from.
import ../rules/search { solve }
import ./clay { Body }
import ./pip

// The hues, in degrees, are those of the old skin and of the new one under it.
pub table Dragon | title: Str | kind: Str   | old_hue: F64 | new_hue: F64 {
  pip            | "Pip"      | "hatchling" | 88.0         | 165.0
}

const bodies: List<Body> = [pip.sculpt()]

pub fn Dragon.body(self) -> read Body { bodies[Int(self)] }

// These are found while the page is built, so a dragon that can't be shed can't be released.
const guides: List<List<Size>> =
  bodies.map(body => solve(body.mesh) else panic("no clean shed was found"))

// One set of cuts that gives a clean rug.
pub fn Dragon.guide(self) -> [Size] { guides[Int(self)] }
