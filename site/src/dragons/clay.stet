// Models a symmetrical animal. Only its right half is described, and the left is mirrored from
// that. It faces along x, with y up, and z runs out to its right.
import vectors { vec3 }
import ../rules/mesh { Mesh, Point3 }

// What kind of skin a face has.
pub type Patch = scales | belly | horn | wing | eye | snout

// The patches are in the order of the mesh's faces.
pub data Body { mesh: Mesh, patches: List<Patch> }

data Facet { corners: [Size; 3], patch: Patch }

pub type Clay { corners: List<Point3> = [], facets: List<Facet> = [] }

pub fn Clay.new() -> Clay { Clay {} }

// Adds a corner, along with its twin on the left if it isn't on the middle line.
pub fn Clay.corner(edit self, x: F64, y: F64, z: F64 = 0.0) -> Size {
  number = @corners.size
  @corners.push(vec3(x, y, z))
  if z != 0.0 { @corners.push(vec3(x, y, -z)) }
  number
}

pub fn Clay.twin(self, corner: Size) -> Size {
  z = @corners[corner].z
  if z > 0.0 { corner + 1 } else if z < 0.0 { corner - 1 } else { corner }
}

// Adds a face for each step along the rim, which runs counterclockwise round the hub.
pub fn Clay.fan(edit self, patch: Patch, hub: Size, rim: [Size]) {
  for i in 1..rim.size {
    @facets.push(Facet { corners: [hub, rim[i - 1], rim[i]], patch })
  }
}

// Takes out a face, so that something can be built on the hole, and returns its corners
// counterclockwise, starting from the first that's given.
pub fn Clay.open(edit self, corners: [Size; 3]) -> [Size; 3] {
  at = @facets.find_where(facet => corners.all(corner => facet.corners.has(corner)))
    else panic("no face has those corners")
  found = @facets.remove(at).corners
  first = found.find(corners[0]) else panic("the face has that corner")
  [found[first], found[(first + 1) % 3], found[(first + 2) % 3]]
}

// Replaces a face with a pyramid.
pub fn Clay.spike(edit self, patch: Patch, base: [Size; 3], tip: Size) {
  [a, b, c] = @open(base)
  @fan(patch, tip, [a, b, c, a])
}

// Pulls the middle line out to a tip, between the first two corners of a face.
pub fn Clay.crest(edit self, patch: Patch, base: [Size; 3], tip: Size) {
  [side, a, b] = @open([base[2], base[0], base[1]])
  @fan(patch, side, [a, tip, b])
}

// The saddle becomes the first face, which is the one that the rug spreads out from.
pub fn Clay.finish(self, saddle: [Size; 3]) -> Body {
  var facets = List<Facet>()
  for facet in @facets.sorted_by(facet => not saddle.all(corner => facet.corners.has(corner))) {
    facets.push(facet)
    [a, b, c] = facet.corners

    // A face that reaches across the middle line is its own mirror image.
    if not facet.corners.all(corner => facet.corners.has(@twin(corner))) {
      facets.push(Facet { ..facet, corners: [@twin(a), @twin(c), @twin(b)] })
    }
  }

  mesh = Mesh(@corners, facets.map(facet => facet.corners)) catch gap {
    panic("the skin doesn't close between corners {gap.from} and {gap.to}")
  }

  Body { mesh, patches: facets.map(facet => facet.patch) }
}
