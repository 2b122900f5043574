// The parts that all the dragons are built from.
import ./clay { Clay, Patch }

// A cross section of the body, which is a diamond.
pub data Ring { top: Size, side: Size, bottom: Size }

pub data Head { crown: Size, skull: Size, brow: Size, neck: Ring }

// Adds a head whose cheek is at x and y, and whose snout reaches that far ahead of the cheek.
pub fn add_head(edit clay: Clay, x: F64, y: F64, snout: F64 = 2.7) -> Head {
  nose = clay.corner(x + snout, y + 1.0)
  lip = clay.corner(x + snout - 0.15, y - 0.1, z: 0.85)
  bridge = clay.corner(x + 1.5, y + 1.15)
  crown = clay.corner(x + 0.7, y + 2.5)
  skull = clay.corner(x - 0.7, y + 2.3)
  brow = clay.corner(x - 0.1, y + 1.9, z: 1.2)
  nape = clay.corner(x - 1.4, y + 0.8)
  cheek = clay.corner(x, y - 0.1, z: 1.5)
  throat = clay.corner(x + 0.3, y - 0.9)

  clay.fan(:scales, lip, [nose, bridge, cheek])
  clay.fan(:snout, nose, [lip, clay.twin(lip)])
  clay.fan(:eye, bridge, [brow, cheek])
  clay.fan(:scales, brow, [bridge, crown, skull, nape, cheek])
  clay.fan(:belly, lip, [cheek, throat, clay.twin(lip)])
  Head { crown, skull, brow, neck: Ring { top: nape, side: cheek, bottom: throat } }
}

// Adds a ring, from the x and y of its top and its bottom and the x, y and z of its side, and joins
// it to the ring ahead of it.
pub fn add_ring(
  edit clay: Clay,
  ahead: Ring,
  top: [F64; 2],
  side: [F64; 3],
  bottom: [F64; 2],
) -> Ring {
  ring = Ring {
    top: clay.corner(top[0], top[1]),
    side: clay.corner(side[0], side[1], z: side[2]),
    bottom: clay.corner(bottom[0], bottom[1]),
  }

  clay.fan(:scales, ahead.side, [ahead.top, ring.top, ring.side])
  clay.fan(:belly, ahead.bottom, [ahead.side, ring.side, ring.bottom])
  ring
}

pub fn add_tail_tip(edit clay: Clay, patch: Patch, ahead: Ring, x: F64, y: F64) {
  clay.fan(patch, clay.corner(x, y), [ahead.bottom, ahead.side, ahead.top])
}

// Replaces a face with a wing. The base is its front, its rear and the corner below them. The
// outline runs from the wrist, out to the tip, and back along the trailing edge.
pub fn add_wing(edit clay: Clay, base: [Size; 3], outline: [[F64; 3]]) {
  [front, rear, below] = clay.open(base)
  var edge = List<Size>()
  for [x, y, z] in outline { edge.push(clay.corner(x, y, z: z)) }

  clay.fan(:wing, edge[0], [front, rear] + edge[1..].reversed())
  clay.fan(:wing, below, [front] + edge + [rear])
}

// Replaces a face with a horn or a leg.
pub fn add_spike(edit clay: Clay, patch: Patch, base: [Size; 3], tip: [F64; 3]) {
  clay.spike(patch, base, clay.corner(tip[0], tip[1], z: tip[2]))
}

// Raises a point on the back, between the first two corners of the base.
pub fn add_crest(edit clay: Clay, base: [Size; 3], x: F64, y: F64) {
  clay.crest(:wing, base, clay.corner(x, y))
}
