// Which seams are each other's mirror images, on a body that's the same on both sides of z = 0.
import ./mesh { Mesh, Point3, Seam }

// A seam that runs along the middle, or straight across it, is its own twin.
pub fn twin_of(mesh: Mesh, number: Size) -> Size {
  claim result < mesh.seams.size and are_twins(mesh, mesh.seams[number], mesh.seams[result])

  mesh.seams.find_where(other => are_twins(mesh, mesh.seams[number], other))
    else panic("a dragon's left side is mirrored from its right")
}

fn are_twins(mesh: Mesh, one: Seam, other: Seam) -> Bool {
  (a, b) = (mesh.corners[one.from], mesh.corners[one.to])
  (c, d) = (mesh.corners[other.from], mesh.corners[other.to])
  (are_mirrored(a, c) and are_mirrored(b, d)) or (are_mirrored(a, d) and are_mirrored(b, c))
}

// Mirroring only changes a sign, so there's no rounding to allow for.
fn are_mirrored(one: Point3, other: Point3) -> Bool {
  one.x == other.x and one.y == other.y and one.z == -other.z
}
