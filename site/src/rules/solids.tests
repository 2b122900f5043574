// Small solids whose answers can be worked out by hand.
import vectors { vec3 }
import ./mesh { Mesh, Point3 }

// Corner 0 is a square corner, and the seams that leave it are 3, 4 and 5 long.
pub fn wedge() -> Mesh {
  corners: List<Point3> = [
    vec3(0.0, 0.0, 0.0), vec3(3.0, 0.0, 0.0), vec3(0.0, 4.0, 0.0), vec3(0.0, 0.0, 5.0),
  ]
  Mesh(corners, [[0, 2, 1], [0, 1, 3], [0, 3, 2], [1, 2, 3]]) catch _ { panic("it's closed") }
}

// An octahedron with corner 0 on top, 1 to 4 round its waist and 5 below. Corner 6 is the tip of a
// horn that stands on 0, 1 and 2, and gives corner 0 more than a full turn of skin.
pub fn horned() -> Mesh {
  corners: List<Point3> = [
    vec3(0.0, 1.0, 0.0),
    vec3(0.0, 0.0, 2.0),
    vec3(2.0, 0.0, 0.0),
    vec3(0.0, 0.0, -2.0),
    vec3(-2.0, 0.0, 0.0),
    vec3(0.0, -3.0, 0.0),
    vec3(2.5, 4.0, 2.0),
  ]
  triangles: List<[Size; 3]> = [
    [0, 2, 3], [0, 3, 4], [0, 4, 1],
    [5, 2, 1], [5, 3, 2], [5, 4, 3], [5, 1, 4],
    [6, 0, 1], [6, 1, 2], [6, 2, 0],
  ]
  Mesh(corners, triangles) catch _ { panic("it's closed") }
}

pub fn seam_between(mesh: Mesh, a: Size, b: Size) -> Size {
  mesh.seams.find_where(seam => seam.from == min(a, b) and seam.to == max(a, b))
    else panic("no seam joins those corners")
}

// The cuts that run along a path of corners.
pub fn cuts_along(mesh: Mesh, path: [Size]) -> Set<Size> {
  var cuts = Set<Size>()
  for i in 1..path.size { cuts.add(seam_between(mesh, path[i - 1], path[i])) }
  cuts
}

// Turns generated numbers into any cuts at all, including ones that drop pieces.
pub fn cuts_from(mesh: Mesh, picks: [u8]) -> Set<Size> {
  Set.of(picks.map(pick => Size(Int(pick) % mesh.seams.size)))
}

// Cuts that unroll the horned solid cleanly, and ones that land the horn on itself.
pub fn clean_cuts() -> Set<Size> { cuts_along(horned(), [4, 0, 6, 1, 5, 2, 3]) }
pub fn tangled_cuts() -> Set<Size> { cuts_along(horned(), [0, 6, 1, 5, 2, 3, 4]) }
