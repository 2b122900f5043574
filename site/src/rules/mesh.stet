// A closed surface of triangles, and the seams where they meet.
import vectors { Vec3 }

pub type Point3 = Vec3<F64>

// A face's corners are numbered counterclockwise from outside, and its side k runs from corner k to
// the next.
pub type Side = Int where 0 <= it <= 2

pub fn next(side: Side) -> Side { (side + 1) % 3 }
pub fn previous(side: Side) -> Side { (side + 2) % 3 }

// One side of one face.
pub data Edge { face: Size, side: Side }

// Two edges that are joined on the body. The corners `from` and `to` are its ends.
pub data Seam { left: Edge, right: Edge, from: Size, to: Size }

pub data Face { corners: [Size; 3], seams: [Size; 3] }

// The triangles leave a hole, or don't agree about which way is out, between these two corners.
pub data NotClosed { from: Size, to: Size }

pub type Mesh {
  pub readonly corners: List<Point3>,
  pub readonly faces: List<Face>,
  pub readonly seams: List<Seam>,
}
  // Each seam joins two different faces, and no edge is in two seams.
  claim every number, seam in @seams { is_sewn(@faces, number, seam) }
  // A seam's edges run between its two ends, in opposite directions.
  claim every seam in @seams { has_matching_edges(@faces, seam) }
  // Every edge is in a seam, so what's claimed of all the seams leaves no edge out.
  claim every face in 0..@faces.size { is_sewn_in(@faces, @seams, face) }

fn is_sewn(faces: [Face], number: Int, seam: Seam) -> Bool {
  seam.left.face != seam.right.face
    and seam.left.face < faces.size
    and faces[seam.left.face].seams[seam.left.side] == number
    and seam.right.face < faces.size
    and faces[seam.right.face].seams[seam.right.side] == number
}

fn has_matching_edges(faces: [Face], seam: Seam) -> Bool {
  runs_between(faces, seam.left, seam.from, seam.to)
    and runs_between(faces, seam.right, seam.to, seam.from)
}

fn runs_between(faces: [Face], edge: Edge, from: Size, to: Size) -> Bool {
  edge.face < faces.size
    and faces[edge.face].corners[edge.side] == from
    and faces[edge.face].corners[next(edge.side)] == to
}

fn is_sewn_in(faces: [Face], seams: [Seam], face: Size) -> Bool {
  is_in_seam(faces, seams, Edge { face, side: 0 })
    and is_in_seam(faces, seams, Edge { face, side: 1 })
    and is_in_seam(faces, seams, Edge { face, side: 2 })
}

fn is_in_seam(faces: [Face], seams: [Seam], edge: Edge) -> Bool {
  edge.face < faces.size
    and seams.get(faces[edge.face].seams[edge.side]) is some(seam)
    and (seam.left == edge or seam.right == edge)
}

pub fn Mesh.new(take corners: List<Point3>, triangles: [[Size; 3]]) -> Mesh {
  seams = find_seams(triangles)
  var faces = triangles.map(triangle => Face { corners: triangle, seams: [0, 0, 0] })
  for number, seam in seams {
    faces[seam.left.face].seams[seam.left.side] = number
    faces[seam.right.face].seams[seam.right.side] = number
  }

  for number, seam in seams {
    if not is_sewn(faces, number, seam) { fail NotClosed { from: seam.from, to: seam.to } }
  }

  if not seams.all(seam => has_matching_edges(faces, seam)) {
    panic("edges are paired by their ends")
  }

  if not every face in 0..faces.size { is_sewn_in(faces, seams, face) } {
    panic("an edge with no partner is refused")
  }

  Mesh { corners, faces, seams }
}

// On a closed surface, each edge has just one partner, which runs the other way.
fn find_seams(triangles: [[Size; 3]]) -> List<Seam> {
  var edges = Map<(Size, Size), Edge>()
  for face, triangle in triangles {
    for side in 0..3 {
      (from, to) = (triangle[side], triangle[next(side)])
      if from == to or edges.has((from, to)) { fail NotClosed { from, to } }
      edges[(from, to)] = Edge { face, side }
    }
  }

  var seams = List<Seam>()
  for (from, to), left in edges {
    right = edges.get((to, from)) else fail NotClosed { from, to }
    if from < to { seams.push(Seam { left, right, from, to }) }
  }

  seams
}

pub fn Mesh.points_of(self, face: Size) -> [Point3; 3] {
  [a, b, c] = @faces[face].corners
  [@corners[a], @corners[b], @corners[c]]
}

pub fn Mesh.seam_at(self, edge: Edge) -> Size { @faces[edge.face].seams[edge.side] }

// The edge on the other side of this one's seam.
pub fn Mesh.across(self, edge: Edge) -> Edge {
  seam = @seams[@seam_at(edge)]
  if seam.left == edge { seam.right } else { seam.left }
}

// The direction in which a triangle faces.
pub fn normal_of(points: [Point3; 3]) -> Point3 {
  (points[1] - points[0]).cross(points[2] - points[0]).normalize_or_zero()
}

pub fn middle_of(points: [Point3; 3]) -> Point3 { (points[0] + points[1] + points[2]) / 3.0 }

// Whether the seam is a ridge, as opposed to a valley.
pub fn Mesh.is_ridge(self, number: Size) -> Bool {
  seam = @seams[number]
  beyond = @points_of(seam.right.face)[previous(seam.right.side)]
  normal_of(@points_of(seam.left.face)).dot(beyond - @corners[seam.from]) < 0.0
}
