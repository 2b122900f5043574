// What's in the cave, as it's seen through a lens.
import extra/space { Bounds }
import ../rules/mesh { Mesh }
import ./camera { Lens, Subject }
import ./facets { Facet, back_to_front, project }

pub fn subject_of(mesh: Mesh) -> Subject {
  center = Bounds.from_points(mesh.corners).center()
  Subject { center, radius: mesh.corners.map(corner => (corner - center).length()).max() else 1.0 }
}

pub fn facets_in_view(mesh: Mesh, lens: Lens) -> List<Facet> {
  var facets = List<Facet>()
  for face in 0..mesh.faces.size {
    facet = project(lens, face, :outside, mesh.points_of(face)) else continue
    if facet.is_facing() { facets.push(facet) }
  }

  back_to_front(lens, facets)
}
