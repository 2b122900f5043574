// Paints facets of skin.
import browser
import ../dragons/clutch { Dragon }
import ../rules/mesh { Point3, normal_of }
import ./colors { color_of }
import ./facets { Facet }
import ./marks { Mark, marks_of }
import ./pen { Pen, Stroke, fill_polygon, stroke_polygon }

const all_marks: List<List<List<Mark>>> = Dragon.all.map(dragon => marks_of(dragon.body()))

// The light is the direction that it comes from.
pub fn paint_facet(pen: Pen, dragon: Dragon, facet: Facet, light: Point3) {
  brightness = normal_of(facet.points).dot(light)
  color = color_of(dragon, facet.layer, dragon.body().patches[facet.face])
    .lighter(20.0 * brightness - 11.0)
  fill_polygon(pen, facet.screen, color.css())
  for mark in all_marks[Int(dragon)][facet.face] {
    fill_polygon(pen, mark.on(facet.screen), mark.ink.color)
  }

  stroke_polygon(pen, facet.screen, Stroke { color: "#1d1726", width: 1.5 })
}
