// Reads a downloaded pattern. Its geometry is its own, so that a slip in the drawing's can't hide.
import vectors { vec2 }
import ../rules/flat { Point2, Triangle }
import ../rules/mesh { Edge }

// The text is what stands between the element's opening tag and the next tag.
pub data SvgElement { name: Text, attributes: Map<Text, Text>, text: Text }

// The elements are in the order that they're painted.
pub data Svg { source: Text, elements: List<SvgElement> }

pub fn Svg.new(source: Str) -> Svg {
  openings = source.split('<').list()[1..].filter(part => not part.starts_with("/"))
  Svg { source, elements: openings.map(opening => element_from(opening)) }
}

fn element_from(opening: Str) -> SvgElement {
  (tag, text) = opening.cut('>')
  (name, rest) = tag.cut(' ')

  // Names and values take turns between the quotes.
  parts = (rest else "").split('"').list()
  var attributes = Map<Text, Text>()
  for i in 1..parts.size by 2 {
    attributes[parts[i - 1].trim().strip_suffix("=") else panic("a value has a name")] = parts[i]
  }

  SvgElement { name, attributes, text: text else panic("a tag is closed") }
}

pub fn SvgElement.attribute(self, name: Str) -> Text {
  @attributes.get(name) else panic("it has that attribute")
}

pub fn SvgElement.points(self) -> List<Point2> {
  @attribute("points").split(' ').list().map(pair => point_from(pair))
}

fn point_from(pair: Str) -> Point2 {
  (x, y) = pair.cut(',')
  vec2(x.to_float() else panic("it has an x"), y?.to_float() else panic("it has a y"))
}

pub fn Svg.of_class(self, name: Str) -> List<SvgElement> {
  @elements.filter(element => element.attributes.get("class") == name)
}

// The width that the file gives itself, in millimeters.
pub fn Svg.width(self) -> F64 {
  @elements[0].attribute("width").strip_suffix("mm")?.to_float() else panic("it's in millimeters")
}

// Each face has its corners in the mesh's order. With y down, that gives it a negative area.
pub fn Svg.faces(self) -> List<Triangle> {
  @of_class("face").map(element => {
    [a, b, c] = element.points() else panic("a face has three corners")
    [a, b, c]
  })
}

// The edge that a spot is nearest to, in the face that it's on.
pub fn edge_beside(faces: [Triangle], spot: Point2) -> Edge {
  for face, [a, b, c] in faces {
    gaps = [(a, b), (b, c), (c, a)].map(
      ((from, to)) => (spot - from).cross((to - from).normalize_or_zero())
    )
    if gaps.any(gap => gap < 0.0) { continue }
    return Edge { face, side: gaps.find(gaps.min() else 0.0) else panic("one gap is least") }
  }

  panic("that spot isn't on any face")
}

// A seam's number at one spot, with every text that draws it there, from the bottom one up.
pub data PrintedNumber { number: Int, edge: Edge, texts: List<SvgElement> }

pub fn Svg.numbers(self) -> List<PrintedNumber> {
  faces = @faces()
  var found = Map<(Int, Text), PrintedNumber>()
  for element in @elements {
    if element.name != "text" { continue }
    number = element.text.to_int() else continue
    transform = element.attribute("transform")
    spot = point_from((transform.strip_prefix("translate(") else panic("it's placed")).cut(')').0)

    // Texts only cover each other if they agree in all of these.
    shape = ["transform", "y", "font-size", "text-anchor", "text-decoration"]
      .map(name => element.attribute(name))
      .join(" ")
    unpainted = PrintedNumber { number, edge: edge_beside(faces, spot), texts: [] }
    found.get_or_insert((number, shape), unpainted).texts.push(element)
  }

  found.values()
}
