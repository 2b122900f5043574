// The drawing, as it comes out in the downloaded file.
import test_tabs { css }
import vectors { vec2 }
import ./dragons/sheds { clean_shed, cramped_thistle, pattern_of, sprawling_thistle }
import ./helpers/printing { checked_download, downloaded, open_printout, thin_tabs_in }
import ./helpers/svg { Svg, SvgElement }
import ./rules/cuts { Cuts, numbers_in }
import ./rules/flat { Triangle, area_of, common_part }
import ./rules/mesh { Edge, Seam, next }

with test_tabs

// The guide on one sheet, and some other clean cuts on four.
fn cuts_and_spread(dragon: Dragon) -> (Cuts, Int) {
  each((Set.of(dragon.guide()), 1), (clean_shed(dragon, 1), 2))
}

fn with_y_up(face: Triangle) -> Triangle {
  [a, b, c] = face
  [vec2(a.x, -a.y), vec2(b.x, -b.y), vec2(c.x, -c.y)]
}

test "the file has every face at one scale, on the paper, joined up, and on no other face" {
  set_time_limit(120s)
  dragon = each(Dragon.all)
  mesh = dragon.body().mesh
  (made, spread) = cuts_and_spread(dragon)
  tab = open_printout(dragon, made)
  svg = downloaded(tab, dragon, spread)
  faces = svg.faces()
  expect faces.size == mesh.faces.size
  expect svg.source.contains(
    "width=\"{190 * spread}mm\" height=\"{255 * spread}mm\" viewBox=\"0 0 190 255\""
  )

  scale =
    (faces[0][1] - faces[0][0]).length() / (mesh.points_of(0)[1] - mesh.points_of(0)[0]).length()
  for face, drawn in faces {
    [a, b, c] = mesh.points_of(face)
    for k, length in [(b - a).length(), (c - b).length(), (a - c).length()] {
      expect (drawn[next(k)] - drawn[k]).length().is_near(length * scale, 0.01)
      expect 0.0 < drawn[k].x < 190.0 and 0.0 < drawn[k].y < 241.0
    }

    expect area_of(with_y_up(drawn)) > 0.0
    for other in faces[..face] {
      expect area_of(common_part(with_y_up(drawn), with_y_up(other))) < 0.05
    }
  }

  for number, Seam { left, right, .. } in mesh.seams {
    if made.has(number) { continue }
    (one, other) = (faces[left.face], faces[right.face])
    expect (one[left.side] - other[next(right.side)]).length() < 0.002
    expect (one[next(left.side)] - other[right.side]).length() < 0.002
  }

  lengths = mesh.corners.map(corner => corner.x * scale / 10.0).sorted()
  stated = (lengths[lengths.size - 1] - lengths[0]).to_fixed(1)
  tab.type(css("select"), "1")
  expect tab.has_text(css("select"), "One sheet, {stated} cm long")
  tab.type(css("select"), "2")
  doubled = (2.0 * (lengths[lengths.size - 1] - lengths[0])).to_fixed(1)
  expect tab.has_text(css("select"), "Four sheets, {doubled} cm long")
}

test "in the file, each number is beside the two edges of one cut" {
  set_time_limit(120s)
  dragon = each(Dragon.all)
  (made, spread) = cuts_and_spread(dragon)
  (mesh, svg) = (dragon.body().mesh, downloaded(open_printout(dragon, made), dragon, spread))
  var edges = Map<Int, List<Edge>>()
  for printed in svg.numbers() { edges.get_or_insert(printed.number, []).push(printed.edge) }

  expect svg.of_class("seam-number").size == 2 * made.size
  expect edges.values().map(pair => mesh.seam_at(pair[0])).sorted() == numbers_in(made)
  for _, pair in edges {
    expect pair.size == 2 and mesh.seam_at(pair[0]) == mesh.seam_at(pair[1])
    expect pair[0].face != pair[1].face
  }
}

test "6 and 9 are underlined on both their edges, and no other number is" {
  svg = downloaded(open_printout(:pip, Set.of(Dragon.pip.guide())), :pip, 1)
  underlined = svg.numbers().filter(printed => {
    printed.texts.any(text => text.attribute("text-decoration") == "underline")
  })

  expect underlined.map(printed => printed.number) == [6, 6, 9, 9]
}

fn are_near(elements: [SvgElement], meant: [Point2]) -> Bool {
  drawn = elements.flat_map(element => element.points())
  drawn.size == meant.size and every i, point in drawn { (point - meant[i]).length() < 0.001 }
}

test "the file's tabs, cuts and folds are those of the sheet, dashed as the instructions say" {
  set_time_limit(120s)
  (mesh, made) = (Dragon.thistle.body().mesh, Set.of(cramped_thistle))
  sheet = Sheet(mesh, pattern_of(:thistle, made), 2)
  svg = downloaded(open_printout(:thistle, made), :thistle, 2)
  expect are_near(svg.of_class("tab"), sheet.tabs.flat_map(tab => tab.corners))
  for (kind, dashes) in [(LineKind.cut, "none"), (:ridge, "1.4 1"), (:valley, "2.2 0.8 0.3 0.8")] {
    lines = sheet.lines.filter(line => line.kind == kind)
    expect are_near(svg.of_class(kind.name), lines.flat_map(line => [line.from, line.to]))
    for line in svg.of_class(kind.name) { expect line.attribute("stroke-dasharray") == dashes }
  }
}

test "each seam in the file has one tab, or else is marked on both edges and named for tape" {
  set_time_limit(120s)
  tab = open_printout(:thistle, clean_shed(:thistle, each(20..25)))
  for spread in [2, 1] { _ = checked_download(tab, :thistle, spread) }
}

test "the tabs and the tape marks are the same with and without color" {
  set_time_limit(120s)
  (spread, mark_count) = each((1, 4), (2, 0))
  tab = open_printout(:juniper, Set.of(Dragon.juniper.guide()))
  colored = checked_download(tab, :juniper, spread)
  tab.click("In color")
  plain = checked_download(tab, :juniper, spread)
  expect plain != colored and plain.of_class("tape").size == mark_count
  for name in ["tab", "tape"] { expect plain.of_class(name) == colored.of_class(name) }
}

test "a Thistle that prints small has no tab that's too thin to glue" {
  set_time_limit(120s)
  svg = downloaded(open_printout(:thistle, Set.of(sprawling_thistle)), :thistle, each(2, 1))
  expect not svg.of_class("tab").is_empty()
  expect thin_tabs_in(svg) == []
}

test "however a dragon is cut, and at either size, no tab in the file is under 2 mm deep" {
  set_time_limit(120s)
  dragon = each(Dragon.all)
  tab = open_printout(dragon, clean_shed(dragon, each(30..32)))
  for spread in [1, 2] { _ = checked_download(tab, dragon, spread) }
}

// An element's own colors, in the order that SVG 1.1 paints them. It fills, and then strokes.
fn paints_of(element: SvgElement) -> List<(Text, Text)> {
  ["fill", "stroke"].filter_map(paint => (Text(paint), Text(try element.attributes.get(paint))))
}

test "every color in the file is written as #rrggbb, with and without color" {
  set_time_limit(120s)
  dragon = each(Dragon.all)
  tab = open_printout(dragon, Set.of(dragon.guide()))
  for _ in 0..2 {
    svg = checked_download(tab, dragon, 1)
    expect not svg.source.contains("hsl(")
    colors = svg.elements.flat_map(element => paints_of(element)).map(((_, color)) => color)
    expect colors.size > 200
    for color in colors {
      expect color.size == 7 and color.strip_prefix("#")?.parse_digits(16) is not none
    }

    tab.click("In color")
  }
}

test "by SVG 1.1's rules, each number shows twice, in black over a white outline" {
  set_time_limit(120s)
  (dragon, is_colored, spread) =
    each((Dragon.pip, false, 1), (Dragon.thistle, true, 1), (Dragon.thistle, true, 2))
  tab = open_printout(dragon, Set.of(dragon.guide()))
  if not is_colored { tab.click("In color") }
  numbers = checked_download(tab, dragon, spread).numbers()
  expect numbers.map(printed => printed.number).sorted()
    == List.filled_by(2 * dragon.guide().size, i => i / 2 + 1)
  for printed in numbers {
    coats =
      printed.texts.flat_map(text => paints_of(text)).map(((paint, color)) => "{paint} {color}")
    expect coats.ends_with(["stroke #ffffff", "fill #000000"])
  }
}

// Some of SVG 1.1's elements, with attributes that its specification gives them. Any of them may
// also have those that style it.
const svg_1_1: List<(Text, Text)> = [
  ("svg", "xmlns width height viewBox"),
  ("g", "transform"),
  ("polygon", "transform points"),
  ("polyline", "transform points"),
  ("rect", "transform x y width height"),
  ("text", "transform x y"),
]

const svg_1_1_styling: List<Text> = [
  "class", "fill", "stroke", "stroke-width", "stroke-linejoin", "stroke-dasharray", "font-family",
  "font-size", "text-anchor", "text-decoration",
]

// The elements and attributes in a file that aren't among those.
fn strangers_in(svg: Svg) -> List<Text> {
  var strangers = Set<Text>()
  for element in svg.elements {
    (_, own) = svg_1_1.first_where(known => known.0 == element.name) else {
      strangers.add(element.name)
      continue
    }

    for name, _ in element.attributes {
      if not svg_1_1_styling.has(name) and not own.words().list().has(name) {
        strangers.add("{element.name} {name}")
      }
    }
  }

  strangers.keys()
}

test "the file has no element or attribute that SVG 1.1 lacks, whatever is in it" {
  set_time_limit(120s)
  dragon = each(Dragon.all)
  tab = open_printout(dragon, clean_shed(dragon, 6))
  for _ in 0..2 {
    for spread in [1, 2] {
      expect strangers_in(checked_download(tab, dragon, spread)) == []
    }

    tab.click("In color")
  }
}
