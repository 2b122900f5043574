import test_tabs { BrowserTab, css }
import vectors { vec2 }
import ./dragons/sheds { clean_shed, cramped_thistle, pattern_of, sprawling_thistle }
import ./helpers/opening { open_finished, open_game, open_with }
import ./helpers/reading { headline }
import ./picture/sheet { LineKind }
import ./rules/cuts { Cuts, numbers_in }
import ./rules/flat { Point2, area_of, common_part }
import ./rules/mesh { Seam, next }
import ./rules/search { completed }

with test_tabs

test "neither printing nor building is offered for a skin that's curved, tangled or torn" {
  mesh = Dragon.pip.body().mesh
  var torn = Set.of(Dragon.pip.guide())
  torn.add(mesh.seams.size - 1)
  (made, words) = each(
    (Set.of(Dragon.pip.guide()[1..]), "The skin is still curved"),
    (completed(mesh, Set(), []), "It's flat, but it lands on itself"),
    (torn, "The skin is in 2 pieces"),
  )
  tab = open_with(made)
  expect headline(tab) == words and not tab.is_visible("Print the model")
  expect not tab.is_visible("Build it")
}

test "an open pattern is withdrawn when another tab spoils the shed, and doesn't spring back" {
  (first, second) = (open_finished(:pip), open_game())
  first.click("Print the model")
  expect first.is_visible("Download SVG")
  second.click("Start over")
  second.click("Start over anyway")
  expect not first.is_visible("Download SVG") and not first.is_visible("Print the model")
  second.click("Undo")
  expect first.is_visible("Print the model") and not first.is_visible("Download SVG")
}

test "the sheet on the screen has each face once, and each number twice" {
  tab = open_finished(:pip)
  tab.click("Print the model")
  expect tab.count(css(".sheets .face")) == 46 and tab.count(css(".sheets .tab")) == 24
  numbers = tab.texts(css(".seam-number")).filter_map(text => text.to_int())
  expect numbers.sorted() == List.filled_by(48, i => i / 2 + 1)

  // Each of the 45 hinges is a fold, and so is the base of each tab.
  expect tab.count(css(".sheets .ridge")) + tab.count(css(".sheets .valley")) == 45 + 24
}

test "the instructions ask for tape just when a cut has no tab" {
  set_time_limit(120s)
  (dragon, made, tab_count, about_tape): (Dragon, [Size], Int, List<Text>) = each(
    (:juniper, Dragon.juniper.guide(), 38, []),
    (
      :thistle,
      Dragon.thistle.guide(),
      52,
      ["Use tape for seam 6, where there's no room for a tab."],
    ),
    (:thistle, cramped_thistle[..], 52, ["Use tape for seam 13, where there's no room for a tab."]),
  )
  tab = open_with(Set.of(made), dragon: dragon)
  tab.click("Print the model")
  steps = tab.texts(css(".choices li"))
  expect steps[2] == "Glue each tab under the other edge with its number, from 1 to {made.size}."
  expect steps[3..] == about_tape
  expect tab.count(css(".sheets svg:first-child .tab")) == tab_count
  expect tab.count(css(".sheets svg:first-child .seam-number")) == 2 * made.size
}

expect seams_named([7]) == "seam 7"
expect seams_named([7, 22]) == "seams 7 and 22"
expect seams_named([7, 22, 28]) == "seams 7, 22 and 28"

test "only the sheets go to the printer, at their stated size" {
  tab = open_finished(:pip)
  tab.click("Print the model")
  tab.type(css("select"), "2")
  tab.set_printing(true)
  expect not tab.is_visible("Download SVG") and not tab.is_visible("Shed in One Piece")
  expect tab.attribute(css(".sheets svg:last-child"), "viewBox") == "95 127.5 95 127.5"
  boxes = tab.bounding_boxes(css(".sheets svg"))
  expect boxes.size == 4 and boxes.all(box => box.width.is_near(190.0 * 96.0 / 25.4, 1.0))
  expect boxes[0].y == 0.0
}

test "the larger dragons print on four sheets, and each number is whole on just one of them" {
  set_time_limit(120s)
  (dragon, cut_count) = each((Dragon.juniper, 38), (Dragon.thistle, 53))
  tab = open_with(clean_shed(dragon, 2), dragon: dragon)
  tab.click("Print the model")
  tab.set_printing(true)
  sheets = tab.bounding_boxes(css(".sheets svg"))
  expect sheets.size == 4

  // Each sheet has the whole drawing, and shows the quarter that's inside its frame.
  var shown = List<Int>()
  for i, sheet in sheets {
    numbers = css(".sheets svg:nth-child({i + 1}) .seam-number")
    texts = tab.texts(numbers)
    for k, box in tab.bounding_boxes(numbers) {
      (x, y) = (box.x - sheet.x, box.y - sheet.y)
      if x + box.width < 0.0 or x > sheet.width or y + box.height < 0.0 or y > sheet.height {
        continue
      }

      expect 0.0 < x < sheet.width - box.width and 0.0 < y < sheet.height - box.height
      shown.push(texts[k].to_int() else panic("it's a number"))
    }
  }

  expect shown.sorted() == List.filled_by(2 * cut_count, i => i / 2 + 1)
}

test "each of four sheets says which it is, clear of the drawing, and one sheet and the file don't" {
  set_time_limit(120s)
  dragon = each(Dragon.all)
  (tab, svg) = downloaded(dragon, each(Set.of(dragon.guide()), clean_shed(dragon, 4)), 2)
  expect not svg.contains("Sheet")
  tab.set_printing(true)
  expect tab.texts(css(".sheets svg .sheet-name")) == [
    "Sheet 1 of 4, top left",
    "Sheet 2 of 4, top right",
    "Sheet 3 of 4, bottom left",
    "Sheet 4 of 4, bottom right",
  ]
  for i, corner in ["0 0", "95 0", "0 127.5", "95 127.5"] {
    which = ".sheets svg:nth-child({i + 1})"
    expect tab.attribute(css(which), "viewBox") == "{corner} 95 127.5"
    (sheet, name) = (tab.bounding_box(css(which)), tab.bounding_box(css("{which} .sheet-name")))
    expect sheet.x < name.x < sheet.x + sheet.width - name.width
    expect sheet.y < name.y < sheet.y + sheet.height - name.height
    expect not name.overlaps(tab.bounding_box(css("{which} .drawing")))
  }

  tab.set_printing(false)
  tab.type(css("select"), "1")
  expect tab.count(css(".sheet-name")) == 0
}

// What follows `start` in each place that it's found, up to `end`.
fn between(text: Str, start: Str, end: Str) -> List<Text> {
  text.split_text(start).list()[1..].map(rest => Text(rest.cut_text(end).0))
}

fn points_in(text: Str) -> List<Point2> {
  text.split(' ').list().map(pair => {
    (x, y) = pair.cut(',')
    vec2(x.to_float() else F64.nan(), y?.to_float() else F64.nan())
  })
}

// The guide on one sheet, and some other clean cuts on four.
fn cuts_and_spread(dragon: Dragon) -> (Cuts, Int) {
  each((Set.of(dragon.guide()), 1), (clean_shed(dragon, 1), 2))
}

fn downloaded(dragon: Dragon, made: Cuts, spread: Int) -> (BrowserTab, Text) {
  tab = open_with(made, dragon: dragon)
  tab.click("Print the model")
  tab.type(css("select"), "{spread}")
  tab.click("Download SVG")
  expect tab.downloads().map(file => file.name) == ["{dragon.name}-pattern.svg"]
  (tab, tab.downloads()[0].text())
}

fn faces_in(svg: Str) -> List<[Point2; 3]> {
  between(svg, `class="face"`, ">").map(tag => {
    [a, b, c] = points_in(between(tag, `points="`, `"`)[0]) else panic("a face has three corners")
    [a, c, b]
  })
}

test "the file has every face at one scale, on the paper, joined up, and on no other face" {
  set_time_limit(120s)
  dragon = each(Dragon.all)
  mesh = dragon.body().mesh
  (made, spread) = cuts_and_spread(dragon)
  (tab, svg) = downloaded(dragon, made, spread)
  faces = faces_in(svg)
  expect faces.size == mesh.faces.size
  expect svg.contains(
    "width=\"{190 * spread}mm\" height=\"{255 * spread}mm\" viewBox=\"0 0 190 255\""
  )

  scale =
    (faces[0][2] - faces[0][0]).length() / (mesh.points_of(0)[1] - mesh.points_of(0)[0]).length()
  for face, drawn in faces {
    [a, b, c] = mesh.points_of(face)
    for k, length in [(c - a).length(), (b - c).length(), (a - b).length()] {
      expect (drawn[next(k)] - drawn[k]).length().is_near(length * scale, 0.01)
      expect 0.0 < drawn[k].x < 190.0 and 0.0 < drawn[k].y < 241.0
    }

    expect area_of(drawn) > 0.0
    for other in faces[..face] { expect area_of(common_part(drawn, other)) < 0.05 }
  }

  // `faces_in` reversed the corners, so a face's corner k is the drawn one's 3 - k.
  for number, Seam { left, right, .. } in mesh.seams {
    if made.has(number) { continue }
    (one, other) = (faces[left.face], faces[right.face])
    expect (one[(3 - left.side) % 3] - other[2 - right.side]).length() < 0.002
    expect (one[2 - left.side] - other[(3 - right.side) % 3]).length() < 0.002
  }

  lengths = mesh.corners.map(corner => corner.x * scale / 10.0).sorted()
  stated = (lengths[lengths.size - 1] - lengths[0]).to_fixed(1)
  tab.type(css("select"), "1")
  expect tab.has_text(css("select"), "One sheet, {stated} cm long")
  tab.type(css("select"), "2")
  doubled = (2.0 * (lengths[lengths.size - 1] - lengths[0])).to_fixed(1)
  expect tab.has_text(css("select"), "Four sheets, {doubled} cm long")
}

// The seam of the edge that a spot is nearest to, in the face that it's on.
fn seam_beside(dragon: Dragon, faces: [[Point2; 3]], spot: Point2) -> (Size, Size) {
  for face, drawn in faces {
    gaps =
      List.filled_by(3, k => (drawn[next(k)] - drawn[k]).normalize_or_zero().cross(spot - drawn[k]))
    if gaps.any(gap => gap < 0.0) { continue }

    // `faces_in` reversed the corners, and so the sides.
    nearest = gaps.find(gaps.min() else 0.0) else 0
    return (dragon.body().mesh.faces[face].seams[2 - nearest], face)
  }

  panic("a number isn't on any face")
}

test "in the file, each number is beside the two edges of one cut" {
  set_time_limit(120s)
  dragon = each(Dragon.all)
  (made, spread) = cuts_and_spread(dragon)
  (_, svg) = downloaded(dragon, made, spread)
  faces = faces_in(svg)
  var places = Map<Text, List<(Size, Size)>>()
  for tag in between(svg, `class="seam-number"`, "</text>") {
    spot = points_in(between(tag, "translate(", ")")[0])[0]
    places.get_or_insert(between(tag, ">", "<")[0], []).push(seam_beside(dragon, faces, spot))
  }

  expect places.values().map(pair => pair[0].0).sorted() == numbers_in(made)
  for _, pair in places {
    expect pair.size == 2 and pair[0].0 == pair[1].0 and pair[0].1 != pair[1].1
  }
}

fn points_of_class(svg: Str, name: Str) -> List<Point2> {
  between(svg, "class=\"{name}\"", ">").flat_map(tag => points_in(between(tag, `points="`, `"`)[0]))
}

fn are_near(drawn: [Point2], meant: [Point2]) -> Bool {
  drawn.size == meant.size and every i, point in drawn { (point - meant[i]).length() < 0.001 }
}

test "the file's tabs, cuts and folds are those of the sheet, dashed as the instructions say" {
  set_time_limit(120s)
  (mesh, made) = (Dragon.thistle.body().mesh, Set.of(cramped_thistle))
  sheet = Sheet(mesh, pattern_of(:thistle, made), 2)
  (_, svg) = downloaded(:thistle, made, 2)
  expect are_near(points_of_class(svg, "tab"), sheet.tabs.flat_map(tab => tab.corners))
  for (kind, dashes) in [(LineKind.cut, "none"), (:ridge, "1.4 1"), (:valley, "2.2 0.8 0.3 0.8")] {
    lines = sheet.lines.filter(line => line.kind == kind)
    expect are_near(points_of_class(svg, kind.name), lines.flat_map(line => [line.from, line.to]))
    for tag in between(svg, "class=\"{kind.name}\"", ">") {
      expect between(tag, `stroke-dasharray="`, `"`) == [dashes]
    }
  }
}

// The seam numbers in a file that have a tab, and those that have a tape mark, once for each.
fn glued_and_marked(dragon: Dragon, svg: Str) -> (List<Int>, List<Int>) {
  faces = faces_in(svg)
  var numbers = Map<(Size, Size), Int>()
  for tag in between(svg, `class="seam-number"`, "</text>") {
    spot = points_in(between(tag, "translate(", ")")[0])[0]
    numbers[seam_beside(dragon, faces, spot)] =
      between(tag, ">", "<")[0].to_int() else panic("it's a number")
  }

  // A spot just behind a tab's base is on its face, beside its seam.
  glued = points_of_class(svg, "tab").chunks(4).map(corners => {
    base = corners[0].mix(corners[3], 0.5)
    seam_beside(dragon, faces, base + (base - corners[1].mix(corners[2], 0.5)) * 0.05)
  })

  marked = points_of_class(svg, "tape")
    .chunks(4)
    .map(corners => seam_beside(dragon, faces, corners[0].mix(corners[2], 0.5)))
  expect Set.of(marked).size == marked.size
  (numbers_on(glued, numbers), numbers_on(marked, numbers))
}

fn numbers_on(edges: [(Size, Size)], numbers: Map<(Size, Size), Int>) -> List<Int> {
  edges.map(edge => numbers.get(edge) else panic("that edge has a number")).sorted()
}

// Downloads the drawing at this size, and holds it to the rules for tabs and tape, and to the
// dialog.
fn checked_download(tab: BrowserTab, dragon: Dragon, spread: Int) -> Text {
  tab.type(css("select"), "{spread}")
  tab.click("Download SVG")
  svg = (tab.downloads().last() else panic("there's a file")).text()
  (glued, marked) = glued_and_marked(dragon, svg)
  listed = listed_for_tape(tab)
  expect (glued + listed).sorted() == List.filled_by(dragon.guide().size, i => Int(i + 1))
  expect marked == listed.flat_map(number => [number, number])
  expect svg.contains("tape to the edge with the same number") == not listed.is_empty()
  expect not glued.is_empty() and thin_tabs_in(svg) == []
  expect tab.count(css(".sheets svg:last-child .tab")) == glued.size
  expect tab.count(css(".sheets svg:last-child .tape")) == marked.size
  svg
}

fn listed_for_tape(tab: BrowserTab) -> List<Int> {
  tab.texts(css(".choices li"))[3..]
    .join("")
    .replace(",", "")
    .words()
    .filter_map(word => word.to_int())
}

test "each seam in the file has one tab, or else is marked on both edges and named for tape" {
  set_time_limit(120s)
  tab = open_with(clean_shed(:thistle, each(20..25)), dragon: :thistle)
  tab.click("Print the model")
  for spread in [2, 1] { _ = checked_download(tab, :thistle, spread) }
}

test "with no seam to tape, neither the paper nor the dialog speaks of tape" {
  tab = open_finished(:pip)
  tab.click("Print the model")
  expect not checked_download(tab, :pip, 1).contains("tape")
  expect tab.count(css(".sheets .tab")) == 24 and not tab.has_text(css(".printout"), "tape")
}

test "the tabs, the marks and the list follow the size, and come back as they were" {
  set_time_limit(120s)
  tab = open_with(Set.of(sprawling_thistle), dragon: :thistle)
  tab.click("Print the model")
  expect tab.value(css("select")) == "2" and tab.has_text(css(".printout"), "tape")
  (at_first, steps) = (checked_download(tab, :thistle, 2), tab.texts(css(".choices li")))
  _ = checked_download(tab, :thistle, 1)
  expect steps[3] == "Use tape for seam 4, where there's no room for a tab."
  expect tab.has_text(css(".choices"), "Use tape for seams 1, 4, 5, 6, 15, 22, 29, 31 and 48, ")
  expect checked_download(tab, :thistle, 2) == at_first and tab.texts(css(".choices li")) == steps
}

test "the tabs and the tape marks are the same with and without color" {
  set_time_limit(120s)
  (spread, mark_count) = each((1, 4), (2, 0))
  tab = open_finished(:juniper)
  tab.click("Print the model")
  colored = checked_download(tab, :juniper, spread)
  tab.click("In color")
  plain = checked_download(tab, :juniper, spread)
  expect plain != colored and between(plain, `class="tape"`, ">").size == mark_count
  for name in [`class="tab"`, `class="tape"`] {
    expect between(plain, name, ">") == between(colored, name, ">")
  }
}

// The depth of each tab that's under 2 mm deep, going by the size that the file gives itself.
fn thin_tabs_in(svg: Str) -> List<F64> {
  width = between(svg, `width="`, "mm")[0].to_float() else panic("the file has a width")
  points_of_class(svg, "tab")
    .chunks(4)
    .map(corners => {
      [a, b, c, d] = corners else panic("a tab has four corners")
      area = min(area_of([a, b, d]).abs(), area_of([a, c, d]).abs())
      2.0 * area / (d - a).length() * width / 190.0
    })
    .filter(depth => not (depth >= 2.0))
}

test "a Thistle that prints small has no tab that's too thin to glue" {
  set_time_limit(120s)
  (_, svg) = downloaded(:thistle, Set.of(sprawling_thistle), each(2, 1))
  expect svg.contains(`class="tab"`)
  expect thin_tabs_in(svg) == []
}

test "however a dragon is cut, and at either size, no tab in the file is under 2 mm deep" {
  set_time_limit(120s)
  dragon = each(Dragon.all)
  tab = open_with(clean_shed(dragon, each(30..32)), dragon: dragon)
  tab.click("Print the model")
  for spread in [1, 2] { _ = checked_download(tab, dragon, spread) }
}

test "every color in the file is written as #rrggbb, with and without color" {
  set_time_limit(120s)
  dragon = each(Dragon.all)
  tab = open_finished(dragon)
  tab.click("Print the model")
  for _ in 0..2 {
    svg = checked_download(tab, dragon, 1)
    expect not svg.contains("hsl(")
    colors = between(svg, ` fill="`, `"`) + between(svg, ` stroke="`, `"`)
    expect colors.size > 200
    for color in colors {
      expect color.size == 7 and color.strip_prefix("#")?.parse_digits(16) is not none
    }

    tab.click("In color")
  }
}

test "the faces keep their colors, which are hsl(88 48% 63%) for Pip's scales, or else white" {
  tab = open_finished(:pip)
  tab.click("Print the model")
  scales = Dragon.pip.body().patches.count(patch => patch is :scales | :eye | :snout)
  expect scales > 0 and tab.count(css(`.sheets .face[fill="#a4ce73"]`)) == scales
  tab.click("In color")
  expect tab.count(css(`.sheets .face[fill="#ffffff"]`)) == 46
}

// What SVG 1.1 paints for each number in a file, from the bottom up. It fills a text, and then
// strokes it.
fn coats_of_numbers(svg: Str) -> List<(Int, List<Text>)> {
  var coats = Map<(Int, Text), List<Text>>()
  for element in between(svg, "<text", "</text>") {
    number = between(element, ">", "<")[0].to_int() else continue
    place = [" transform", " y", " font-size", " text-anchor", " text-decoration"]
      .flat_map(name => between(element, "{name}=\"", `"`))
      .join(" ")
    for paint in ["fill", "stroke"] {
      for color in between(element, " {paint}=\"", `"`) {
        coats.get_or_insert((number, place), []).push("{paint} {color}")
      }
    }
  }

  coats.map((key, painted) => (key.0, painted))
}

test "by SVG 1.1's rules, each number shows twice, in black over a white outline" {
  set_time_limit(120s)
  (dragon, is_colored, spread) =
    each((Dragon.pip, false, 1), (Dragon.thistle, true, 1), (Dragon.thistle, true, 2))
  tab = open_finished(dragon)
  tab.click("Print the model")
  if not is_colored { tab.click("In color") }
  numbers = coats_of_numbers(checked_download(tab, dragon, spread))
  expect numbers.map(number => number.0).sorted()
    == List.filled_by(2 * dragon.guide().size, i => i / 2 + 1)
  for (_, coats) in numbers { expect coats.ends_with(["stroke #ffffff", "fill #000000"]) }
}

// Some of SVG 1.1's elements, with attributes that its specification gives them. Any of them may
// also have those that style it.
const svg_1_1: List<(Text, Text)> = [
  ("svg", "xmlns width height viewBox"),
  ("g", "transform"),
  ("polygon", "transform points"),
  ("polyline", "transform points"),
  ("rect", "transform x y width height"),
  ("text", "transform x y"),
]

const svg_1_1_styling: List<Text> = [
  "class", "fill", "stroke", "stroke-width", "stroke-linejoin", "stroke-dasharray", "font-family",
  "font-size", "text-anchor", "text-decoration",
]

// The elements and attributes in a file that aren't among those.
fn strangers_in(svg: Str) -> List<Text> {
  var strangers = Set<Text>()
  for tag in between(svg, "<", ">") {
    if tag.starts_with("/") { continue }
    (element, rest) = tag.cut(' ')
    (_, own) = svg_1_1.first_where(known => known.0 == element) else {
      strangers.add(element)
      continue
    }

    // Names and values take turns between the quotes.
    for i, part in (rest else "").split('"').list() {
      name = part.trim().strip_suffix("=") else continue
      if i % 2 == 0 and not svg_1_1_styling.has(name) and not own.words().list().has(name) {
        strangers.add("{element} {name}")
      }
    }
  }

  strangers.keys()
}

test "the file has no element or attribute that SVG 1.1 lacks, whatever is in it" {
  set_time_limit(120s)
  dragon = each(Dragon.all)
  tab = open_with(clean_shed(dragon, 6), dragon: dragon)
  tab.click("Print the model")
  for _ in 0..2 {
    for spread in [1, 2] {
      expect strangers_in(checked_download(tab, dragon, spread)) == []
    }

    tab.click("In color")
  }
}
