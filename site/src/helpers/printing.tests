// Using the print dialog, and checking the file that it gives.
import test_tabs { BrowserTab, css }
import ../dragons/clutch { Dragon }
import ../rules/cuts { Cuts }
import ../rules/flat { area_of }
import ../rules/mesh { Edge }
import ./opening { open_with }
import ./svg { Svg, edge_beside }

pub fn open_printout(dragon: Dragon, made: Cuts) -> BrowserTab {
  tab = open_with(made, dragon: dragon)
  tab.click("Print the model")
  tab
}

// Chooses a size, and downloads one file.
pub fn downloaded(tab: BrowserTab, dragon: Dragon, spread: Int) -> Svg {
  earlier = tab.downloads().size
  tab.type(css("select"), "{spread}")
  tab.click("Download SVG")
  files = tab.downloads()
  expect files[earlier..].map(file => file.name) == ["{dragon.name}-pattern.svg"]
  Svg(files[earlier].text())
}

// The same, and holds the file to the rules for tabs and tape, and to the dialog.
pub fn checked_download(tab: BrowserTab, dragon: Dragon, spread: Int) -> Svg {
  svg = downloaded(tab, dragon, spread)
  (glued, marked) = glued_and_marked(svg)
  listed = listed_for_tape(tab)
  expect (glued + listed).sorted() == List.filled_by(dragon.guide().size, i => Int(i + 1))
  expect marked == listed.flat_map(number => [number, number])
  expect svg.source.contains("tape to the edge with the same number") == not listed.is_empty()
  expect not glued.is_empty() and thin_tabs_in(svg) == []
  expect tab.count(css(".sheets svg:last-child .tab")) == glued.size
  expect tab.count(css(".sheets svg:last-child .tape")) == marked.size
  svg
}

pub fn listed_for_tape(tab: BrowserTab) -> List<Int> {
  tab.texts(css(".choices li"))[3..]
    .join("")
    .replace(",", "")
    .words()
    .filter_map(word => word.to_int())
}

// The seam numbers in a file that have a tab, and those that have a tape mark, once for each.
fn glued_and_marked(svg: Svg) -> (List<Int>, List<Int>) {
  faces = svg.faces()
  numbers = Map.of(svg.numbers(), printed => (printed.edge, printed.number))

  // A spot just behind a tab's base is on its face, beside its seam.
  glued = svg.of_class("tab").map(element => {
    [a, b, c, d] = element.points() else panic("a tab has four corners")
    base = a.mix(d, 0.5)
    edge_beside(faces, base + (base - b.mix(c, 0.5)) * 0.05)
  })

  marked = svg.of_class("tape").map(element => {
    [a, _, c, _] = element.points() else panic("a mark has four corners")
    edge_beside(faces, a.mix(c, 0.5))
  })

  expect Set.of(marked).size == marked.size
  (numbers_on(glued, numbers), numbers_on(marked, numbers))
}

fn numbers_on(edges: [Edge], numbers: Map<Edge, Int>) -> List<Int> {
  edges.map(edge => numbers.get(edge) else panic("that edge has a number")).sorted()
}

// The depth of each tab that's under 2 mm deep, going by the size that the file gives itself.
pub fn thin_tabs_in(svg: Svg) -> List<F64> {
  svg.of_class("tab")
    .map(element => {
      [a, b, c, d] = element.points() else panic("a tab has four corners")
      area = min(area_of([a, b, d]).abs(), area_of([a, c, d]).abs())
      2.0 * area / (d - a).length() * svg.width() / 190.0
    })
    .filter(depth => not (depth >= 2.0))
}
