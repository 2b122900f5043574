import test_tabs { BrowserTab, css, wait }
import ./dragons/sheds { clean_shed }
import ./helpers/onlooker { chart_in }
import ./helpers/opening { open_finished, open_with, saved_cuts }
import ./helpers/player { build_to, click_at, click_edge }
import ./helpers/reading { step_title }

with test_tabs

// How many edges are shown as joined, lit and open.
fn edge_counts(tab: BrowserTab) -> List<Int> {
  ["joined", "lit", "open"].map(name => tab.count(css("#chart [data-joint={name}]")))
}

test "the pattern and its key show which seams are joined, by more than color" {
  tab = open_finished(:pip)
  tab.click("Build it")
  expect edge_counts(tab) == [0, 0, 48] and tab.count(css(".tag")) == 0
  expect tab.count(css("#chart .face")) == 46 and tab.count(css("#chart .tab")) == 24
  for _ in 0..7 { tab.click("Next") }
  expect edge_counts(tab) == [12, 2, 34] and tab.texts(css(".tag")) == ["7", "7"]
  expect tab.texts(css(".key li")) == ["6 joined", "this seam", "17 open"]
  expect tab.count(css("#chart [stroke-dasharray][data-joint]")) == 34
  for _ in 0..18 { tab.click("Next") }
  expect edge_counts(tab) == [48, 0, 0] and tab.texts(css(".key li")) == ["24 joined", "0 open"]
}

test "a click on either edge of a cut goes to its step, and one on a fold, a tag or the paper doesn't" {
  (tab, seams) = (open_finished(:pip), Dragon.pip.body().mesh.seams)
  build_to(tab, 7)
  click_edge(tab, seams[4].left)
  click_at(tab, "#chart", vec2(5.0, 5.0))
  for tag in middles_of(tab, css(".tag circle")) { click_at(tab, "#chart", tag) }
  expect step_title(tab) == "Seam 7 of 24"
  click_edge(tab, each(seams[45].left, seams[45].right))
  expect step_title(tab) == "Seam 24 of 24" and saved_cuts(tab) == Set.of(Dragon.pip.guide())
}

// Where the middle of each of these is on the chart.
fn middles_of(tab: BrowserTab, target: Str) -> List<Point2> {
  frame = tab.bounding_box(css("#chart"))
  tab.bounding_boxes(target)
    .map(box => vec2(box.x - frame.x + box.width / 2.0, box.y - frame.y + box.height / 2.0))
}

test "each step lights just the two edges beside which its number is printed" {
  set_time_limit(120s)
  (dragon, spread) = each((Dragon.pip, "1"), (Dragon.juniper, "2"))
  mesh = dragon.body().mesh
  tab = open_with(clean_shed(dragon, 5), dragon: dragon, is_still: true)
  build_to(tab, 1)
  tab.type("Size", spread)
  wait(50ms)
  chart = chart_in(tab, dragon)
  for step in 1..=dragon.guide().size {
    [some(cut), other] = middles_of(tab, css("#chart .seam-number", text: "{step}"))
        .map(pixel => seam_under(mesh, chart.facets, pixel))
      else panic("it's printed twice")
    lit = middles_of(tab, css("#chart [data-joint=lit]"))
    expect other == cut and lit.size == 2 and tab.texts(css(".tag")) == ["{step}", "{step}"]
    for i, edge in [mesh.seams[cut].left, mesh.seams[cut].right] {
      (from, to) = chart.ends_of(edge)
      expect (from.mix(to, 0.5) - lit[i]).length() < 1.0
    }

    tab.press("right")
  }
}
