import test_tabs { css, wait }
import ./dragons/sheds { number_on_guide, pip_moved }
import ./helpers/onlooker { portrait_size }
import ./helpers/opening {
  Screen, open_finished, open_game, open_with, saved_cuts, store_cuts, touch_screen,
}
import ./helpers/player { build_to, choose_dragon, snip_by_keys }
import ./helpers/reading { colors_along, is_within, offers, step_title, step_words, yellow }
import ./picture/camera { Camera }
import ./picture/portrait { whole_view }
import ./rules/zipper { building_order }

with test_tabs

const glue = "Glue the tab under the other edge."
const tape = "Tape the two edges together."

test "the steps run from getting ready to the finish, and a seam's is kept over a reload" {
  set_time_limit(120s)
  tab = open_finished(:pip, is_still: true)
  expect offers(tab) == ["Print the model", "Build it"]
  tab.click("Build it")
  expect tab.is_disabled("Back") and not tab.is_disabled("Next")
  tab.press_in("Back", "enter")
  tab.press("left")
  expect step_title(tab) == "Get ready"
  for _ in 0..7 { tab.click("Next") }
  expect step_title(tab) == "Seam 7 of 24" and step_words(tab) == [glue]

  tab.reload()
  tab.click("Go on from seam 7")
  expect step_title(tab) == "Seam 7 of 24"
  for _ in 0..18 { tab.click("Next") }
  expect step_title(tab) == "Pip is finished" and tab.is_disabled("Next")
  tab.press("enter")
  tab.press("right")
  tab.click("Back")
  expect step_title(tab) == "Seam 24 of 24"
  tab.press("left")
  expect step_title(tab) == "Seam 23 of 24"

  for _ in 0..2 { tab.press("right") }
  tab.click("Close")
  tab.click("Build it")
  expect step_title(tab) == "Get ready"
  tab.press("escape")
  expect step_title(tab) == "" and offers(tab) == ["Print the model", "Build it"]
}

test "getting ready says how to join the sheets just when there are four" {
  tab = open_finished(:pip)
  tab.click("Build it")
  on_one = step_words(tab)
  expect on_one == [
    "Cut along the solid outline, keeping the gray tabs.",
    "Fold the dashed lines away from you, and the dash-dot lines toward you.",
  ]
  tab.type("Size", "2")
  expect step_words(tab)[0].starts_with("Trim the four sheets") and step_words(tab)[1..] == on_one

  // The arrows still step, though the focus is on the size.
  for key in ["right", "right", "left"] { tab.press(key) }
  expect step_title(tab) == "Seam 1 of 24" and tab.value("Size") == "2"
}

test "a step says to tape or glue as the paper has it, at the size that both dialogs share" {
  set_time_limit(120s)
  tab = open_finished(:juniper, is_still: true)
  expect (number_on_guide(:juniper, 79), number_on_guide(:juniper, 29)) == (5, 32)
  tab.click("Print the model")
  tab.type(css("select"), "1")
  expect tab.has_text(css(".choices"), "Use tape for seams 5 and 32, ")
  tab.click("Close")

  tab.click("Build it")
  for number in 1..=38 {
    tab.press("right")
    expect step_words(tab) == [if number is 5 | 32 { tape } else { glue }]
  }

  for _ in 5..38 { tab.press("left") }
  tab.type("Size", "2")
  expect step_title(tab) == "Seam 5 of 38" and step_words(tab) == [glue]
  tab.click("Close")
  tab.click("Print the model")
  expect tab.count(css(".sheets svg")) == 4
  tab.type(css("select"), "1")

  tab.reload()
  tab.click("Print the model")
  expect tab.count(css(".sheets svg")) == 1
  tab.click("Close")
  tab.click("Go on from seam 5")
  expect tab.value("Size") == "1" and step_words(tab) == [tape]
}

test "the game's keys do nothing meanwhile, and Undo and Redo are as they were afterward" {
  set_time_limit(120s)
  guide = Set.of(Dragon.pip.guide())
  tab = open_with(Set.of(Dragon.pip.guide()[1..]), is_still: true)
  for seam in [0, 1] { snip_by_keys(tab, Size(seam)) }
  tab.click("Undo")
  tab.press("n")

  // The focus is on a button that has come to its end, or has been clicked away.
  build_to(tab, 25)
  if each(false, true) { tab.click(css("#walkthrough-title")) }
  for key in ["x", "h", "n", "x", "ctrl+z", "ctrl+shift+z", "left"] {
    tab.press(key)
    expect saved_cuts(tab) == guide
  }

  expect step_title(tab) == "Seam 24 of 24"
  tab.press("escape")
  tab.click("Redo")
  expect saved_cuts(tab).size == 23 and not saved_cuts(tab).has(1)
  for _ in 0..2 { tab.click("Undo") }
  expect saved_cuts(tab) == Set.of(Dragon.pip.guide()[1..]) and tab.is_disabled("Undo")
}

test "another tab's work on another dragon is left alone, and its change to this one closes it" {
  set_time_limit(120s)
  (first, second) = (open_finished(:pip, is_still: true), open_game(is_still: true))
  build_to(first, 7)
  choose_dragon(second, :juniper)
  snip_by_keys(second, 0)
  first.click("Next")
  expect step_title(first) == "Seam 8 of 24" and saved_cuts(first, dragon: :juniper).size == 1
  second.click("Undo")
  expect saved_cuts(first, dragon: :juniper).is_empty()

  // A step doesn't even take down the other tab's question.
  choose_dragon(second, :pip)
  second.click("Start over")
  first.click("Next")
  second.click("Leave it")
  expect step_title(first) == "Seam 9 of 24"

  snip_by_keys(second, 0)
  expect step_title(first) == "" and offers(first) == []
  second.click("Undo")
  expect step_title(first) == "" and offers(first) == ["Print the model", "Go on from seam 9"]
}

test "it closes even if the cuts go straight to another clean rug, and doesn't spring back" {
  tab = open_finished(:pip)
  build_to(tab, 2)
  store_cuts(tab, Set.of(Dragon.pip.guide().reversed()))
  expect step_title(tab) == "Seam 2 of 24"
  store_cuts(tab, pip_moved(43, 47))
  expect step_title(tab) == "" and offers(tab) == ["Print the model", "Build it"]
  store_cuts(tab, Set.of(Dragon.pip.guide()))
  expect step_title(tab) == "" and offers(tab) == ["Print the model", "Go on from seam 2"]
}

test "on a phone, each of Thistle's steps shows its words, its seam, its edges and the buttons" {
  set_time_limit(240s)
  screen = each(touch_screen(390, 844), touch_screen(844, 390))

  // This is how the page saved it before there was a walkthrough.
  guide = Dragon.thistle.guide()
  listed = guide.map(cut => "{cut}").join(",")
  saved = `{"chosen":"thistle","cuts":{"thistle":[` + listed + `]}}`
  tab = open_game(screen: screen, is_still: true, saved: saved)
  tab.click("Build it")
  wait(100ms)

  var camera = Camera {}
  for turn, cut in building_order(Dragon.thistle.body().mesh, Set.of(guide)) {
    tab.tap("Next")
    wait(100ms)
    expect step_title(tab) == "Seam {turn + 1} of 53"
    expect step_words(tab) == [if cut == 69 { tape } else { glue }]

    parts = tab.bounding_boxes(css(".words [role=status], #chart, #portrait, .controls button"))
    expect parts.size == 5 and parts.all(part => is_within(part, screen.box()))
    for i, part in parts { expect parts[..i].all(other => not part.overlaps(other)) }
    expect min(parts[1].height, parts[2].height) > 240.0

    marks = tab.bounding_boxes(css("#chart [data-joint=lit], .tag"))
    expect marks.size == 4 and marks.all(mark => is_within(mark, parts[1]))
    expect tab.bounding_boxes(css(".tag text")).all(digits => digits.height >= 16.0)

    camera = whole_view(Dragon.thistle.body().mesh, cut, camera, portrait_size(tab))
    expect colors_along(tab, :thistle, camera, cut, 3).all(color => color == yellow)
  }
}

test "on an upright phone, Back and Next have room for a thumb, and crowd nothing out" {
  set_time_limit(120s)
  (width, height) = each((360, 740), (390, 844), (430, 932), (520, 900))
  screen = Screen { width, height, has_touch: each(false, true) }
  tab = open_finished(:pip, screen: screen, is_still: true)
  tab.click("Build it")

  for (size, key) in [("1", "left"), ("1", "right"), ("2", "left"), ("2", "right")] {
    tab.type("Size", size)
    tab.press(key)
    wait(100ms)
    for name in ["Back", "Next"] {
      button = css(".controls button", text: name)
      box = tab.bounding_box(button)
      expect box.width >= 80.0 and box.height >= 44.0 and not tab.overflows_horizontally(button)
      expect tab.bounding_boxes(css(".controls svg")).count(arrow => is_within(arrow, box)) == 1
    }

    parts = tab.bounding_boxes(css(".words [role=status], #chart, #portrait, .controls > *"))
    expect parts.size == 6 and parts.all(part => is_within(part, screen.box()))
    for i, part in parts { expect parts[..i].all(other => not part.overlaps(other)) }

    // Getting four sheets ready has the most words.
    is_wordiest = screen.has_touch and size == "2" and key == "left"
    expect min(parts[1].height, parts[2].height) > if is_wordiest { 140.0 } else { 150.0 }
  }
}
