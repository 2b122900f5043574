// Being asked about a move, on a phone.
import test_tabs { BoundingBox, BrowserTab, css, wait }
import ./dragons/clutch { Dragon }
import ./helpers/landmarks { bridge, lip, nose }
import ./helpers/onlooker { pixel_of, plan_in }
import ./helpers/opening {
  Screen, open_finished, open_with, phones, saved_cuts, store_cuts, touch_screen,
}
import ./helpers/player { pick_seam, point_at, tap_at }
import ./helpers/reading { color_on, headline, is_orange, is_within, offers }
import ./rules/flat { Point2 }
import ./rules/mesh { next }

with test_tabs

// The words, both buttons and the dragon's whole picture are on the screen, and apart.
fn expect_in_view(tab: BrowserTab, screen: Screen, question: Str) {
  wait(100ms)
  expect headline(tab) == question and offers(tab).size == 2

  // A page scrolls by whole pixels, and its parts have fractions.
  in_view = BoundingBox { ..screen.box(), y: -1.0, height: F64(screen.height) + 2.0 }
  parts = tab.bounding_boxes(css("#stage, .advice h2, .advice p, .advice button"))
  expect parts.size == 5 and parts.filter(part => not is_within(part, in_view)) == []
  for i, part in parts { expect parts[..i].all(other => not part.overlaps(other)) }
  expect parts[1..].all(part => is_within(part, tab.bounding_box(css(".advice"))))
}

test "a tap on a hinge of Pip's snout is asked about in view, with the snout orange" {
  set_time_limit(120s)
  screen = each(phones)
  tab = open_with(Set.of([Size(4), 10]), screen: screen, is_still: true)
  seam = Dragon.pip.body().mesh.seams[6]
  tap_at(tab, "#stage", pixel_of(tab, [seam.from, seam.to]))
  expect_in_view(tab, screen, "This cut would drop 3 faces")
  expect is_orange(color_on(tab, [nose, lip, lip, bridge, bridge]))
  expect tab.bounding_box(css("header")).y == 0.0
  tab.tap("Leave it")
  expect saved_cuts(tab) == Set.of([Size(4), 10]) and offers(tab) == []
}

test "Start over on a clean rug is asked about in view" {
  set_time_limit(120s)
  screen = each(phones)
  tab = open_finished(:pip, screen: screen, is_still: true)
  tab.tap("Start over")
  expect_in_view(tab, screen, "Start over and lose this clean rug?")
  expect tab.bounding_box(css("header")).y == 0.0
}

fn scroll_to_rug(tab: BrowserTab) {
  tab.scroll_by(css(".figures"), 0.0, 1000.0)
  wait(100ms)
  expect tab.bounding_box(css("header")).y < 0.0
}

// The second time, the question is up already, and the page has been scrolled down to the rug.
fn ask_twice(tab: BrowserTab, screen: Screen, question: Str, ask: fn()) {
  ask()
  expect_in_view(tab, screen, question)
  scroll_to_rug(tab)
  ask()
  expect_in_view(tab, screen, question)
}

test "every question comes into view with the dragon, wherever the page was scrolled to" {
  set_time_limit(240s)
  screen = each(phones)
  tab = open_with(Set.of([Size(4), 10]), screen: screen, is_still: true)
  pick_seam(tab, 6)
  ask_twice(tab, screen, "This cut would drop 3 faces", () => tab.press("x"))
  tab.tap("Cut anyway")
  tab.press("ctrl+z")
  ask_twice(tab, screen, "Redo would drop 3 faces", () => tab.press("ctrl+shift+z"))
  tab.tap("Redo anyway")
  tab.press("x")
  ask_twice(tab, screen, "Undo would drop 3 faces", () => tab.press("ctrl+z"))

  store_cuts(tab, Set.of([Size(10)]))
  tab.press("b")
  pick_seam(tab, 4)
  ask_twice(tab, screen, "This cut would drop 3 faces", () => tab.press("x"))

  store_cuts(tab, Set.of(Dragon.pip.guide()))
  ask_twice(tab, screen, "Start over and lose this clean rug?", () => tab.tap("Start over"))
  tab.press("b")
  ask_twice(
    tab,
    screen,
    "This cut would drop 12 faces",
    () => tap_at(tab, "#rug", middle_on_rug(tab, 4)),
  )
}

fn middle_on_rug(tab: BrowserTab, seam: Size) -> Point2 {
  edge = Dragon.pip.body().mesh.seams[seam].left
  corners = plan_in(tab).outlines[edge.face]
  corners[edge.side].mix(corners[next(edge.side)], 0.5)
}

test "a tap or a double click on the rug doesn't press the button that's scrolled under it" {
  set_time_limit(120s)
  tab = open_finished(:pip, screen: touch_screen(844, 390), is_still: true)
  guide = Dragon.pip.guide()
  scroll_to_rug(tab)
  rug = tab.bounding_box(css("#rug"))
  tap_at(tab, "#rug", middle_on_rug(tab, 4))
  wait(100ms)
  button = tab.bounding_box(each("Cut anyway", "Leave it"))
  spot = List
      .filled_by(69, seam => Size(seam))
      .filter(seam => not guide.has(seam))
      .map(hinge => middle_on_rug(tab, hinge))
      .first_where(at => {
        is_within(BoundingBox { x: rug.x + at.x, y: rug.y + at.y, width: 1.0, height: 1.0 }, button)
      })
    else panic("a hinge lies where the button comes to")

  for is_finger in [true, false] {
    tab.press("escape")
    scroll_to_rug(tab)
    if is_finger {
      tap_at(tab, "#rug", spot)
    } else {
      point_at(tab, "#rug", spot)
      tab.double_click(css("#rug"))
    }

    wait(100ms)
    expect offers(tab) == ["Cut anyway", "Leave it"] and saved_cuts(tab) == Set.of(guide)
  }
}
