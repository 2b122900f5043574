// Playing with the switch that cuts both sides at once.
import random
import test_tabs { BrowserTab, TestColor, css, role, wait }
import vectors { vec2 }
import extra/gestures { Placement }
import ./dragons/clutch { Dragon }
import ./helpers/onlooker { pixel_of }
import ./helpers/opening { open_game, open_with, phones, saved_cuts, store_cuts, touch_screen }
import ./helpers/player {
  at_seam, choose_dragon, click_at, click_edge, click_seam, drag, pick_seam, point_at, snip_by_keys,
  way_between,
}
import ./helpers/reading { figures, headline, offers, step_title, yellow }
import ./picture/camera { Camera }
import ./picture/falling { Falling }
import ./picture/plan { Plan }
import ./picture/viewpoints { viewpoint_for }
import ./rules/cuts { Cuts, numbers_in, pieces }
import ./rules/mesh { next }
import ./rules/shed { Shed }
import ./rules/zipper { building_order }

with test_tabs

const the_switch = "Both sides"

fn open_switched_on(made: [Size] = []) -> BrowserTab {
  tab = open_with(Set.of(made), is_still: true)
  tab.click(the_switch)
  tab
}

fn cuts_in(tab: BrowserTab, dragon: Dragon = :pip) -> List<Size> {
  numbers_in(saved_cuts(tab, dragon: dragon))
}

fn forecast(tab: BrowserTab) -> Text { tab.texts(css(".forecast")).join("") }

fn expect_forecast(tab: BrowserTab, seam: Size, words: Str) {
  at_seam(tab, :pip, seam, () => { expect forecast(tab) == words })
}

test "a click splits or mends a seam and its twin, as one move however the switch is set later" {
  tab = open_switched_on()
  expect figures(tab)[1] == "24" and tab.is_disabled("Undo")
  click_seam(tab, 45)
  expect cuts_in(tab) == [45, 50] and figures(tab)[1] == "22"
  expect_forecast(tab, 50, "Mend both")
  click_seam(tab, 50)
  expect cuts_in(tab).is_empty()

  tab.click(the_switch)
  tab.click("Undo")
  expect cuts_in(tab) == [45, 50]
  tab.click("Undo")
  expect cuts_in(tab).is_empty() and tab.is_disabled("Undo")
  tab.click("Redo")
  expect cuts_in(tab) == [45, 50]
}

test "a seam along the middle, or across it, is cut alone" {
  (tab, seam) = (open_switched_on(), each(Size(3), Size(10)))
  expect_forecast(tab, seam, "Split")
  click_seam(tab, seam)
  expect cuts_in(tab) == [seam]
}

test "a twin that's already split, or whole, stays so" {
  tab = open_game()
  click_seam(tab, 45)
  tab.press("b")
  expect cuts_in(tab) == [45] and tab.is_checked(the_switch)
  expect_forecast(tab, 45, "Mend")
  expect_forecast(tab, 50, "Split")
  click_seam(tab, 50)
  expect cuts_in(tab) == [45, 50]
  tab.click("Undo")
  expect cuts_in(tab) == [45]
  click_seam(tab, 45)
  expect cuts_in(tab).is_empty()
}

const orange = TestColor { r: 255, g: 148, b: 25, a: 255 }

// From here both sides of Pip's snout are in view.
const head_on = Camera {}.dragged(-130.0, 50.0)

fn open_head_on(made: [Size]) -> BrowserTab {
  tab = open_switched_on(made: made)
  drag(tab, "#stage", vec2(300.0, 100.0), vec2(170.0, 150.0))
  tab
}

// Which seams of the snout have a band of this color beside their middles.
fn lit_in(tab: BrowserTab, color: TestColor) -> List<Size> {
  wait(100ms)
  snout.map(pair => pair.0).filter(number => {
    seam = Dragon.pip.body().mesh.seams[number]
    (from, to) =
      (pixel_of(tab, [seam.from], camera: head_on), pixel_of(tab, [seam.to], camera: head_on))
    (spot, way) = (from.mix(to, 0.5), (to - from).normalize_or_zero())
    [2.7, -2.7].any(offset => {
      tab.color_at(css("#stage"), spot.x - way.y * offset, spot.y + way.x * offset) == color
    })
  })
}

fn point_head_on(tab: BrowserTab, number: Size) {
  seam = Dragon.pip.body().mesh.seams[number]
  pixel = pixel_of(tab, [seam.from, seam.to], camera: head_on)
  point_at(tab, "#stage", pixel)
}

test "picking a seam lights its twin, and forecasts the whole move, as the switch is set just then" {
  tab = open_switched_on()
  click_seam(tab, 8)
  expect cuts_in(tab) == [8, 23]

  var camera = Camera {}
  for number in 0..=4 {
    tab.press("n")
    wait(100ms)
    camera = viewpoint_for(Dragon.pip.body().mesh, Size(number), camera)
  }

  // The drag begins off the dragon, since pointing at a seam would drop the pick.
  start = vec2(700.0, 120.0)
  drag(tab, "#stage", start, start + way_between(camera, head_on))
  expect lit_in(tab, yellow) == [4, 6] and forecast(tab) == "Split both · frees 2 faces"
  tab.click(the_switch)
  expect lit_in(tab, yellow) == [4] and forecast(tab) == "Split · frees 1 face"
  tab.click(the_switch)
  tab.press("x")
  expect figures(tab)[..2] == ["2 of 46", "20"]
}

test "pointing at a seam lights its twin, and a warning marks just the seams that would be cut" {
  (made, in_yellow, in_orange): (List<Size>, List<Size>, List<Size>) =
    each(([], [4, 6], []), ([6], [4, 6], []), ([10], [], [4, 6]), ([6, 10], [6], [4]))
  tab = open_head_on(made)
  point_head_on(tab, 4)
  expect lit_in(tab, yellow) == in_yellow and lit_in(tab, orange) == in_orange
}

test "a hint's seam is lit and forecast alone, though its twin is a hinge" {
  tab = open_head_on(Dragon.pip.guide().filter(number => number != 6))
  tab.click("Hint")
  point_head_on(tab, 6)
  expect lit_in(tab, yellow) == [6] and headline(tab) == "Split the ringed seam"
  expect forecast(tab).starts_with("Split · frees ")
  tab.press("escape")
  point_head_on(tab, 6)
  expect lit_in(tab, orange) == [4, 6]
}

// Each of Pip's brows is ringed by the slit, but not yet reached. Seam 12 reaches one of them.
const round_the_brows: List<Size> = [14, 17, 21, 29, 51, 53, 57]

test "the forecast counts the pieces, faces and overlaps of both seams" {
  (made, seam, words): (List<Size>, Size, Str) = each(
    ([3, 4, 5, 6, 9], 4, "Mend both · leaves two fewer pieces"),
    ([4, 6, 10], 4, "Mend both · joins two pieces"),
    (round_the_brows, 12, "Split both · frees 12 faces · adds 2 overlaps"),
  )
  expect_forecast(open_switched_on(made: made), seam, words)
}

test "on the rug too, a click mends a seam and its twin" {
  tab = open_switched_on(made: [4, 6, 8, 23])
  wait(2s)
  (mesh, box) = (Dragon.pip.body().mesh, tab.bounding_box(css("#rug")))
  shed = Shed(mesh, saved_cuts(tab), guide: Dragon.pip.guide())
  plan = Plan(mesh, shed, Falling(shed), vec2(box.width, box.height), Placement {})
  edge = [mesh.seams[4].left, mesh.seams[4].right].first_where(its => shed.is_freed[its.face])
    else panic("the face beside it is down")
  pixel = plan.outlines[edge.face][edge.side].mix(plan.outlines[edge.face][next(edge.side)], 0.5)
  click_at(tab, "#rug", pixel)
  expect cuts_in(tab) == [8, 23]
}

test "17 clicks shed Pip, and the walkthrough pays the switch no heed" {
  set_time_limit(120s)
  tab = open_switched_on()
  for seam in [3, 8, 11, 14, 17, 24, 27, 34, 38, 40, 44, 47, 48, 51, 55, 60, 63] {
    click_seam(tab, Size(seam))
  }

  (mesh, made) = (Dragon.pip.body().mesh, saved_cuts(tab))
  expect made.size == 24 and offers(tab) == ["Print the model", "Build it"]
  tab.click("Build it")
  tab.press("b")
  for seam in [Size(8), Size(23)] {
    turn = building_order(mesh, made).find(seam) else panic("it's cut")
    click_edge(tab, mesh.seams[seam].left)
    expect step_title(tab) == "Seam {turn + 1} of 24"
  }

  tab.click("Close")
  expect tab.is_checked(the_switch) and saved_cuts(tab) == made
}

test "each hint that's followed makes one cut, by a click, X or its button" {
  set_time_limit(120s)
  (tab, mesh) = (open_switched_on(), Dragon.pip.body().mesh)
  var camera = Camera {}
  for turn, number in Dragon.pip.guide() {
    tab.click("Hint")
    expect tab.is_visible(
      "That way, a clean rug is {(24 - turn).with_noun("click", "clicks")} from here."
    )
    wait(100ms)
    camera = viewpoint_for(mesh, number, camera)
    pixel = pixel_of(tab, [mesh.seams[number].from, mesh.seams[number].to], camera: camera)
    match turn % 3 {
      0 => click_at(tab, "#stage", pixel)
      1 => tab.press("x")
      else => tab.click("Do it for me")
    }

    expect cuts_in(tab) == Dragon.pip.guide()[..turn + 1]
  }

  expect headline(tab) == "Shed in one piece!" and tab.is_checked(the_switch)
}

test "while a hint is up, a click on another seam still goes for both sides" {
  tab = open_switched_on()
  tab.click("Hint")
  click_seam(tab, 45)
  expect cuts_in(tab) == [45, 50]
}

test "the switch stays as set from dragon to dragon, but not over a reload or in another tab" {
  set_time_limit(120s)
  tab = open_switched_on()
  choose_dragon(tab, :juniper)
  click_seam(tab, 91, dragon: :juniper)
  choose_dragon(tab, :thistle)
  click_seam(tab, 134, dragon: :thistle)
  expect tab.is_checked(the_switch) and not open_game().is_checked(the_switch)

  tab.reload()
  wait(100ms)
  expect cuts_in(tab, dragon: :juniper) == [91, 95] and cuts_in(tab, dragon: :thistle) == [130, 134]
  expect not tab.is_checked(the_switch)
  click_seam(tab, 134, dragon: :thistle)
  expect cuts_in(tab, dragon: :thistle) == [130]
}

test "a click that would drop skin on either side, or only by both cuts, is flagged whole" {
  // Seams 4 and 6 run from Pip's lips to the bridge of its nose.
  (made, words): (List<Size>, Str) = each(
    ([10], "This cut would drop 3 faces"),
    ([3, 9], "This cut would drop 1 face"),
    ([3, 5, 9], "This cut would drop 2 faces"),
  )
  tab = open_switched_on(made: made)
  at_seam(tab, :pip, 4, () => { expect headline(tab) == words })
  for _ in 0..2 { click_seam(tab, 4) }
  expect headline(tab) == words and cuts_in(tab) == made and tab.is_disabled("Undo")
  expect tab.is_visible("Splitting both sides would part the orange skin from the rest.")
  tab.click("Cut anyway")
  expect cuts_in(tab) == (made + [4, 6]).sorted()
  tab.click("Undo")
  expect cuts_in(tab) == made
}

test "a mend isn't warned about, though its twin is a hinge" {
  tab = open_switched_on(made: [3, 4, 9])
  pick_seam(tab, 4)
  expect headline(tab) == "The skin is still curved"
  tab.press("x")
  expect cuts_in(tab) == [3, 9]
}

test "switching takes down the flag about a cut, but not the question about a clean rug" {
  tab = open_switched_on(made: [3, 5, 9])
  for _ in 0..2 {
    snip_by_keys(tab, 4)
    expect tab.is_visible("Cut anyway")
    tab.press("b")
    expect not tab.is_visible("Cut anyway") and cuts_in(tab) == [3, 5, 9]
  }

  store_cuts(tab, Set.of(Dragon.pip.guide()))
  tab.click("Start over")
  tab.press("b")
  expect tab.is_visible("Start over anyway")
}

// The seams of Pip's snout, and their twins.
const snout: List<(Size, Size)> = [(3, 3), (4, 6), (5, 9), (6, 4), (9, 5), (10, 10)]

fn piece_count(made: Cuts) -> Size { Set.of(pieces(Dragon.pip.body().mesh, made)).size }

test "any run of snips, switches and undos on Pip's snout goes as a plain model says" {
  set_time_limit(240s)
  tab = open_switched_on()
  var rng = random.new(each(0..3)), is_on = true, path: List<Cuts> = [Cuts()]
  for _ in 0..40 {
    before = copy path[path.size - 1]
    var wanted = copy before
    match rng.below(5) {
      0 => {
        tab.press("b")
        is_on = not is_on
      }
      1 => {
        tab.press("ctrl+z")
        if path.size > 1 { _ = path.pop() }
        wanted = path[path.size - 1]
      }
      else => {
        (seam, twin) = snout[rng.below(snout.size)]
        snip_by_keys(tab, seam)
        for one in [seam, if is_on { twin } else { seam }] {
          if before.has(seam) { _ = wanted.swap_remove(one) } else { wanted.add(one) }
        }

        path.push(wanted)
      }
    }

    if piece_count(wanted) > piece_count(before) {
      expect saved_cuts(tab) == before
      tab.click(css(".advice button", text: offers(tab)[0]))
    }

    expect saved_cuts(tab) == wanted and offers(tab).is_empty()
    expect tab.is_checked(the_switch) == is_on and tab.is_disabled("Undo") == (path.size == 1)
  }
}

test "B switches once however long it's held, wherever the focus is, and How to play says so" {
  tab = open_switched_on()
  tab.focus(the_switch)
  tab.key_down("b")
  tab.key_repeat("b")
  tab.key_up("b")
  expect not tab.is_checked(the_switch)
  tab.click("How to play")
  expect tab.has_text(css(".how-to"), "Both sides makes a click split or mend the seam's twin too")
  expect tab.is_visible("Turn Both sides on or off")
}

test "on a phone or a tablet the switch is in view, covers nothing, and takes a tap" {
  set_time_limit(120s)
  screen = each(phones + [touch_screen(520, 900), touch_screen(834, 1194), touch_screen(900, 600)])
  tab = open_game(screen: screen)
  expect not tab.is_checked(role(:switch))
  tab.tap(the_switch)
  expect tab.is_checked(role(:switch))

  // One of these has the legend and a long forecast, and the other has the slider that folds it.
  for made in [round_the_brows, Dragon.pip.guide()] {
    store_cuts(tab, Set.of(made))
    pick_seam(tab, 12)
    (box, stage) = (tab.bounding_box(css(".both-sides")), tab.bounding_box(css("#stage")))
    expect 0.0 <= box.x <= stage.width - box.width
      and stage.y <= box.y <= F64(screen.height) - box.height
    expect box.height == 44.0 and not tab.overflows_horizontally(css(".tools"))
    others = tab.bounding_boxes(css("button, .fold, .legend, .forecast"))
    expect others.all(other => not other.overlaps(box))
  }
}
