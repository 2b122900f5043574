// The print dialog. The file that it gives is tested in drawing.tests.
import test_tabs { css }
import ./dragons/sheds { clean_shed, cramped_thistle, sprawling_thistle, symmetrical_thistle }
import ./helpers/opening { open_finished, open_game, open_with }
import ./helpers/printing { checked_download, downloaded, listed_for_tape, open_printout }
import ./helpers/reading { headline }
import ./rules/search { completed }

with test_tabs

test "neither printing nor building is offered for a skin that's curved, tangled or torn" {
  mesh = Dragon.pip.body().mesh
  var torn = Set.of(Dragon.pip.guide())
  torn.add(mesh.seams.size - 1)
  (made, words) = each(
    (Set.of(Dragon.pip.guide()[1..]), "The skin is still curved"),
    (completed(mesh, Set(), []), "It's flat, but it lands on itself"),
    (torn, "The skin is in 2 pieces"),
  )
  tab = open_with(made)
  expect headline(tab) == words and not tab.is_visible("Print the model")
  expect not tab.is_visible("Build it")
}

test "an open pattern is withdrawn when another tab spoils the shed, and doesn't spring back" {
  (first, second) = (open_finished(:pip), open_game())
  first.click("Print the model")
  expect first.is_visible("Download SVG")
  second.click("Start over")
  second.click("Start over anyway")
  expect not first.is_visible("Download SVG") and not first.is_visible("Print the model")
  second.click("Undo")
  expect first.is_visible("Print the model") and not first.is_visible("Download SVG")
}

test "the sheet on the screen has each face once, and each number twice" {
  tab = open_printout(:pip, Set.of(Dragon.pip.guide()))
  expect tab.count(css(".sheets .face")) == 46 and tab.count(css(".sheets .tab")) == 24
  numbers = tab.texts(css(".seam-number")).filter_map(text => text.to_int())
  expect numbers.sorted() == List.filled_by(48, i => i / 2 + 1)

  // Each of the 45 hinges is a fold, and so is the base of each tab.
  expect tab.count(css(".sheets .ridge")) + tab.count(css(".sheets .valley")) == 45 + 24
}

test "the instructions ask for tape just when a cut has no tab" {
  set_time_limit(120s)
  (dragon, made, tab_count, about_tape): (Dragon, [Size], Int, List<Text>) = each(
    (:juniper, Dragon.juniper.guide(), 38, []),
    (
      :thistle,
      Dragon.thistle.guide(),
      52,
      ["Use tape for seam 6, where there's no room for a tab."],
    ),
    (:thistle, cramped_thistle[..], 52, ["Use tape for seam 13, where there's no room for a tab."]),
  )
  tab = open_printout(dragon, Set.of(made))
  steps = tab.texts(css(".choices li"))
  expect steps[2] == "Glue each tab under the other edge with its number, from 1 to {made.size}."
  expect steps[3..] == about_tape
  expect tab.count(css(".sheets svg:first-child .tab")) == tab_count
  expect tab.count(css(".sheets svg:first-child .seam-number")) == 2 * made.size
}

expect seams_named([7]) == "seam 7"
expect seams_named([7, 22]) == "seams 7 and 22"
expect seams_named([7, 22, 28]) == "seams 7, 22 and 28"

test "only the sheets go to the printer, at their stated size" {
  tab = open_printout(:pip, Set.of(Dragon.pip.guide()))
  tab.type(css("select"), "2")
  tab.set_printing(true)
  expect not tab.is_visible("Download SVG") and not tab.is_visible("Shed in One Piece")
  expect tab.attribute(css(".sheets svg:last-child"), "viewBox") == "95 127.5 95 127.5"
  boxes = tab.bounding_boxes(css(".sheets svg"))
  expect boxes.size == 4 and boxes.all(box => box.width.is_near(190.0 * 96.0 / 25.4, 1.0))
  expect boxes[0].y == 0.0
}

test "the larger dragons print on four sheets, and each number is whole on just one of them" {
  set_time_limit(120s)
  (dragon, cut_count) = each((Dragon.juniper, 38), (Dragon.thistle, 53))
  tab = open_printout(dragon, clean_shed(dragon, 2))
  tab.set_printing(true)
  sheets = tab.bounding_boxes(css(".sheets svg"))
  expect sheets.size == 4

  // Each sheet has the whole drawing, and shows the quarter that's inside its frame.
  var shown = List<Int>()
  for i, sheet in sheets {
    numbers = css(".sheets svg:nth-child({i + 1}) .seam-number")
    texts = tab.texts(numbers)
    for k, box in tab.bounding_boxes(numbers) {
      (x, y) = (box.x - sheet.x, box.y - sheet.y)
      if x + box.width < 0.0 or x > sheet.width or y + box.height < 0.0 or y > sheet.height {
        continue
      }

      expect 0.0 < x < sheet.width - box.width and 0.0 < y < sheet.height - box.height
      shown.push(texts[k].to_int() else panic("it's a number"))
    }
  }

  expect shown.sorted() == List.filled_by(2 * cut_count, i => i / 2 + 1)
}

test "each of four sheets says which it is, clear of the drawing, and one sheet and the file don't" {
  set_time_limit(120s)
  dragon = each(Dragon.all)
  tab = open_printout(dragon, each(Set.of(dragon.guide()), clean_shed(dragon, 4)))
  expect not downloaded(tab, dragon, 2).source.contains("Sheet")
  tab.set_printing(true)
  expect tab.texts(css(".sheets svg .sheet-name")) == [
    "Sheet 1 of 4, top left",
    "Sheet 2 of 4, top right",
    "Sheet 3 of 4, bottom left",
    "Sheet 4 of 4, bottom right",
  ]
  for i, corner in ["0 0", "95 0", "0 127.5", "95 127.5"] {
    which = ".sheets svg:nth-child({i + 1})"
    expect tab.attribute(css(which), "viewBox") == "{corner} 95 127.5"
    (sheet, name) = (tab.bounding_box(css(which)), tab.bounding_box(css("{which} .sheet-name")))
    expect sheet.x < name.x < sheet.x + sheet.width - name.width
    expect sheet.y < name.y < sheet.y + sheet.height - name.height
    expect not name.overlaps(tab.bounding_box(css("{which} .drawing")))
  }

  tab.set_printing(false)
  tab.type(css("select"), "1")
  expect tab.count(css(".sheet-name")) == 0
}

test "with no seam to tape, neither the paper nor the dialog speaks of tape" {
  tab = open_printout(:pip, Set.of(Dragon.pip.guide()))
  expect not checked_download(tab, :pip, 1).source.contains("tape")
  expect tab.count(css(".sheets .tab")) == 24 and not tab.has_text(css(".printout"), "tape")
}

test "the tabs, the marks and the list follow the size, and come back as they were" {
  set_time_limit(120s)
  tab = open_printout(:thistle, Set.of(sprawling_thistle))
  expect tab.value(css("select")) == "2" and tab.has_text(css(".printout"), "tape")
  (at_first, steps) = (checked_download(tab, :thistle, 2), tab.texts(css(".choices li")))
  _ = checked_download(tab, :thistle, 1)
  expect steps[3] == "Use tape for seam 4, where there's no room for a tab."
  expect tab.has_text(css(".choices"), "Use tape for seams 1, 4, 5, 6, 15, 22, 29, 31 and 48, ")
  expect checked_download(tab, :thistle, 2) == at_first and tab.texts(css(".choices li")) == steps
}

test "a symmetrical Thistle can need tape for 19 seams on one sheet, and for none on four" {
  set_time_limit(120s)
  tab = open_printout(:thistle, Set.of(symmetrical_thistle))
  for (spread, taped) in [(1, 19), (2, 0)] {
    svg = checked_download(tab, :thistle, spread)
    expect listed_for_tape(tab).size == taped and svg.of_class("tab").size == 53 - taped
  }
}

test "the faces keep their colors, which are hsl(88 48% 63%) for Pip's scales, or else white" {
  tab = open_printout(:pip, Set.of(Dragon.pip.guide()))
  scales = Dragon.pip.body().patches.count(patch => patch is :scales | :eye | :snout)
  expect scales > 0 and tab.count(css(`.sheets .face[fill="#a4ce73"]`)) == scales
  tab.click("In color")
  expect tab.count(css(`.sheets .face[fill="#ffffff"]`)) == 46
}
