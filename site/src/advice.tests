import test_tabs { BrowserTab, css }
import ./dragons/clutch { Dragon }
import ./dragons/sheds { careless_shed, pip_moved }
import ./helpers/opening { desk, open_with }
import ./helpers/player { build_to, snip_by_keys }
import ./helpers/reading { figures, headline }
import ./rules/cuts { Cuts, with_cut }

with test_tabs

const usual = "Split the solid seams, and leave the dashed ones as hinges. Click a cut to mend it."

// This is five cuts short of flat, with one overlap.
const red_pip: List<Size> = [0, 3, 4, 9, 12, 18, 19, 22, 26, 31, 41, 45, 47, 50, 53, 56, 57, 63, 64]

test "on a curved skin with red faces, the usual advice adds that they may move apart" {
  tab = open_with(Set.of(red_pip))
  expect figures(tab)[1..] == ["5", "1", "1"] and headline(tab) == "The skin is still curved"
  expect tab.texts(css(".advice p")) == ["{usual} The red faces may still move apart as you cut."]
  expect_to_fit(tab)
}

test "the question about a clean rug fits its card" {
  tab = open_with(Set.of(Dragon.pip.guide()))
  tab.click("Start over")
  expect headline(tab) == "Start over and lose this clean rug?"
  expect_to_fit(tab)
}

test "a clean rug's words fit the card beside its two buttons, and so does a warning about a hinge" {
  tab = open_with(Set.of(Dragon.thistle.guide()), dragon: :thistle, is_still: true)
  build_to(tab, 20)
  tab.press("escape")
  expect tab.is_visible("Go on from seam 20")
  expect_to_fit(tab)
  tab.press("n")
  expect headline(tab).starts_with("This cut would drop") and tab.is_visible("Go on from seam 20")
  expect_to_fit(tab)
}

test "the warning about a cut on both sides fits its card" {
  tab = open_with(Set.of([Size(10)]))
  tab.press("b")
  snip_by_keys(tab, 4)
  expect tab.is_visible("Cut anyway")
  expect_to_fit(tab)
}

// The card has one height, and is narrowest on a phone and just before the rug moves under it.
fn expect_to_fit(tab: BrowserTab) {
  for width in [360, 840, 1200, 1201] {
    tab.resize(width, 740)
    (words, card) =
      (tab.bounding_box(css(".advice [role=status]")), tab.bounding_box(css(".advice")))
    expect words.height < card.height
  }
}

test "it isn't said of a skin that has no red faces, or is flat, or is in pieces" {
  set_time_limit(120s)
  (made, words, has_red): (Cuts, Str, Bool) = each(
    (with_cut(Cuts(), 0), "Keep the slit going", false),
    (Set.of(Dragon.pip.guide()[1..]), "The skin is still curved", false),
    (careless_shed(:pip, 3), "It's flat, but it lands on itself", true),
    (with_cut(Set.of(red_pip), 5), "The skin is in 2 pieces", true),
  )
  tab = open_with(made)
  expect headline(tab) == words and (figures(tab)[3] != "0") == has_red
  expect not tab.has_text(css(".advice"), "move apart")
}

test "a flat skin that lands on itself is told of a pink corner just when it has one" {
  (mended, made, words): (Size, Size, Str) = each(
    (
      15,
      14,
      "A pink corner needs another cut. Mend a cut near one, and then split a seam into it.",
    ),
    (
      61,
      63,
      "Mend a cut beside a red face, then split a different seam, and it will fall another way.",
    ),
  )
  tab = open_with(pip_moved(mended, made), screen: desk)
  expect figures(tab) == ["46 of 46", "0", "1", "1"] and tab.texts(css(".advice p")) == [words]
}
