import test_tabs { BrowserTab, css }
import ./dragons/sheds { pip_moved }
import ./helpers/opening { open_finished, open_game, save_key, saved_cuts, store_cuts }
import ./helpers/player { build_to, choose_dragon, snip_by_keys }
import ./helpers/reading { offers, step_title }

with test_tabs

fn size_to_print(tab: BrowserTab) -> Text {
  tab.click("Print the model")
  size = tab.value(css("select"))
  tab.click("Close")
  size
}

fn choose_to_print(tab: BrowserTab, size: Str) {
  tab.click("Print the model")
  tab.type(css("select"), size)
  tab.click("Close")
}

test "a size is kept for its own rug, and any other starts at the size that's suggested" {
  set_time_limit(120s)
  tab = open_finished(:pip)
  expect size_to_print(tab) == "1"
  choose_to_print(tab, "2")
  expect size_to_print(tab) == "2"
  tab.reload()
  expect size_to_print(tab) == "2"

  store_cuts(tab, Set.of(Dragon.juniper.guide()), dragon: :juniper)
  choose_dragon(tab, :juniper)
  expect size_to_print(tab) == "2"
  choose_to_print(tab, "1")
  choose_dragon(tab, :pip)

  store_cuts(tab, pip_moved(43, 47))
  expect size_to_print(tab) == "1"
  choose_to_print(tab, "2")
  choose_to_print(tab, "1")
  store_cuts(tab, Set.of(Dragon.pip.guide().reversed()))
  expect size_to_print(tab) == "2"
}

test "a place is found again on its rug, unless the walkthrough has been opened on another" {
  set_time_limit(120s)
  tab = open_finished(:juniper, is_still: true)
  build_to(tab, 3)
  tab.click("Close")
  choose_dragon(tab, :pip)
  store_cuts(tab, Set.of(Dragon.pip.guide()))
  build_to(tab, 7)
  tab.click("Close")

  snip_by_keys(tab, 43)
  expect offers(tab) == []
  snip_by_keys(tab, 47)
  expect offers(tab) == ["Print the model", "Build it"]

  // Choosing a size to print isn't opening the walkthrough.
  choose_to_print(tab, "2")
  is_opened = each(false, true)
  if is_opened {
    tab.click("Build it")
    expect step_title(tab) == "Get ready" and tab.value("Size") == "2"
    tab.click("Close")
  }

  for _ in 0..2 { tab.click("Undo") }
  expect offers(tab)[1] == if is_opened { "Build it" } else { "Go on from seam 7" }
  expect size_to_print(tab) == "1"
  choose_dragon(tab, :juniper)
  expect offers(tab)[1] == "Go on from seam 3"
}

test "a damaged place is ignored, and costs no cuts and no other dragon's place" {
  set_time_limit(120s)
  tab = open_finished(:juniper)
  build_to(tab, 3)
  tab.click("Close")
  choose_dragon(tab, :pip)
  store_cuts(tab, Set.of(Dragon.pip.guide()))
  build_to(tab, 7)
  tab.type("Size", "2")

  key = "shed-in-one-piece/places/pip"
  (sound, cuts) = (tab.stored(:local, key) else panic("it's kept"), tab.stored(:local, save_key))
  for damaged in [
    sound.replace(`"step":7`, `"step":26`),
    sound.replace(`"step":7`, `"step":-1`),
    sound.replace(`"step":7`, `"step":"seven"`),
    sound.replace(`"spread":2`, `"spread":0`),
    sound.replace(`"spread":2`, `"spread":3`),
    sound.replace(`,62]`, `,5000]`),
    Text(sound[..30]),
    "null",
  ] {
    tab.store(:local, key, damaged)
    tab.reload()
    build_to(tab, 1)
    expect step_title(tab) == "Seam 1 of 24" and tab.value("Size") == "1"
    expect tab.stored(:local, save_key) == cuts
  }

  tab.click("Close")
  choose_dragon(tab, :juniper)
  expect offers(tab)[1] == "Go on from seam 3"
}

test "two tabs on one rug are at the same step and size" {
  (first, second) = (open_finished(:pip), open_game())
  build_to(first, 2)
  second.click("Go on from seam 2")
  second.click("Next")
  first.type("Size", "2")
  first.click("Next")
  for tab in [first, second] {
    expect step_title(tab) == "Seam 4 of 24" and tab.value("Size") == "2"
  }
}

test "the walkthrough goes on when nothing can be saved" {
  tab = open_finished(:pip)
  tab.set_storage_full(true)
  build_to(tab, 2)
  tab.click("Close")
  expect offers(tab)[1] == "Go on from seam 2" and saved_cuts(tab).size == 24
}
