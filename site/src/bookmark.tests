import test_tabs { BrowserTab, css }
import ./player { choose_dragon, open_finished, store_cuts }
import ./rules/labels { pip_moved }

with test_tabs

fn size_to_print(tab: BrowserTab) -> Text {
  tab.click("Print the model")
  size = tab.value(css("select"))
  tab.click("Close")
  size
}

fn choose_to_print(tab: BrowserTab, size: Str) {
  tab.click("Print the model")
  tab.type(css("select"), size)
  tab.click("Close")
}

test "a size is kept for its own rug, and any other starts at the size that's suggested" {
  set_time_limit(120s)
  tab = open_finished(:pip)
  expect size_to_print(tab) == "1"
  choose_to_print(tab, "2")
  expect size_to_print(tab) == "2"
  tab.reload()
  expect size_to_print(tab) == "2"

  store_cuts(tab, Set.of(Dragon.juniper.guide()), dragon: :juniper)
  choose_dragon(tab, :juniper)
  expect size_to_print(tab) == "2"
  choose_to_print(tab, "1")
  choose_dragon(tab, :pip)

  store_cuts(tab, pip_moved(43, 47))
  expect size_to_print(tab) == "1"
  choose_to_print(tab, "2")
  choose_to_print(tab, "1")
  store_cuts(tab, Set.of(Dragon.pip.guide().reversed()))
  expect size_to_print(tab) == "2"
}
