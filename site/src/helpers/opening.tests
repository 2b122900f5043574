// Opening the page, on some screen and with some cuts already saved.
import json
import test_tabs { BoundingBox, BrowserTab, open_blank_tab, wait }
import ../dragons/clutch { Dragon }
import ../rules/cuts { Cuts }
import ../saving { Saved }

// A touch screen gets larger words and buttons.
pub data Screen { width: Int, height: Int, has_touch: Bool = false }

pub fn touch_screen(width: Int, height: Int) -> Screen { Screen { width, height, has_touch: true } }

pub fn Screen.box(self) -> BoundingBox {
  BoundingBox { x: 0.0, y: 0.0, width: F64(@width), height: F64(@height) }
}

const laptop = Screen { width: 1200, height: 800 }

// The spots that tickets give in pixels are on this screen, unless they name another.
pub const desk = Screen { width: 1280, height: 800 }

pub const phones: List<Screen> = [
  touch_screen(844, 390), touch_screen(740, 360), touch_screen(390, 844), touch_screen(360, 740),
]

pub const save_key = "shed-in-one-piece"

// Every page test opens its tabs through this. With no `saved` text, a tab finds what the test's
// other tabs have saved. A still page animates nothing.
pub fn open_game(
  screen: Screen = laptop,
  is_still: Bool = false,
  saved: Text? = none,
) -> BrowserTab {
  tab = open_blank_tab()
  if screen.has_touch { tab.add_touch_screen() }
  tab.resize(screen.width, screen.height)
  if is_still { tab.set_reduced_motion(true) }
  if saved is some(text) { tab.store(:local, save_key, text) }
  tab.visit("/")
  wait(100ms)
  tab
}

// Opens the game as it was left with these cuts in a dragon's skin.
pub fn open_with(
  made: Cuts,
  dragon: Dragon = :pip,
  screen: Screen = laptop,
  is_still: Bool = false,
) -> BrowserTab {
  var saved = Saved { chosen: dragon.name }
  saved.set_cuts(dragon, made)
  open_game(screen: screen, is_still: is_still, saved: json.encode(saved))
}

// Opens the game on the clean rug of a dragon's guide.
pub fn open_finished(
  dragon: Dragon,
  screen: Screen = laptop,
  is_still: Bool = false,
) -> BrowserTab {
  open_with(Set.of(dragon.guide()), dragon: dragon, screen: screen, is_still: is_still)
}

fn saved_in(tab: BrowserTab) -> Saved {
  json.try_decode<Saved>(tab.stored(:local, save_key) else "\{}") else panic("it can be read")
}

// The cuts that the browser has kept for a dragon.
pub fn saved_cuts(tab: BrowserTab, dragon: Dragon = :pip) -> Cuts { saved_in(tab).cuts_of(dragon) }

// Changes a dragon's cuts in one go, as another tab's moves would for a tab that was asleep.
pub fn store_cuts(tab: BrowserTab, made: Cuts, dragon: Dragon = :pip) {
  var saved = saved_in(tab)
  saved.set_cuts(dragon, made)
  tab.store(:local, save_key, json.encode(saved))
  wait(100ms)
}
