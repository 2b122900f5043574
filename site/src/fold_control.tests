import test_tabs { wait }
import ./helpers/landmarks { bridge, brow, crown }
import ./helpers/opening { open_finished }
import ./helpers/reading { color_on }

with test_tabs

const slider = "How far the skin is folded"

test "the rug folds up to where the dragon was, and a new shed starts unfolded" {
  tab = open_finished(:pip)
  tab.set_frame_rate(10)
  tab.click("Fold it up")
  wait(5s)
  expect tab.value(slider) == "100" and tab.is_visible("Unfold it")
  model = color_on(tab, [bridge, crown, brow])

  tab.click("Start over")
  tab.click("Start over anyway")
  wait(3s)
  expect not tab.is_visible("Unfold it") and color_on(tab, [bridge, crown, brow]) == model
  tab.click("Undo")
  expect tab.value(slider) == "0"
}

test "moving the slider stops the folding there" {
  tab = open_finished(:pip)
  tab.click("Fold it up")
  wait(200ms)
  tab.type(slider, "60")
  wait(500ms)
  expect tab.value(slider) == "60"
}
