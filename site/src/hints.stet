// The hint that's up, and the clean rug that it leads toward.
import random
import ./game
import ./rules/cuts { Cuts }
import ./rules/help { clicks_between, revised_target, seam_to_click }

// A seam that a hint has singled out, and how many clicks are left on the hints' way to a clean
// rug.
pub data Hint { seam: Size, clicks_left: Int }
pub var hint: Hint? = none

// This lets the stage turn back to a hint that's asked for again.
pub var times_given = 0

// The clean rug that the last hint led toward.
var target: Cuts? = none

pub fn give() {
  if game.progress.stage() == :clean { return }
  var rng = random.new(Random.below(1_000_000))
  aim = revised_target(game.mesh, game.made_cuts, @target, game.dragon.guide(), edit rng)
  @target = aim
  @times_given += 1
  game.dismiss()
  @hint = seam_to_click(game.progress.seams, aim)
    .map(seam => Hint { seam, clicks_left: clicks_between(game.made_cuts, aim) })
}

pub fn take_down() { @hint = none }
pub fn forget_target() { @target = none }
