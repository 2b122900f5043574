// The seam that the player has singled out, with the pointer or with the keys.
import ./game
import ./hints

// The seam that the pointer is on.
pub var pointed: Size? = none

// The pointer has to leave a seam that it has clicked before it points there again. Otherwise a
// warning about a freshly mended hinge would hide what the mending did.
var just_pressed: Size? = none

// The seam that the keyboard has picked.
pub var picked: Size? = none

// The seam that has a ring round it.
pub live spotlit = if hints.hint is some(given) { some(given.seam) } else { @picked }

pub fn move_to(seam: Size?) {
  if seam is not none and seam == @just_pressed { return }
  @pointed = seam

  // The picked seam keeps its ring, since that's what makes a click here go to it.
  if seam is not none and seam != @picked { @picked = none }
  @just_pressed = none
}

pub fn pick_along(step: Int) {
  count = game.mesh.seams.size
  next = if @spotlit is some(seam) { seam + step } else { min(step, 0) }
  game.dismiss()
  @picked = next.floor_mod(count)
}

pub fn note_press(seam: Size) {
  @pointed = none
  @just_pressed = seam
}

pub fn forget_press() { @just_pressed = none }

pub fn let_go() {
  @pointed = none
  @picked = none
}
