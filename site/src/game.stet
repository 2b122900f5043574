// The state of the game, and the moves that change it.
import ./dragons/clutch { Dragon }
import ./picture/skin { Look }
import ./rules/cuts { Cuts }
import ./rules/scissors { faces_at_risk, snip }
import ./rules/shed { Shed }

pub var dragon = Dragon.pip
var made_cuts = Cuts()

// The seam that the pointer is on.
pub var pointed: Size? = none

// The pointer has to leave a seam that it has clicked before it points there again. Otherwise a
// warning about a freshly mended hinge would hide what the mending did.
var just_pressed: Size? = none

// A seam that was clicked, but that won't be cut unless the player insists, as it would drop a
// piece.
pub var flagged: Size? = none

pub live mesh = @dragon.body().mesh
pub live progress = Shed(@mesh, @made_cuts)
pub live cut_count = @made_cuts.size

live suspect = if @flagged is none { @pointed } else { @flagged }

pub live at_risk = if @suspect is some(seam) and not @made_cuts.has(seam) {
  faces_at_risk(@mesh, @made_cuts, seam)
} else {
  List<Size>()
}

pub live look = Look {
  dragon: @dragon,
  shed: @progress,
  pointed: @pointed,
  warned: if @at_risk.is_empty() { none } else { @suspect },
  at_risk: @at_risk,
}

pub fn point_at(seam: Size?) {
  if seam is not none and seam == @just_pressed { return }
  @pointed = seam
  @just_pressed = none
}

pub fn press(seam: Size) {
  @pointed = none
  @just_pressed = seam
  outcome = snip(@mesh, edit @made_cuts, seam)
  @flagged = if outcome == :flagged { seam } else { none }
}

pub fn cut_anyway() {
  seam = @flagged else return
  @made_cuts.add(seam)
  @flagged = none
}

pub fn leave_flagged() { @flagged = none }
