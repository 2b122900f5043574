// What the page shows of a move before it's made: the lit seams, a warning or a forecast.
import ./game
import ./picture/skin { Look }
import ./pointing
import ./rules/cuts { would_detach }
import ./rules/shed { Shed }

live considered = if pointing.pointed is none { pointing.picked } else { pointing.pointed }

// While a question is up, nothing else is warned about or forecast.
live next_click = if game.flagged is none {
  @considered.map(seam => game.click_on(seam))
} else {
  none
}

// The move that the player is warned about, and the faces that it would drop.
pub live suspect = if @next_click is some(:flag(move)) { some(move) } else { game.flagged }
pub live at_risk = if @suspect is some(move) { game.faces_dropped_by(move) } else { List<Size>() }

// The seam that's pointed at or picked, and the shed that a click on it would give.
pub live forecast = if @considered is some(seam) and @next_click is some(:snip(changed)) {
  some((seam, Shed(game.mesh, changed, guide: game.dragon.guide())))
} else {
  none
}

pub live look = Look {
  dragon: game.dragon,
  shed: game.progress,
  lit: with_partner(pointing.pointed) + with_partner(pointing.spotlit),
  warned: if @suspect is some(:cut(seam, twin)) { [seam, twin] } else { [] },
  at_risk: @at_risk,
}

fn with_partner(seam: Size?) -> List<Size> {
  if seam is some(number) { [number, game.partner_of(number)] } else { [] }
}

// A flag is never out of date, and its move is the one that the player is being warned about.
tested claim if game.flagged is some(move) {
  @suspect == move
    and if move == :start_over { game.progress.stage() == :clean } else { not @at_risk.is_empty() }
}

tested claim if game.flagged is some(:cut(seam, twin)) {
  game.click_on(seam) == :flag(:cut(seam, twin))
    and not game.made_cuts.has(seam)
    and (twin != seam or would_detach(game.mesh, game.made_cuts, seam))
    and @look.warned == [seam, twin]
}
