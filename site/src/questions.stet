// Answering the question about a flagged move.
//
// A question scrolls itself into view, which can bring its buttons under the very pointer that
// raised it. That pointer mustn't answer it. A finger's tap is followed by a click, which
// `hold_back_click` stops, and a mouse may be in a double click, which the buttons ignore.
import ./game
import ./rules/trail { Move }

pub table verb_for(move: Move) -> Str {
  :cut(_, _)  => "Cut"
  :undo       => "Undo"
  :redo       => "Redo"
  :start_over => "Start over"
}

pub view FlagButtons(move: Move) {
  // A phone may have been scrolled down to the rug. If there's no room for both, the card wins.
  task come_into_view {
    restart on game.questions_asked

    for id in ["stage", "advice"] { Window.scroll_into_view(id) }
  }

  <div class="row">
    <button on.click={if event.click_count < 2 { game.insist() }}>
      "{verb_for(move)} anyway"
    </button>
    <button class="primary" on.click={if event.click_count < 2 { game.dismiss() }}>
      "Leave it"
    </button>
  </div>
}

// GameSurface calls this as a finger leaves it.
pub fn hold_back_click(event: BasicEvent) {
  if game.flagged is not none { event.prevent_default() }
}
