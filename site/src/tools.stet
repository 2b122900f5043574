// The buttons that float over the stage. Each has data-covers-stage, which keeps a seam's ring from
// being turned to lie under it.
import icons { Icon }
import ./game
import ./hints

pub view Tools() {
  <div class="tools">
    <button
      data-covers-stage=""
      class="icon"
      aria-label="Undo"
      data-tip="Undo"
      disabled={not game.can_undo}
      on.click={game.undo_move()}
    >
      <Icon name={icons.undo_2}/>
    </button>
    <button
      data-covers-stage=""
      class="icon"
      aria-label="Redo"
      data-tip="Redo"
      disabled={not game.can_redo}
      on.click={game.redo_move()}
    >
      <Icon name={icons.redo_2}/>
    </button>
    <button
      data-covers-stage=""
      class="icon"
      aria-label="Start over"
      data-tip="Start over"
      disabled={game.cut_count == 0}
      on.click={game.start_over()}
    >
      <Icon name={icons.rotate_ccw}/>
    </button>
    <label
      data-covers-stage=""
      class="both-sides"
      data-tip="Split or mend each seam's mirror image too"
    >
      <input
        type="checkbox"
        role="switch"
        checked={game.is_on_both_sides}
        on.change={game.set_both_sides(checked)}
      />
      "Both sides"
    </label>
    <button
      data-covers-stage=""
      class="end"
      data-tip="Split all the other seams, a little carelessly"
      disabled={game.progress.stage() != :curved}
      on.click={game.wriggle()}
    >
      <Icon name={icons.wind}/>"Wriggle out"
    </button>
    <button data-covers-stage="" disabled={game.progress.stage() == :clean} on.click={hints.give()}>
      <Icon name={icons.lightbulb}/>"Hint"
    </button>
  </div>
}
