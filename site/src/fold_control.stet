// A slider that folds a finished rug up into the model, and a button that plays that.
import ./frames { prefers_stillness, seconds_to_next_frame }

const percent_per_second = 28.0

pub view FoldControl(edit percent: F64) {
  action fold_to(goal: F64) {
    restart if running

    if prefers_stillness() { @percent = goal }
    var last_frame = await Window.next_frame()
    while @percent != goal {
      step = percent_per_second * (await seconds_to_next_frame(edit last_frame))
      @percent = goal.clamp(@percent - step, @percent + step)
    }
  }

  // The mark keeps a seam's ring from being turned to lie under this.
  <div data-covers-stage="" class="fold">
    <button class="small" on.click={fold_to(if @percent < 100.0 { 100.0 } else { 0.0 })}>
      if @percent < 100.0 { "Fold it up" } else { "Unfold it" }
    </button>
    <input
      type="range"
      aria-label="How far the skin is folded"
      min="0"
      max="100"
      value={@percent}
      on.input={
        fold_to.stop()
        @percent = value
      }
    />
  </div>
}
