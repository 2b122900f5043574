// The words on the stage: a key to its marks, and what a click would do.
import ./game
import ./pointing
import ./preview
import ./rules/shed { Shed }

pub view Legend() {
  <ul class="legend" aria-label="Key">
    <li><span class="swatch pinched"></span>"needs a cut"</li>
    <li><span class="swatch crowded"></span>"needs extra cuts"</li>
    <li><span class="swatch cut"></span>"cut"</li>
    <li><span class="swatch hinge"></span>"hinge"</li>
  </ul>
}

pub view Forecast() {
  <div aria-live="polite">
    if pointing.picked is some(seam) {
      <p class="sr-only">"Seam {seam + 1} of {game.mesh.seams.size}"</p>
    }
    if preview.forecast is some((seam, after)) {
      <p class="forecast" class.clash={after.collisions.size > game.progress.collisions.size}>
        {forecast_text(seam, game.progress, after)}
      </p>
    }
  </div>
}

fn forecast_text(seam: Size, before: Shed, after: Shed) -> Text {
  verb = if before.seams[seam] == :cut { "Mend" } else { "Split" }
  changes = after.seams.count(state => state == :cut) - before.seams.count(state => state == :cut)
  var parts: List<Text> = [if changes.abs() == 2 { "{verb} both" } else { verb }]

  // Two mends may join three pieces into one, or four into two.
  joins = before.piece_count() - after.piece_count()
  if joins == 1 { parts.push("joins two pieces") }
  if joins == 2 { parts.push("leaves two fewer pieces") }

  faces = after.freed_count() - before.freed_count()
  if faces > 0 { parts.push("frees {faces.with_noun("face", "faces")}") }
  if faces < 0 {
    parts.push("puts back {faces.abs().with_noun("face", "faces")}")
  }

  overlaps = after.collisions.size - before.collisions.size
  if overlaps > 0 {
    parts.push("adds {overlaps.with_noun("overlap", "overlaps")}")
  }

  if overlaps < 0 {
    parts.push("clears {overlaps.abs().with_noun("overlap", "overlaps")}")
  }

  parts.join(" · ")
}
