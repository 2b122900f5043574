// The dialog that leads a builder through the paper model, a seam at a time.
import icons { Icon }
import widgets/dialog { Dialog }
import ./bookmark { bookmark }
import ./chart_view { JointKey, PatternChart }
import ./dragons/clutch { Dragon }
import ./picture/sheet { Sheet, four_sheets }
import ./portrait_view { DragonPortrait }
import ./printout { CutAndFold, SizeChoice }
import ./rules/joints { edges_at, number_of }
import ./rules/pattern { Pattern }
import ./surface { is_left_or_right }

pub view Walkthrough(dragon: Dragon, pattern: Pattern, place: bookmark, on.close) {
  live printed = Sheet(dragon.body().mesh, pattern, place.spread)
  live edges = edges_at(pattern, place.step)
  live seam_count = pattern.seam_count()
  live can_go_back = place.step > 0
  live can_go_on = place.step <= @seam_count

  fn go_back() {
    if @can_go_back { place.go_to(place.step - 1) }
  }

  fn go_on() {
    if @can_go_on { place.go_to(place.step + 1) }
  }

  fn go_to_seam(seam: Size?) {
    edge = dragon.body().mesh.seams[seam else return].left
    place.go_to(number_of(@edges, edge) else return)
  }

  // These two keys step wherever the focus is, even on the dragon or the choice of size.
  fn hear(event: KeyEvent) {
    if not is_left_or_right(event) { return }
    event.prevent_default()
    if event.key == "ArrowLeft" { go_back() } else { go_on() }
  }

  <Dialog
    class="walkthrough"
    aria-labelledby="walkthrough-title"
    on.close={on.close()}
    on.keydown={hear(event)}
  >
    <div class="words">
      <div role="status">
        if place.seam_number is some(number) {
          <h2 id="walkthrough-title">"Seam {number} of {@seam_count}"</h2>
          if @printed.taped.has(number) {
            <p>"Tape the two edges together."</p>
          } else {
            <p>"Glue the tab under the other edge."</p>
          }
        } else if place.step == 0 {
          <h2 id="walkthrough-title">"Get ready"</h2>
          <ol>
            if @printed.spread == four_sheets {
              <li>
                "Trim the four sheets to their frames, lay them out as they're named, and tape them together."
              </li>
            }
            <CutAndFold/>
          </ol>
        } else {
          <h2 id="walkthrough-title">"{dragon.title} is finished"</h2>
          <p>"All {@seam_count} seams are joined."</p>
        }
      </div>
      <button class="ghost" on.click={on.close()}>"Close"</button>
    </div>
    <div class="pictures">
      <PatternChart dragon={dragon} sheet={@printed} edges={@edges} on.tap={go_to_seam(value)}/>
      <DragonPortrait dragon={dragon} edges={@edges} on.tap={go_to_seam(value)}/>
    </div>
    <JointKey edges={@edges}/>
    // A button that's really disabled would drop the focus, and the keys with it.
    <div class="controls">
      <SizeChoice aria-label="Size" place={place}/>
      <button aria-disabled={not @can_go_back} on.click={go_back()}>
        <Icon name={icons.arrow_left}/>"Back"
      </button>
      <button class="primary" autofocus aria-disabled={not @can_go_on} on.click={go_on()}>
        "Next"<Icon name={icons.arrow_right}/>
      </button>
    </div>
  </Dialog>
}
