// What can be done with a clean rug's pattern.
import icons { Icon }
import ./bookmark { bookmark }
import ./dragons/clutch { Dragon }
import ./printout { Printout }
import ./rules/pattern { Pattern }

// This goes when the pattern does, as it can by a move in another tab, and takes its dialog with
// it.
pub view ModelButtons(dragon: Dragon, pattern: Pattern) {
  var is_printing = false
  live place = bookmark(dragon, pattern)

  <div class="row">
    <button class="primary" on.click={@is_printing = true}>
      <Icon name={icons.printer}/>"Print the model"
    </button>
  </div>
  if @is_printing {
    <Printout dragon={dragon} pattern={pattern} place={@place} on.close={@is_printing = false}/>
  }
}
