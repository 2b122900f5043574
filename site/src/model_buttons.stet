// What can be done with a clean rug's pattern.
import icons { Icon }
import ./bookmark
import ./dragons/clutch { Dragon }
import ./printout { Printout }
import ./rules/cuts { numbers_in }
import ./rules/pattern { Pattern }
import ./walkthrough { Walkthrough }

// This goes when the pattern does, as it can by a move in another tab, and takes its dialogs with
// it.
pub view ModelButtons(dragon: Dragon, pattern: Pattern) {
  var is_printing = false
  live place = bookmark.bookmark(dragon, pattern)

  <div class="row models">
    <button class="primary" on.click={@is_printing = true}>
      <Icon name={icons.printer}/>"Print the model"
    </button>
    // A tab that was asleep can go straight from one clean rug to another, which the key catches.
    <BuildButton key={numbers_in(pattern.cuts)} dragon={dragon} pattern={pattern} place={@place}/>
  </div>
  if @is_printing {
    <Printout dragon={dragon} pattern={pattern} place={@place} on.close={@is_printing = false}/>
  }
}

view BuildButton(dragon: Dragon, pattern: Pattern, place: bookmark.bookmark) {
  var is_open = false

  <button
    on.click={
      place.open()
      @is_open = true
    }
  >
    if place.seam_number is some(number) { "Go on from seam {number}" } else { "Build it" }
  </button>
  if @is_open {
    <Walkthrough dragon={dragon} pattern={pattern} place={place} on.close={@is_open = false}/>
  }
}
