// The instructions, and the button that opens them.
import icons { Icon }
import widgets/dialog { Dialog }
import widgets/shortcuts
import ./keys { commands }

pub view HowToPlay() {
  var is_open = false

  <button
    class="ghost icon"
    aria-label="How to play"
    data-tip="How to play"
    on.click={@is_open = true}
  >
    <Icon name={icons.circle_question_mark}/>
  </button>
  if @is_open {
    <Dialog class="how-to" aria-labelledby="how-to-title" on.close={@is_open = false}>
      <h2 id="how-to-title" tabindex="-1" autofocus>"How to shed in one piece"</h2>
      <ol>
        <li>
          <strong>"Reach every corner with one branching slit. "</strong>
          "Click a seam to split it, and again to mend it. A face falls once the slit reaches its three corners."
        </li>
        <li>
          <strong>"Don't close a loop. "</strong>
          "A dashed seam is a hinge, and is all that holds something on. Point at one to see what it would drop."
        </li>
        <li>
          <strong>"Keep the faces apart. "</strong>
          "Red ones have landed on each other. Mend a cut near them, and split another seam in its place. "
          "A pink corner has too much skin round it to lie flat, until more cuts meet there."
        </li>
      </ol>
      <p>
        <strong>"Both sides "</strong>
        "makes a click split or mend the seam's twin too, which is its mirror image on the dragon's other side. "
        "That's one move to undo. A hint is still about one seam."
      </p>
      <p>
        "Drag to turn the dragon, and scroll or pinch to zoom. The arrow keys, + and − do that too, "
        "once a picture has the focus. You can click seams on the rug as well."
      </p>
      <shortcuts.Sheet commands={commands}/>
      <button class="primary" on.click={@is_open = false}>"Got it"</button>
    </Dialog>
  }
}
