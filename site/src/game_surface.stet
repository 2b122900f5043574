// A Surface that the game is played on, which is the dragon's or the rug's.
import browser
import extra/gestures { Motion }
import ./game
import ./picture/facets { Facet }
import ./picture/highlight { Highlight }
import ./pointing
import ./questions { hold_back_click }
import ./rules/flat { Point2 }
import ./surface { Surface }

pub view GameSurface(
  facets: [Facet],
  highlight: Highlight?,
  times_moved: Int,
  edit element_shown: HTMLCanvasElement?,
  edit size: Point2,
  on.move: Motion,
  ...canvas,
) {
  <Surface
    mesh={game.mesh}
    facets={facets}
    highlight={highlight}
    times_moved={times_moved}
    is_pointing={pointing.pointed is not none}
    element_shown={edit @element_shown}
    size={edit @size}
    on.move={on.move(value)}
    on.point={pointing.move_to(value)}
    on.tap={if value is some(seam) { game.press(seam) } else { game.dismiss() }}
    on.touchend={hold_back_click(event)}
    ...
  />
}
