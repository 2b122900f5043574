// The keyboard's shortcuts. With these, the whole game can be played without a pointer.
import widgets/shortcuts { Command }
import ./game
import ./hints
import ./pointing

pub type Order = next_seam | previous_seam | snip | both_sides | hint | undo | redo | dismiss

pub const commands: List<Command<Order>> = [
  Command { id: :next_seam, label: "Pick the next seam", keys: "n" },
  Command { id: :previous_seam, label: "Pick the previous seam", keys: "p" },
  Command { id: :snip, label: "Split or mend the ringed seam", keys: "x" },
  Command { id: :both_sides, label: "Turn Both sides on or off", keys: "b" },
  Command { id: :hint, label: "Hint", keys: "h" },
  Command { id: :undo, label: "Undo", keys: "mod+z" },
  Command { id: :redo, label: "Redo", keys: "mod+shift+z" },
  Command { id: :dismiss, label: "Dismiss a ring or a warning", keys: "escape" },
]

var listener = shortcuts.Listener()

pub fn hear(event: KeyEvent) {
  order = @listener.press(event, commands) else return
  match order {
    :next_seam => pointing.pick_along(1)
    :previous_seam => pointing.pick_along(-1)
    :snip => if not event.repeat { game.press(pointing.spotlit else return) }
    :both_sides => if not event.repeat { game.set_both_sides(not game.is_on_both_sides) }
    :hint => if not event.repeat { hints.give() }
    :undo => game.undo_move()
    :redo => game.redo_move()
    :dismiss => game.dismiss()
  }
}
