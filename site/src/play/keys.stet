// The keyboard's shortcuts.
import widgets/shortcuts { Command, Keys }
import ./game
import ./longest
import ./outline

pub type Order =
  | next_zebra
  | nudge(Int, Int)
  | tilt(Int)
  | flip
  | toggle_groups
  | hint
  | undo
  | redo
  | longest
  | cancel_drag

fn command(keys: Keys, label: Str, id: Order) -> Command<Order> { Command { id, label, keys } }

// These are the ones that the help lists.
pub const main_commands: List<Command<Order>> = [
  command("n", "Choose the next zebra", :next_zebra),
  command("left", "Slide left", :nudge(-1, 0)),
  command("right", "Slide right", :nudge(1, 0)),
  command("up", "Slide up", :nudge(0, -1)),
  command("down", "Slide down", :nudge(0, 1)),
  command("q", "Tilt left", :tilt(-1)),
  command("e", "Tilt right", :tilt(1)),
  command("f", "Flip", :flip),
  command("g", "Move groups, or single zebras", :toggle_groups),
  command("h", "Show a hint, and then follow it", :hint),
  command("mod+z", "Undo", :undo),
  command("mod+shift+z", "Redo", :redo),
  command("l", "Bring back your longest beast", :longest),
  command("escape", "Cancel a drag", :cancel_drag),
]

const larger_steps: List<Command<Order>> = [
  command("shift+left", "Slide far left", :nudge(-10, 0)),
  command("shift+right", "Slide far right", :nudge(10, 0)),
  command("shift+up", "Slide far up", :nudge(0, -10)),
  command("shift+down", "Slide far down", :nudge(0, 10)),
  command("shift+q", "Tilt far left", :tilt(-5)),
  command("shift+e", "Tilt far right", :tilt(5)),
]

var listener = shortcuts.Listener()

pub fn press(event: KeyEvent) {
  order = @listener.press(event, main_commands + larger_steps) else return
  match order {
    :next_zebra => game.choose_next()
    :nudge(dx, dy) => game.nudge(dx, dy)
    :tilt(degrees) => game.tilt_by(degrees)
    :flip => game.flip()
    :toggle_groups => game.toggle_groups()
    :hint => if not event.repeat { outline.take_hint() }
    :undo => game.undo()
    :redo => game.redo()
    :longest => longest.bring_back()
    :cancel_drag => game.cancel_drag()
  }
}
