// Tells clicks from drags, since the browser reports a double click even if one of its presses was
// a drag. Places here are in the screen's pixels.
import ../point { Point }

// A press that ever strays further than this is a drag, and not a click.
const click_shake = 5.0

// `in_a_row` counts the presses since the last drag. Each counts as a click until it strays.
pub type Clicks { pressed_at: Point? = none, in_a_row: Int = 0 }

pub fn Clicks.new() -> Clicks { Clicks {} }

pub fn Clicks.press(edit self, pixel: Point) {
  @pressed_at = pixel
  @in_a_row += 1
}

pub fn Clicks.move_to(edit self, pixel: Point) {
  if @pressed_at is some(start) and (pixel - start).length() > click_shake { @in_a_row = 0 }
}

pub fn Clicks.release(edit self) { @pressed_at = none }

// A double click is made of the last two presses, so both have to have been clicks. If the first
// was a drag, the count has only reached 1, and if the second was, it's back at 0.
pub fn Clicks.can_be_double(self) -> Bool { @in_a_row >= 2 }
