// Tilts a zebra as the wheel is turned over it.
import ../play/game
import ../point { Point, point }
import ../rules/pose { Pose }
import ./pointer

// How far the wheel turns for each degree. A mouse's notch is about 100, and a trackpad's far less.
const wheel_per_degree = 50.0

// A hand that turns the wheel shakes the pointer by up to this many pixels.
const wheel_shake = 4.0

// Where the pointer was at the wheel's last turn, and how that left the chosen zebra.
data Spin { pixel: Point, pose: Pose }

// A zebra can swing out from under the pointer, so it keeps the wheel until something else moves.
fn Spin.goes_on(self, event: PointerEvent) -> Bool {
  (point(event.x, event.y) - @pixel).length() <= wheel_shake and @pose == game.session.pose()
}

var spin: Spin? = none

// What the wheel has turned that hasn't yet come to a whole degree.
var left_over = 0.0

// Over the grass, the wheel is left to scroll the page.
pub fn turn(event: PointerEvent) {
  has_zebra = game.session.is_dragging() or (@spin?.goes_on(event) else false)
  if event.ctrl or not (has_zebra or pointer.choose_at(event)) { return }
  event.prevent_default()
  turned = @left_over + event.dy
  degrees = (turned / wheel_per_degree).to_int_clamped(-10, 10)
  @left_over = (turned - F64(degrees) * wheel_per_degree).clamp(-wheel_per_degree, wheel_per_degree)
  game.tilt_by(degrees)
  @spin = Spin { pixel: point(event.x, event.y), pose: game.session.pose() }
}
